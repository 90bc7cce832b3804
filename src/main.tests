// These tests run the real server on a simulated network, disk and clock.
import server/scenarios { TestClient, anonymous, as_user }

const staff_token = "sam-0123456789abcdef0123456789"

fn with_server(scene: fn()) {
  scenarios.run(main, settings: ["STAFF_TOKENS=sam:{staff_token}"], scene)
}

fn with_token(name: Str, token: Str) -> TestClient {
  as_user(name).with_header("authorization", "Bearer {token}")
}

fn staff() -> TestClient { with_token("sam", staff_token) }

test "only staff can make a request" with scenarios {
  with_server(() => {
    body = `{"title":"Mortgage","slots":[{"name":"Lease"}]}`
    expect anonymous().post("/requests", body).status() == 401
    expect with_token("eve", "not-a-token-0123456789").post("/requests", body).status() == 401
    expect staff().post("/requests", body).text_at("title") == "Mortgage"
  })
}

test "a request is refused if its title or a slot makes no sense" with scenarios {
  with_server(() => {
    for body in [
      `{"title":" ","slots":[{"name":"a"}]}`,
      `{"title":"t","slots":[]}`,
      `{"title":"t","slots":[{"name":""}]}`,
      `{"title":"t","slots":[{"name":"a","count":0}]}`,
      `{"title":"t","slots":[{"name":"a","count":500},{"name":"b"}]}`,
      `{"title":"t","slots":[{"name":"a","types":[".pdf"]}]}`,
      `{"title":"t","slots":[{"name":"a","keywords":["--"]}]}`,
      `{"title":"t","slots":[{"name":"a","min_bytes":9,"max_bytes":8}]}`,
    ] {
      expect staff().post("/requests", body).status() == 400
    }
  })
}
