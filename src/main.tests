// These tests run the real server on a simulated network, disk and clock.
import server/scenarios { Reply, TestClient, anonymous, as_user }

const staff_token = "sam-0123456789abcdef0123456789"

fn with_server(scene: fn()) {
  scenarios.run(main, settings: ["STAFF_TOKENS=sam:{staff_token}"], scene)
}

fn with_token(name: Str, token: Str) -> TestClient {
  as_user(name).with_header("authorization", "Bearer {token}")
}

fn staff() -> TestClient { with_token("sam", staff_token) }

// A guest, and the path of their request.
data Guest { client: TestClient, path: Text }

// Slot 1 takes a passport or a license, slot 2 only a license, and slot 3 two payslips.
const usual_slots = `
  [
    {"name":"Identity","types":["pdf","png"],"keywords":["passport","license"]},
    {"name":"Right to drive","keywords":["license"]},
    {"name":"Payslips","types":["pdf"],"keywords":["payslip"],"count":2,"max_bytes":1000}
  ]
  `

fn invite(name: Str) -> Guest {
  reply = staff().post("/requests", "\{\"title\":\"Loan for {name}\",\"slots\":{usual_slots}}")
  Guest {
    client: with_token(name, reply.text_at("guest_token")),
    path: "/requests/{reply.text_at("id")}",
  }
}

fn Guest.report(self) -> Reply { @client.get(@path) }

test "only staff can make a request" with scenarios {
  with_server(() => {
    body = `{"title":"Mortgage","slots":[{"name":"Lease"}]}`
    expect anonymous().post("/requests", body).status() == 401
    expect with_token("eve", "not-a-token-0123456789").post("/requests", body).status() == 401
    expect invite("ann").client.post("/requests", body).status() == 403
    expect staff().post("/requests", body).status() == 201
  })
}

test "a request is refused if its title or a slot makes no sense" with scenarios {
  with_server(() => {
    for body in [
      `{"title":" ","slots":[{"name":"a"}]}`,
      `{"title":"t","slots":[]}`,
      `{"title":"t","slots":[{"name":""}]}`,
      `{"title":"t","slots":[{"name":"a","count":0}]}`,
      `{"title":"t","slots":[{"name":"a","count":500},{"name":"b"}]}`,
      `{"title":"t","slots":[{"name":"a","types":[".pdf"]}]}`,
      `{"title":"t","slots":[{"name":"a","keywords":["--"]}]}`,
      `{"title":"t","slots":[{"name":"a","min_bytes":9,"max_bytes":8}]}`,
    ] {
      expect staff().post("/requests", body).status() == 400
    }
  })
}

test "a guest sees their own request, and another's looks as if it didn't exist" with scenarios {
  with_server(() => {
    (ann, bo) = (invite("ann"), invite("bo"))
    expect ann.report().text_at("title") == "Loan for ann"
    expect ann.report().int_at("slots.2.wanted.count") == 2
    expect staff().get(ann.path).body == ann.report().body
    expect bo.client.get(ann.path).status() == 404
    expect bo.client.get(ann.path).body == bo.client.get("/requests/nothing").body
  })
}

test "a new guest token ends the old one" with scenarios {
  with_server(() => {
    ann = invite("ann")
    expect ann.client.post("{ann.path}/token", "").status() == 403
    expect staff().post("/requests/nothing/token", "").status() == 404
    token = staff().post("{ann.path}/token", "").text_at("guest_token")
    expect ann.report().status() == 401
    expect with_token("ann", token).get(ann.path).status() == 200
  })
}
