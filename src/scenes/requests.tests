// Staff make, list and delete requests.
import json
import server/scenarios { Reply, anonymous }
import ../main { invite, is_bad_field, make_request, pages, staff, with_server, with_token }

test "only staff can make a request" with scenarios {
  with_server(() => {
    body = `{"title":"Mortgage","slots":[{"name":"Lease"}]}`
    expect anonymous().post("/requests", body).status() == 401
    expect with_token("eve", "not-a-token-0123456789").post("/requests", body).status() == 401
    expect invite("ann").client.post("/requests", body).status() == 403
    expect staff().post("/requests", body).status() == 201
  })
}

test "a request is refused if its title or a slot makes no sense" with scenarios {
  with_server(() => {
    for body in [
      `{"title":" ","slots":[{"name":"a"}]}`,
      `{"title":"t","slots":[]}`,
      `{"title":"t","slots":[{"name":""}]}`,
      `{"title":"t","slots":[{"name":"a","count":0}]}`,
      `{"title":"t","slots":[{"name":"a","count":500},{"name":"b"}]}`,
      `{"title":"t","slots":[{"name":"a","types":[".pdf"]}]}`,
      `{"title":"t","slots":[{"name":"a","keywords":["--"]}]}`,
      `{"title":"t","slots":[{"name":"a","min_bytes":9,"max_bytes":8}]}`,
    ] {
      expect staff().post("/requests", body).status() == 400
    }
  })
}

test "staff are told that there are too few or too many slots or files" with scenarios {
  with_server(() => {
    too_many_files: Text = `[{"name":"a","count":500},{"name":"b","count":1}]`
    for slots in [pages(0), pages(101), too_many_files] {
      expect is_bad_field(
        make_request("t", slots),
        "slots",
        "must have 1 to 100 slots, which ask for at most 500 files in all",
      )
    }
  })
}

test "staff are told which slot's sizes are the wrong way round" with scenarios {
  with_server(() => {
    reply = make_request("t", `[{"name":"a","min_bytes":9,"max_bytes":8}]`)
    expect is_bad_field(reply, "slots[0]", "can't have min_bytes above max_bytes")
  })
}

test "a title has at most 200 characters" with scenarios {
  with_server(() => {
    expect make_request("é".repeat(200), pages(1)).status() == 201
    refusal = make_request("é".repeat(201), pages(1))
    expect refusal.status() == 400 and refusal.text_at("field") == "title"
  })
}

test "staff are told that a new request's counts start at 1" with scenarios {
  with_server(() => {
    for count in [-1, 0, 501] {
      body = `{"title":"t","slots":[{"name":"a"},{"name":"b","count":N}]}`.replace("N", "{count}")
      reply = staff().post("/requests", body)
      expect reply.status() == 400 and reply.text_at("field") == "slots[1].count"
      expect reply.text_at("message") == "slots[1].count: must be 1 to 500"
    }
  })
}

test "staff are told which keyword has nothing to search for" with scenarios {
  with_server(() => {
    body = `{"title":"t","slots":[{"name":"a"},{"name":"b","keywords":["b","c",""]}]}`
    reply = staff().post("/requests", body)
    expect reply.status() == 400 and reply.text_at("field") == "slots[1].keywords[2]"
    expect reply.text_at("message") == "slots[1].keywords[2]: must have a letter or a digit"
    expect staff().get("/requests").int_at("requests.size") == 0
  })
}

test "a keyword with nothing to search for is refused even if a good one follows" with scenarios {
  with_server(() => {
    body = `{"title":"t","slots":[{"name":"a","keywords":["--","passport"]}]}`
    reply = staff().post("/requests", body)
    expect reply.status() == 400 and reply.text_at("field") == "slots[0].keywords[0]"
    expect staff().get("/requests").int_at("requests.size") == 0
  })
}

test "staff list the requests a page at a time, and delete one with its token" with scenarios {
  with_server(() => {
    (ann, bo) = (invite("ann"), invite("bo"))
    _ = ann.upload("passport.pdf")
    first = staff().get("/requests?limit=1")
    expect first.text_at("requests.0.title") == "Loan for bo"
    expect staff().get("/requests?from={first.text_at("next")}").text_at("requests.0.title")
      == "Loan for ann"
    expect bo.client.get("/requests").status() == 403

    expect ann.client.delete(ann.path).status() == 403
    expect staff().delete(ann.path).status() == 204
    expect staff().delete(ann.path).status() == 404
    expect staff().get("{ann.path}/files/1").status() == 404
    expect ann.report().status() == 401
    expect staff().get("/requests").int_at("requests.size") == 1
  })
}

data Listed { title: Text }
data Page is json.Json { requests: List<Listed> }

fn titles(page: Reply) -> List<Text> {
  json.decode<Page>(page.body).requests.map(listed => listed.title)
}

test "a page has 50 requests, unless its limit asks for 1 to 200" with scenarios {
  with_server(() => {
    for title in 1..=51 { expect make_request("{title}", pages(1)).status() == 201 }
    newest_first = List.filled_by(51, i => "{51 - i}")

    first = staff().get("/requests")
    expect titles(first) == newest_first[..50]
    last = staff().get("/requests?from={first.text_at("next")}")
    expect titles(last) == ["1"] and last.json_at("next") == "null"

    expect titles(staff().get("/requests?limit=200")) == newest_first
    for limit in [0, 201] {
      refusal = staff().get("/requests?limit={limit}")
      expect refusal.status() == 400 and refusal.text_at("field") == "limit"
    }
  })
}
