// Who can sign in, and for how long.
import codec
import sha256
import tasks
import server/scenarios { wait }
import ../main { Guest, invite, staff, staff_token, with_server, with_token }

test "only a whole token signs in, and nothing that's stored or shown does" with scenarios {
  with_server(() => {
    reply = staff().post("/requests", `{"title":"Mortgage","slots":[{"name":"Lease"}]}`)
    (id, token) = (reply.text_at("id"), reply.text_at("guest_token"))
    hash = codec.hex(sha256.sha256(token))
    for guess in [id, hash, "{token}0", token[..token.size - 1], "sam", "sam:{staff_token}"] {
      expect with_token("eve", guess).get("/requests/{id}").status() == 401
    }

    expect with_token("ann", token).get("/requests/{id}").status() == 200
    expect not staff().get("/requests/{id}").contains(token)
    expect not staff().get("/requests").contains(token)
  })
}

test "a new guest token ends the old one" with scenarios {
  with_server(() => {
    ann = invite("ann")
    expect ann.client.post("{ann.path}/token", "").status() == 403
    expect staff().post("/requests/nothing/token", "").status() == 404
    token = staff().post("{ann.path}/token", "").text_at("guest_token")
    expect ann.report().status() == 401
    expect with_token("ann", token).get(ann.path).status() == 200
  })
}

test "an upload that's on its way when its token is replaced isn't saved" with scenarios {
  with_server(() => {
    ann = invite("ann")
    slow = Guest { ..ann, client: ann.client.with_slow_body(10s) }
    statuses = tasks.map_index(2, i => {
      if i == 0 { return slow.upload("passport.pdf").status() }
      wait(5s)
      staff().post("{ann.path}/token", "").status()
    })

    expect statuses == [401, 200]
    expect staff().get(ann.path).int_at("slots.0.files.size") == 0
  })
}
