// No guest can see or change another's request.
import server/access_test { Customer }
import server/config
import server/http
import server/private_rows
import server/request_search
import server/saved_state
import server/scenarios { TestClient, anonymous }
import server/two_worlds
import server/verbs { Verbs }
import ../access
import ../errors
import ../main {
  Guest, add_routes, confirm, invite, lose_power, pdf, reject, staff, staff_setting, with_server,
}
import ../state { database, staff_role }

test "a guest sees their own request, and another's looks as if it didn't exist" with scenarios {
  with_server(() => {
    (ann, bo) = (invite("ann"), invite("bo"))
    expect ann.report().text_at("title") == "Loan for ann"
    expect ann.report().int_at("slots.2.wanted.count") == 2
    expect staff().get(ann.path).body == ann.report().body
    expect bo.client.get(ann.path).status() == 404
    expect bo.client.get(ann.path).body == bo.client.get("/requests/nothing").body
  })
}

test "a guest can't add to or remove from another's request" with scenarios {
  with_server(() => {
    (ann, bo) = (invite("ann"), invite("bo"))
    _ = ann.upload("passport.pdf")
    expect Guest { ..bo, path: ann.path }.upload("license.pdf").status() == 404
    expect bo.client.delete("{ann.path}/files/1").status() == 404

    // Nor does the check for copies tell Bo what Ann has.
    expect bo.upload("passport.pdf").status() == 201
  })
}

// The next tests find every route by themselves, including any that's added later.
fn set_up_customer(name: Str) -> Customer {
  guest = invite(name)
  for kind in ["license", "passport", "payslip"] { _ = guest.upload("{name} {kind}.pdf") }
  _ = guest.upload_bytes("{name} notes.txt", "from {name}")
  _ = confirm(guest, 3, 3)
  _ = guest.upload("{name} old passport.pdf")
  _ = reject(guest, 5, "It has expired, {name}.")
  Customer {
    people: [guest.client],
    staff: [staff()],
    staff_only: [
      "GET POST /requests",
      "DELETE /requests/:id",
      "/requests/:id/token",
      "/requests/:id/slots/:number/count",
      "/requests/:id/files/:number/confirmation",
      "/requests/:id/files/:number/rejection",
    ],
  }
}

test "each route keeps guests apart" with scenarios {
  set_time_limit(5m)
  access_test.run(with_server, set_up_customer)
}

test "no sequence of calls breaks a rule or panics" (seed: request_search.Seed) with scenarios {
  request_search.run(with_server, seed, set_up_customer)
}

// The test can't make these up, since they only work for staff or for the request's own guest.
fn try_as_outsider(outsider: TestClient, victim: Guest) {
  _ = outsider.post("/requests", `{"title":"Loan for ann","slots":[{"name":"Identity"}]}`)
  _ = outsider.post("{victim.path}/token", "")
  _ = outsider.put("{victim.path}/slots/1/count", `{"count":0}`)
  _ = outsider.delete("{victim.path}/files/1/confirmation")
  _ = outsider.put("{victim.path}/files/1/rejection", `{"reason":"Expired"}`)
  _ = outsider.delete("{victim.path}/files/1/rejection")
  _ = outsider.delete("{victim.path}/files/1")
  _ = outsider.delete(victim.path)
}

// The owner of a secret downloads all that they can, and that takes simulated time. If they had a
// file in only one world, the clocks would drift apart, and a later Date header would show it. So
// the owner here is Cy, who has a different file in each world, while Ann has one only in the
// first.
test "no other guest can tell that Ann has sent a file, or which one Cy has" with scenarios {
  two_worlds.run(with_server, worlds => {
    (ann, bo, cy) = (invite("ann"), invite("bo"), invite("cy"))
    _ = worlds.secretly_either(
      owner: cy.client,
      outsiders: [bo.client, anonymous()],
      () => {
        expect ann.upload("passport.pdf").status() == 201
        cy.upload("license.pdf")
      },
      () => cy.upload("holiday in Rome.pdf"),
    )
    _ = bo.upload("passport.pdf")
    for outsider in [bo.client, anonymous()] {
      _ = Guest { client: outsider, path: ann.path }.upload("passport.pdf")
      for victim in [copy ann, copy cy] { try_as_outsider(outsider, victim) }
    }
  })
}

test "no other guest can tell that Ann's file was confirmed, or that Cy has a request"
    with scenarios {
  two_worlds.run(with_server, worlds => {
    (ann, bo, cy) = (invite("ann"), invite("bo"), invite("cy"))
    _ = ann.upload("passport.pdf")
    _ = worlds.secretly(owner: ann.client, outsiders: [bo.client, anonymous()], () => {
      expect staff().delete(cy.path).status() == 204
      confirm(ann, 1, 1)
    })

    _ = bo.upload("passport.pdf")
    for outsider in [bo.client, anonymous()] {
      for victim in [copy ann, copy cy] { try_as_outsider(outsider, victim) }
    }
  })
}

// This route isn't part of the program. It stands for one that's added later, and has a bug.
fn store_over(by: http.Staff<Text>, call: http.Request, id: Str, from: Str) -> http.Response {
  database.write(call, by, (stored, _) => {
    request = access.request(stored, http.caller_of_staff(by), from)
    stored.requests.put(id, private_rows.Private(id, request))
    http.empty(204)
  })
}

fn serve_with_trial_route() {
  staff_tokens = config.tokens_from_env("STAFF_TOKENS")
  with saved_state.Store = database.open() {
    http.serve(
      "127.0.0.1",
      8090,
      http.Config { staff_role },
      call => access.sign_in(staff_tokens, call),
      errors.respond,
      router => {
        add_routes(edit router)
        router.write("PUT /requests/:id/copy-of/:from", store_over)
      },
      store: database.upkeep(),
    )
  }
}

fn main_with_trial_route() -> u8 {
  serve_with_trial_route() catch _ { return 1 }
  0
}

test "a route can't give a guest another's files, but each may upload the same bytes"
    with scenarios {
  file_count = each(1, 2)
  scenarios.run(main_with_trial_route, settings: [staff_setting()], () => {
    slots = `[{"name":"Passport","count":2}]`
    (first, second) = (invite("ann", slots), invite("ann", slots))
    for number in 1..=file_count { _ = first.upload("passport {number}.pdf") }
    empty = second.report()

    expect staff().put("{second.path}/copy-of/{first.id()}", "").status() == 500
    expect second.report().body == empty.body
    expect second.client.get("{second.path}/files/1").status() == 404

    expect second.upload("passport 1.pdf").status() == 201
    expect staff().delete(first.path).status() == 204
    lose_power()
    expect second.client.get("{second.path}/files/1").body == pdf("passport 1.pdf")
  })
}
