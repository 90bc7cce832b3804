// These tests break each rule in `State.rules` on purpose. The routes never do, so nothing else
// would notice if a rule were weakened or removed.
import ./slots { Slot }

fn row(owner: Str) -> Private<Request> {
  Private(owner, Request { title: "Mortgage", checklist: Checklist([Slot { name: "Lease" }]) })
}

// Returns whether the rules let this caller make the edit, starting from requests "a" and "b".
fn is_allowed(user_id: Str, role: Int, make_edit: fn(edit State)) -> Bool {
  var before = State {}
  for id in ["a", "b"] { before.requests.put(id, row(id)) }
  var after = copy before, tx = saved_state.fake_tx(user_id, Moment.epoch(), role: role)
  make_edit(edit after)
  saved_state.run_rules(before, after, edit tx)
  tx.broken_rule is none
}

fn staff_may(make_edit: fn(edit State)) -> Bool { is_allowed("sam", staff_role, make_edit) }

fn guest_may(id: Str, make_edit: fn(edit State)) -> Bool { is_allowed(id, 0, make_edit) }

test "only staff can add or remove a request" {
  expect staff_may(state => state.requests.put("c", row("c")))
  expect staff_may(state => state.requests.remove("a"))
  expect not guest_may("c", state => state.requests.put("c", row("c")))
  expect not guest_may("a", state => state.requests.remove("a"))
}

test "a request's row is owned by its own id" {
  expect not staff_may(state => state.requests.put("c", row("a")))
}

test "a guest can change only their own request" {
  edited = Private("a", Request { title: "Loan", checklist: Checklist([Slot { name: "Deed" }]) })
  expect guest_may("a", state => state.requests.put("a", edited))
  expect not guest_may("b", state => state.requests.put("a", edited))
}

test "only staff can change a guest's token" {
  expect staff_may(state => state.token_hashes.put("a", "00"))
  expect not guest_may("a", state => state.token_hashes.put("a", "00"))
}
