// These tests break each rule in `State.rules` on purpose. The routes never do, so nothing else
// would notice if a rule were weakened or removed.
import server/attachments
import ./slots { Description, Slot }

fn row(owner: Str) -> Private<Request> {
  Private(owner, Request { title: "Mortgage", checklist: Checklist([Slot { name: "Lease" }]) })
}

// Returns whether the rules let this caller make the edit, starting from requests "a" and "b".
fn is_allowed(user_id: Str, role: Int, make_edit: fn(edit State)) -> Bool {
  var before = State {}
  for id in ["a", "b"] { before.requests.put(id, row(id)) }
  var after = copy before
  make_edit(edit after)
  rules_allow(user_id, role, before, after)
}

fn rules_allow(user_id: Str, role: Int, before: State, after: State) -> Bool {
  var tx = saved_state.fake_tx(user_id, Moment.epoch(), role: role)
  saved_state.run_rules(before, after, edit tx)
  tx.broken_rule is none
}

fn staff_may(make_edit: fn(edit State)) -> Bool { is_allowed("sam", staff_role, make_edit) }

fn guest_may(id: Str, make_edit: fn(edit State)) -> Bool { is_allowed(id, 0, make_edit) }

test "only staff can add or remove a request" {
  expect staff_may(state => state.requests.put("c", row("c")))
  expect staff_may(state => state.requests.remove("a"))
  expect not guest_may("c", state => state.requests.put("c", row("c")))
  expect not guest_may("a", state => state.requests.remove("a"))
}

test "a request's row is owned by its own id" {
  expect not staff_may(state => state.requests.put("c", row("a")))
}

test "a guest can change only their own request" {
  edited = Private("a", Request { title: "Loan", checklist: Checklist([Slot { name: "Deed" }]) })
  expect guest_may("a", state => state.requests.put("a", edited))
  expect not guest_may("b", state => state.requests.put("a", edited))
}

test "only staff can change a guest's token" {
  expect staff_may(state => state.token_hashes.put("a", "00"))
  expect not guest_may("a", state => state.token_hashes.put("a", "00"))
}

fn with_lease(is_confirmed: Bool) -> Private<Request> {
  var list = Checklist([Slot { name: "Lease" }])
  number = list.add(Description { name: "a", file_type: none, size: 1 }, attachments.fake_file("a"))
  if is_confirmed { list.confirm(number, 0) }
  Private("a", Request { title: "Mortgage", checklist: list })
}

test "a guest can't make, shift or remove a confirmed placement" {
  var confirmed = State {}, guessed = State {}, removed = State {}
  confirmed.requests.put("a", with_lease(true))
  guessed.requests.put("a", with_lease(false))
  removed.requests.put("a", row("a"))
  for (before, after) in [
    (copy guessed, copy confirmed),
    (copy confirmed, copy guessed),
    (confirmed, copy removed),
  ] {
    expect rules_allow("sam", staff_role, before, after)
    expect not rules_allow("a", 0, before, after)
  }

  expect rules_allow("a", 0, guessed, removed)
}
