// These tests break each rule in `State.rules` on purpose. The routes never do, so nothing else
// would notice if a rule were weakened or removed.
import server/attachments
import ./fakes { add_fake, fake_contents }
import ./file_contents
import ./slots { Slot }

// Most tests describe a checklist by the steps that made it, as in "+a 1>0 0#2". It has two slots
// that take anything. Files are numbered from 1, and slots from 0.
// - +a adds a file that's named a and holds "a", and +a=b adds one that holds "b".
// - -1 removes file 1.
// - 1>0 confirms file 1 in slot 0.
// - 1!old rejects file 1 with the reason "old".
// - 0#2 sets slot 0's count to 2.
fn after_steps(steps: Str) -> Checklist {
  var list = Checklist([Slot { name: "Lease" }, Slot { name: "Deed" }])
  for step in steps.words() {
    if step.strip_prefix("+") is some(file) {
      (name, contents) = file.cut('=')
      _ = add_fake(edit list, name, fake_contents(contents else name))
    } else if step.starts_with("-") {
      list.remove(step[1].to_digit(10) else panic("not a number"))
    } else if step[1] == '!' {
      list.reject(step[0].to_digit(10) else panic("not a number"), checklist.Reason(step[2..]))
    } else if step[1] == '#' {
      (slot, count) = (step[0].to_digit(10), step[2].to_digit(10))
      list.set_count(slot else panic("not a slot"), count else panic("not a count"))
    } else {
      (number, slot) = (step[0].to_digit(10), step[2].to_digit(10))
      list.confirm(number else panic("not a number"), slot else panic("not a slot"))
    }
  }

  list
}

fn row(owner: Str, checklist: Checklist, title: Title = "Mortgage") -> Private<Request> {
  Private(owner, Request { title, checklist })
}

// Returns a state whose only request is "a".
fn holding(checklist: Checklist, title: Title = "Mortgage") -> State {
  var state = State {}
  state.requests.put("a", row("a", checklist, title))
  state
}

fn edited(before: State, make_edit: fn(edit State)) -> State {
  var after = copy before
  make_edit(edit after)
  after
}

fn rules_allow(user_id: Str, role: Int, before: State, after: State) -> Bool {
  var tx = saved_state.fake_tx(user_id, Moment.epoch(), role: role)
  saved_state.run_rules(before, after, edit tx)
  tx.broken_rule is none
}

fn staff_may(before: State, after: State) -> Bool { rules_allow("sam", staff_role, before, after) }

fn guest_may(before: State, after: State, guest: Str = "a") -> Bool {
  rules_allow(guest, 0, before, after)
}

// These two take the steps that make request "a", before and after the change.
fn staff_may_replace(before: Str, after: Str) -> Bool {
  staff_may(holding(after_steps(before)), holding(after_steps(after)))
}

fn guest_may_replace(before: Str, after: Str) -> Bool {
  guest_may(holding(after_steps(before)), holding(after_steps(after)))
}

// Requests "a" and "b", with no files.
fn two_requests() -> State {
  edited(holding(after_steps("")), state => state.requests.put("b", row("b", after_steps(""))))
}

test "only staff can add or remove a request" {
  before = two_requests()
  added = edited(before, state => state.requests.put("c", row("c", after_steps(""))))
  removed = edited(before, state => state.requests.remove("a"))
  expect staff_may(before, added) and not guest_may(before, added, guest: "c")
  expect staff_may(before, removed) and not guest_may(before, removed)
}

test "a request's row is owned by its own id" {
  before = two_requests()
  after = edited(before, state => state.requests.put("c", row("a", after_steps(""))))
  expect not staff_may(before, after)
}

test "a guest can change only their own request" {
  before = two_requests()
  after = edited(before, state => state.requests.put("a", row("a", after_steps("+a"))))
  expect guest_may(before, after) and not guest_may(before, after, guest: "b")
}

test "only staff can change a guest's token" {
  before = two_requests()
  after = edited(before, state => state.token_hashes.put("a", "00"))
  expect staff_may(before, after) and not guest_may(before, after)
}

test "a token doesn't outlast its request" {
  uninvited = two_requests()
  expect not staff_may(uninvited, edited(uninvited, state => state.token_hashes.put("c", "00")))

  before = edited(uninvited, state => state.token_hashes.put("a", "00"))
  removed = edited(before, state => state.requests.remove("a"))
  expect not staff_may(before, removed)
  expect staff_may(before, edited(removed, state => state.token_hashes.remove("a")))
}

test "a guest can't make, shift or remove a confirmed placement" {
  for (before, after) in [("+a", "+a 1>0"), ("+a 1>0", "+a")] {
    expect staff_may_replace(before, after) and not guest_may_replace(before, after)
  }

  expect guest_may_replace("+a", "+a -1")
  expect not guest_may_replace("+a 1>0", "+a -1")
}

test "a guest can't make, alter or end a rejection" {
  (before, after) =
    each(("+a", "+a 1!old"), ("+a 1!old", "+a 1!torn"), ("+a 1!old", "+a"), ("+a 1!old", "+a -1"))
  expect staff_may_replace(before, after)
  expect not guest_may_replace(before, after)
}

test "only staff can change a count" {
  after = each("+a 0#0", "+a 0#2", "+a 1#0")
  expect staff_may_replace("+a", after)
  expect not guest_may_replace("+a", after)
}

test "a guest can add and remove files beside a rejected one" {
  expect guest_may_replace("+a +b 2!old", each("+a +b 2!old +c", "+a +b 2!old -1"))
}

test "not even staff can make a request that already has files" {
  expect staff_may(State {}, holding(after_steps("")))
  expect not staff_may(State {}, holding(after_steps(each("+a", "+a 1>0"))))
}

test "a count of 0 can't be in a new request, but a saved one works" {
  saved = Checklist([Slot { name: "Lease" }, Slot { name: "Deed", count: 0 }])
  expect not staff_may(State {}, holding(saved))

  var with_file = copy saved
  _ = add_fake(edit with_file, "a")
  expect guest_may(holding(saved), holding(with_file))
}

test "a keyword with nothing to search for can't be in a new request, but a saved one still works" {
  saved =
    Checklist([Slot { name: "Identity", keywords: ["--", "passport"] }, Slot { name: "Other" }])
  expect not staff_may(State {}, holding(saved))

  var with_file = copy saved
  _ = add_fake(edit with_file, "a")
  expect guest_may(holding(saved), holding(with_file))
}

test "a request's title and slots never change, apart from the counts" {
  before = holding(after_steps(""))
  for after in [holding(after_steps(""), "Loan"), holding(Checklist([Slot { name: "Lease" }]))] {
    expect not staff_may(before, after)
  }
}

test "a new count changes no other slot, and nothing else that its slot asks for" {
  (lease, deed) = (Slot { name: "Lease", count: 2 }, Slot { name: "Deed" })
  before = holding(after_steps(""))
  expect staff_may(before, holding(Checklist([copy lease, copy deed])))

  changed: List<slots.Slots> = [
    [Slot { ..lease, name: "Rent" }, copy deed],
    [Slot { ..lease, types: ["pdf"] }, copy deed],
    [Slot { ..lease, keywords: ["lease"] }, copy deed],
    [Slot { ..lease, min_bytes: 2 }, copy deed],
    [Slot { ..lease, max_bytes: 2 }, copy deed],
    [copy lease, Slot { ..deed, count: 2 }],
    [copy lease, Slot { ..deed, name: "Will" }],
    [copy lease, copy deed, copy deed],
  ]
  for after in changed { expect not staff_may(before, holding(Checklist(after))) }
}

test "a new count adds and loses no file, and makes and ends no confirmation or rejection" {
  expect staff_may_replace("+a +b +c 1>0 2!old", "+a +b +c 1>0 2!old 1#0")
  for (before, after) in [
    ("+a", "+a -1 0#0"),
    ("+a", "+a +b 0#2"),
    ("+a 1>0", "+a 0#0"),
    ("+a", "+a 1>0 0#2"),
    ("+a 1!old", "+a 0#2"),
    ("+a", "+a 1!old 0#0"),
  ] {
    expect not changes.keeps_slots(after_steps(before), after_steps(after))
    expect not staff_may_replace(before, after)
  }
}

test "not even staff can lose a file, except by removing it" {
  expect staff_may_replace("+a +b", each("+a +b +c", "+a +b -1", "+a +b -2"))
  for (before, after) in [
    ("+a", ""),  // a fresh checklist
    ("+a 1>0", ""),
    ("+a +b", "+a"),  // a stale one
    ("+a +b", "+a +b -1 -2"),
    ("+a", "+a -1 +b"),
    ("+a", "+a=b"),
    ("+a", "+b=a"),
    ("+a 1>0", "+a -1"),
  ] {
    expect not changes.keeps_files(after_steps(before), after_steps(after))
    expect not staff_may_replace(before, after)
  }
}

test "not even staff can shift a confirmed file, except by withdrawing its confirmation" {
  expect staff_may_replace("+a +b 1>0", each("+a +b 1>0 2>1", "+a +b 1>0 -2", "+a +b"))
  for (before, after) in [
    ("+a 1>0", "+a 1>1"),
    ("+a +b 1>0 2>1", "+a +b"),
    ("+a +b 1>0", "+a +b 2>0"),
    ("+a +b 1>0", "+a +b -2"),
    ("+a 1>0", "+a +b"),
    ("+a 1>0", "+a 1!old"),
  ] {
    expect not changes.keeps_confirmations(after_steps(before), after_steps(after))
    expect not staff_may_replace(before, after)
  }
}

test "not even staff can place a rejected file, except by lifting its rejection" {
  expect staff_may_replace("+a +b 1!old", each("+a +b 1!old 2>0", "+a +b 1!old 2!old", "+a +b"))
  for (before, after) in [
    ("+a 1!old", "+a 1>0"),
    ("+a +b 1!old 2!old", "+a +b"),
    ("+a +b 1!old", "+a +b 2>0"),
    ("+a +b 1!old", "+a +b -2"),
    ("+a 1!old", "+a +b"),
  ] {
    expect not changes.keeps_rejections(after_steps(before), after_steps(after))
    expect not staff_may_replace(before, after)
  }
}

test "a file's number is never used again" {
  expect staff_may_replace("+a -1", "+a -1 +b")
  after = each("", "+a", "+b")
  expect not changes.keeps_numbers(after_steps("+a -1"), after_steps(after))
  expect not staff_may_replace("+a -1", after)
}

// Where a file was uploaded. An earlier version didn't record that.
type Origin = here | elsewhere | unknown
type Origins = List<Origin> where it.size <= 4

fn with_files(origins: [Origin]) -> State {
  var list = Checklist([Slot { name: "Lease", count: 2 }])
  for index, origin in origins {
    _ = add_fake(edit list, "a", match origin {
      :here => fake_contents("{index}", uploaded_to: "a")
      :elsewhere => fake_contents("{index}", uploaded_to: "b")
      :unknown => file_contents.from_earlier_version(attachments.fake_file("{index}"))
    })
  }

  holding(list)
}

test "whoever changes a request, it keeps its old files and gains only its own" (
  are_old: List<Bool>,
  gained: Origins,
) {
  held = are_old.first_items(3).map(is_old => if is_old { Origin.unknown } else { Origin.here })
  (before, after) = (with_files(held), with_files(held + gained))
  are_own = gained.all(origin => origin is :here)
  expect staff_may(before, after) == are_own and guest_may(before, after) == are_own
}

test "a file can't be swapped for another request's, even with the same name and bytes" {
  before = with_files([each(Origin.here, Origin.unknown)])
  expect not staff_may(before, with_files([:elsewhere]))
}
