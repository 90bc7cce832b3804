import ./file_names { FileName }

// Adds a file whose contents are its name.
fn Checklist.add_named(edit self, name: FileName) -> Int {
  description = Description { name, file_type: file_names.type_of(name), size: name.size }
  @add(description, attachments.fake_file(name))
}

fn Checklist.placements(self) -> List<Placement> { @files.map(file => file.placement) }

// Slot 0 takes a passport or a license, and slot 1 only a license.
fn two_documents() -> Checklist {
  Checklist([
    Slot { name: "Identity", keywords: ["passport", "license"] },
    Slot { name: "Right to drive", keywords: ["license"] },
  ])
}

test "a new file shifts an earlier guess" {
  var list = two_documents()
  expect list.add_named("license.pdf") == 1
  expect list.placements() == [:guessed(0)] and not list.is_fillable()
  expect list.add_named("passport.pdf") == 2
  expect list.placements() == [:guessed(1), :guessed(0)] and list.is_fillable()
}

test "a leftover takes a removed file's place, and its number isn't used again" {
  var list = two_documents()
  for name in ["passport 1.pdf", "passport 2.pdf"] { _ = list.add_named(FileName(name)) }
  expect list.placements() == [:guessed(0), :leftover]
  list.remove(1)
  expect list.placements() == [:guessed(0)]
  list.remove(2)
  expect list.remove(2) fails :no_such_file
  expect list.add_named("passport 2.pdf") == 3
}

test "the same contents can't fill two slots under two names" {
  var list = two_documents()
  _ = list.add_named("license.pdf")
  second = Description { ..list.files[0].description, name: "license (1).pdf" }
  expect list.add(second, attachments.fake_file("license.pdf")) fails :duplicate_file
}

test "a request holds 500 files" {
  var list = two_documents()
  for i in 0..500 { _ = list.add_named(FileName("{i}.txt")) }
  expect list.add_named("passport.pdf") fails :too_many_files
}

test "a confirmed file doesn't shift, even though that would fill the request" {
  var list = two_documents()
  list.confirm(list.add_named("license.pdf"), 0)
  _ = list.add_named("passport.pdf")
  expect list.placements() == [:confirmed(0), :leftover] and not list.is_fillable()

  list.withdraw_confirmation(1)
  expect list.placements() == [:guessed(1), :guessed(0)] and list.is_fillable()
}

test "confirming a file in another slot makes the guess there give way" {
  var list = two_documents()
  for name in ["license 1.pdf", "license 2.pdf"] { _ = list.add_named(FileName(name)) }
  list.confirm(2, 0)
  expect list.placements() == [:guessed(1), :confirmed(0)]
}

test "a confirmation can be repeated, but can't break a slot's rules or another confirmation" {
  var list = two_documents()
  for name in ["license.pdf", "passport.pdf"] { _ = list.add_named(FileName(name)) }
  for _ in 0..2 { list.confirm(1, 0) }
  expect list.confirm(1, 1) fails :file_is_confirmed
  expect list.remove(1) fails :file_is_confirmed
  expect list.confirm(2, 0) fails :slot_is_full
  expect list.confirm(2, each(1, 2)) fails :does_not_fit
  expect list.confirm(3, 0) fails :no_such_file
  expect list.placements() == [:confirmed(0), :leftover]
}
