import ./fakes { add_fake, fake_contents }
import ./file_names

fn Checklist.placements(self) -> List<Placement> { @files.map(file => file.placement) }

// Slot 0 takes a passport or a license, and slot 1 only a license.
fn two_documents() -> Checklist {
  Checklist([
    Slot { name: "Identity", keywords: ["passport", "license"] },
    Slot { name: "Right to drive", keywords: ["license"] },
  ])
}

test "a new file shifts an earlier guess" {
  var list = two_documents()
  expect add_fake(edit list, "license.pdf") == 1
  expect list.placements() == [:guessed(0)] and not list.is_fillable()
  expect add_fake(edit list, "passport.pdf") == 2
  expect list.placements() == [:guessed(1), :guessed(0)] and list.is_fillable()
}

test "a leftover takes a removed file's place, and its number isn't used again" {
  var list = two_documents()
  for name in ["passport 1.pdf", "passport 2.pdf"] { _ = add_fake(edit list, name) }
  expect list.placements() == [:guessed(0), :leftover]
  list.remove(1)
  expect list.placements() == [:guessed(0)]
  list.remove(2)
  expect list.remove(2) fails :no_such_file
  expect add_fake(edit list, "passport 2.pdf") == 3
}

test "the same contents can't fill two slots under two names" {
  var list = two_documents()
  _ = add_fake(edit list, "license.pdf")
  same = fake_contents("license.pdf")
  expect add_fake(edit list, "license (1).pdf", same) fails :duplicate_file(Upload {
    number: 1,
    ..,
  })
}

test "a request holds 500 files" {
  var list = two_documents()
  for i in 0..500 { _ = add_fake(edit list, "{i}.txt") }
  expect add_fake(edit list, "passport.pdf") fails :too_many_files
  list.reject(1, "Blurred")
  expect add_fake(edit list, "passport.pdf") fails :too_many_files
}

test "a confirmed file doesn't shift, even though that would fill the request" {
  var list = two_documents()
  list.confirm(add_fake(edit list, "license.pdf"), 0)
  _ = add_fake(edit list, "passport.pdf")
  expect list.placements() == [:confirmed(0), :leftover] and not list.is_fillable()

  list.withdraw_confirmation(1)
  expect list.placements() == [:guessed(1), :guessed(0)] and list.is_fillable()
}

test "confirming a file in another slot makes the guess there give way" {
  var list = two_documents()
  for name in ["license 1.pdf", "license 2.pdf"] { _ = add_fake(edit list, name) }
  list.confirm(2, 0)
  expect list.placements() == [:guessed(1), :confirmed(0)]
}

test "a confirmation can be repeated, but can't break a slot's rules or another confirmation" {
  var list = two_documents()
  for name in ["license.pdf", "passport.pdf"] { _ = add_fake(edit list, name) }
  for _ in 0..2 { list.confirm(1, 0) }
  expect list.confirm(1, 1) fails :file_is_confirmed
  expect list.remove(1) fails :file_is_confirmed
  expect list.confirm(2, 0) fails :slot_is_full
  expect list.confirm(2, each(1, 2)) fails :does_not_fit
  expect list.confirm(3, 0) fails :no_such_file
  expect list.placements() == [:confirmed(0), :leftover]
}

test "a checklist that was saved with a hidden file is put right by its next upload or removal" {
  var list = Checklist([
    Slot { name: "Passport", keywords: ["passport"] },
    Slot { name: "Other", types: ["pdf"] },
  ])
  for name in ["passport.pdf", "cat.txt"] { _ = add_fake(edit list, name) }
  list.files[0].placement = :guessed(1)

  if each(true, false) { _ = add_fake(edit list, "dog.txt") } else { list.remove(2) }
  expect list.files[0].placement == :guessed(0)
}

fn with_payslips(count: Count) -> Checklist {
  var list = Checklist([Slot { name: "Payslips", keywords: ["payslip"], count }])
  for i in 0..count { _ = add_fake(edit list, "payslip {i}.pdf") }
  list
}

test "a lower count sends the highest-numbered guesses away, and a higher one brings them back" {
  var list = with_payslips(4)
  list.confirm(4, 0)
  list.set_count(0, 2)
  expect list.placements() == [:guessed(0), :leftover, :leftover, :confirmed(0)]
  list.set_count(0, 3)
  expect list.placements() == [:guessed(0), :guessed(0), :leftover, :confirmed(0)]
}

test "a guess that needn't leave keeps its place from an earlier leftover" {
  var list = with_payslips(3)
  list.reject(1, "Blurred")
  list.set_count(0, 2)
  list.lift_rejection(1)
  list.set_count(0, 1)
  expect list.placements() == [:leftover, :guessed(0), :leftover]
}

test "a count can go down to the slot's confirmed files, and no lower" {
  var list = with_payslips(3)
  for number in [2, 3] { list.confirm(number, 0) }
  before = copy list
  expect list.set_count(0, each(0, 1)) fails :count_below_confirmed
  expect list == before
  list.set_count(0, 2)
  expect list.placements() == [:leftover, :confirmed(0), :confirmed(0)] and list.is_complete()
}

test "a count needs a slot, and the slots ask for at most 500 files in all" {
  var list = two_documents()
  expect list.set_count(2, 1) fails :no_such_slot
  expect list.set_count(0, 500) fails :too_many_wanted
  list.set_count(1, 0)
  list.set_count(0, 500)
  expect list.set_count(1, 1) fails :too_many_wanted
}

test "a checklist that was saved with a hidden file is put right by a new count, but not its own" {
  var list = Checklist([Slot { name: "Passport", keywords: ["passport"] }, Slot { name: "Other" }])
  _ = add_fake(edit list, "passport.pdf")
  list.files[0].placement = :guessed(1)

  list.set_count(1, 1)
  expect list.placements() == [:guessed(1)]
  list.set_count(1, 2)
  expect list.placements() == [:guessed(0)]
}

// Slot 0 wants a file with "a" in its name, slot 1 two with "b", and slot 2 one with "c". A file's
// type has the same letters, so that a slot without keywords can take the same files.
const lettered_types: List<file_names.FileType> = ["a", "b", "c", "ab", "ac", "bc", "abc"]

fn lettered_slot(letter: Str, count: slots.Count, has_keyword: Bool) -> Slot {
  if has_keyword {
    return Slot { name: "By name", count, keywords: [slots.Keyword(letter)] }
  }

  Slot { name: "By type", count, types: lettered_types.filter(letters => letters.contains(letter)) }
}

fn lettered_checklist(keyword_bits: Int) -> Checklist {
  Checklist([
    lettered_slot("a", 1, (keyword_bits & 1) != 0),
    lettered_slot("b", 2, (keyword_bits & 2) != 0),
    lettered_slot("c", 1, (keyword_bits & 4) != 0),
  ])
}

type Index = Int where 0 <= it < 3
type Number = Int where 1 <= it <= 6
type SmallCount = Int where 0 <= it <= 3

type Step =
  | add(Bool, Bool, Bool)
  | remove(Number)
  | remove_as_staff(Number)
  | confirm(Number, Index)
  | override(Number, Index)
  | withdraw(Number)
  | reject(Number)
  | lift(Number)
  | set_count(Index, SmallCount)

type Steps = List<Step> where it.size <= 60

// What the spec says of a file, with no guesses.
data ModelFile { number: Int, fits: List<Bool>, confirmed: Int? = none, is_rejected: Bool = false }

// Whether some assignment of these files leaves no slot wanting.
fn model_can_fill(files: [ModelFile], wanted: [Int]) -> Bool {
  if wanted.all(count => count == 0) { return true }
  if files.is_empty() { return false }

  for slot in 0..3 {
    may_go = if files[0].confirmed is some(fixed) { fixed == slot } else { files[0].fits[slot] }
    if not may_go or wanted[slot] == 0 { continue }
    var rest = copy wanted
    rest[slot] -= 1
    if model_can_fill(files[1..], rest) { return true }
  }

  model_can_fill(files[1..], wanted)
}

// Returns whether the spec allows the step, and takes it if so.
fn model_step(
  edit files: List<ModelFile>,
  edit counts: List<Int>,
  step: Step,
  next_number: Int,
) -> Bool {
  match step {
    :add(a, b, c) => files.push(ModelFile { number: next_number, fits: [a, b, c] })
    :remove(number) | :remove_as_staff(number) => {
      at = files.find_where(file => file.number == number and file.confirmed is none)
        else return false
      if files[at].is_rejected and step is :remove(_) { return false }
      _ = files.remove(at)
    }
    :confirm(number, slot) | :override(number, slot) => {
      at = files.find_where(file => file.number == number) else return false
      if files[at].is_rejected { return false }
      if files[at].confirmed is some(fixed) { return fixed == slot }
      taken = files.count(file => file.confirmed == slot)
      if not (files[at].fits[slot] or step is :override(_, _)) { return false }
      if taken == counts[slot] { return false }
      files[at].confirmed = slot
    }
    :withdraw(number) => {
      at = files.find_where(file => file.number == number) else return false
      files[at].confirmed = none
    }
    :reject(number) => {
      at = files.find_where(file => file.number == number and file.confirmed is none)
        else return false
      files[at].is_rejected = true
    }
    :lift(number) => {
      at = files.find_where(file => file.number == number) else return false
      files[at].is_rejected = false
    }
    :set_count(slot, count) => {
      if files.count(file => file.confirmed == slot) > count { return false }
      counts[slot] = count
    }
  }

  true
}

fn Checklist.take_step(edit self, step: Step) -> Bool {
  {
    match step {
      :add(a, b, c) => {
        letters = [(a, "a"), (b, "b"), (c, "c")].filter(pair => pair.0).map(pair => pair.1)
        _ = add_fake(edit self, "{letters.join(" ")}{@last_number}.{letters.join("")}")
      }
      :remove(number) => @remove(number)
      :remove_as_staff(number) => @remove(number, even_if_rejected: true)
      :confirm(number, slot) => @confirm(number, slot)
      :override(number, slot) => @confirm(number, slot, override: true)
      :withdraw(number) => @withdraw_confirmation(number)
      :reject(number) => @reject(number, "Expired")
      :lift(number) => @lift_rejection(number)
      :set_count(slot, count) => @set_count(slot, count)
    }
  } catch _ {
    return false
  }

  true
}

test "any history agrees with a model that tries every assignment" (steps: Steps) {
  for keyword_bits in 0..8 { check_history(steps, lettered_checklist(keyword_bits)) }
}

fn check_history(steps: Steps, take list: Checklist) {
  var files = List<ModelFile>(), counts: List<Int> = [1, 2, 1]
  for step in steps {
    is_allowed = model_step(edit files, edit counts, step, list.last_number + 1)
    expect list.take_step(step) == is_allowed
    expect list.slots.map(slot => Int(slot.count)) == counts
    expect list.is_fillable() == model_can_fill(files.filter(file => not file.is_rejected), counts)
    expect list.is_complete() == (files.count(file => file.confirmed is not none) == counts.sum())
    expect list.files.size == files.size
    for i, file in list.files {
      confirmed: Int? = if file.placement is :confirmed(slot) { slot } else { none }
      expect (file.number, confirmed) == (files[i].number, files[i].confirmed)
      expect (file.placement is :rejected(_)) == files[i].is_rejected
      if file.placement is :guessed(slot) { expect files[i].fits[slot] }
    }

    // No slot with keywords is short of a file that's only guessed into one without.
    for gap in list.gaps() {
      if list.slots[gap.slot].keywords.is_empty() { continue }
      for i, file in list.files {
        :guessed(slot) = file.placement else continue
        expect not (files[i].fits[gap.slot] and list.slots[slot].keywords.is_empty())
      }
    }

    // Staff can work down the list of guesses without the rest changing under them.
    for file in list.files {
      var confirming = copy list
      confirming.confirm(file.number, file.placement.slot() else continue)
      expect arrangement_of(confirming.files) == arrangement_of(list.files)
    }
  }
}

test "the guesses and gaps are the same as if each rejected file had been removed" (steps: Steps) {
  for keyword_bits in 0..8 {
    var list = lettered_checklist(keyword_bits), without = lettered_checklist(keyword_bits)
    for step in steps {
      if step is :lift(_) { continue }  // A removed file can't come back under its number.
      _ = list.take_step(step)
      _ = without.take_step(if step is :reject(number) { :remove(number) } else { step })
      expect list.files.filter(file => file.placement is not :rejected(_)) == without.files
      expect list.gaps() == without.gaps()
    }
  }
}
