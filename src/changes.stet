// How a stored checklist may change. `State.rules` asks these of every route, so they compare the
// checklists before and after, and call none of the methods that made the change.
//
// Each check that `State.rules` calls has a twin for proofs, whose name ends in _spec. A twin is
// opaque so that a route's proof doesn't get lost in the details.
import ./checklist { Checklist, Upload }
import ./slots { Slot }

// Whether anyone, even staff, may make this change.
pub fn is_fair(before: Checklist, after: Checklist) -> Bool {
  claim result == is_fair_spec(before, after)

  keeps_slots(before, after)
    and keeps_files(before, after)
    and keeps_confirmations(before, after)
    and keeps_rejections(before, after)
    and keeps_numbers(before, after)
}

pub spec fn is_fair_spec(before: Checklist, after: Checklist) -> Bool {
  opaque
  keeps_slots(before, after)
    and keeps_files(before, after)
    and keeps_confirmations(before, after)
    and keeps_rejections(before, after)
    and keeps_numbers(before, after)
}

// The slots are as they were, unless the change sets one count, and does nothing else but shift
// guesses.
pub fn keeps_slots(before: Checklist, after: Checklist) -> Bool {
  if before.slots == after.slots { return true }

  differ_in_one_count(before.slots, after.slots)
    and before.files.all(file => is_among(file, after.files))
    and after.last_number == before.last_number
    and has_decisions_of(before, after)
    and has_decisions_of(after, before)
}

fn differ_in_one_count(before: [Slot], after: [Slot]) -> Bool {
  before.size == after.size and any changed in 0..before.size {
    after[changed] == Slot { ..before[changed], count: after[changed].count }
      and every index, slot in before { index == changed or after[index] == slot }
  }
}

// Every file is still there, unless the change removes one that isn't confirmed, and adds none.
pub fn keeps_files(before: Checklist, after: Checklist) -> Bool {
  lost = before.files.first_where(file => not is_among(file, after.files)) else return true
  lost.placement is not :confirmed(_)
    and after.files.size == before.files.size - 1
    and after.last_number == before.last_number
    and before.files.all(file => file.number == lost.number or is_among(file, after.files))
}

// Every confirmed file is where it was, unless the change withdraws one confirmation, and makes no
// other, and neither adds nor removes a file. Rejecting a file is no way to withdraw it.
pub fn keeps_confirmations(before: Checklist, after: Checklist) -> Bool {
  withdrawn =
    before.files.first_where(file => is_confirmation_missing(file, after.files)) else return true
  before.files.all(
    file => file.number == withdrawn.number or not is_confirmation_missing(file, after.files)
  )
    and not after.files.any(
      file => file.number == withdrawn.number and file.placement is :rejected(_)
    )
    and confirms_adds_and_removes_nothing(before, after)
}

// Every rejected file is still rejected or is gone, unless the change lifts one rejection.
pub fn keeps_rejections(before: Checklist, after: Checklist) -> Bool {
  lifted = before.files.first_where(file => is_lifted(file, after.files)) else return true
  before.files.all(file => file.number == lifted.number or not is_lifted(file, after.files))
    and confirms_adds_and_removes_nothing(before, after)
}

fn confirms_adds_and_removes_nothing(before: Checklist, after: Checklist) -> Bool {
  not after.files.any(file => is_confirmation_missing(file, before.files))
    and before.files.all(file => is_among(file, after.files))
    and after.last_number == before.last_number
}

// A number stands for one file for good, so staff can't confirm a file that they haven't seen.
pub fn keeps_numbers(before: Checklist, after: Checklist) -> Bool {
  after.last_number >= before.last_number
    and after.files.all(file => file.number > before.last_number or is_among(file, before.files))
}

// Each file was uploaded to the request with this id, or else was in it already, since one that an
// earlier version saved doesn't say where it was uploaded.
pub fn gains_only_own_files(id: Str, before: Checklist, after: Checklist) -> Bool {
  claim result == gains_only_own_files_spec(id, before, after)

  after.files.all(file => file.contents.uploaded_to == id or is_among(file, before.files))
}

pub spec fn gains_only_own_files_spec(id: Str, before: Checklist, after: Checklist) -> Bool {
  opaque
  every file in after.files {
    file.contents.uploaded_to == id or is_among(file, before.files)
  }
}

// The slots are the same, counts included. The same files are confirmed in the same slots, and
// rejected for the same reasons.
pub fn has_same_slots_and_decisions(before: Checklist, after: Checklist) -> Bool {
  claim result == has_same_slots_and_decisions_spec(before, after)

  before.slots == after.slots
    and has_decisions_of(before, after)
    and has_decisions_of(after, before)
}

pub spec fn has_same_slots_and_decisions_spec(before: Checklist, after: Checklist) -> Bool {
  opaque
  before.slots == after.slots
    and has_decisions_of(before, after)
    and has_decisions_of(after, before)
}

fn has_decisions_of(list: Checklist, other: Checklist) -> Bool {
  other.files.all(decided => {
    not decided.placement.is_decided()
      or list.files.any(
        file => file.number == decided.number and file.placement == decided.placement
      )
  })
}

// Whether one of `files` is this file, wherever it's placed.
fn is_among(file: Upload, files: [Upload]) -> Bool {
  files.any(other => {
    other.number == file.number
      and other.description == file.description
      and other.contents == file.contents
  })
}

// Whether the file is confirmed, and `files` doesn't have it confirmed in the same slot.
fn is_confirmation_missing(file: Upload, files: [Upload]) -> Bool {
  file.placement is :confirmed(_)
    and not files.any(other => other.number == file.number and other.placement == file.placement)
}

// Whether the file is rejected, and `files` has it without a rejection.
fn is_lifted(file: Upload, files: [Upload]) -> Bool {
  file.placement is :rejected(_)
    and files.any(other => other.number == file.number and other.placement is not :rejected(_))
}
