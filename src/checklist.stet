// A request's slots, the files that have come, and where each of them is placed. Every change ends
// by matching again, so the stored guesses are always as good as they can be.
part checklist_proof

import server/attachments
import server/store
import ./changes
import ./file_contents { Contents }
import ./matching { Gap, Problem, load, places_filled }
import ./slots { Count, Description, Slot, Slots, max_files }

pub type Reason = Text
  where not it.is_blank() and it.char_count() <= 500, "must have 1 to 500 characters"

// A slot is named by its index in the checklist.
pub type Placement = leftover | guessed(Size) | confirmed(Size) | rejected(Reason)

pub fn Placement.slot(self) -> Size? {
  match self {
    :leftover | :rejected(_) => none
    :guessed(slot) | :confirmed(slot) => slot
  }
}

// Whether staff chose it, and not the matcher.
pub fn Placement.is_decided(self) -> Bool { self is :confirmed(_) | :rejected(_) }

pub data Upload {
  number: Int,  // counts from 1 in each request, and is never used again
  description: Description,
  contents: Contents,
  // The slots whose rules it met when it came. They're saved so that a later version of Unicode
  // can't make a placed file stop fitting.
  fits: List<Size>,
  placement: Placement = :leftover,
}

pub Upload is store.Row {
  version = 2
  fn upgrade(take old: UploadV1) -> Upload {
    UploadV1 { number, description, contents, fits, placement } = take old
    Upload {
      number,
      description,
      contents: file_contents.from_earlier_version(contents),
      fits,
      placement,
    }
  }
}

// An Upload as it was saved before its contents said which request they were uploaded to.
data UploadV1 {
  number: Int,
  description: Description,
  contents: attachments.File,
  fits: List<Size>,
  placement: Placement = :leftover,
}

pub UploadV1 is store.Row

pub fn Upload.is_overridden(self) -> Bool { @placement is :confirmed(slot) and not @fits.has(slot) }

pub type Refusal =
  | no_such_file
  | duplicate_file(Upload)  // the file that it copies
  | too_many_files
  | file_is_confirmed
  | file_is_rejected
  | does_not_fit
  | slot_is_full
  | slot_wants_none
  | no_such_slot
  | too_many_wanted
  | count_below_confirmed

pub type Checklist {
  pub readonly slots: Slots,
  pub readonly files: List<Upload> = [],  // in the order that they came
  pub readonly last_number: Int = 0,
}
  claim is_valid(@slots, @files, assigned(@files))

  // No two files share a number, and a number is never used again.
  // allow(slow-guard): A request holds at most 500 files.
  claim is_numbered(@files, @last_number)
  claim every pub method { @last_number >= old @last_number }

  // A new checklist is as full as it can be, and it stays so.
  claim every pub method {
    if is_fullest(old @slots, old @files) { is_fullest(@slots, @files) }
  }

  // No change leaves a file hidden in a slot without keywords. That isn't claimed of every
  // checklist, since one that an earlier version saved may hide a file, and still has to open.
  claim every pub method { identical(self, old self) or hides_no_file(@slots, @files) }

  // A confirmed placement never shifts.
  claim every pub method except [withdraw_confirmation] {
    every file in old @files {
      if file.placement is :confirmed(_) { is_kept_in_place(file, @files) }
    }
  }

  // Only confirming makes a file confirmed.
  claim every pub method except [confirm] {
    every file in @files {
      if file.placement is :confirmed(_) { is_kept_in_place(file, old @files) }
    }
  }

  // A rejection lasts, with its reason, until it's lifted or replaced or its file is removed.
  claim every pub method except [reject, lift_rejection, remove] {
    every file in old @files {
      if file.placement is :rejected(_) { is_kept_in_place(file, @files) }
    }
  }

  // Only rejecting makes a file rejected.
  claim every pub method except [reject] {
    every file in @files {
      if file.placement is :rejected(_) { is_kept_in_place(file, old @files) }
    }
  }

  // Files only come by being added, and only go by being removed.
  claim every pub method except [add] {
    every file in @files { is_kept(file, old @files) }
  }

  claim every pub method except [remove] {
    every file in old @files { is_kept(file, @files) }
  }

  claim every pub method except [set_count] { @slots == old @slots }
  claim every pub method {
    if fails { identical(self, old self) }
  }

  // Each method passes the rules on stored data, so a route that calls one needs no proof.
  claim every pub method { changes.is_fair_spec(old self, self) }
  claim every pub method except [add] {
    every id: Text { changes.gains_only_own_files_spec(id, old self, self) }
  }

pub Checklist is store.Row

pub fn Checklist.new(slots: Slots) -> Checklist {
  claim is_fullest(result.slots, result.files)
  claim result.slots == slots and result.files.is_empty()

  Checklist { slots }
}

// Whether the files, as they're placed, satisfy every slot.
pub fn Checklist.is_fillable(self) -> Bool {
  claim result == satisfies(@slots, assigned(@files))
  claim if is_fullest(@slots, @files) {
    result
      == any other: List<Size?> { is_valid(@slots, @files, other) and satisfies(@slots, other) }
  }

  problem = problem_of(@slots, @files)
  prove every other: List<Size?> {
    if is_fullest(@slots, @files) and is_valid(@slots, @files, other) and satisfies(@slots, other) {
      satisfies(@slots, assigned(@files))
    }
  } by {
    matching.as_full_satisfies(problem, assigned(@files), other)
  }

  problem.is_filled_by(arrangement_of(@files))
}

// Whether confirmed files alone satisfy every slot.
pub fn Checklist.is_complete(self) -> Bool {
  claim result == every index, slot in @slots { confirmed_in(@files, index) == slot.count }

  prove every file in @files {
    if file.placement is :guessed(slot) {
      slot < @slots.size
        and has_guess(@files, slot)
        and confirmed_in(@files, slot) < @slots[slot].count
    }
  }

  @is_fillable() and not @files.any(file => file.placement is :guessed(_))
}

pub fn Checklist.gaps(self) -> List<Gap> {
  claim every gap in result {
    gap.slot < @slots.size
      and 0 < gap.missing == @slots[gap.slot].count - load(assigned(@files), gap.slot)
  }

  claim every index, slot in @slots {
    if load(assigned(@files), index) < slot.count {
      any gap in result { gap.slot == index }
    }
  }

  claim every index, gap in result {
    every earlier in 0..index { result[earlier].slot < gap.slot }
  }

  problem_of(@slots, @files).gaps(arrangement_of(@files))
}

// Returns the new file's number.
pub fn Checklist.add(edit self, description: Description, contents: Contents) -> Int {
  claim if any file in old @files { file.contents.sha256() == contents.sha256() } {
    fails :duplicate_file(original)
      and original.contents.sha256() == contents.sha256()
      and is_kept_in_place(original, old @files)
  } else if (old @files).size >= 500 {
    fails :too_many_files
  } else {
    succeeds
  }

  claim if succeeds {
    @files.size == (old @files).size + 1
      and @files.last() is some(file)
      and file.number == result > old @last_number
      and file.description == description
      and identical(file.contents, contents)
      and every index, slot in @slots { file.fits.has(index) == slots.fits(description, slot) }
  }

  claim changes.has_same_slots_and_decisions_spec(old self, self)
  claim if contents.uploaded_to is some(id) {
    changes.gains_only_own_files_spec(id, old self, self)
  }

  // A second copy would let one document fill two places.
  if @files.first_where(file => file.contents.sha256() == contents.sha256()) is some(original) {
    fail Refusal.duplicate_file(original)
  }

  if @files.size >= max_files { fail Refusal.too_many_files }

  @last_number += 1
  fits = slots.fitting(@slots, description)
  @files.push(Upload { number: @last_number, description, contents, fits })
  rematch(@slots, edit @files)
  @last_number
}

pub fn Checklist.remove(edit self, number: Int, even_if_rejected: Bool = false) {
  claim match numbered(old @files, number)?.placement {
    none => fails :no_such_file
    some(:confirmed(_)) => fails :file_is_confirmed
    some(:rejected(_)) => if even_if_rejected { succeeds } else { fails :file_is_rejected }
    else => succeeds
  }

  claim if succeeds { numbered(@files, number) is none }
  claim every file in old @files { file.number == number or is_kept(file, @files) }
  claim keeps_other_rejections(old @files, @files, number)
  claim even_if_rejected or changes.has_same_slots_and_decisions_spec(old self, self)

  index = @index_of(number)
  if @files[index].placement is :confirmed(_) { fail Refusal.file_is_confirmed }
  if @files[index].placement is :rejected(_) and not even_if_rejected {
    fail Refusal.file_is_rejected
  }

  _ = @files.remove(index)
  rematch(@slots, edit @files)
}

// Fixes a file in any slot that it fits, whether or not that was the guess. Other guesses make way.
// With `override` it needn't fit the slot, so long as it isn't empty.
pub fn Checklist.confirm(edit self, number: Int, slot: Size, override: Bool = false) {
  claim match numbered(old @files, number) {
    none => fails :no_such_file
    some(file) => if file.placement is :rejected(_) {
      fails :file_is_rejected
    } else if file.placement is :confirmed(current) {
      if current == slot {
        succeeds and identical(self, old self)
      } else {
        fails :file_is_confirmed
      }
    } else if not file.fits.has(slot)
        and (not override or file.description.size == 0 or slot >= @slots.size) {
      fails :does_not_fit
    } else if slot < @slots.size and @slots[slot].count == 0 {
      fails :slot_wants_none
    } else if slot < @slots.size and confirmed_in(old @files, slot) == @slots[slot].count {
      fails :slot_is_full
    } else {
      succeeds
    }
  }

  // Staff are only told that a slot is full of confirmed files if it has one for them to withdraw.
  claim if fails :slot_is_full {
    any file in @files { file.placement == :confirmed(slot) }
  }

  claim if succeeds {
    any file in @files { file.number == number and file.placement == :confirmed(slot) }
  }

  claim every file in @files {
    if file.number != number and file.placement is :confirmed(_) {
      is_kept_in_place(file, old @files)
    }
  }

  index = @index_of(number)
  if @files[index].placement is :rejected(_) { fail Refusal.file_is_rejected }
  if @files[index].placement is :confirmed(current) {
    if current == slot { return }
    fail Refusal.file_is_confirmed
  }

  may_override = override and slot < @slots.size and @files[index].description.size > 0
  if not @files[index].fits.has(slot) and not may_override { fail Refusal.does_not_fit }
  if @slots.get(slot)?.count == 0 { fail Refusal.slot_wants_none }

  proof guesses_make_up_the_load(@files, slot)
  is_moving = @files[index].placement != :guessed(slot)
  if is_moving and not problem_of(@slots, @files).has_room(arrangement_of(@files), slot) {
    displaced = @files.find_last_where(file => file.placement == :guessed(slot))
      else fail Refusal.slot_is_full
    @files[displaced].placement = :leftover
  }

  @files[index].placement = :confirmed(slot)
  rematch(@slots, edit @files)
}

// Makes a confirmed file a guess again, which may then shift like any other. One that doesn't fit
// its slot has to leave it.
pub fn Checklist.withdraw_confirmation(edit self, number: Int) {
  claim if numbered(old @files, number) is none { fails :no_such_file } else { succeeds }
  claim every file in @files {
    if file.number == number { file.placement is not :confirmed(_) }
  }

  claim every file in old @files {
    if file.number != number and file.placement is :confirmed(_) { is_kept_in_place(file, @files) }
  }

  index = @index_of(number)
  :confirmed(slot) = @files[index].placement else return
  @files[index].placement = if @files[index].is_overridden() { :leftover } else { :guessed(slot) }
  rematch(@slots, edit @files)
}

// Keeps a file out of every slot, or replaces the reason if it's already rejected.
pub fn Checklist.reject(edit self, number: Int, reason: Reason) {
  claim match numbered(old @files, number)?.placement {
    none => fails :no_such_file
    some(:confirmed(_)) => fails :file_is_confirmed
    else => succeeds
  }

  claim if succeeds {
    any file in @files {
      file.number == number and file.placement == :rejected(reason)
    }
  }

  claim keeps_other_rejections(old @files, @files, number)
  claim keeps_other_rejections(@files, old @files, number)

  index = @index_of(number)
  if @files[index].placement is :confirmed(_) { fail Refusal.file_is_confirmed }

  @files[index].placement = :rejected(reason)
  rematch(@slots, edit @files)
}

// Matches a rejected file again, as if it had just come.
pub fn Checklist.lift_rejection(edit self, number: Int) {
  claim match numbered(old @files, number)?.placement {
    none => fails :no_such_file
    some(:rejected(_)) => succeeds
    else => succeeds and identical(self, old self)
  }

  claim every file in @files {
    if file.number == number { file.placement is not :rejected(_) }
  }

  claim keeps_other_rejections(old @files, @files, number)

  index = @index_of(number)
  if @files[index].placement is not :rejected(_) { return }
  @files[index].placement = :leftover
  rematch(@slots, edit @files)
}

// Changes how many files a slot asks for. Confirmed files can't leave it, so it can't ask for fewer
// than those.
pub fn Checklist.set_count(edit self, slot: Size, count: Count) {
  claim if slot >= (old @slots).size {
    fails :no_such_slot
  } else if count == (old @slots)[slot].count {
    succeeds and identical(self, old self)
  } else if (old @slots).sum(each => each.count) - (old @slots)[slot].count + count > 500 {
    fails :too_many_wanted
  } else if confirmed_in(old @files, slot) > count {
    fails :count_below_confirmed
  } else {
    succeeds
  }

  claim if succeeds {
    @slots.size == (old @slots).size and every index, was in old @slots {
      @slots[index] == if index == slot { Slot { ..was, count } } else { was }
    }
  }

  claim differ_in_guesses(old @files, @files) and @last_number == old @last_number

  // Even if it wasn't before, the checklist is as full as the new counts allow.
  claim if @slots != old @slots { is_fullest(@slots, @files) }

  if slot >= @slots.size { fail Refusal.no_such_slot }
  if count == @slots[slot].count { return }
  if @slots.sum(each => each.count) - @slots[slot].count + count > max_files {
    fail Refusal.too_many_wanted
  }

  if @files.count(file => file.placement == :confirmed(slot)) > count {
    fail Refusal.count_below_confirmed
  }

  evict_guesses(edit @files, slot, count)

  // allow(slow-guard): A request has at most 100 slots.
  @slots[slot].count = count
  rematch(@slots, edit @files)
}

// Makes leftovers of a slot's highest-numbered guesses, until it holds at most `count` files.
fn evict_guesses(edit files: List<Upload>, slot: Size, count: Count) {
  proved require confirmed_in(files, slot) <= count
  claim load(assigned(files), slot) == min(load(assigned(old files), slot), count)
  claim evicts_last_guesses(old files, files, slot)
  claim every other: Int {
    load(assigned(files), other) <= load(assigned(old files), other)
  }

  claim terminates

  while matching.files_in(arrangement_of(files), slot) > count {
    decreases load(assigned(files), slot)

    last = files.find_last_where(file => file.placement == :guessed(slot))
      else panic("the slot has room for its confirmed files")
    files[last].placement = :leftover
  }
}

pub fn Checklist.file(self, number: Int) -> Upload {
  claim if numbered(@files, number) is some(file) {
    succeeds and identical(result, file)
  } else {
    fails :no_such_file
  }

  @files[@index_of(number)]
}

fn Checklist.index_of(self, number: Int) -> Size {
  @files.find_where(file => file.number == number) else fail Refusal.no_such_file
}

// A confirmed file has just one choice. The matcher never unplaces a file, so it can't shift.
fn Upload.choices(self) -> List<Size> {
  match @placement {
    :leftover | :guessed(_) => @fits
    :confirmed(slot) => [slot]
    :rejected(_) => []
  }
}

fn problem_of(all_slots: [Slot], files: [Upload]) -> Problem {
  Problem {
    counts: all_slots.map(slot => Size(slot.count)),
    has_keywords: all_slots.map(slot => not slot.keywords.is_empty()),
    choices: files.map(file => file.choices()),
  }
}

fn arrangement_of(files: [Upload]) -> List<Size?> { files.map(file => file.placement.slot()) }

fn rematch(all_slots: [Slot], edit files: List<Upload>) {
  proved require is_valid(all_slots, files, assigned(files))
  claim is_valid(all_slots, files, assigned(files)) and is_fullest(all_slots, files)
  claim hides_no_file(all_slots, files)
  claim differ_in_guesses(old files, files)
  claim terminates

  var placed = arrangement_of(files)
  problem_of(all_slots, files).arrange(edit placed)
  for index in 0..files.size {
    if files[index].placement.is_decided() { continue }
    files[index].placement = if placed[index] is some(slot) { :guessed(slot) } else { :leftover }
  }
}
