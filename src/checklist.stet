// A request's slots, the files that have come, and where each of them is placed. Every change ends
// by matching again, so the stored guesses are always as good as they can be.
import server/attachments
import server/store
import ./matching { Problem }
import ./slots { Description, Slot, Slots, max_files }

// A slot is named by its index in the checklist.
pub type Placement = leftover | guessed(Size)

pub fn Placement.slot(self) -> Size? {
  match self {
    :leftover => none
    :guessed(slot) => slot
  }
}

pub data Upload {
  number: Int,  // counts from 1 in each request, and is never used again
  description: Description,
  contents: attachments.File,
  // The slots whose rules it met when it came. They're saved so that a later version of Unicode
  // can't make a placed file stop fitting.
  fits: List<Size>,
  placement: Placement = :leftover,
}

pub type Refusal = no_such_file | duplicate_file | too_many_files

pub type Checklist {
  pub readonly slots: Slots,
  pub readonly files: List<Upload> = [],  // in the order that they came
  last_number: Int = 0,
}

pub Checklist is store.Row

pub fn Checklist.new(slots: Slots) -> Checklist { Checklist { slots } }

// Whether the files, as they're placed, satisfy every slot.
pub fn Checklist.is_fillable(self) -> Bool {
  problem_of(@slots, @files).is_filled_by(arrangement_of(@files))
}

// Returns the new file's number.
pub fn Checklist.add(edit self, description: Description, contents: attachments.File) -> Int {
  // A second copy would let one document fill two places.
  if @files.any(file => file.contents.sha256 == contents.sha256) { fail Refusal.duplicate_file }
  if @files.size >= max_files { fail Refusal.too_many_files }

  @last_number += 1
  fits = slots.fitting(@slots, description)
  @files.push(Upload { number: @last_number, description, contents, fits })
  rematch(@slots, edit @files)
  @last_number
}

pub fn Checklist.remove(edit self, number: Int) {
  _ = @files.remove(@index_of(number))
  rematch(@slots, edit @files)
}

pub fn Checklist.file(self, number: Int) -> Upload { @files[@index_of(number)] }

fn Checklist.index_of(self, number: Int) -> Size {
  @files.find_where(file => file.number == number) else fail Refusal.no_such_file
}

fn problem_of(all_slots: [Slot], files: [Upload]) -> Problem {
  Problem { counts: all_slots.map(slot => Size(slot.count)), choices: files.map(file => file.fits) }
}

fn arrangement_of(files: [Upload]) -> List<Size?> { files.map(file => file.placement.slot()) }

fn rematch(all_slots: [Slot], edit files: List<Upload>) {
  var placed = arrangement_of(files)
  problem_of(all_slots, files).arrange(edit placed)
  for index in 0..files.size {
    files[index].placement = if placed[index] is some(slot) { :guessed(slot) } else { :leftover }
  }
}
