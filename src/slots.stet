// One line of a checklist, and which files fit it.
import json { Json }
import ./file_names { FileName, FileType }

pub const max_file_bytes = 100 << 20
pub const max_files = 500
pub const max_slots = 100

pub type SlotName = Text
  where not it.is_blank() and it.char_count() <= 100, "must have 1 to 100 characters"

pub type Keyword = Text where it.char_count() <= 60, "must have at most 60 characters"

// A keyword with nothing but punctuation is in no name, so a new request can't have one. That isn't
// part of the type, or a change to `search_form` could make a saved request unreadable.
pub fn is_searchable(keyword: Str) -> Bool { not file_names.search_form(keyword).is_empty() }

pub fn are_searchable(all_slots: [Slot]) -> Bool {
  claim result == every slot in all_slots {
    every keyword in slot.keywords { is_searchable(keyword) }
  }

  all_slots.all(slot => slot.keywords.all(keyword => is_searchable(keyword)))
}

pub type FileTypes = List<FileType> where it.size <= 20, "must have at most 20 types"
pub type Keywords = List<Keyword> where it.size <= 20, "must have at most 20 keywords"
pub type ByteLimit = Int where 1 <= it <= max_file_bytes
pub type SlotNumber = Int where 1 <= it <= max_slots
pub type Count = Int where 0 <= it <= max_files  // 0 means that the slot isn't needed.

// A slot's count, where `least` is 0 or 1. The `min` lets a default of 1 compile for any `least`.
// The message is for a new slot, since a stored one is never read from JSON.
pub type CountFrom<least> = Int where min(least, 1) <= it <= max_files, "must be 1 to 500"

// A slot whose count is at least `least`. An empty list of types or of keywords allows any.
pub data SlotOf<least> is Json {
  name: SlotName,
  count: CountFrom<least> = 1,
  types: FileTypes = [],
  keywords: Keywords = [],
  min_bytes: ByteLimit = 1,
  max_bytes: ByteLimit = max_file_bytes,
} where min_bytes <= max_bytes, "can't have min_bytes above max_bytes"

pub type SlotsOf<least> = List<SlotOf<least>>
  where 1 <= it.size <= max_slots and it.sum(slot => slot.count) <= max_files,
    "must have 1 to 100 slots, which ask for at most 500 files in all"

// Staff may set a stored slot's count to 0, but a new request can't start with one.
pub type Slot = SlotOf<0>
pub type Slots = SlotsOf<0>
pub type NewSlots = SlotsOf<1>

pub fn to_stored(new_slots: NewSlots) -> Slots {
  Slots(new_slots.map(slot => {
    SlotOf { name, count, types, keywords, min_bytes, max_bytes } = slot
    Slot { name, count, types, keywords, min_bytes, max_bytes }
  }))
}

// What a slot's rules look at.
pub data Description { name: FileName, file_type: FileType?, size: Size }

// What it means to fit a slot, in the words of README.md and NOTES.md. No code uses this.
pub spec fn fits<least>(file: Description, slot: SlotOf<least>) -> Bool {
  slot.min_bytes <= file.size <= slot.max_bytes
    and (slot.types.is_empty() or any wanted in slot.types { has_type(file, wanted) })
    and (slot.keywords.is_empty() or any keyword in slot.keywords { has_keyword(file, keyword) })
}

spec fn has_type(file: Description, wanted: Str) -> Bool {
  file.file_type is some(found) and file_names.is_same_type(found, wanted)
}

spec fn has_keyword(file: Description, keyword: Str) -> Bool {
  is_searchable(keyword)
    and is_found(
      file_names.search_form(keyword),
      file_names.search_form(file_names.stem(file.name)),
    )
}

spec fn is_found(keyword: [u8], name: [u8]) -> Bool {
  any at in 0..name.size {
    appears_at(name, keyword, at) and not is_accident(keyword, name, at)
  }
}

// One to three letters don't count after another letter, and part of a longer number doesn't
// either.
spec fn is_accident(keyword: [u8], name: [u8], at: Int) -> Bool {
  is_short = keyword.size <= 3 and every byte in keyword { byte is 'a'..='z' }
  (is_short and name.get(at - 1) is some('a'..='z'))
    or (keyword.first() is some('0'..='9') and name.get(at - 1) is some('0'..='9'))
    or (keyword.last() is some('0'..='9') and name.get(at + keyword.size) is some('0'..='9'))
}

pub fn SlotOf.accepts(self, file: Description) -> Bool {
  claim result == fits(file, self)
  claim if result { 1 <= file.size <= 100 << 20 }

  @min_bytes <= file.size <= @max_bytes and @allows_type(file.file_type) and @allows_name(file.name)
}

fn SlotOf.allows_type(self, file_type: FileType?) -> Bool {
  spelling = file_type.map(found => file_names.usual_spelling(found))
  @types.is_empty() or @types.any(allowed => spelling == file_names.usual_spelling(allowed))
}

fn SlotOf.allows_name(self, name: Str) -> Bool {
  words = file_names.search_form(file_names.stem(name))
  @keywords.is_empty() or @keywords.any(keyword => {
    wanted = file_names.search_form(keyword)
    not wanted.is_empty() and mentions(words, wanted)
  })
}

// Both are in search form, where a byte that looks like a letter or a digit always is one.
fn mentions(name: [u8], keyword: [u8]) -> Bool {
  require not keyword.is_empty()
  claim result == is_found(keyword, name)

  is_short = keyword.size <= 3 and keyword.all(byte => byte is 'a'..='z')
  var from = 0
  while name[from..].find_bytes(keyword) is some(offset) {
    invariant every at in 0..from {
      not appears_at(name, keyword, at) or is_accident(keyword, name, at)
    }

    start = from + offset
    is_mid_word = is_short and name.get(start - 1) is some('a'..='z')
    is_mid_number = splits_number(name, start) or splits_number(name, start + keyword.size)
    if not is_mid_word and not is_mid_number { return true }
    from = start + 1  // The next occurrence may overlap this one.
  }

  false
}

fn splits_number(name: [u8], at: Size) -> Bool {
  0 < at < name.size and name[at - 1].is_digit() and name[at].is_digit()
}

// Returns the slots that the file fits. Those with keywords come first, since a name that has one
// says more about the file than its type and size do.
pub fn fitting(slots: [Slot], file: Description) -> List<Size> {
  claim every index, slot in slots { result.has(index) == fits(file, slot) }
  claim every index in result { index < slots.size }

  var by_keyword = List<Size>(), others = List<Size>()
  for index, slot in slots {
    if not slot.accepts(file) { continue }
    if slot.keywords.is_empty() { others.push(index) } else { by_keyword.push(index) }
  }

  by_keyword + others
}
