// The names that files are downloaded under.
import unicode
import ./checklist { Upload }
import ./file_names
import ./slots { Slot }

// Leaves room in a file system's 255 bytes for the numbers and the extension.
const max_slug_bytes = 120

// Returns a name such as 01-passport.pdf, 03-payslips-7.pdf or leftover-4-holiday.jpg.
//
// Where a slot has several files, each ends in the file's own number and not its position in the
// slot, so that a confirmed file keeps its name while the guesses around it come and go.
pub fn of(all_slots: [Slot], file: Upload) -> Text {
  parts: List<Text> = if file.placement.slot() is some(index) {
    slot = all_slots[index]
    position = (index + 1).zero_pad(max("{all_slots.size}".size, 2))
    [position, slug(slot.name), if slot.count > 1 { "{file.number}" } else { "" }]
  } else {
    status = if file.placement is :rejected(_) { "rejected" } else { "leftover" }
    [status, "{file.number}", slug(file_names.stem(file.description.name))]
  }

  stem = parts.filter(part => not part.is_empty()).join("-")
  if file.description.file_type is some(extension) { "{stem}.{extension}" } else { stem }
}

fn slug(text: Str) -> Text {
  file_names.words(unicode.lower(text)).join("-").first_bytes(max_slug_bytes).trim_suffix("-")
}
