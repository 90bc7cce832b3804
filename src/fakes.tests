// Made-up files, for tests that build a checklist by themselves.
import server/attachments
import ./checklist { Checklist }
import ./file_contents { Contents }
import ./file_names { FileName }
import ./slots { Description, Slots }

// A file whose type is its name's extension.
pub fn fake_file(name: Str, size: Size = 1) -> Description {
  Description { name: FileName(name), file_type: file_names.type_of(name), size }
}

// Contents that aren't stored anywhere, so they can't be downloaded.
pub fn fake_contents(bytes: Str, uploaded_to: Str = "a") -> Contents {
  Contents(attachments.fake_file(bytes), uploaded_to)
}

// Adds a file, which holds its own name unless it's given other contents. Returns its number.
pub fn add_fake(edit list: Checklist, name: Str, contents: Contents? = none) -> Int {
  list.add(fake_file(name), contents else fake_contents(name))
}

// A checklist with a file for each name. Their contents differ even if their names don't.
pub fn checklist_with(all_slots: Slots, names: [FileName]) -> Checklist {
  var list = Checklist(all_slots)
  for index, name in names { _ = add_fake(edit list, name, fake_contents("{index}")) }
  list
}
