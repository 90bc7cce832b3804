import server/attachments
import ./checklist { Checklist }
import ./file_names { FileName }
import ./slots { Description, Slots }
import ./state { Request, Title }

fn summary_after(title: Title, all_slots: Slots, uploads: [FileName]) -> Text {
  var list = Checklist(all_slots)
  for i, name in uploads {
    _ = list.add(Description { name, file_type: none, size: 1 }, attachments.fake_file("{i}"))
  }

  of(report.of_request("a", Request { title, checklist: list }))
}

test "a line break in a title or a slot doesn't make a line of the summary" {
  slot = Slot { name: "Passport\r\n- Visa", keywords: ["pass\u{1b}[2J"] }
  expect summary_after("Loan\nEvery slot is filled and confirmed.", [slot], []).lines()[..5] == [
    "Loan Every slot is filled and confirmed.",
    "Still missing: 1 file.",
    "",
    "Gaps:",
    `- Passport  - Visa: 1 of 1 missing ("pass [2J" in its name)`,
  ]
}
