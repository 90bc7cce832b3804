import ./checklist { Checklist }
import ./fakes { fake_contents }
import ./file_names { FileName }
import ./slots { Description, Slots }
import ./state { Request, Title }

fn summary_after(title: Title, all_slots: Slots, uploads: [FileName]) -> Text {
  var list = Checklist(all_slots)
  for i, name in uploads {
    _ = list.add(Description { name, file_type: none, size: 1 }, fake_contents("{i}"))
  }

  of(report.of_request("a", Request { title, checklist: list }))
}

test "a line break in a title or a slot doesn't make a line of the summary" {
  slot = Slot { name: "Passport\r\n- Visa", keywords: ["pass\u{1b}[2J"] }
  expect summary_after("Loan\nEvery slot is filled and confirmed.", [slot], []).lines()[..5] == [
    "Loan Every slot is filled and confirmed.",
    "Still missing: 1 file.",
    "",
    "Gaps:",
    `- Passport  - Visa: 1 of 1 missing ("pass [2J" in its name)`,
  ]
}

test "the summary has one printable line for each gap and file" (
  title: Title,
  slot_name: slots.SlotName,
  keyword: slots.Keyword,
  name: FileName,
) {
  // The first file is placed, the second is left over, and neither is large enough for the gap.
  all_slots: Slots = [
    Slot { name: slot_name },
    Slot { name: slot_name, keywords: [keyword], min_bytes: 2 },
  ]
  text = summary_after(title, all_slots, [name, name])
  expect text.char_list().all(c => c == '\n' or not c.is_unsafe_to_print())
  expect text.lines()[1..].map(line => line.cut(' ').0)
    == ["Still", "", "Gaps:", "-", "", "Placed:", "-", "", "Leftovers:", "-"]
}

test "any reason takes one printable line" (reason: checklist.Reason) {
  var list = Checklist([Slot { name: "Lease" }])
  number = list.add(Description { name: "a", file_type: none, size: 1 }, fake_contents("a"))
  list.reject(number, reason)
  text = of(report.of_request("a", Request { title: "Loan", checklist: list }))
  expect text.char_list().all(c => c == '\n' or not c.is_unsafe_to_print())
  expect text.lines()[3..].map(line => line.cut(' ').0)
    == ["Gaps:", "-", "", "Rejected:", "-", "", "Placed:", "", "Leftovers:"]
}
