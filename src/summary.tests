import ./checklist { Checklist }
import ./fakes { checklist_with }
import ./file_names { FileName }
import ./slots { Slots }
import ./state { Request, Title }

fn summary_of(title: Title, checklist: Checklist) -> Text {
  of(report.of_request("a", Request { title, checklist }))
}

test "a line break in a title or a slot doesn't make a line of the summary" {
  slot = Slot { name: "Passport\r\n- Visa", keywords: ["pass\u{1b}[2J"] }
  text = summary_of("Loan\nEvery slot is filled and confirmed.", Checklist([slot]))
  expect text.lines()[..5] == [
    "Loan Every slot is filled and confirmed.",
    "Still missing: 1 file.",
    "",
    "Gaps:",
    `- Passport  - Visa: 1 of 1 missing ("pass [2J" in its name)`,
  ]
}

test "the summary has one printable line for each gap and file" (
  title: Title,
  slot_name: slots.SlotName,
  keyword: slots.Keyword,
  name: FileName,
) {
  // The first file is placed, the second is left over, and neither is large enough for the gap.
  all_slots: Slots = [
    Slot { name: slot_name },
    Slot { name: slot_name, keywords: [keyword], min_bytes: 2 },
  ]
  text = summary_of(title, checklist_with(all_slots, [name, name]))
  expect text.char_list().all(c => c == '\n' or not c.is_unsafe_to_print())
  expect text.lines()[1..].map(line => line.cut(' ').0)
    == ["Still", "", "Gaps:", "-", "", "Placed:", "-", "", "Leftovers:", "-"]
}

test "any reason takes one printable line" (reason: checklist.Reason) {
  var list = checklist_with([Slot { name: "Lease" }], ["a"])
  list.reject(1, reason)
  text = summary_of("Loan", list)
  expect text.char_list().all(c => c == '\n' or not c.is_unsafe_to_print())
  expect text.lines()[3..].map(line => line.cut(' ').0)
    == ["Gaps:", "-", "", "Rejected:", "-", "", "Placed:", "", "Leftovers:"]
}
