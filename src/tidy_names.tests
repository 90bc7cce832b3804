import ./fakes { checklist_with }
import ./file_names { FileName }
import ./slots { SlotName }

fn names_after(all_slots: slots.Slots, uploads: [FileName]) -> List<Text> {
  list = checklist_with(all_slots, uploads)
  list.files.map(file => of(list.slots, file))
}

test "a file is named for its slot, or as a leftover" {
  all_slots: slots.Slots = [
    Slot { name: "Pièce d'identité", keywords: ["passport"] },
    Slot { name: "Payslips (last 2)", keywords: ["pay"], count: 2 },
    Slot { name: "???", keywords: ["deed"] },
  ]
  expect names_after(all_slots, [
    "pay.pdf", "Passport.JPEG", "pay.pdf", "My Dog!.png", "deed", "...",
  ])
    == [
      "02-payslips-last-2-1.pdf",
      "01-pièce-d-identité.jpg",
      "02-payslips-last-2-3.pdf",
      "leftover-4-my-dog.png",
      "03",
      "leftover-6",
    ]
}

test "an emoji leaves nothing behind in a name" {
  expect names_after([Slot { name: "✈\u{fe0f} Tickets" }], ["a.pdf", "us ❤\u{fe0f}.jpg"])
    == ["01-tickets.pdf", "leftover-2-us.jpg"]
}

test "names are distinct and safe to save" (slot_name: SlotName, name: FileName) {
  all_slots: slots.Slots = [Slot { name: slot_name }, Slot { name: slot_name, count: 2 }]
  names = names_after(all_slots, List.filled(5, name))
  expect Set.of(names).size == 5
  expect names.all(tidy => FileName.of(tidy) is not none and not tidy.starts_with("."))
}
