fn file(name: FileName, size: Size = 10) -> Description {
  Description { name, file_type: file_names.type_of(name), size }
}

test "a slot's sizes are inclusive, and an empty file fits nothing" {
  slot = Slot { name: "Photo", min_bytes: 5, max_bytes: 9 }
  expect [4, 5, 9, 10].map(size => slot.accepts(file("a", Size(size))))
    == [false, true, true, false]
  expect not Slot { name: "Anything" }.accepts(file("a.txt", 0))
}

test "a file has to have one of the slot's types, however that's spelled" {
  slot = Slot { name: "Photo", types: ["jpeg", "tif"] }
  expect slot.accepts(file(each("a.jpg", "a.JPEG", "a.tiff")))
  expect not slot.accepts(file(each("a.pdf", "jpg", "a.jpg.exe")))
}

test "any one keyword will do, whatever its case, accents and punctuation" {
  slot = Slot { name: "Bank", keywords: ["Bank statement", "relevé", "通帳"] }
  expect slot.accepts(file(each("my_BANK-statements.pdf", "Releve\u{301}2.pdf", "銀行通帳.pdf")))
  expect not slot.accepts(file(each("bank.pdf", "statement bank.pdf")))
}

test "the extension isn't searched for keywords" {
  expect not Slot { name: "Doctor's note", keywords: ["doc"] }.accepts(file("lease.doc"))
}

test "a slot that names the file is likelier than one that takes anything" {
  slots = [
    Slot { name: "Other" },
    Slot { name: "Lease", keywords: ["lease"] },
    Slot { name: "Passport", keywords: ["passport"] },
  ]
  expect fitting(slots, file("passport.pdf")) == [2, 0]
}
