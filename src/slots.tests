import unicode
import ./fakes { fake_file }

test "a slot's sizes are inclusive, and an empty file fits nothing" {
  slot = Slot { name: "Photo", min_bytes: 5, max_bytes: 9 }
  expect [4, 5, 9, 10].map(size => slot.accepts(fake_file("a", Size(size))))
    == [false, true, true, false]
  expect not Slot { name: "Anything" }.accepts(fake_file("a.txt", 0))
}

test "a file has to have one of the slot's types, however that's spelled" {
  slot = Slot { name: "Photo", types: ["jpeg", "tif"] }
  expect slot.accepts(fake_file(each("a.jpg", "a.JPEG", "a.tiff")))
  expect not slot.accepts(fake_file(each("a.pdf", "jpg", "a.jpg.exe")))
}

test "any one keyword will do, whatever its case, accents and punctuation" {
  slot = Slot { name: "Bank", keywords: ["Bank statement", "relevé", "通帳"] }
  expect slot.accepts(
    fake_file(each("my_BANK-statements.pdf", "Releve\u{301}2.pdf", "銀行通帳.pdf"))
  )
  expect not slot.accepts(fake_file(each("bank.pdf", "statement bank.pdf")))
}

// A Mac may store a syllable or a voiced kana as several characters, where a keyboard types one.
test "a keyword is found however its letters are encoded, and in either case of any alphabet" {
  (one, other) = each(
    ("여권", "\u{110b}\u{1167}\u{1100}\u{116f}\u{11ab}"),
    ("パスポート", "ハ\u{309a}スホ\u{309a}ート"),
    ("\u{95b}मीन", "ज\u{93c}मीन"),
    ("ফ\u{9cb}ন", "ফ\u{9c7}\u{9be}ন"),
    ("ɪd", "ꞮD"),
    ("𞤢𞤣", "𞤀𞤁"),
  )
  for (keyword, name) in [(one, other), (other, one)] {
    expect Slot { name: "Any", keywords: [Keyword(keyword)] }.accepts(fake_file("{name}.pdf"))
  }
}

test "a keyword isn't found in part of a syllable" {
  slot = Slot { name: "Any", keywords: ["이", "カート"] }
  expect not slot.accepts(
    fake_file(each("인.pdf", "\u{110b}\u{1175}\u{11ab}.pdf", "カート\u{3099}.pdf"))
  )
}

test "a Roman or a circled number tells two forms apart" {
  (wanted, other) = each(("Teil Ⅱ", "Teil Ⅰ"), ("住民票①", "住民票②"))
  slot = Slot { name: "Form", keywords: [Keyword(wanted)] }
  expect slot.accepts(fake_file("{wanted}.pdf"))
  expect not slot.accepts(fake_file("{other}.pdf"))
}

// U+FE0F follows many emoji, U+E0100 picks the shape of a kanji, and U+200D joins two letters.
test "a keyword is found whether or not it or the name has an invisible character" {
  (one, other) = each(
    ("ticket", "✈\u{fe0f} ticket"),
    ("bank statement", "bank ‼\u{fe0f} statement"),
    ("葛飾", "葛\u{e0100}飾"),
    ("පත්රය", "පත්\u{200d}රය"),
  )
  for (keyword, name) in [(one, other), (other, one)] {
    expect Slot { name: "Any", keywords: [Keyword(keyword)] }.accepts(fake_file("{name}.pdf"))
  }
}

test "an emoji alone isn't a keyword" {
  expect not is_searchable("❤\u{fe0f}")
  expect not Slot { name: "Any", keywords: ["❤\u{fe0f}"] }.accepts(fake_file("✔\u{fe0f}.pdf"))
}

test "a short keyword isn't found directly after a letter" {
  slot = Slot { name: "Identity", keywords: ["id"] }
  expect slot.accepts(
    fake_file(
      each("id.pdf", "IDcard.pdf", "photo_id.pdf", "2026id.pdf", "David ID.pdf", "idea.pdf")
    )
  )
  expect not slot.accepts(
    fake_file(each("holiday.pdf", "David payslip.pdf", "Aïda.pdf", "PhotoID.pdf"))
  )
}

test "a keyword's number isn't found inside a longer number" {
  slots = [
    Slot { name: "Form 1", keywords: ["form 1"] },
    Slot { name: "Form 10", keywords: ["form 10"] },
    Slot { name: "Tax return", keywords: ["1040"] },
  ]
  expect fitting(slots, fake_file("form 10.pdf")) == [1]
  expect fitting(slots, fake_file(each("Form_1_2026.pdf", "form 1a.pdf"))) == [0]
  expect fitting(slots, fake_file("form 10 and form 1.pdf")) == [0, 1]
  expect fitting(slots, fake_file("f1040.pdf")) == [2]
  expect fitting(slots, fake_file(each("IMG_21040.jpg", "IMG_10403.jpg"))).is_empty()
}

test "any other keyword is found inside a word" {
  (keyword, name) = each(
    ("passport", "mypassport.pdf"),
    ("payslip", "payslips2026.pdf"),
    ("bank", "Citibank.pdf"),
    ("住民票", "山田住民票.pdf"),
    ("票", "scan票.pdf"),
    ("W-2", "formw_2.pdf"),
  )
  expect Slot { name: "Any", keywords: [Keyword(keyword)] }.accepts(fake_file(name))
}

test "a keyword is found where it overlaps an occurrence that doesn't count" {
  expect Slot { name: "Section", keywords: ["1.1"] }.accepts(fake_file("11.1.1.pdf"))
}

test "the extension isn't searched for keywords" {
  expect not Slot { name: "Doctor's note", keywords: ["doc"] }.accepts(fake_file("lease.doc"))
}

test "a slot that names the file is likelier than one that takes anything" {
  slots = [
    Slot { name: "Other" },
    Slot { name: "Lease", keywords: ["lease"] },
    Slot { name: "Passport", keywords: ["passport"] },
  ]
  expect fitting(slots, fake_file("passport.pdf")) == [2, 0]
}

// The proofs take `search_form` as given, so this tries it against pieces whose meaning is known.
table Piece      | written: Str | means: Char {
  plain_e        | "e"          | 'e'
  capital_e      | "E"          | 'e'
  accented_e     | "É"          | 'e'
  combined_e     | "e\u{301}"   | 'e'
  cyrillic       | "д"          | 'д'
  cyrillic_upper | "Д"          | 'д'
  digit          | "7"          | '7'
  space          | " "          | ' '
  wide_space     | "\u{3000}"   | ' '
  underscore     | "_"          | ' '
  dot            | "."          | ' '
  dash           | "—"          | ' '
}

type NamePieces = List<Piece> where it.size <= 12
type KeywordPieces = List<Piece> where it.size <= 4

fn written(pieces: [Piece]) -> Text { pieces.map(piece => piece.written).join("") }

// A run of separators is one space, and those at the ends don't count.
fn meaning(pieces: [Piece]) -> List<Char> {
  var chars = List<Char>()
  for piece in pieces {
    if piece.means != ' ' or (chars.last() else ' ') != ' ' { chars.push(piece.means) }
  }

  if chars.last() == ' ' { _ = chars.pop() }
  chars
}

fn model_finds(wanted: [Char], chars: [Char]) -> Bool {
  if wanted.is_empty() { return false }

  is_short = wanted.size <= 3 and wanted.all(c => c == 'e')
  for end in wanted.size..=chars.size {
    start = end - wanted.size
    if is_short and chars.get(start - 1) == 'e' { continue }
    if [start, end].any(edge => chars.get(edge - 1) == '7' and chars.get(edge) == '7') { continue }
    if chars[start..end] == wanted { return true }
  }

  false
}

test "a keyword is found just where its letters and breaks are in the name, and not by accident" (
  first: NamePieces,
  last: NamePieces,
  keyword: KeywordPieces,
) {
  expect is_searchable(written(keyword)) == not meaning(keyword).is_empty()
  slot = Slot { name: "Any", keywords: [Keyword(written(keyword))] }
  for name in [copy first, first + keyword + last, first + keyword + keyword + last] {
    expect slot.accepts(fake_file("{written(name)}.e7e"))
      == model_finds(meaning(keyword), meaning(name))
  }
}

// Those pieces are few, so this tries every character that Unicode calls a letter or a number.
test "a name that lacks one of a keyword's letters or numbers doesn't fit" {
  var ignored = List<Char>()
  for code in 0..=0x10ffff {
    c = Char.of(u32(code)) else continue
    if unicode.category(c).label[0] is not 'L' | 'N' { continue }
    if Slot { name: "Form", keywords: [Keyword("form {c}")] }.accepts(fake_file("form.pdf")) {
      ignored.push(c)
    }
  }

  // Two are apostrophes, and the third only stretches an Arabic word.
  expect ignored == ['\u{2bb}', '\u{2bc}', '\u{640}']
}

test "a vowel that's written as a mark doesn't break a word" {
  slot = Slot { name: "Letter", keywords: ["क म"] }
  expect slot.accepts(fake_file("क-म.pdf")) and not slot.accepts(fake_file("काम.pdf"))
}

test "a slot's name, types and keywords have their limits" {
  expect SlotName.of("é".repeat(100)) is not none and SlotName.of("é".repeat(101)) is none
  expect Keyword.of("é".repeat(60)) is not none and Keyword.of("é".repeat(61)) is none
  for size in [20, 21] {
    expect (FileTypes.of(List.filled(size, FileType("pdf"))) is none) == (size == 21)
    expect (Keywords.of(List.filled(size, Keyword("a"))) is none) == (size == 21)
  }

  for size in [100, 101] {
    expect (Slots.of(List.filled(size, Slot { name: "a" })) is none) == (size == 101)
  }
}
