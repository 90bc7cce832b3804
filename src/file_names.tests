test "a file's name can't be empty, climb out of its folder or have a line break" {
  expect FileName.of(each("../a.pdf", "a\n.pdf", "")) is none
}

test "a file's name can't hold a path, or hide its extension by changing direction" {
  expect FileName.of(each("a/b", "a\\b", "a\u{0}", "a\u{7f}", "a\u{202e}fdp.exe", "a\u{2067}b"))
    is none
  expect FileName.of("a".repeat(255)) is not none and FileName.of("é".repeat(128)) is none
}

test "a file's type is its last extension, if that could be one" {
  expect type_of("Scan.2026.JPEG") == "jpg" and stem("Scan.2026.JPEG") == "Scan.2026"
  expect type_of("passport") is none and type_of("passport.") is none
  expect type_of("Mr. Smith") is none and stem("Mr. Smith") == "Mr. Smith"
}

test "a name is searched in lower case, without accents, and with one space between its words" {
  expect search_form("_Relevé--BANCAIRE (2)") == "releve bancaire 2"
}

test "a character that can't be seen makes no difference to a name's words" {
  var counted = List<Char>()
  for code in 0..=0x10ffff {
    c = Char.of(u32(code)) else continue
    if not unicode.is_default_ignorable(c) { continue }
    name = "{c}pay{c}slip {c} 2{c}"
    if search_form(name) != "payslip 2" or words(name) != ["payslip", "2"] { counted.push(c) }
  }

  // Thai and Persian part their words with U+200B and U+200C. The rest are Korean's blank letters.
  expect counted == ['\u{115f}', '\u{1160}', '\u{200b}', '\u{200c}', '\u{3164}', '\u{ffa0}']
}
