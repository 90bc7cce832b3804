// What can be told from the name that a guest gave a file.
import text_search
import unicode

pub type FileName = Text where is_file_name(it)

fn is_file_name(name: Str) -> Bool {
  1 <= name.size <= 255 and not name.char_list().any(c => c is '/' | '\\' or c.is_unsafe_to_print())
}

// No name that's stored or shown changes the direction of text, which could make fdp.exe look like
// exe.pdf. The marks are listed again here so that a slip in `is_direction_mark` can't weaken this.
claim every name: FileName {
  every c in name.char_list() {
    c is not '\u{61c}' | '\u{200e}' | '\u{200f}' | '\u{202a}'..='\u{202e}' | '\u{2066}'..='\u{2069}'
  }
}

// A name as an upload gives it. Phones and browsers put marks that set the direction of text around
// names, where nobody can see them, so those are dropped.
pub data SentName { unmarked: FileName }

pub SentName is Shown, FromText {
  misfit = "must have 1 to 255 bytes, and no slash or control character"
  fn text(self) -> Text { @unmarked }

  fn read(text: Str) -> SentName? {
    var name = ""
    for c in text.chars {
      if not is_direction_mark(c) { name.push_char(c) }
    }

    SentName { unmarked: try FileName.of(name) }
  }
}

fn is_direction_mark(c: Char) -> Bool {
  c is '\u{61c}' | '\u{200e}' | '\u{200f}' | '\u{202a}'..='\u{202e}' | '\u{2066}'..='\u{2069}'
}

// A type of file, named by its extension.
pub type FileType = Text
  where is_file_type(it), "must be an extension in lower case without its dot, such as pdf"

fn is_file_type(text: Str) -> Bool {
  1 <= text.size <= 10 and text.bytes.all(byte => byte is 'a'..='z' | '0'..='9')
}

// Some types go by two extensions.
pub spec fn is_same_type(a: Str, b: Str) -> Bool {
  a == b
    or (a is "jpg" | "jpeg" and b is "jpg" | "jpeg")
    or (a is "tif" | "tiff" and b is "tif" | "tiff")
}

pub fn usual_spelling(extension: FileType) -> FileType {
  claim is_same_type(result, extension) and result is not "jpeg" | "tiff"

  match extension[..] {
    "jpeg" => "jpg"
    "tiff" => "tif"
    else => extension
  }
}

// Returns the type that the name's extension stands for, or none if it has no extension.
pub fn type_of(name: Str) -> FileType? {
  claim if name.cut_last('.').1 is some(extension) and is_file_type(extension.lower_ascii()) {
    result is some(found) and is_same_type(found, extension.lower_ascii())
  } else {
    result is none
  }

  (_, extension) = name.cut_last('.')
  usual_spelling(try FileType.of((try extension).lower_ascii()))
}

// Returns the name without its extension.
pub fn stem(name: Str) -> Str {
  claim if type_of(name) is none {
    result == name
  } else {
    name.starts_with(result) and name.bytes.find_last('.') == result.size
  }

  if type_of(name) is none { name } else { name.cut_last('.').0 }
}

// Returns the text as keywords are compared: in lower case, without accents, and with one space
// between its words. `name_key` gives each letter one encoding and one case, in every alphabet.
pub fn search_form(text: Str) -> Text { words(text_search.fold(unicode.name_key(text))).join(" ") }

// Returns the runs of letters and numbers.
pub fn words(text: Str) -> List<Text> {
  var spaced = ""
  for c in text.chars {
    if is_skipped(c) { continue }
    spaced.push_char(if is_in_word(c) { c } else { ' ' })
  }

  spaced.words().map(word => copy word)
}

// Invisible characters, such as the one after many emoji, don't count. The exceptions are Korean's
// blank letters, and the two that part words in Thai and Persian.
fn is_skipped(c: Char) -> Bool {
  unicode.is_default_ignorable(c) and not unicode.is_letter(c) and c is not '\u{200b}' | '\u{200c}'
}

fn is_in_word(c: Char) -> Bool {
  match unicode.category(c) {
    :decimal_number | :letter_number | :other_number => true  // such as 2, Ⅱ and ②
    :nonspacing_mark | :spacing_mark => true                  // Many scripts write vowels as marks.
    else => unicode.is_letter(c)
  }
}
