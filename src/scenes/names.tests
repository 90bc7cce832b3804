// The name that a file is sent under.
import server/scenarios
import ../file_names
import ../main { invite, lose_power, pdf, with_server }

test "a bad name is refused" with scenarios {
  with_server(() => {
    ann = invite("ann")
    for name in ["", "../passport.pdf", "a\r\nb.pdf", "a".repeat(256)] {
      expect ann.upload(name).status() == 400
    }

    expect ann.upload("payslip.pdf").status() == 201
  })
}

test "marks that set the direction of text are dropped from a name" with scenarios {
  with_server(() => {
    ann = invite("ann", `[{"name":"Passport","keywords":["passport"],"types":["pdf"]}]`)
    replies = [ann.upload("\u{200f}passport.pdf\u{200e}"), ann.upload("passport\u{202e}fdp.exe")]
    expect replies.all(reply => reply.status() == 201)
    expect replies.map(reply => reply.text_at("name")) == ["passport.pdf", "passportfdp.exe"]
    expect replies.map(reply => reply.text_at("file_type")) == ["pdf", "exe"]

    for _ in 0..2 {
      expect ann.placements() == "1 guessed in 1, 2 leftover"
      expect ann.report().json_at("slots.0.files.0") == replies[0].body
      expect ann.report().json_at("leftovers.0") == replies[1].body
      download = ann.client.get("{ann.path}/files/1")
      expect download.header("content-disposition").contains(`filename="01-passport.pdf"`)
      lose_power()
    }
  })
}

test "what's left of a name without its marks is checked as any name is" with scenarios {
  with_server(() => {
    ann = invite("ann")
    for name in ["", "a/b.txt", "a\nb.txt", "a\u{2028}b.txt", "{"a".repeat(252)}.txt"] {
      for reply in [ann.upload(name), ann.upload("\u{200f}{name}")] {
        expect reply.status() == 400 and reply.text_at("field") == "name"
        expect reply.text_at("message")
          == "name: it must have 1 to 255 bytes, and no slash or control character"
      }
    }

    expect ann.upload("\u{200f}{"a".repeat(251)}.txt").status() == 201
    expect ann.upload_bytes("a.pdf\u{200e}", "plain text").status() == 415
  })
}

const direction_marks =
  "\u{61c}\u{200e}\u{200f}\u{202a}\u{202b}\u{202c}\u{202d}\u{202e}\u{2066}\u{2067}\u{2068}\u{2069}"

// Returns the name with the mark before and after each of its characters.
fn with_mark_throughout(name: Str, mark: Char) -> Text {
  name.char_list().map(c => "{mark}{c}").join("") + "{mark}"
}

// The name is sent once as it is and once with each mark, each time as a new request's only file.
fn expect_marks_make_no_difference(name: Str) {
  with_server(() => {
    plain = invite("ann").upload_bytes(name, pdf("a"))
    if plain.status() == 201 { expect plain.text_at("name") == name }
    for mark in direction_marks.chars {
      marked = invite("ann").upload_bytes(with_mark_throughout(name, mark), pdf("a"))
      expect marked.status() == plain.status() and marked.body == plain.body
    }
  })
}

test "a direction mark makes no difference to any name, wherever it is" (name: file_names.FileName)
    with scenarios {
  expect_marks_make_no_difference(name)
}

test "a direction mark makes no difference to a name's type, keywords or faults" with scenarios {
  expect_marks_make_no_difference(each("passport.JPG", "a".repeat(255), "a".repeat(256), "a\\b"))
}

test "no other invisible character is dropped from a name" with scenarios {
  expect_marks_make_no_difference("a\u{61b}\u{61d}\u{200d}\u{2010}\u{202f}\u{2065}\u{206a}\u{feff}")
}
