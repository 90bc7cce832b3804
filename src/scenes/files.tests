// A file's type and tidy name, and what's downloaded.
import server/scenarios { anonymous }
import ../main { invite, just_passport, pages, pdf, staff, with_server }

test "a PDF or a picture gets its type from its bytes, and any other file from its name"
    with scenarios {
  with_server(() => {
    ann = invite("ann")
    expect ann.upload_bytes("passport.pdf", "MZ this is a program").status() == 415
    expect ann.upload_bytes("passport.pdf", "").status() == 415
    expect ann.upload("passport.jpg").text_at("file_type") == "pdf"
    expect ann.upload_bytes("notes.DOCX", "PK").text_at("file_type") == "docx"
    expect ann.upload_bytes("license", "no extension").int_at("slot") == 2
  })
}

test "a picture's tidy name has the type of its bytes, unless it was sent with no extension"
    with scenarios {
  with_server(() => {
    ann = invite("ann", `[{"name":"Photo","types":["png","gif","webp"],"count":3}]`)
    png: List<u8> = [0x89, 'P', 'N', 'G', '\r', '\n', 0x1a, '\n']
    webp = concat(["RIFF", [4, 0, 0, 0], "WEBPVP8 "])
    expect ann.upload_bytes("a.jpg", concat([png, "a"])).text_at("tidy_name") == "01-photo-1.png"
    expect ann.upload_bytes("b.png", "GIF89a b").text_at("tidy_name") == "01-photo-2.gif"
    expect ann.upload_bytes("c.gif", webp).text_at("tidy_name") == "01-photo-3.webp"
    expect ann.upload("d.webp").text_at("tidy_name") == "leftover-4-d.pdf"

    untyped = ann.upload_bytes("e", concat([png, "e"]))
    expect untyped.text_at("tidy_name") == "leftover-5-e"
    expect not untyped.body.contains("file_type") and untyped.json_at("fits") == "[]"
  })
}

test "a file is downloaded as it was sent, under its tidy name" with scenarios {
  with_server(() => {
    (ann, bo) = (invite("ann"), invite("bo"))
    contents = concat([pdf("a"), [0, 255, 13, 10]])
    expect ann.upload_bytes("PASSPORT final (2).pdf", contents).text_at("tidy_name")
      == "01-identity.pdf"
    for client in [staff(), ann.client] {
      reply = client.get("{ann.path}/files/1")
      expect reply.bytes() == contents
      expect reply.header("content-disposition").contains(`filename="01-identity.pdf"`)
    }

    expect staff().get("{ann.path}/files/2").status() == 404
    expect bo.client.get("{ann.path}/files/1").status() == 404
    expect bo.client.get("{bo.path}/files/1").status() == 404
    expect anonymous().get("{ann.path}/files/1").status() == 401
  })
}

test "a tidy name's slot number has three digits only if there are 100 slots" with scenarios {
  with_server(() => {
    expect invite("ann", pages(99)).upload("a.txt").text_at("tidy_name") == "01-page.txt"
    expect invite("bo", pages(100)).upload("a.txt").text_at("tidy_name") == "001-page.txt"
  })
}

test "a leftover's tidy name keeps 120 bytes of a long name" with scenarios {
  with_server(() => {
    reply = invite("ann", just_passport).upload("{"é".repeat(100)}.txt")
    expect reply.text_at("tidy_name") == "leftover-1-{"é".repeat(60)}.txt"
  })
}
