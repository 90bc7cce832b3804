// A file's type, and what's downloaded.
import server/scenarios { anonymous }
import ../main { invite, pdf, staff, with_server }

test "a PDF or a picture gets its type from its bytes, and any other file from its name"
    with scenarios {
  with_server(() => {
    ann = invite("ann")
    expect ann.upload_bytes("passport.pdf", "MZ this is a program").status() == 415
    expect ann.upload_bytes("passport.pdf", "").status() == 415
    expect ann.upload("passport.jpg").text_at("file_type") == "pdf"
    expect ann.upload_bytes("notes.DOCX", "PK").text_at("file_type") == "docx"
    expect ann.upload_bytes("license", "no extension").int_at("slot") == 2
  })
}

test "a file is downloaded as it was sent, under its tidy name" with scenarios {
  with_server(() => {
    (ann, bo) = (invite("ann"), invite("bo"))
    contents = concat([pdf("a"), [0, 255, 13, 10]])
    expect ann.upload_bytes("PASSPORT final (2).pdf", contents).text_at("tidy_name")
      == "01-identity.pdf"
    for client in [staff(), ann.client] {
      reply = client.get("{ann.path}/files/1")
      expect reply.bytes() == contents
      expect reply.header("content-disposition").contains(`filename="01-identity.pdf"`)
    }

    expect staff().get("{ann.path}/files/2").status() == 404
    expect bo.client.get("{ann.path}/files/1").status() == 404
    expect bo.client.get("{bo.path}/files/1").status() == 404
    expect anonymous().get("{ann.path}/files/1").status() == 401
  })
}
