// A file with the same contents as another in its request.
import server/scenarios
import ../file_names
import ../main {
  Guest, confirm, invite, is_copy_refused, just_passport, pdf, reject, staff, with_server,
}

test "a second copy is refused" with scenarios {
  with_server(() => {
    ann = invite("ann")
    expect ann.upload("payslip.pdf").status() == 201
    expect ann.upload_bytes("payslip (1).pdf", pdf("payslip.pdf")).text_at("error")
      == "duplicate_file"
  })
}

test "a guest who sends a leftover under a better name is told to remove it first" with scenarios {
  with_server(() => {
    ann = invite("ann", just_passport)
    for name in ["notes.pdf", "scan001.pdf"] { _ = ann.upload(name) }
    report = ann.report()
    expect is_copy_refused(
      ann.upload_bytes("passport.pdf", pdf("scan001.pdf")),
      `This is a copy of file 2, "scan001.pdf". To send it under a new name, remove that file first.`,
    )
    expect ann.report().body == report.body

    expect ann.client.delete("{ann.path}/files/2").status() == 204
    expect ann.upload_bytes("passport.pdf", pdf("scan001.pdf")).status() == 201
    expect ann.placements() == "3 guessed in 1, 1 leftover"
  })
}

test "whoever sends a copy of a confirmed or rejected file is told what staff decided"
    with scenarios {
  with_server(() => {
    ann = invite("ann", just_passport)
    for name in ["passport.pdf", "blank.pdf"] { _ = ann.upload(name) }
    expect confirm(ann, 1, 1).status() == 200 and reject(ann, 2, "Blank").status() == 200
    for sender in [copy ann, Guest { ..ann, client: staff() }] {
      expect is_copy_refused(
        sender.upload_bytes("again.pdf", pdf("passport.pdf")),
        `This is a copy of file 1, "passport.pdf", which staff have confirmed.`,
      )
      expect is_copy_refused(
        sender.upload_bytes("again.pdf", pdf("blank.pdf")),
        `This is a copy of file 2, "blank.pdf", which staff have rejected.`,
      )
    }
  })
}

fn expect_copy_names_own_file(name: Str) {
  with_server(() => {
    (bo, ann) = (invite("bo"), invite("ann"))
    _ = bo.upload("holiday.pdf")
    _ = bo.upload_bytes("secret.pdf", pdf("the same"))
    expect ann.upload_bytes(name, pdf("the same")).status() == 201
    since = scenarios.checkpoint()
    expect is_copy_refused(
      ann.upload_bytes("passport.pdf", pdf("the same")),
      "This is a copy of file 1, \"{name}\". To send it under a new name, remove that file first.",
    )
    expect not since.was_logged("copy of")
  })
}

test "a refused copy names the guest's own file as it was sent, and not another guest's" (
  name: file_names.FileName,
) with scenarios {
  expect_copy_names_own_file(name)
}

test "a refused copy names a file whose name looks like JSON or a template" with scenarios {
  expect_copy_names_own_file(each(`"a" é.pdf`, `{name} {number} {message} {}`, "é".repeat(127)))
}
