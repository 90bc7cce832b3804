// Staff confirm a file in a slot, with or without an override, and withdraw the confirmation.
import tasks
import server/scenarios
import ../main {
  confirm, invite, jpeg, just_passport, lose_power, override, payslips_and_other, staff, to_review,
  with_server, withdraw,
}

test "a confirmed file stays until staff withdraw the confirmation" with scenarios {
  with_server(() => {
    ann = invite("ann")
    for name in ["license.pdf", "payslip 1.pdf", "payslip 2.pdf"] { _ = ann.upload(name) }
    confirmation = "{ann.path}/files/1/confirmation"
    expect ann.client.put(confirmation, `{"slot":1}`).status() == 403
    expect confirm(ann, 1, 0).status() == 400
    expect confirm(ann, 1, 3).text_at("error") == "does_not_fit"
    expect confirm(ann, 1, 1).text_at("status") == "confirmed"

    expect ann.upload("passport.pdf").text_at("status") == "leftover"
    expect ann.report().json_at("fillable") == "false"
    expect confirm(ann, 4, 1).text_at("error") == "slot_is_full"
    expect ann.client.delete("{ann.path}/files/1").text_at("error") == "file_is_confirmed"
    expect ann.client.delete(confirmation).status() == 403

    expect withdraw(ann, 1).int_at("slot") == 2
    for (file, slot) in [(1, 2), (2, 3), (3, 3), (4, 1)] {
      expect ann.report().json_at("fillable") == "true"
        and ann.report().json_at("complete") == "false"
      expect confirm(ann, file, slot).status() == 200
    }

    expect ann.report().json_at("complete") == "true"
    expect staff().get("{ann.path}/summary").body.contains("Every slot is filled and confirmed.")
    expect staff().get("/requests").json_at("requests.0.complete") == "true"
  })
}

test "a payslip stays in a slot that takes anything only while it's confirmed" with scenarios {
  with_server(() => {
    ann = invite("ann", payslips_and_other)
    _ = ann.upload("payslip oct.pdf")
    expect confirm(ann, 1, 2).int_at("slot") == 2
    expect ann.gaps() == "Payslips 2"

    withdrawn = withdraw(ann, 1)
    expect withdrawn.int_at("slot") == 1 and withdrawn.text_at("status") == "guessed"
    expect ann.gaps() == "Payslips 1, Other 1"
  })
}

test "an override confirms a file whatever its name, type or size" with scenarios {
  with_server(() => {
    ann = invite(
      "ann",
      `
        [
          {"name":"Photo ID","keywords":["passport"]},
          {"name":"Gift letter","keywords":["gift"],"types":["pdf"],"max_bytes":1000}
        ]
        `,
    )
    expect ann.upload_bytes("IMG_4412.jpg", jpeg("1")).text_at("status") == "leftover"
    expect ann.upload_bytes("gift letter.docx", "PK".repeat(1000)).text_at("status") == "leftover"
    expect to_review() == 2

    confirmation = "{ann.path}/files/1/confirmation"
    expect confirm(ann, 1, 1).text_at("error") == "does_not_fit"
    expect staff().put(confirmation, `{"slot":1,"override":false}`).text_at("error")
      == "does_not_fit"
    expect ann.client.put(confirmation, `{"slot":1,"override":true}`).status() == 403

    reply = override(ann, 1, 1)
    expect reply.status() == 200 and reply.text_at("status") == "confirmed"
    expect reply.json_at("overridden") == "true" and reply.json_at("fits") == "[]"
    expect staff()
      .get("{ann.path}/summary").body
      .contains("- 01-photo-id.jpg: sent as \"IMG_4412.jpg\", confirmed by override\n")

    expect override(ann, 2, 2).status() == 200
    report = ann.report()
    expect report.json_at("fillable") == "true" and report.json_at("complete") == "true"
    expect confirm(ann, 1, 1).body == reply.body and override(ann, 1, 1).body == reply.body
    expect override(ann, 1, 2).text_at("error") == "file_is_confirmed"
    expect ann.client.delete("{ann.path}/files/1").text_at("error") == "file_is_confirmed"

    lose_power()
    expect ann.report().body == report.body
    expect to_review() == 0
    download = staff().get("{ann.path}/files/2")
    expect download.header("content-disposition").contains(`filename="02-gift-letter.docx"`)
  })
}

test "a guess makes way for an override, and comes back when it's withdrawn" with scenarios {
  with_server(() => {
    ann = invite(
      "ann",
      `[{"name":"Passport","keywords":["passport"]},{"name":"Other","types":["pdf"]}]`,
    )
    _ = ann.upload("passport.pdf")
    _ = ann.upload_bytes("IMG_1.jpg", jpeg("1"))
    expect override(ann, 2, 1).status() == 200
    expect ann.placements() == "2 confirmed in 1, 1 guessed in 2"
    expect ann.report().json_at("fillable") == "true"
    expect override(ann, 1, 1).text_at("error") == "slot_is_full"

    expect withdraw(ann, 2).json_at("overridden") == "false"
    expect ann.placements() == "1 guessed in 1, 2 leftover" and ann.gaps() == "Other 1"
    expect override(ann, 1, 1).json_at("overridden") == "false"
    expect ann.placements() == "1 confirmed in 1, 2 leftover"
  })
}

test "an override can't place an empty file, or use a slot that isn't there" with scenarios {
  with_server(() => {
    ann = invite("ann", just_passport)
    _ = ann.upload("scan.pdf")
    _ = ann.upload_bytes("notes.txt", "")
    for reply in [override(ann, 1, 2), override(ann, 2, 1)] {
      expect reply.status() == 409 and reply.text_at("error") == "does_not_fit"
    }
  })
}

// With `only: []` there are no faults, and just the order of the server's tasks changes.
test "of two confirmations for one place and a removal, only those that agree succeed"
    with scenarios {
  with_server(() => {
    ann = invite("ann")
    for name in ["passport 1.pdf", "passport 2.pdf"] { _ = ann.upload(name) }
    statuses = simulate(only: [], () => tasks.map_index(3, i => {
      if i == 2 {
        ann.client.delete("{ann.path}/files/1").status()
      } else {
        confirm(ann, i + 1, 1).status()
      }
    }))

    expect statuses is [200, 409, 409] | [404 | 409, 200, 204]
    expect ann.report().int_at("slots.0.files.size") == 1
    expect ann.report().int_at("slots.0.files.0.number") == if statuses[0] == 200 { 1 } else { 2 }
  })
}
