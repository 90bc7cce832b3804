// Staff reject a file, and lift the rejection.
import tasks
import server/scenarios
import ../main {
  confirm, invite, just_contract, just_passport, lift, lose_power, override, passport_and_other,
  pdf, reject, staff, to_review, with_server, withdraw,
}

test "a rejected file fills no slot, and the guest is told why" with scenarios {
  with_server(() => {
    ann = invite("ann", just_contract)
    expect ann.upload("Employment contract.pdf").int_at("slot") == 1
    reply = reject(ann, 1, "We need the contract for the house.")
    expect reply.status() == 200 and reply.json_at("fits") == "[1]"

    for _ in 0..2 {
      expect ann.placements() == "1 rejected" and ann.report().json_at("fillable") == "false"
      expect ann.report().json_at("rejected.0") == reply.body and to_review() == 0
      expect ann.client.get("{ann.path}/summary").body == `
        Loan for ann
        Still missing: 1 file.

        Gaps:
        - Purchase contract: 1 of 1 missing ("contract" in its name)

        Rejected:
        - rejected-1-employment-contract.pdf: sent as "Employment contract.pdf", reason: We need the contract for the house.

        Placed: none

        Leftovers: none

        `
      lose_power()
    }
  })
}

test "a rejected file is kept, and only staff can lift the rejection or remove it" with scenarios {
  with_server(() => {
    ann = invite("ann", just_contract)
    (file, contents) = ("{ann.path}/files/1", pdf("Employment contract.pdf"))
    _ = ann.upload("Employment contract.pdf")
    _ = reject(ann, 1, "We need the contract for the house.")
    report = ann.report()

    download = ann.client.get(file)
    expect download.body == contents
    expect download.header("content-disposition").contains("rejected-1-employment-contract.pdf")
    expect ann.upload_bytes("house contract.pdf", contents).text_at("error") == "duplicate_file"
    expect ann.client.put("{file}/rejection", `{"reason":"It's fine"}`).status() == 403
    expect ann.client.delete("{file}/rejection").status() == 403
    for reply in [
      ann.client.delete(file),
      confirm(ann, 1, 1),
      override(ann, 1, 1),
      confirm(ann, 1, 2),
    ] {
      expect reply.status() == 409 and reply.text_at("error") == "file_is_rejected"
    }

    expect withdraw(ann, 1).status() == 200
    expect ann.report().body == report.body

    expect staff().delete(file).status() == 204
    expect not ann.client.get("{ann.path}/summary").body.contains("Rejected")
    _ = ann.upload_bytes("house contract.pdf", contents)
    expect ann.placements() == "2 guessed in 1"
  })
}

test "a leftover takes a rejected file's place, and keeps it when the rejection is lifted"
    with scenarios {
  with_server(() => {
    ann = invite(
      "ann",
      `
        [
          {"name":"Identity","keywords":["passport","license"]},
          {"name":"Right to drive","keywords":["license"]}
        ]
        `,
    )
    for name in ["license.pdf", "passport.pdf", "passport new.pdf"] { _ = ann.upload(name) }
    expect ann.placements() == "2 guessed in 1, 1 guessed in 2, 3 leftover"

    _ = reject(ann, 2, "Expired")
    rejected = ann.report()
    expect ann.placements() == "3 guessed in 1, 1 guessed in 2, 2 rejected"
    expect rejected.json_at("fillable") == "true" and to_review() == 2
    expect reject(ann, 2, "Expired in 2025").text_at("reason") == "Expired in 2025"
    expect ann.report().body == rejected.body.replace("Expired", "Expired in 2025")

    for _ in 0..2 {
      expect lift(ann, 2).status() == 200 and not ann.report().body.contains("reason")
      expect ann.placements() == "3 guessed in 1, 1 guessed in 2, 2 leftover" and to_review() == 3
    }
  })
}

test "a guess leaves Other for a rejected file's slot, and can't be rejected once confirmed"
    with scenarios {
  with_server(() => {
    ann = invite("ann", passport_and_other)
    for name in ["passport old.pdf", "passport new.pdf"] { _ = ann.upload(name) }
    _ = reject(ann, 1, "Expired")
    expect ann.placements() == "2 guessed in 1, 1 rejected" and ann.gaps() == "Other 1"

    _ = confirm(ann, 2, 1)
    refusal = reject(ann, 2, "Blurred")
    expect refusal.status() == 409 and refusal.text_at("error") == "file_is_confirmed"
    expect lift(ann, 2).text_at("status") == "confirmed"

    expect lift(ann, 1).status() == 200
    expect ann.placements() == "2 confirmed in 1, 1 guessed in 2"
    expect ann.report().json_at("fillable") == "true"
  })
}

test "a reason has 1 to 500 characters, and takes one line of the summary" with scenarios {
  with_server(() => {
    ann = invite("ann", just_passport)
    _ = ann.upload("scan.pdf")
    expect reject(ann, 9, "Expired").status() == 404 and lift(ann, 9).status() == 404
    for reply in [
      staff().put("{ann.path}/files/1/rejection", `{}`),
      staff().put("{ann.path}/files/1/rejection", `{"reason":null}`),
      reject(ann, 1, ""),
      reject(ann, 1, "   "),
      reject(ann, 1, "a".repeat(501)),
    ] {
      expect reply.status() == 400 and reply.text_at("field") == "reason"
    }

    expect reject(ann, 1, "é".repeat(500)).status() == 200
    expect reject(ann, 1, "Page 2\nis missing").text_at("reason") == "Page 2\nis missing"
    expect ann.client.get("{ann.path}/summary").body.contains("reason: Page 2 is missing\n")
  })
}

test "of a rejection, an override and a guest's removal of one file, just one succeeds"
    with scenarios {
  with_server(() => {
    ann = invite("ann", just_passport)
    _ = ann.upload("scan.pdf")
    statuses = simulate(only: [], () => tasks.map_index(3, i => match i {
      0 => reject(ann, 1, "Blurred").status()
      1 => override(ann, 1, 1).status()
      else => ann.client.delete("{ann.path}/files/1").status()
    }))

    expect match statuses {
      [200, 409, 409] => ann.placements() == "1 rejected"
      [409, 200, 409] => ann.placements() == "1 confirmed in 1"
      [404, 404, 204] => ann.placements() == ""
      else => false
    }
  })
}
