// Where files are guessed to go.
import server/scenarios
import ../main { invite, lose_power, passport_and_other, payslips_and_other, pdf, with_server }

test "uploads fill the slots, shifting earlier guesses, and outlast a power failure"
    with scenarios {
  with_server(() => {
    ann = invite("ann")
    expect ann.upload("License.pdf").int_at("slot") == 1
    expect ann.upload("my passport.pdf").int_at("slot") == 1
    expect ann.upload("holiday.pdf").text_at("status") == "leftover"
    expect ann.upload("payslip-jan.pdf").int_at("slot") == 3
    expect ann.report().json_at("fillable") == "false"
    expect ann.upload("payslip-feb.pdf").status() == 201

    lose_power()
    report = ann.report()
    expect report.json_at("fillable") == "true"
    expect report.text_at("slots.1.files.0.name") == "License.pdf"
    expect report.text_at("leftovers.0.name") == "holiday.pdf"

    expect ann.client.delete("{ann.path}/files/1").status() == 204
    expect ann.client.delete("{ann.path}/files/1").status() == 404
    expect ann.report().json_at("fillable") == "false"
  })
}

test "a guest who sends two payslips isn't asked for a third" with scenarios {
  with_server(() => {
    ann = invite("ann", payslips_and_other)
    expect ann.upload("payslip oct.pdf").int_at("slot") == 1
    expect ann.gaps() == "Payslips 1, Other 1"
    expect ann.upload("payslip nov.pdf").int_at("slot") == 1
    expect ann.gaps() == "Other 1"
    expect ann.upload("letter.pdf").int_at("slot") == 2
    expect ann.report().json_at("fillable") == "true"
  })
}

test "a new passport takes the place of one that's removed" with scenarios {
  with_server(() => {
    ann = invite("ann", passport_and_other)
    expect ann.upload("passport old.pdf").int_at("slot") == 1
    expect ann.upload("passport new.pdf").int_at("slot") == 2
    expect ann.report().json_at("fillable") == "true"

    expect ann.client.delete("{ann.path}/files/1").status() == 204
    expect ann.gaps() == "Other 1"
    report = ann.report()
    expect report.int_at("slots.0.files.0.number") == 2
    expect report.text_at("slots.0.files.0.status") == "guessed"
    expect report.text_at("slots.0.files.0.tidy_name") == "01-passport.pdf"

    lose_power()
    expect ann.report().body == report.body
  })
}

test "a payslip of the wrong type still fills a slot that takes anything" with scenarios {
  with_server(() => {
    ann = invite("ann", payslips_and_other.replace(`"count"`, `"types":["pdf"],"count"`))
    reply = ann.upload_bytes("payslip.jpg", [0xff, 0xd8, 0xff, 0xe0])
    expect reply.int_at("slot") == 2 and reply.text_at("status") == "guessed"
    expect ann.gaps() == "Payslips 2"
  })
}

test "a file that's too large for its slot is left over" with scenarios {
  with_server(() => {
    ann = invite("ann")
    expect ann.upload("payslip.pdf").status() == 201
    expect ann.upload_bytes("payslip.pdf", pdf("x".repeat(1000))).text_at("status") == "leftover"
  })
}

test "a holiday picture doesn't take an ID's place, nor form 10 that of form 1" with scenarios {
  with_server(() => {
    ann = invite(
      "ann",
      `
        [
          {"name":"ID","keywords":["id"]},
          {"name":"Form 1","keywords":["form 1"]},
          {"name":"Form 10","keywords":["form 10"]}
        ]
        `,
    )
    expect ann.upload("holiday.pdf").text_at("status") == "leftover"
    expect ann.upload("id.pdf").int_at("slot") == 1
    expect ann.upload("form 10.pdf").int_at("slot") == 3
    expect ann.gaps() == "Form 1 1"
  })
}

test "keywords have the three limits that README.md gives" with scenarios {
  with_server(() => {
    ann = invite(
      "ann",
      `
        [
          {"name":"W-2","keywords":["W-2"]},
          {"name":"License","keywords":["driver's license"]},
          {"name":"Passport","keywords":["passport"]},
          {"name":"Passport photo","keywords":["passport photo"]}
        ]
        `,
    )
    _ = ann.upload("interview 2.pdf")
    expect ann.upload("drivers_license.pdf").json_at("fits") == "[]"
    expect ann.upload("passport photo.pdf").json_at("fits") == "[3,4]"
    expect ann.placements() == "1 guessed in 1, 3 guessed in 3, 2 leftover"
    expect ann.gaps() == "License 1, Passport photo 1"
    expect ann.report().json_at("gaps.1.or_slots") == "[3]"
  })
}
