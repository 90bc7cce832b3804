// Staff change how many files a slot asks for.
import tasks
import server/scenarios { anonymous }
import ../main {
  Guest, confirm, invite, is_bad_field, is_conflict, jpeg, just_passport, lose_power, override,
  passport_and_gift, payslips_and_other, set_count, staff, with_server, withdraw,
}

test "two payslips will do once staff lower the count" with scenarios {
  with_server(() => {
    ann = invite("ann", `[{"name":"Payslips","keywords":["payslip"],"count":3}]`)
    for name in ["payslip oct.pdf", "payslip nov.pdf"] { _ = ann.upload(name) }
    expect ann.gaps() == "Payslips 1"

    reply = set_count(ann, 1, 2)
    expect reply.status() == 200 and reply.int_at("slots.0.wanted.count") == 2
    expect reply.json_at("gaps") == "[]"
    expect reply.json_at("fillable") == "true" and reply.json_at("complete") == "false"
    listed = staff().get("/requests")
    expect listed.json_at("requests.0.fillable") == "true"
      and listed.json_at("requests.0.complete") == "false"

    repeated = set_count(ann, 1, 2)
    expect repeated.status() == 200 and repeated.body == reply.body
    lose_power()
    expect ann.report().body == reply.body
  })
}

test "a higher count reopens a complete request, and renames its confirmed file" with scenarios {
  with_server(() => {
    ann = invite("ann", `[{"name":"Photo ID","keywords":["passport"]}]`)
    for name in ["passport.jpg", "IMG_4412.jpg"] { _ = ann.upload_bytes(name, jpeg(name)) }
    _ = confirm(ann, 1, 1)
    expect ann.report().json_at("complete") == "true"

    reply = set_count(ann, 1, 2)
    expect reply.json_at("fillable") == "false" and reply.json_at("complete") == "false"
    download = staff().get("{ann.path}/files/1")
    expect download.header("content-disposition").contains(`filename="01-photo-id-1.jpg"`)
    summary = staff().get("{ann.path}/summary").body
    expect summary.lines().has(`- Photo ID: 1 of 2 missing ("passport" in its name)`)

    expect override(ann, 2, 1).text_at("tidy_name") == "01-photo-id-2.jpg"
    expect ann.report().json_at("complete") == "true"
  })
}

test "payslips go to Other as their count falls, and come back when it rises" with scenarios {
  with_server(() => {
    ann = invite("ann", `[{"name":"Payslips","keywords":["payslip"],"count":3},{"name":"Other"}]`)
    for month in ["oct", "nov", "dec"] { _ = ann.upload("payslip {month}.pdf") }
    expect set_count(ann, 2, 2).status() == 200
    expect ann.placements() == "1 guessed in 1, 2 guessed in 1, 3 guessed in 1"

    _ = set_count(ann, 1, 2)
    expect ann.placements() == "1 guessed in 1, 2 guessed in 1, 3 guessed in 2"
    expect ann.gaps() == "Other 1"

    reply = set_count(ann, 1, 1)
    expect ann.placements() == "1 guessed in 1, 2 guessed in 2, 3 guessed in 2"
    expect reply.text_at("slots.0.files.0.tidy_name") == "01-payslips.pdf"
    expect reply.json_at("fillable") == "true"

    _ = set_count(ann, 1, 3)
    expect ann.placements() == "1 guessed in 1, 2 guessed in 1, 3 guessed in 1"
    expect ann.gaps() == "Other 2"
  })
}

test "a guess that has to leave its slot comes back if another can make way" with scenarios {
  with_server(() => {
    ann = invite(
      "ann",
      `
        [
          {"name":"Identity","keywords":["passport","license"],"count":2},
          {"name":"Right to drive","keywords":["license"],"count":2}
        ]
        `,
    )
    for name in ["license.pdf", "passport.pdf"] { _ = ann.upload(name) }
    expect ann.placements() == "1 guessed in 1, 2 guessed in 1"

    _ = set_count(ann, 1, 1)
    expect ann.placements() == "2 guessed in 1, 1 guessed in 2" and ann.gaps() == "Right to drive 1"
    expect set_count(ann, 2, 1).json_at("fillable") == "true"
  })
}

test "a slot with a count of 0 isn't needed, and takes a file when it's raised" with scenarios {
  with_server(() => {
    ann = invite("ann", passport_and_gift)
    _ = ann.upload("passport.pdf")
    _ = confirm(ann, 1, 1)
    reply = set_count(ann, 2, 0)
    expect reply.json_at("complete") == "true" and reply.json_at("gaps") == "[]"
    expect reply.int_at("slots.1.number") == 2 and reply.int_at("slots.1.wanted.count") == 0
    expect reply.json_at("slots.1.files") == "[]"

    _ = ann.upload("gift.pdf")
    for _ in 0..2 {
      expect ann.placements() == "1 confirmed in 1, 2 leftover"
      expect ann.report().json_at("leftovers.0.fits") == "[2]"
      expect staff().get("{ann.path}/summary").body.contains("no room in Gift letter\n")
      for refusal in [confirm(ann, 2, 2), override(ann, 2, 2)] {
        expect refusal.status() == 409 and refusal.text_at("error") == "slot_is_full"
      }

      lose_power()
    }

    raised = set_count(ann, 2, 1)
    expect ann.placements() == "1 confirmed in 1, 2 guessed in 2"
    expect raised.json_at("fillable") == "true" and raised.json_at("complete") == "false"
  })
}

test "a slot that asks for no files isn't said to be full of confirmed ones" with scenarios {
  with_server(() => {
    ann = invite("ann", passport_and_gift)
    for name in ["passport.pdf", "gift.pdf", "passport2.pdf"] { _ = ann.upload(name) }
    expect confirm(ann, 1, 1).status() == 200 and set_count(ann, 2, 0).status() == 200
    report = ann.report()

    for refusal in [confirm(ann, 2, 2), override(ann, 2, 2)] {
      expect is_conflict(refusal, "slot_is_full", "That slot asks for no files.")
    }

    expect is_conflict(confirm(ann, 3, 1), "slot_is_full", "That slot is full of confirmed files.")
    lowered = set_count(ann, 1, 0)
    expect lowered.status() == 409 and lowered.text_at("error") == "count_below_confirmed"
    expect ann.report().body == report.body
  })
}

test "only staff set a count, from 0 to 500, and for at most 500 files in all" with scenarios {
  with_server(() => {
    ann = invite("ann", `[{"name":"Receipts","count":499},{"name":"Other"}]`)
    (path, report) = ("{ann.path}/slots/2/count", ann.report())
    for count in ["2", "-1", "501", "1.5", `"two"`, "null"] {
      reply = staff().put(path, "\{\"count\":{count}}")
      expect reply.status() == 400 and reply.text_at("field") == "count"
    }

    missing = staff().put(path, `{}`)
    expect missing.status() == 400 and missing.text_at("field") == "count"
    for slot in [3, 0, -1, 101, Int.min_value()] { expect set_count(ann, slot, 1).status() == 404 }
    expect set_count(Guest { ..ann, path: "/requests/nothing" }, 1, 1).status() == 404
    expect ann.client.put(path, `{"count":0}`).status() == 403
    expect anonymous().put(path, `{"count":0}`).status() == 401
    expect ann.report().body == report.body

    expect set_count(ann, 1, 498).status() == 200 and set_count(ann, 2, 2).status() == 200
    expect ann.gaps() == "Receipts 498, Other 2"
  })
}

test "a bad count is refused before its request or slot is looked for, but not before slot 101"
    with scenarios {
  with_server(() => {
    ann = invite("ann", payslips_and_other)
    nobody = Guest { ..ann, path: "/requests/nothing" }
    for refusal in [set_count(ann, 3, 501), set_count(nobody, 1, 501)] {
      expect is_bad_field(refusal, "count", "must be 0 to 500")
    }

    expect set_count(ann, 101, 501).status() == 404
    not_an_object = staff().put("{ann.path}/slots/1/count", "[]")
    expect not_an_object.status() == 400 and not not_an_object.body.contains(`"field"`)
  })
}

test "a count can't go below the slot's confirmed files until one is withdrawn" with scenarios {
  with_server(() => {
    ann = invite("ann", payslips_and_other)
    for name in ["payslip.pdf", "scan.pdf"] { _ = ann.upload(name) }
    expect confirm(ann, 1, 1).status() == 200 and override(ann, 2, 1).status() == 200
    report = ann.report()
    for count in [0, 1] {
      refusal = set_count(ann, 1, count)
      expect refusal.status() == 409 and refusal.text_at("error") == "count_below_confirmed"
    }

    expect ann.report().body == report.body
    _ = withdraw(ann, 1)
    expect set_count(ann, 1, 1).status() == 200
    expect ann.placements() == "2 confirmed in 1, 1 guessed in 2"
  })
}

test "staff are told whether a count is too low or too high for the request" with scenarios {
  with_server(() => {
    ann = invite(
      "ann",
      `
        [
          {"name":"Passport","keywords":["passport"]},
          {"name":"Gift","keywords":["gift"],"count":499}
        ]
        `,
    )
    _ = ann.upload("passport.txt")
    expect confirm(ann, 1, 1).status() == 200
    expect is_conflict(
      set_count(ann, 1, 0),
      "count_below_confirmed",
      "More files than that are confirmed in the slot.",
    )
    expect is_bad_field(
      set_count(ann, 1, 2),
      "count",
      "can't make the slots ask for more than 500 files in all",
    )

    no_slot = confirm(ann, 1, 101)
    expect no_slot.status() == 400 and no_slot.text_at("field") == "slot"
  })
}

test "of a confirmation and a count of 0 for its slot, just one succeeds" with scenarios {
  with_server(() => {
    ann = invite("ann", just_passport)
    _ = ann.upload("passport.pdf")
    statuses = simulate(only: [], () => tasks.map_index(3, i => match i {
      0 => confirm(ann, 1, 1).status()
      1 => set_count(ann, 1, 0).status()
      else => ann.upload("passport new.pdf").status()
    }))

    expect match statuses {
      [200, 409, 201] => ann.placements() == "1 confirmed in 1, 2 leftover"
      [409, 200, 201] => ann.placements() == "1 leftover, 2 leftover"
      else => false
    }
  })
}

test "of two counts that can't both fit in 500, just one succeeds" with scenarios {
  with_server(() => {
    ann = invite("ann", payslips_and_other)
    statuses =
      simulate(only: [], () => { tasks.map_index(2, i => set_count(ann, i + 1, 300).status()) })

    expect (statuses, ann.gaps()) is ([200, 400], "Payslips 300, Other 1")
      | ([400, 200], "Payslips 2, Other 300")
  })
}
