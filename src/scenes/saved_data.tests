// What was accepted is kept through crashes, power failures, a full disk and an upgrade.
import json
import tasks
import server/scenarios { wait }
import ../main {
  Seen, confirm, invite, lift, lose_power, override, payslips_and_other, pdf, reject, set_count,
  staff, to_review, with_server, with_server_on,
}

// This runs many times, with a crash, a power loss, a full disk or a failed sync at each step.
test "whatever fails, an acknowledged file is kept and a retry doesn't save it twice"
    with scenarios {
  set_time_limit(5m)
  with_server(() => {
    ann = invite("ann")
    names: List<Text> = ["license.pdf", "passport.pdf"]
    replies = simulate(() => tasks.map_index(2, i => ann.upload(names[i])))

    // A call that was cut off has no status, so this matches on how it ended.
    for i, reply in replies {
      retry = ann.upload(names[i])
      if reply.end is :status(201) or retry.status() != 201 {
        expect retry.text_at("error") == "duplicate_file"
      }
    }

    report = ann.report()
    expect report.int_at("leftovers.size") == 0
    for (slot, name) in [(0, "passport.pdf"), (1, "license.pdf")] {
      number = report.int_at("slots.{slot}.files.0.number")
      expect staff().get("{ann.path}/files/{number}").body == pdf(name)
    }
  })
}

test "whatever fails, an acknowledged confirmation or removal stays done" with scenarios {
  set_time_limit(5m)
  with_server(() => {
    ann = invite("ann")
    for name in ["license.pdf", "passport.pdf", "payslip.pdf"] { _ = ann.upload(name) }

    // Confirming the license as the identity makes a leftover of the passport.
    replies = simulate(() => tasks.map_index(2, i => {
      if i == 0 { confirm(ann, 1, 1) } else { ann.client.delete("{ann.path}/files/3") }
    }))

    lose_power()
    report = ann.report()
    is_confirmed = report.text_at("slots.0.files.0.status") == "confirmed"
    is_removed = report.int_at("slots.2.files.size") == 0
    if replies[0].end is :status(200) { expect is_confirmed }
    if replies[1].end is :status(204) { expect is_removed }
    expect report.int_at("slots.0.files.0.number") == if is_confirmed { 1 } else { 2 }

    expect staff().get("{ann.path}/files/1").body == pdf("license.pdf")
    expect staff().get("{ann.path}/files/2").body == pdf("passport.pdf")
    payslip = staff().get("{ann.path}/files/3")
    expect if is_removed { payslip.status() == 404 } else { payslip.body == pdf("payslip.pdf") }
  })
}

test "whatever fails, an acknowledged override, rejection or lifting stays done" with scenarios {
  set_time_limit(5m)
  with_server(() => {
    ann = invite("ann")
    for name in ["scan.pdf", "passport.pdf", "payslip.pdf"] { _ = ann.upload(name) }
    _ = reject(ann, 3, "Blurred")
    replies = simulate(() => tasks.map_index(3, i => match i {
      0 => override(ann, 1, 2)
      1 => reject(ann, 2, "Expired")
      else => lift(ann, 3)
    }))

    lose_power()
    files = json.decode<Seen>(ann.report().body).files().sorted_by(file => file.number)
    if replies[0].end is :status(200) { expect files[0].overridden and files[0].slot == 2 }
    if replies[1].end is :status(200) { expect files[1].reason == "Expired" }
    if replies[2].end is :status(200) { expect files[2].slot == 3 }
    for file in files[1..] {
      expect file.status == if file.reason is none { "guessed" } else { "rejected" }
    }
  })
}

test "whatever fails, an acknowledged count stays set, and the guesses agree with it"
    with scenarios {
  set_time_limit(5m)
  with_server(() => {
    ann = invite("ann", payslips_and_other)
    for name in ["payslip oct.pdf", "payslip nov.pdf"] { _ = ann.upload(name) }
    reply = simulate(() => set_count(ann, 1, 0))

    lose_power()
    count = ann.report().int_at("slots.0.wanted.count")
    if reply.end is :status(200) { expect count == 0 }
    expect (count, ann.placements()) is (0, "1 guessed in 2, 2 leftover")
      | (2, "1 guessed in 1, 2 guessed in 1")
  })
}

test "a file outlasts the removal of another guest's copy of it" with scenarios {
  with_server(() => {
    (ann, bo, cy) = (invite("ann"), invite("bo"), invite("cy"))
    for guest in [copy ann, copy bo, copy cy] {
      expect guest.upload("passport.pdf").status() == 201
    }

    expect bo.client.delete("{bo.path}/files/1").status() == 204
    expect staff().delete(cy.path).status() == 204

    wait(48h)
    lose_power()
    expect ann.client.get("{ann.path}/files/1").body == pdf("passport.pdf")
  })
}

// The journal of the last version that had no overrides or rejections, without its padding.
const old_journal: [(Str, [u8])] = embed "../../test/saved_before_overrides/"

test "a request that was saved before overrides and rejections opens as it was" with scenarios {
  with_server_on(old_journal, () => {
    path = "/requests/{staff().get("/requests").text_at("requests.0.id")}"
    seen = json.decode<Seen>(staff().get(path).body)
    expect seen.files().map(file => file.overridden) == [false, false, false]
    expect seen.rejected.is_empty() and to_review() == 2
    expect staff().get("{path}/summary").body == `
      Car loan
      Still missing: 1 file.

      Gaps:
      - Payslip: 1 of 1 missing ("payslip" in its name)

      Placed:
      - 01-identity.pdf: sent as "passport.pdf", confirmed
      - 02-right-to-drive.pdf: sent as "license.pdf", guessed

      Leftovers:
      - leftover-3-cat.pdf: sent as "cat.pdf", fits no slot

      `

    expect staff().put("{path}/slots/3/count", `{"count":0}`).json_at("fillable") == "true"
  })
}
