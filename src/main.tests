// These tests run the real server on a simulated network, disk and clock.
import json
import tasks
import server/scenarios { Reply, TestClient, anonymous, as_user, power_loss, start, wait }

// ---- The server

pub const staff_token = "sam-0123456789abcdef0123456789"

pub fn staff_setting() -> Text { "STAFF_TOKENS=sam:{staff_token}" }

pub fn with_server(scene: fn()) { with_server_on([], scene) }

// Starts the server on a disk that has these files, each a path and its bytes.
pub fn with_server_on(files: [(Str, [u8])], scene: fn()) {
  scenarios.run(main, settings: [staff_setting()], files: files, scene)
}

// Cuts the power, which loses whatever wasn't synced, and starts the server again.
pub fn lose_power() {
  power_loss()
  start([])
}

// ---- Checklists

// Slot 1 takes a passport or a license, slot 2 only a license, and slot 3 two payslips.
const usual_slots = `
  [
    {"name":"Identity","types":["pdf","png"],"keywords":["passport","license"]},
    {"name":"Right to drive","keywords":["license"]},
    {"name":"Payslips","types":["pdf"],"keywords":["payslip"],"count":2,"max_bytes":1000}
  ]
  `

pub const just_passport = `[{"name":"Passport","keywords":["passport"]}]`
pub const just_contract = `[{"name":"Purchase contract","keywords":["contract"]}]`

pub const payslips_and_other =
  `[{"name":"Payslips","keywords":["payslip"],"count":2},{"name":"Other"}]`

pub const passport_and_other = `[{"name":"Passport","keywords":["passport"]},{"name":"Other"}]`

pub const passport_and_gift =
  `[{"name":"Passport","keywords":["passport"]},{"name":"Gift letter","keywords":["gift"]}]`

// ---- Callers

pub fn with_token(name: Str, token: Str) -> TestClient {
  as_user(name).with_header("authorization", "Bearer {token}")
}

pub fn staff() -> TestClient { with_token("sam", staff_token) }

// A guest, and the path of their request.
pub data Guest { client: TestClient, path: Text }

pub fn invite(name: Str, slots: Str = usual_slots) -> Guest {
  reply = staff().post("/requests", "\{\"title\":\"Loan for {name}\",\"slots\":{slots}}")
  Guest {
    client: with_token(name, reply.text_at("guest_token")),
    path: "/requests/{reply.text_at("id")}",
  }
}

pub fn Guest.id(self) -> Str { @path.trim_prefix("/requests/") }

// ---- Uploads

// A PDF whose contents differ for each name.
pub fn pdf(name: Str) -> Text { "%PDF-1.7\n{name}" }

pub fn jpeg(name: Str) -> List<u8> { concat([[0xff, 0xd8, 0xff, 0xe0], name]) }

pub fn Guest.upload_bytes(self, name: Str, contents: [u8]) -> Reply {
  @client.call_with_bytes("POST", "{@path}/files?name={name.percent_encode()}", contents)
}

pub fn Guest.upload(self, name: Str) -> Reply { @upload_bytes(name, pdf(name)) }

// ---- What staff decide

pub fn confirm(guest: Guest, file: Int, slot: Int) -> Reply {
  staff().put("{guest.path}/files/{file}/confirmation", json.object().put("slot", slot).finish())
}

pub fn override(guest: Guest, file: Int, slot: Int) -> Reply {
  body = json.object().put("slot", slot).put("override", true).finish()
  staff().put("{guest.path}/files/{file}/confirmation", body)
}

pub fn withdraw(guest: Guest, file: Int) -> Reply {
  staff().delete("{guest.path}/files/{file}/confirmation")
}

pub fn reject(guest: Guest, file: Int, reason: Str) -> Reply {
  staff().put("{guest.path}/files/{file}/rejection", json.object().put("reason", reason).finish())
}

pub fn lift(guest: Guest, file: Int) -> Reply {
  staff().delete("{guest.path}/files/{file}/rejection")
}

pub fn set_count(guest: Guest, slot: Int, count: Int) -> Reply {
  staff().put("{guest.path}/slots/{slot}/count", json.object().put("count", count).finish())
}

// ---- Reading replies

// The report as a client reads it.
pub data SeenFile {
  number: Int,
  name: Text,
  tidy_name: Text,
  bytes: Int,
  status: Text,
  slot: Int?,
  overridden: Bool,
  reason: Text?,
}

pub data SeenSlot { files: List<SeenFile> }
pub data SeenGap { slot: Int, missing: Int }

pub data Seen is json.Json {
  fillable: Bool,
  complete: Bool,
  slots: List<SeenSlot>,
  gaps: List<SeenGap>,
  leftovers: List<SeenFile>,
  rejected: List<SeenFile>,
}

pub fn Seen.files(self) -> List<SeenFile> {
  @slots.flat_map(slot => slot.files) + @leftovers + @rejected
}

pub fn Guest.report(self) -> Reply { @client.get(@path) }

// Each gap's name, and how many files it lacks.
pub fn Guest.gaps(self) -> Text {
  report = @report()
  List
    .filled_by(report.int_at("gaps.size"), i => {
      "{report.text_at("gaps.{i}.name")} {report.int_at("gaps.{i}.missing")}"
    })
    .join(", ")
}

// Each file's number, status and slot, in the report's order.
pub fn Guest.placements(self) -> Text {
  json.decode<Seen>(@report().body)
    .files()
    .map(file => {
      place = file.slot.map(slot => " in {slot}") else ""
      "{file.number} {file.status}{place}"
    })
    .join(", ")
}

// How many files await staff in the newest request.
pub fn to_review() -> Int { staff().get("/requests").int_at("requests.0.to_review") }

pub fn is_conflict(reply: Reply, code: Str, message: Str) -> Bool {
  reply.status() == 409
    and reply.body == json.object().put("error", code).put("message", message).finish()
}

pub fn is_copy_refused(reply: Reply, message: Str) -> Bool {
  is_conflict(reply, "duplicate_file", message)
}

test "only staff can make a request" with scenarios {
  with_server(() => {
    body = `{"title":"Mortgage","slots":[{"name":"Lease"}]}`
    expect anonymous().post("/requests", body).status() == 401
    expect with_token("eve", "not-a-token-0123456789").post("/requests", body).status() == 401
    expect invite("ann").client.post("/requests", body).status() == 403
    expect staff().post("/requests", body).status() == 201
  })
}

test "a request is refused if its title or a slot makes no sense" with scenarios {
  with_server(() => {
    for body in [
      `{"title":" ","slots":[{"name":"a"}]}`,
      `{"title":"t","slots":[]}`,
      `{"title":"t","slots":[{"name":""}]}`,
      `{"title":"t","slots":[{"name":"a","count":0}]}`,
      `{"title":"t","slots":[{"name":"a","count":500},{"name":"b"}]}`,
      `{"title":"t","slots":[{"name":"a","types":[".pdf"]}]}`,
      `{"title":"t","slots":[{"name":"a","keywords":["--"]}]}`,
      `{"title":"t","slots":[{"name":"a","min_bytes":9,"max_bytes":8}]}`,
    ] {
      expect staff().post("/requests", body).status() == 400
    }
  })
}

test "staff are told that a new request's counts start at 1" with scenarios {
  with_server(() => {
    for count in [-1, 0, 501] {
      body = `{"title":"t","slots":[{"name":"a"},{"name":"b","count":N}]}`.replace("N", "{count}")
      reply = staff().post("/requests", body)
      expect reply.status() == 400 and reply.text_at("field") == "slots[1].count"
      expect reply.text_at("message") == "slots[1].count: must be 1 to 500"
    }
  })
}

test "staff are told which keyword has nothing to search for" with scenarios {
  with_server(() => {
    body = `{"title":"t","slots":[{"name":"a"},{"name":"b","keywords":["b","c",""]}]}`
    reply = staff().post("/requests", body)
    expect reply.status() == 400 and reply.text_at("field") == "slots[1].keywords[2]"
    expect reply.text_at("message") == "slots[1].keywords[2]: must have a letter or a digit"
    expect staff().get("/requests").int_at("requests.size") == 0
  })
}

test "a keyword with nothing to search for is refused even if a good one follows" with scenarios {
  with_server(() => {
    body = `{"title":"t","slots":[{"name":"a","keywords":["--","passport"]}]}`
    reply = staff().post("/requests", body)
    expect reply.status() == 400 and reply.text_at("field") == "slots[0].keywords[0]"
    expect staff().get("/requests").int_at("requests.size") == 0
  })
}

test "uploads fill the slots, shifting earlier guesses, and outlast a power failure"
    with scenarios {
  with_server(() => {
    ann = invite("ann")
    expect ann.upload("License.pdf").int_at("slot") == 1
    expect ann.upload("my passport.pdf").int_at("slot") == 1
    expect ann.upload("holiday.pdf").text_at("status") == "leftover"
    expect ann.upload("payslip-jan.pdf").int_at("slot") == 3
    expect ann.report().json_at("fillable") == "false"
    expect ann.upload("payslip-feb.pdf").status() == 201

    lose_power()
    report = ann.report()
    expect report.json_at("fillable") == "true"
    expect report.text_at("slots.1.files.0.name") == "License.pdf"
    expect report.text_at("leftovers.0.name") == "holiday.pdf"

    expect ann.client.delete("{ann.path}/files/1").status() == 204
    expect ann.client.delete("{ann.path}/files/1").status() == 404
    expect ann.report().json_at("fillable") == "false"
  })
}

test "the gaps say what's missing, and what would do in its place" with scenarios {
  with_server(() => {
    ann = invite("ann")
    for name in ["license.pdf", "payslip.pdf"] { _ = ann.upload(name) }
    expect ann.report().int_at("gaps.size") == 2
    expect ann.report().json_at("gaps.0")
      == `{"slot":2,"name":"Right to drive","missing":1,"or_slots":[1]}`
    expect ann.report().json_at("gaps.1")
      == `{"slot":3,"name":"Payslips","missing":1,"or_slots":[]}`

    // The license can no longer shift, so a passport wouldn't help.
    _ = confirm(ann, 1, 1)
    expect ann.report().json_at("gaps.0.or_slots") == "[]"
  })
}

test "a guest who sends two payslips isn't asked for a third" with scenarios {
  with_server(() => {
    ann = invite("ann", payslips_and_other)
    expect ann.upload("payslip oct.pdf").int_at("slot") == 1
    expect ann.gaps() == "Payslips 1, Other 1"
    expect ann.upload("payslip nov.pdf").int_at("slot") == 1
    expect ann.gaps() == "Other 1"
    expect ann.upload("letter.pdf").int_at("slot") == 2
    expect ann.report().json_at("fillable") == "true"
  })
}

test "a new passport takes the place of one that's removed" with scenarios {
  with_server(() => {
    ann = invite("ann", passport_and_other)
    expect ann.upload("passport old.pdf").int_at("slot") == 1
    expect ann.upload("passport new.pdf").int_at("slot") == 2
    expect ann.report().json_at("fillable") == "true"

    expect ann.client.delete("{ann.path}/files/1").status() == 204
    expect ann.gaps() == "Other 1"
    report = ann.report()
    expect report.int_at("slots.0.files.0.number") == 2
    expect report.text_at("slots.0.files.0.status") == "guessed"
    expect report.text_at("slots.0.files.0.tidy_name") == "01-passport.pdf"

    lose_power()
    expect ann.report().body == report.body
  })
}

test "a payslip of the wrong type still fills a slot that takes anything" with scenarios {
  with_server(() => {
    ann = invite("ann", payslips_and_other.replace(`"count"`, `"types":["pdf"],"count"`))
    reply = ann.upload_bytes("payslip.jpg", [0xff, 0xd8, 0xff, 0xe0])
    expect reply.int_at("slot") == 2 and reply.text_at("status") == "guessed"
    expect ann.gaps() == "Payslips 2"
  })
}

test "a holiday picture doesn't take an ID's place, nor form 10 that of form 1" with scenarios {
  with_server(() => {
    ann = invite(
      "ann",
      `
        [
          {"name":"ID","keywords":["id"]},
          {"name":"Form 1","keywords":["form 1"]},
          {"name":"Form 10","keywords":["form 10"]}
        ]
        `,
    )
    expect ann.upload("holiday.pdf").text_at("status") == "leftover"
    expect ann.upload("id.pdf").int_at("slot") == 1
    expect ann.upload("form 10.pdf").int_at("slot") == 3
    expect ann.gaps() == "Form 1 1"
  })
}

test "the summary lists the gaps, the tidy names and the leftovers" with scenarios {
  with_server(() => {
    ann = invite("ann")
    for name in ["license.pdf", "payslip.pdf", "cat.pdf"] { _ = ann.upload(name) }
    _ = confirm(ann, 2, 3)
    expect staff().get("{ann.path}/summary").body == `
      Loan for ann
      Still missing: 2 files.

      Gaps:
      - Right to drive: 1 of 1 missing ("license" in its name). A file for Identity would also help
      - Payslips: 1 of 2 missing (pdf; "payslip" in its name; at most 1,000 bytes)

      Placed:
      - 01-identity.pdf: sent as "license.pdf", guessed
      - 03-payslips-2.pdf: sent as "payslip.pdf", confirmed

      Leftovers:
      - leftover-3-cat.pdf: sent as "cat.pdf", fits no slot

      `

    for name in ["passport.pdf", "payslip 2.pdf", "payslip 3.pdf"] { _ = ann.upload(name) }
    text = staff().get("{ann.path}/summary").body
    expect text.contains("Every slot is filled, but not all are confirmed.\n\nGaps: none\n")
    expect text.contains(`sent as "payslip 3.pdf", no room in Payslips`)
  })
}

test "staff list the requests a page at a time, and delete one with its token" with scenarios {
  with_server(() => {
    (ann, bo) = (invite("ann"), invite("bo"))
    _ = ann.upload("passport.pdf")
    first = staff().get("/requests?limit=1")
    expect first.text_at("requests.0.title") == "Loan for bo"
    expect staff().get("/requests?from={first.text_at("next")}").text_at("requests.0.title")
      == "Loan for ann"
    expect bo.client.get("/requests").status() == 403

    expect ann.client.delete(ann.path).status() == 403
    expect staff().delete(ann.path).status() == 204
    expect staff().delete(ann.path).status() == 404
    expect staff().get("{ann.path}/files/1").status() == 404
    expect ann.report().status() == 401
    expect staff().get("/requests").int_at("requests.size") == 1
  })
}

test "a file that's too large for its slot is left over" with scenarios {
  with_server(() => {
    ann = invite("ann")
    expect ann.upload("payslip.pdf").status() == 201
    expect ann.upload_bytes("payslip.pdf", pdf("x".repeat(1000))).text_at("status") == "leftover"
  })
}
