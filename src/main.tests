// The helpers that the tests in scenes/ share. Those run the real server on a simulated network,
// disk and clock, and have a file for each subject.
import json
import server/scenarios { Reply, TestClient, as_user, power_loss, start }

// ---- The server

pub const staff_token = "sam-0123456789abcdef0123456789"

pub fn staff_setting() -> Text { "STAFF_TOKENS=sam:{staff_token}" }

pub fn with_server(scene: fn()) { with_server_on([], scene) }

// Starts the server on a disk that has these files, each a path and its bytes.
pub fn with_server_on(files: [(Str, [u8])], scene: fn()) {
  scenarios.run(main, settings: [staff_setting()], files: files, scene)
}

// Cuts the power, which loses whatever wasn't synced, and starts the server again.
pub fn lose_power() {
  power_loss()
  start([])
}

// ---- Checklists

// Slot 1 takes a passport or a license, slot 2 only a license, and slot 3 two payslips.
const usual_slots = `
  [
    {"name":"Identity","types":["pdf","png"],"keywords":["passport","license"]},
    {"name":"Right to drive","keywords":["license"]},
    {"name":"Payslips","types":["pdf"],"keywords":["payslip"],"count":2,"max_bytes":1000}
  ]
  `

pub const just_passport = `[{"name":"Passport","keywords":["passport"]}]`
pub const just_contract = `[{"name":"Purchase contract","keywords":["contract"]}]`

pub const payslips_and_other =
  `[{"name":"Payslips","keywords":["payslip"],"count":2},{"name":"Other"}]`

pub const passport_and_other = `[{"name":"Passport","keywords":["passport"]},{"name":"Other"}]`

pub const passport_and_gift =
  `[{"name":"Passport","keywords":["passport"]},{"name":"Gift letter","keywords":["gift"]}]`

// That many slots, which are each named Page and take anything.
pub fn pages(slot_count: Size) -> Text {
  "[{List.filled(slot_count, `{"name":"Page"}`).join(",")}]"
}

// ---- Callers

pub fn with_token(name: Str, token: Str) -> TestClient {
  as_user(name).with_header("authorization", "Bearer {token}")
}

pub fn staff() -> TestClient { with_token("sam", staff_token) }

// A guest, and the path of their request.
pub data Guest { client: TestClient, path: Text }

pub fn make_request(title: Str, slots: Str) -> Reply {
  staff().post("/requests", "\{\"title\":\"{title}\",\"slots\":{slots}}")
}

pub fn invite(name: Str, slots: Str = usual_slots) -> Guest {
  reply = make_request("Loan for {name}", slots)
  Guest {
    client: with_token(name, reply.text_at("guest_token")),
    path: "/requests/{reply.text_at("id")}",
  }
}

pub fn Guest.id(self) -> Str { @path.trim_prefix("/requests/") }

// ---- Uploads

// A PDF whose contents differ for each name.
pub fn pdf(name: Str) -> Text { "%PDF-1.7\n{name}" }

pub fn jpeg(name: Str) -> List<u8> { concat([[0xff, 0xd8, 0xff, 0xe0], name]) }

pub fn Guest.upload_bytes(self, name: Str, contents: [u8]) -> Reply {
  @client.call_with_bytes("POST", "{@path}/files?name={name.percent_encode()}", contents)
}

pub fn Guest.upload(self, name: Str) -> Reply { @upload_bytes(name, pdf(name)) }

// ---- What staff decide

pub fn confirm(guest: Guest, file: Int, slot: Int) -> Reply {
  staff().put("{guest.path}/files/{file}/confirmation", json.object().put("slot", slot).finish())
}

pub fn override(guest: Guest, file: Int, slot: Int) -> Reply {
  body = json.object().put("slot", slot).put("override", true).finish()
  staff().put("{guest.path}/files/{file}/confirmation", body)
}

pub fn withdraw(guest: Guest, file: Int) -> Reply {
  staff().delete("{guest.path}/files/{file}/confirmation")
}

pub fn reject(guest: Guest, file: Int, reason: Str) -> Reply {
  staff().put("{guest.path}/files/{file}/rejection", json.object().put("reason", reason).finish())
}

pub fn lift(guest: Guest, file: Int) -> Reply {
  staff().delete("{guest.path}/files/{file}/rejection")
}

pub fn set_count(guest: Guest, slot: Int, count: Int) -> Reply {
  staff().put("{guest.path}/slots/{slot}/count", json.object().put("count", count).finish())
}

// ---- Reading replies

// The report as a client reads it.
pub data SeenFile {
  number: Int,
  name: Text,
  tidy_name: Text,
  bytes: Int,
  status: Text,
  slot: Int?,
  overridden: Bool,
  reason: Text?,
}

pub data SeenSlot { files: List<SeenFile> }
pub data SeenGap { slot: Int, missing: Int }

pub data Seen is json.Json {
  fillable: Bool,
  complete: Bool,
  slots: List<SeenSlot>,
  gaps: List<SeenGap>,
  leftovers: List<SeenFile>,
  rejected: List<SeenFile>,
}

pub fn Seen.files(self) -> List<SeenFile> {
  @slots.flat_map(slot => slot.files) + @leftovers + @rejected
}

pub fn Guest.report(self) -> Reply { @client.get(@path) }

// Each gap's name, and how many files it lacks.
pub fn Guest.gaps(self) -> Text {
  report = @report()
  List
    .filled_by(report.int_at("gaps.size"), i => {
      "{report.text_at("gaps.{i}.name")} {report.int_at("gaps.{i}.missing")}"
    })
    .join(", ")
}

// Each file's number, status and slot, in the report's order.
pub fn Guest.placements(self) -> Text {
  json.decode<Seen>(@report().body)
    .files()
    .map(file => {
      place = file.slot.map(slot => " in {slot}") else ""
      "{file.number} {file.status}{place}"
    })
    .join(", ")
}

// How many files await staff in the newest request.
pub fn to_review() -> Int { staff().get("/requests").int_at("requests.0.to_review") }

pub fn is_bad_field(reply: Reply, field: Str, message: Str) -> Bool {
  reply.status() == 400
    and reply.text_at("field") == field
    and reply.text_at("message") == "{field}: {message}"
}

pub fn is_conflict(reply: Reply, code: Str, message: Str) -> Bool {
  reply.status() == 409
    and reply.body == json.object().put("error", code).put("message", message).finish()
}

pub fn is_copy_refused(reply: Reply, message: Str) -> Bool {
  is_conflict(reply, "duplicate_file", message)
}
