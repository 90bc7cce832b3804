// Tries the built server at its largest sizes, on real sockets and files.
import exec
import json { Json }
import settings
import web

const staff_token: Literal = "0123456789abcdef0123456789abcdef"
const slot_count = 100
const files_per_slot = 5
const largest_file = 100 << 20

data Slot { name: Text, count: Int, keywords: List<Text> }
data NewRequest is Json { title: Text, slots: List<Slot> }
data Invitation is Json { id: Text, guest_token: Text }
data Gap { missing: Int }
data Report is Json { fillable: Bool, complete: Bool, gaps: List<Gap> }

// Starts the server, and waits until it says that it's ready.
fn start() -> exec.Child {
  program = settings.program("PROGRAM") else panic("PROGRAM isn't set")
  options = exec.Start {
    output: :pipe,
    error: :inherit,
    settings: [exec.EnvVar { name: "STAFF_TOKENS", value: "sam:{staff_token}" }],
    overrides: exec.any_environment(),
  }

  :started(server) = exec.start(program, options) else panic("the server didn't start")
  if Exec.stream(server, :output)?.next() is none { panic("the server didn't start") }
  server
}

fn client(token: Str) -> web.Client {
  url = settings.url("URL") else panic("URL isn't set")
  web.Client { site: web.site(url), auth: web.bearer_from_secret(copy token, url) }
}

// Every slot takes a file named "any", after failing to find its other 19 keywords. Only the first
// slot takes one named "first".
fn largest_request() -> NewRequest {
  slots = List.filled_by(slot_count, index => {
    var keywords = List.filled(18, "𐐀".repeat(60))
    keywords.extend([if index == 0 { "first" } else { "𐐀".repeat(60) }, "any"])
    Slot { name: "𐐀".repeat(100), count: files_per_slot, keywords }
  })

  NewRequest { title: "𐐀".repeat(200), slots }
}

fn upload(guest: web.Client, id: Str, keyword: Str, contents: [u8]) {
  name = "{keyword.pad_end(251, 'x')}.pdf"
  _ = guest.post("/requests/{id}/files?name={name}", :bytes("application/pdf", contents))
}

// Returns the status of an upload that may be refused.
fn try_upload(guest: web.Client, id: Str, contents: [u8]) -> Int {
  call = web.Request { method: "POST", body: :bytes("application/pdf", contents) }

  :response(response) =
    guest.send("/requests/{id}/files?name=any.pdf", call) else panic("an upload got no response")
  response.status
}

// A file may have 100 MiB, and a request 1 GiB, which removing a file frees again.
fn try_size_limits(staff: web.Client) {
  small = NewRequest { title: "Scans", slots: [Slot { name: "Scan", count: 1, keywords: [] }] }
  Invitation { id, guest_token } = staff.post_json<Invitation>("/requests", json.encode(small))
  guest = client(guest_token)

  var contents: List<u8> = copy "%PDF-1.7\n".bytes
  contents.grow_to(largest_file + 1, 7)
  if try_upload(guest, id, contents) != 413 { panic("a file of over 100 MiB should be refused") }

  for number in 1..=10 {
    contents[100] = u8(number)
    upload(guest, id, "any", contents[..largest_file])
  }

  upload(guest, id, "any", contents[..(1 << 30) - 10 * largest_file])
  if try_upload(guest, id, "%PDF-1.7\n") != 403 {
    panic("a request of over 1 GiB should be refused")
  }

  _ = guest.request("/requests/{id}/files/1", web.Request { method: "DELETE" })
  upload(guest, id, "any", "%PDF-1.7\n")
  _ = staff.request("/requests/{id}", web.Request { method: "DELETE" })
}

// Returns the report that the server answers with.
fn set_count(staff: web.Client, id: Str, slot: Int, count: Int) -> Report {
  body = json.object().put("count", count).finish()
  call = web.Request { method: "PUT", body: :json(body) }
  json.decode<Report>(staff.request("/requests/{id}/slots/{slot}/count", call).body)
}

// Has one slot take all the files and give them up, each in one call, and then restores the counts.
fn change_counts(staff: web.Client, id: Str) {
  for slot in 1..=slot_count { _ = set_count(staff, id, slot, 0) }
  if not set_count(staff, id, 1, slot_count * files_per_slot).fillable {
    panic("the first slot should take every file")
  }

  if not set_count(staff, id, 1, 0).complete { panic("no slot should be needed") }
  for slot in 1..=slot_count {
    if not set_count(staff, id, slot, files_per_slot).fillable {
      panic("a leftover should fill each new place")
    }
  }
}

// Rejects that many files with the longest reason, and then places the last of them by override.
fn overrule_files(staff: web.Client, id: Str, file_count: Int) {
  delete = web.Request { method: "DELETE" }
  _ = staff.request("/requests/{id}/files/1/confirmation", delete)
  last = slot_count * files_per_slot
  rejection = json.object().put("reason", "𐐀".repeat(500)).finish()
  for number in last - file_count + 1..=last {
    _ = staff.request("/requests/{id}/files/{number}/rejection", web.Request {
      method: "PUT",
      body: :json(rejection),
    })
  }

  if staff.get_json<Report>("/requests/{id}").gaps.sum(gap => gap.missing) != file_count {
    panic("each rejected file should be missing")
  }

  if not staff.get("/requests/{id}/summary").body.contains("- rejected-{last}-") {
    panic("the summary lacks a rejected file")
  }

  _ = staff.request("/requests/{id}/files/{last}/rejection", delete)
  _ = staff.request("/requests/{id}/files/{last}/confirmation", web.Request {
    method: "PUT",
    body: :json(`{"slot":100,"override":true}`),
  })

  if not staff.get("/requests/{id}/summary").body.contains("confirmed by override") {
    panic("the summary lacks the override")
  }
}

fn main() {
  var server = start()
  staff = client(staff_token)
  Invitation { id, guest_token } =
    staff.post_json<Invitation>("/requests", json.encode(largest_request()))
  guest = client(guest_token)

  var large: List<u8> = copy "%PDF-1.7\n".bytes
  large.grow_to(largest_file, 7)
  upload(guest, id, "any", large)

  // The last five have to shift the first five out of their slot.
  file_count = slot_count * files_per_slot
  for number in 2..=file_count {
    if number == file_count
        and staff.get_json<Report>("/requests/{id}").gaps != [Gap { missing: 1 }] {
      panic("just one file should be missing")
    }

    keyword = if number > file_count - files_per_slot { "first" } else { "any" }
    upload(guest, id, keyword, "%PDF-1.7\n{number}")
  }

  if try_upload(guest, id, "%PDF-1.7\n501") != 409 { panic("a 501st file should be refused") }
  change_counts(staff, id)

  _ = staff.request("/requests/{id}/files/1/confirmation", web.Request {
    method: "PUT",
    body: :json(`{"slot":50}`),
  })

  // It's all really on the disk.
  _ = exec.stop(server, :kill, 0s)
  server = start()
  if guest.get_json<Report>("/requests/{id}")
      != Report { fillable: true, complete: false, gaps: [] } {
    panic("the request should be fillable")
  }

  download = staff.request("/requests/{id}/files/1", web.Request { max_body: largest_file })
  if download.body != large { panic("the largest file has changed") }
  if not staff.get("/requests/{id}/summary").body.contains("-1.pdf: sent as") {
    panic("the summary lacks a file")
  }

  // Rejecting them all takes this script over a minute, so that's left to slow/reject_all.sh.
  overrule_files(staff, id, if Env.get("REJECT_ALL") is none { 10 } else { file_count })
  _ = staff.request("/requests/{id}", web.Request { method: "DELETE" })
  try_size_limits(staff)
  if exec.stop(server, :term, 10s) is not :exited(0) { panic("the server didn't stop cleanly") }
}
