// The proofs don't see what a handler passes on, or the JSON and text that it sends. So this plays
// two guests' histories through the server, beside a model that's written from the spec.
import json
import server/scenarios
import ../checklist
import ../main {
  Guest, Seen, SeenGap, confirm, invite, is_copy_refused, lift, lose_power, override, pdf, reject,
  set_count, staff, with_server, withdraw,
}

// The files that are sent. `fits` has the number of each of the usual slots that one fits.
table Kind     | file_name: Str         | padding: Size | fits: Str {
  passport     | "Passport.pdf"         | 0             | "1"
  license      | "license.pdf"          | 0             | "12"
  license_text | "license.txt"          | 0             | "2"
  payslip      | "payslip.pdf"          | 0             | "3"
  both         | "passport+payslip.pdf" | 0             | "13"
  too_large    | "payslip.pdf"          | 1000          | ""
}

type FileNumber = Int where 1 <= it <= 4
type UsualSlot = Int where 1 <= it <= 3
type SmallCount = Int where 0 <= it <= 3

type Action =
  | upload(Kind)
  | remove(FileNumber)
  | remove_as_staff(FileNumber)
  | confirm(FileNumber, UsualSlot)
  | override(FileNumber, UsualSlot)
  | withdraw(FileNumber)
  | reject(FileNumber, checklist.Reason)
  | lift(FileNumber)
  | set_count(UsualSlot, SmallCount)
  | lose_power

type Kinds = List<Kind> where it.size <= 5
type Actions = List<(Bool, Action)> where it.size <= 20  // Each says whether it's on Bo's request.

data ModelFile {
  number: Int,
  kind: Kind,
  contents: Text,
  confirmed: Int? = none,
  reason: Text? = none,
}

data Model {
  guest: Guest,
  counts: List<Int> = [1, 1, 2],
  files: List<ModelFile> = [],
  uploads: Int = 0,
}

fn ModelFile.awaits_review(self) -> Bool { @confirmed is none and @reason is none }

fn ModelFile.may_go_in(self, slot: Int) -> Bool {
  if @reason is not none { return false }
  if @confirmed is some(fixed) { fixed == slot } else { @kind.fits.contains("{slot}") }
}

fn most_places(files: [ModelFile], room: [Int]) -> Int {
  if files.is_empty() { return 0 }

  var most = most_places(files[1..], room)
  for index, free in room {
    if free == 0 or not files[0].may_go_in(index + 1) { continue }
    var rest = copy room
    rest[index] -= 1
    most = max(most, 1 + most_places(files[1..], rest))
  }

  most
}

// Takes the action on the server and in the model, and expects the status that the spec gives.
fn Model.act(edit self, action: Action) {
  match action {
    :upload(kind) => {
      @uploads += 1
      contents = pdf("{@guest.path} {@uploads}{" ".repeat(kind.padding)}")
      expect @guest.upload_bytes(kind.file_name, contents).int_at("number") == @uploads
      @files.push(ModelFile { number: @uploads, kind, contents })
    }
    :remove(number) | :remove_as_staff(number) => {
      is_staff = action is :remove_as_staff(_)
      client = if is_staff { staff() } else { @guest.client }
      status = client.delete("{@guest.path}/files/{number}").status()
      at = @position(number, status) else return
      is_fair = @files[at].confirmed is none and (is_staff or @files[at].reason is none)
      expect status == if is_fair { 204 } else { 409 }
      if status == 204 { _ = @files.remove(at) }
    }
    :confirm(number, slot) | :override(number, slot) => {
      is_override = action is :override(_, _)
      reply = if is_override {
        override(@guest, number, slot)
      } else {
        confirm(@guest, number, slot)
      }

      status = reply.status()
      at = @position(number, status) else return
      others = @files.count(file => file.number != number and file.confirmed == slot)
      may_go = @files[at].may_go_in(slot) or (is_override and @files[at].awaits_review())
      is_fair = may_go and others < @counts[slot - 1]
      expect status == if is_fair { 200 } else { 409 }
      if is_fair {
        @files[at].confirmed = slot
      } else {
        expect @is_true(reply.text_at("message"), @files[at], slot)
      }
    }
    :withdraw(number) => {
      status = withdraw(@guest, number).status()
      at = @position(number, status) else return
      expect status == 200
      @files[at].confirmed = none
    }
    :reject(number, reason) => {
      status = reject(@guest, number, reason).status()
      at = @position(number, status) else return
      expect status == if @files[at].confirmed is none { 200 } else { 409 }
      if status == 200 { @files[at].reason = reason }
    }
    :lift(number) => {
      status = lift(@guest, number).status()
      at = @position(number, status) else return
      expect status == 200
      @files[at].reason = none
    }
    :set_count(slot, count) => {
      reply = set_count(@guest, slot, count)
      is_fair = @files.count(file => file.confirmed == slot) <= count
      expect reply.status() == if is_fair { 200 } else { 409 }
      if is_fair {
        expect reply.body == @guest.report().body
        @counts[slot - 1] = count
      }
    }
    :lose_power => lose_power()
  }
}

// Whether what a refused confirmation says is so.
fn Model.is_true(self, message: Str, file: ModelFile, slot: Int) -> Bool {
  match message {
    "Staff have rejected this file." => file.reason is not none
    "Staff have confirmed where this file goes." => file.confirmed is not none
    "The file doesn't fit that slot." => not file.kind.fits.contains("{slot}")
    "That slot is full of confirmed files." =>
      0 < @files.count(other => other.confirmed == slot) == @counts[slot - 1]
    "That slot asks for no files." => @counts[slot - 1] == 0
    else => false
  }
}

// Finds a file, and expects a call about it to have got 404 just if there's none.
fn Model.position(self, number: Int, status: Int) -> Size? {
  at = @files.find_where(file => file.number == number)
  expect (status == 404) == (at is none)
  at
}

fn Model.check_report(self) {
  seen = json.decode<Seen>(@guest.report().body)
  var gaps = List<SeenGap>()
  for index, slot in seen.slots {
    missing = @counts[index] - slot.files.size
    expect missing >= 0 and slot.files.all(file => file.slot == index + 1)
    if missing > 0 { gaps.push(SeenGap { slot: index + 1, missing }) }
  }

  (placed, wanted) = (seen.slots.flat_map(slot => slot.files), @counts.sum())
  expect seen.slots.size == 3 and seen.gaps == gaps
  expect seen.leftovers.all(file => file.slot is none and file.status == "leftover")
  expect seen.rejected.all(file => file.slot is none and file.status == "rejected")
  expect seen.rejected.map(file => file.number)
    == @files.filter(file => file.reason is not none).map(file => file.number)
  expect placed.size == most_places(@files, @counts)
  expect seen.fillable == (placed.size == wanted)
  expect seen.complete == (@files.count(file => file.confirmed is not none) == wanted)

  summary = @guest.client.get("{@guest.path}/summary").body
  shown = seen.files().sorted_by(file => file.number)
  expect shown.size == @files.size
    and summary.lines().count(line => line.contains("sent as")) == @files.size
  expect summary.contains("Still missing: {wanted - placed.size} file") == not seen.fillable
  for index, file in @files {
    view = shown[index]
    expect (view.number, view.name, view.bytes)
      == (file.number, Text(file.kind.file_name), file.contents.size)
    expect (view.status == "confirmed") == (file.confirmed is not none)
    expect view.overridden == (file.confirmed is some(at) and not file.kind.fits.contains("{at}"))
    expect view.reason == file.reason
    if view.slot is some(slot) { expect file.may_go_in(slot) }
    expect summary.count("- {view.tidy_name}: sent as \"{view.name}\"") == 1

    download = staff().get("{@guest.path}/files/{file.number}")
    expect download.body == file.contents
    expect download.header("content-disposition").contains("\"{view.tidy_name}\"")
  }
}

// A guest is told to remove the first copy just when they can.
fn Model.check_copies(self) {
  for file in @files {
    advice = if file.awaits_review() {
      ". To send it under a new name, remove that file first."
    } else {
      ", which staff have {if file.reason is none { "confirmed" } else { "rejected" }}."
    }

    expect is_copy_refused(
      @guest.upload_bytes("again.pdf", file.contents),
      "This is a copy of file {file.number}, \"{file.kind.file_name}\"{advice}",
    )
  }

  @check_report()
}

test "the server agrees with a model that tries every assignment" (first: Kinds, actions: Actions)
    with scenarios {
  set_time_limit(120s)
  with_server(() => {
    var models = [Model { guest: invite("ann") }, Model { guest: invite("bo") }]
    for kind in first { models[0].act(:upload(kind)) }
    for (is_bos, action) in actions {
      models[if is_bos { 1 } else { 0 }].act(action)
      for model in models { model.check_report() }
      expect staff().get("/requests").int_at("requests.1.to_review")
        == models[0].files.count(file => file.awaits_review())
    }

    for model in models { model.check_copies() }
  })
}

// Generated histories seldom reach these.
test "every refusal of a confirmation says something true" with scenarios {
  count = each(0, 1, 2)
  with_server(() => {
    var model = Model { guest: invite("ann") }
    for kind in [Kind.passport, :license, :payslip, :both] { model.act(:upload(kind)) }
    model.act(:reject(4, "Blurred"))
    model.act(:set_count(1, count))
    for number in 1..=4 {
      for slot in 1..=3 {
        model.act(:confirm(number, slot))
        if slot == 1 { model.act(:override(number, slot)) }
      }
    }

    model.check_report()
  })
}
