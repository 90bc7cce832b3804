// The routes for a request's files.
import json { Json }
import server/attachments
import server/http { Response, SignedIn, Staff }
import server/verbs { Verbs }
import ./access
import ./changes
import ./checklist { Checklist, Reason, Refusal }
import ./editing { change_request }
import ./errors
import ./file_contents { Contents }
import ./file_names { FileName, FileType, SentName }
import ./report
import ./slots { Description, SlotNumber, max_file_bytes }
import ./state { database, State, staff_role }
import ./tidy_names

pub fn add_routes(edit router: http.Router<Text>) {
  router.with(
    http.Options { max_body: max_file_bytes, stream_body: true, time_limit: 1h },
    group => { group.write_stream("POST /requests/:id/files", upload) },
  )

  router.stream("GET /requests/:id/files/:number", download)
  router.write("DELETE /requests/:id/files/:number", remove)
  router.write("PUT /requests/:id/files/:number/confirmation", confirm)
  router.write("DELETE /requests/:id/files/:number/confirmation", withdraw_confirmation)
  router.write("PUT /requests/:id/files/:number/rejection", reject)
  router.write("DELETE /requests/:id/files/:number/rejection", lift_rejection)
}

data Named is http.Query { name: SentName }

// The types that can be told from a file's first bytes.
const recognized: List<attachments.FileType> = [:pdf, :png, :jpeg, :gif, :webp]

fn extension_of(recognized_type: attachments.FileType) -> FileType {
  match recognized_type {
    :pdf => "pdf"
    :png => "png"
    :jpeg => "jpg"
    :gif => "gif"
    :webp => "webp"
  }
}

// A file that's named as one of the recognized types has to be one, and then its bytes say which.
// Any other is taken at its name's word.
fn upload(
  caller: SignedIn<Text>,
  edit out: http.Stream,
  id: Str,
  call: http.Request,
  named: Named,
) {
  // A file is marked as uploaded to the request in its path, and to no other.
  claim before Contents.new(_, request_id) { request_id == id }

  (name, folder) = (named.name.unmarked, database.upload_folder())
  claimed_type = file_names.type_of(name)
  if recognized.any(known => claimed_type == extension_of(known)) {
    attachments.receive_only(
      recognized,
      call,
      caller,
      folder,
      max_file_bytes,
      edit out,
      database,
      (state, _) => quota_owner(state, caller, id),
      (state, _, received, found) => add_file(
        edit state,
        caller,
        id,
        name,
        extension_of(found),
        received,
      ),
    )
  } else {
    attachments.receive(
      call,
      caller,
      folder,
      max_file_bytes,
      edit out,
      database,
      (state, _) => quota_owner(state, caller, id),
      (state, _, received) => add_file(edit state, caller, id, name, claimed_type, received),
    )
  }
}

// Each request has its own quota, whether its guest or staff upload to it.
pub fn quota_owner(state: State, caller: SignedIn<Text>, id: Str) -> Text {
  _ = access.request(state, caller, id)
  id
}

pub fn add_file(
  edit state: State,
  caller: SignedIn<Text>,
  id: Str,
  name: FileName,
  file_type: FileType?,
  received: attachments.File,
) -> Response {
  // A new file is accepted if there's room for it, and is stored with its true size.
  claim if access.request(old state, caller, id) returns was
      and was.checklist.files.size < 500
      and every file in was.checklist.files { file.contents.sha256() != received.sha256 } {
    succeeds
  }

  claim if succeeds {
    (old state).stored(id) is some(was)
      and state.stored(id) is some(now)
      and state.requests.differs_only_at((old state).requests, id)
      and now.title == was.title
      and changes.is_fair_spec(was.checklist, now.checklist)
      and now.checklist.files.last() is some(file)
      and identical(file.contents, Contents(received, id))
      and file.description == Description { name, file_type, size: received.blob.size }
  }

  description = Description { name, file_type, size: received.blob.size }
  change_request(edit state, caller, id, request => {
    number = request.checklist.add(description, Contents(received, id))
    file_reply(201, request.checklist, number)
  })
}

fn download(
  caller: SignedIn<Text>,
  edit out: http.Stream,
  id: Str,
  number: Int,
  call: http.Request,
) {
  (contents, name) = database.read(call, state => file_to_send(state, caller, id, number))
  contents.send(call, name, edit out)
}

// Returns the file's contents and its tidy name.
pub fn file_to_send(
  state: State,
  caller: SignedIn<Text>,
  id: Str,
  number: Int,
) -> (Contents, Text) {
  claim succeeds
    == (access.request(state, caller, id) returns request
      and any file in request.checklist.files { file.number == number })
  claim if succeeds {
    any file in access.request(state, caller, id).checklist.files {
      file.number == number and identical(file.contents, result.0)
    }
  }

  list = access.request(state, caller, id).checklist
  file = list.file(number) catch refusal { fail errors.of_refusal(refusal) }
  (file.contents, tidy_names.of(list.slots, file))
}

fn remove(caller: SignedIn<Text>, call: http.Request, id: Str, number: Int) -> Response {
  database.write(call, caller, (state, tx) => remove_file(edit state, caller, tx.role, id, number))
}

// `role` is the caller's as `State.rules` sees it, which a proof can't tell is `caller.role`.
pub fn remove_file(
  edit state: State,
  caller: SignedIn<Text>,
  role: Int,
  id: Str,
  number: Int,
) -> Response {
  claim succeeds
    == (access.request(old state, caller, id) returns was and any file in was.checklist.files {
      file.number == number
        and file.placement is not :confirmed(_)
        and (file.placement is not :rejected(_) or role >= staff_role)
    })

  claim if succeeds {
    state.stored(id) is some(now) and every file in now.checklist.files { file.number != number }
  }

  change_request(edit state, caller, id, request => {
    request.checklist.remove(number, even_if_rejected: access.may_remove_rejected(role))
    http.empty(204)
  })
}

data Confirmation is Json { slot: SlotNumber, override: Bool = false }

fn confirm(
  staff: Staff<Text>,
  call: http.Request,
  id: Str,
  number: Int,
  confirmation: Confirmation,
) -> Response {
  decide(
    staff,
    call,
    id,
    number,
    list => list.confirm(number, confirmation.slot - 1, confirmation.override),
  )
}

fn withdraw_confirmation(staff: Staff<Text>, call: http.Request, id: Str, number: Int) -> Response {
  decide(staff, call, id, number, list => list.withdraw_confirmation(number))
}

data Rejection is Json { reason: Reason }

fn reject(
  staff: Staff<Text>,
  call: http.Request,
  id: Str,
  number: Int,
  rejection: Rejection,
) -> Response {
  decide(staff, call, id, number, list => list.reject(number, rejection.reason))
}

fn lift_rejection(staff: Staff<Text>, call: http.Request, id: Str, number: Int) -> Response {
  decide(staff, call, id, number, list => list.lift_rejection(number))
}

// Saves what staff have decided about a file, and replies with the file as it then is.
fn decide(
  staff: Staff<Text>,
  call: http.Request,
  id: Str,
  number: Int,
  decision: fn(edit Checklist) fails Refusal,
) -> Response {
  database.write(call, staff, (state, _) => {
    change_request(edit state, http.caller_of_staff(staff), id, request => {
      decision(edit request.checklist)
      file_reply(200, request.checklist, number)
    })
  })
}

fn file_reply(status: u16, list: Checklist, number: Int) -> Response {
  http.json_of(status, report.of_file(list, list.file(number)))
}
