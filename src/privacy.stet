// Proves that a guest can neither learn about nor change another's request. Nothing calls this
// code.
import error
import server/attachments
import server/http { Response, SignedIn }
import server/private_rows { Private }
import ./file_contents { Contents }
import ./file_names { FileName, FileType }
import ./report { Report }
import ./requests
import ./state { Request, State, staff_role }
import ./uploads

// Each use of the stored data that a guest's routes make. Add a case for each new one.
pub type Call =
  | show  // The summary is made from the same report.
  | download(Int)
  | begin_upload
  | finish_upload(FileName, FileType?, attachments.File)
  | remove(Int)

type Outcome =
  | shown(Report)
  | sent((Contents, Text))
  | charged_to(Text)
  | replied(Response)
  | refused(error.Error)

fn outcome_of(edit state: State, caller: SignedIn<Text>, id: Str, call: Call) -> Outcome {
  {
    match call {
      :show => Outcome.shown(requests.report_for(state, caller, id))
      :download(number) => :sent(uploads.file_to_send(state, caller, id, number))
      :begin_upload => :charged_to(uploads.quota_owner(state, caller, id))
      :finish_upload(name, file_type, contents) =>
        :replied(uploads.add_file(edit state, caller, id, name, file_type, contents))
      :remove(number) => :replied(uploads.remove_file(edit state, caller, caller.role, id, number))
    }
  } catch refusal {
    :refused(refusal)
  }
}

// Whether another guest's request exists, and whatever it holds, makes no difference to what a
// guest is told, or to what their own request holds afterward. That's so whichever id they ask for.
pub fn other_request_makes_no_difference(
  state: State,
  guest: SignedIn<Text>,
  asked_id: Str,
  call: Call,
  other_id: Str,
  other: Request,
  other_hash: Str,
) -> ProofOnly<Bool> fails nothing {
  claim result

  if guest.role >= staff_role or guest.id == other_id { return proof_only(true) }

  var with_it = copy state, without_it = copy state
  set_up_worlds(edit with_it, edit without_it, other_id, other, other_hash)
  first = outcome_of(edit with_it, guest, asked_id, call)
  second = outcome_of(edit without_it, guest, asked_id, call)
  proof_only(
    identical(first, second)
      and identical(with_it.requests.row(guest.id), without_it.requests.row(guest.id))
      and identical(with_it.requests.row(other_id), some(Private(other_id, other)))
      and without_it.requests.row(other_id) is none
  )
}

fn set_up_worlds(
  edit with_it: State,
  edit without_it: State,
  id: Str,
  request: Request,
  hash: Str,
) {
  with_it.requests.put(id, Private(id, request))
  with_it.token_hashes.put(id, hash)
  without_it.requests.remove(id)
  without_it.token_hashes.remove(id)
}
