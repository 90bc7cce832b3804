// The routes for requests as a whole.
import codec
import error
import json { Json }
import server/auth
import server/http { Response, SignedIn, Staff }
import server/private_rows { Private }
import server/verbs { Verbs }
import ./access
import ./checklist { Checklist }
import ./editing { change_request }
import ./report { Overview, Report }
import ./slots { Count, NewSlots, SlotNumber }
import ./state { database, Request, State, Title }
import ./summary

pub fn add_routes(edit router: http.Router<Text>) {
  // This has room for the most slots with the longest keywords, even as JSON escapes.
  router.with(http.Options { max_body: 2 << 20 }, group => group.write("POST /requests", create))

  router.read("GET /requests", list)
  router.read("GET /requests/:id", show)
  router.write("DELETE /requests/:id", delete)
  router.read("GET /requests/:id/summary", download_summary)
  router.write("POST /requests/:id/token", replace_token)
  router.write("PUT /requests/:id/slots/:number/count", set_count)
}

data NewRequest is Json { title: Title, slots: NewSlots }
data Invitation is Json { id: Text }  // The guest's token is added as the response is sent.

fn create(staff: Staff<Text>, call: http.Request, new: NewRequest) -> Response {
  check_keywords(new.slots)
  token = auth.new_token()
  response = database.write(call, staff, (state, tx) => {
    id = tx.new_id()
    state.requests.insert(id, Private(id, Request {
      title: new.title,
      checklist: Checklist(slots.to_stored(new.slots)),
    }))

    state.token_hashes.insert(id, codec.hex(token.hash))
    http.json_of(201, Invitation { id })
  })

  response.with_token("guest_token", token)
}

fn check_keywords(new_slots: NewSlots) {
  claim succeeds == every slot in new_slots {
    every keyword in slot.keywords { slots.is_searchable(keyword) }
  }

  for index, slot in new_slots {
    at = slot.keywords.find_where(keyword => not slots.is_searchable(keyword)) else continue
    refusal = error.bad_request("must have a letter or a digit")
    fail error.with_field(refusal, "slots[{index}].keywords[{at}]")
  }
}

type PageSize = Int where 1 <= it <= 200
data Wanted is http.Query { from: Text = "", limit: PageSize = 50 }

data Page { requests: List<Overview>, next: Text? }
Page is Json { writes_null = true }

// The newest come first.
fn list(staff: Staff<Text>, call: http.Request, wanted: Wanted) -> Page {
  caller = http.caller_of_staff(staff)
  database.read(call, state => {
    page = state.requests.all().reversed().page(wanted.from, wanted.limit, (id, stored) => {
      report.overview(id, try access.open(caller, stored))
    })

    Page { requests: page.items, next: page.next }
  })
}

fn show(caller: SignedIn<Text>, call: http.Request, id: Str) -> Report {
  database.read(call, state => report_for(state, caller, id))
}

pub fn report_for(state: State, caller: SignedIn<Text>, id: Str) -> Report {
  report.of_request(id, access.request(state, caller, id))
}

fn download_summary(caller: SignedIn<Text>, call: http.Request, id: Str) -> Response {
  // It can run to megabytes, so it's written inside the read, where other calls get their turns.
  text = database.read(call, state => summary.of(report_for(state, caller, id)))
  http.download("summary.txt", text.into_bytes())
}

data CountChange is Json { count: Count }

fn set_count(
  staff: Staff<Text>,
  call: http.Request,
  id: Str,
  number: SlotNumber,
  change: CountChange,
) -> Response {
  database.write(call, staff, (state, _) => {
    change_request(edit state, http.caller_of_staff(staff), id, request => {
      request.checklist.set_count(number - 1, change.count)
      http.json_of(200, report.of_request(id, request))
    })
  })
}

// Its files are deleted with it, whether or not they're confirmed.
fn delete(staff: Staff<Text>, call: http.Request, id: Str) -> Response {
  database.write(call, staff, (state, _) => {
    if not state.requests.has(id) { fail error.not_found() }
    state.requests.remove(id)
    state.token_hashes.remove(id)
    http.empty(204)
  })
}

// For a token that was lost or has leaked. The old one stops working.
fn replace_token(staff: Staff<Text>, call: http.Request, id: Str) -> Response {
  token = auth.new_token()
  response = database.write(call, staff, (state, _) => {
    if not state.requests.has(id) { fail error.not_found() }
    state.token_hashes.put(id, codec.hex(token.hash))
    http.json_of(200, Invitation { id })
  })

  response.with_token("guest_token", token)
}
