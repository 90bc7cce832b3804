// The one way that a route edits a stored request.
import server/http { Response, SignedIn }
import server/private_rows { Private }
import ./access
import ./checklist { Refusal }
import ./errors
import ./state { Request, State }

// Opens the request for the caller, has `change` edit it and make the reply, and stores it again.
pub fn change_request(
  edit state: State,
  caller: SignedIn<Text>,
  id: Str,
  change: fn(edit Request) -> Response fails Refusal,
) -> Response {
  var request = access.request(state, caller, id)
  response = change(edit request) catch refusal { fail errors.of_refusal(refusal) }
  state.requests.put(id, Private(id, request))
  response
}
