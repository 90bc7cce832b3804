// Who may see what. Staff may open every request, and a guest only their own. A guest signs in
// under the id of their request, with the token that staff were given for it.
import codec
import error
import server/auth
import server/config
import server/http { SignedIn }
import server/private_rows { Private }
import ./state { database, Request, State, staff_role }

pub fn sign_in(staff_tokens: config.Tokens, call: http.SignInRequest) -> auth.SignIn<Text> {
  if auth.verify_token(call.bearer(), staff_tokens) is some(proof) {
    return auth.by_proof(proof, staff_role)
  }

  auth.by_hash(call.bearer(), hash => {
    id = database.state().request_with_token(codec.hex(hash)) else return :unknown
    :found(id, 0)
  })
}

// The only way to look inside a stored request. Returns none if the caller may not.
pub fn open(caller: SignedIn<Text>, stored: Private<Request>) -> Request? {
  claim (result is not none) == (caller.role >= staff_role or caller.id == stored.owner)

  owner = if caller.role >= staff_role { stored.owner } else { caller.id }
  stored.read(private_rows.read_as(owner))
}

// Another guest's request gets 404, as if it didn't exist.
pub fn request(state: State, caller: SignedIn<Text>, id: Str) -> Request {
  error.found(open(caller, error.found(state.requests.get(id))))
}
