// Who may see what. Staff may open every request, and a guest only their own. A guest signs in
// under the id of their request, with the token that staff were given for it.
import codec
import error
import server/auth
import server/config
import server/http { SignedIn }
import server/private_rows { Private }
import ./state { database, Request, State, staff_role }

pub fn sign_in(staff_tokens: config.Tokens, call: http.SignInRequest) -> auth.SignIn<Text> {
  // Only a token from STAFF_TOKENS makes someone staff.
  claim if result is :known(known) and known.role >= staff_role {
    any auth.verify_token(_, _) returned some(proof) { proof.id == known.caller_id }
  }

  claim before auth.verify_token(given, listed) {
    identical(given, call.bearer()) and identical(listed, staff_tokens)
  }

  // Anyone else is the guest that their token's hash was stored for.
  claim before auth.by_hash(given, _) { identical(given, call.bearer()) }
  claim if result is :known(known) and known.role < staff_role {
    any guest_with_token(_, _) returned found { found == :found(known.caller_id, known.role) }
  }

  if auth.verify_token(call.bearer(), staff_tokens) is some(proof) {
    return auth.by_proof(proof, staff_role)
  }

  auth.by_hash(call.bearer(), hash => guest_with_token(database.state(), codec.hex(hash)))
}

fn guest_with_token(state: State, hash: Str) -> auth.LookupResult<Text> {
  claim match result {
    :found(id, role) => state.token_hashes.row(id) == hash and role < staff_role
    else => every id: Text { state.token_hashes.row(id) != hash }
  }

  id = state.request_with_token(hash) else return :unknown
  :found(id, 0)
}

// The only way to look inside a stored request. Returns none if the caller may not.
pub fn open(caller: SignedIn<Text>, stored: Private<Request>) -> Request? {
  claim (result is not none) == (caller.role >= staff_role or caller.id == stored.owner)
  claim if result is some(request) { is_inside(request, stored) }

  owner = if caller.role >= staff_role { stored.owner } else { caller.id }
  stored.read(private_rows.read_as(owner))
}

// Another guest's request gets 404, as if it didn't exist.
pub fn request(state: State, caller: SignedIn<Text>, id: Str) -> Request {
  claim if state.requests.row(id) is some(stored)
      and (caller.role >= staff_role or caller.id == stored.owner) {
    succeeds and is_inside(result, stored)
  } else {
    fails error.Error { status: 404, .. }
  }

  error.found(open(caller, error.found(state.requests.get(id))))
}

// A guest who could remove a rejected file could send it again as new.
pub fn may_remove_rejected(role: Int) -> Bool { role >= staff_role }

spec fn is_inside(request: Request, stored: Private<Request>) -> Bool {
  stored.read(private_rows.read_as(stored.owner)) is some(inside) and identical(inside, request)
}
