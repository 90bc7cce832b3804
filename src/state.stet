// The stored data, and the rules that every change to it follows.
import error
import server/private_rows { Private, Reader }
import server/saved_state { Tx }
import server/store
import ./changes
import ./checklist { Checklist }
import ./slots

pub const staff_role = 1

pub type Title = Text
  where not it.is_blank() and it.char_count() <= 200, "must have 1 to 200 characters"

// What the office has asked of one guest.
pub data Request { title: Title, checklist: Checklist }

pub data TokenIndexes { hash: store.Index<Text> }

pub TokenIndexes is store.Indexes<Text, Text> {
  fn add_keys(edit self, _id: Text, hash: Text) { @hash.add_unique(hash) }
}

// Both tables are keyed by the request's id, which is also a request's owner.
pub type State {
  pub requests: store.Table<Text, Private<Request>> = store.Table(),
  pub token_hashes: store.Table<Text, Text, store.InMemory, TokenIndexes> = store.Table(),
}

pub State is store.Tables

// Returns the id of the request whose guest token has this hash.
pub fn State.request_with_token(self, hash: Str) -> Text? {
  (id, _) = try @token_hashes.find(it => it.hash, hash)
  id
}

// What's stored for a request, for claims to speak of.
pub spec fn State.stored(self, id: Str) -> Request? {
  row = try @requests.row(id)
  row.read(private_rows.read_as(row.owner))
}

pub const database = saved_state.Database<State>.new()

pub State is saved_state.Stored {
  keeps_files = true

  // A guest's token may have been replaced while their upload was on its way.
  fn check_caller(self, user: saved_state.AppUser, _now: Moment) {
    hash = user.key_hash else return
    if @request_with_token(hash) is none { fail error.new(401, code: "token_revoked") }
  }

  // Each rule is checked on every change, and its `proved require` also proves it of every route.
  fn rules(before: State, after: State, edit tx: Tx) {
    State { requests, token_hashes } = after  // A new table won't compile until it's listed here.
    is_staff = tx.role >= staff_role

    // ---- These bind guests, and not staff.

    only_staff_ask = tx.keeps_rule(
      "only staff can add or remove a request",
      is_staff or adds_and_removes_no_request(before, after),
    )
    proved require only_staff_ask

    // This one is only checked. A route opens a request for its `caller.id`, and a proof can't tell
    // that that's `tx.user_id`. src/privacy.stet proves it for `caller.id`, of a guest's routes.
    tx.guard_rule(
      "a guest can change only their own request",
      is_staff or requests.all_changes(before.requests, (id, _, _) => id == tx.user_id),
    )

    only_staff_decide = tx.keeps_rule(
      "a guest can't change a count, or make, alter or end a confirmation or a rejection",
      is_staff or all_edits(before, after, has_same_slots_and_decisions),
    )
    proved require only_staff_decide

    only_staff_invite = tx.keeps_rule(
      "only staff can change a guest's token",
      token_hashes.all_changes(before.token_hashes, (_, _, _) => is_staff),
    )
    proved require only_staff_invite

    // ---- These bind everyone, staff included.

    true_owner = tx.keeps_rule(
      "a request's row is owned by its own id",
      requests.all_changes(before.requests, (id, _, row) => row is none or row?.owner == id),
    )
    proved require true_owner

    no_stray_token =
      tx.keeps_rule("a token doesn't outlast its request", tokens_have_requests(before, after))
    proved require no_stray_token

    // Otherwise a request that was copied for a new guest would show them the old one's files.
    start_empty = tx.keeps_rule(
      "a new request has no files",
      all_new(before, after, request => request.checklist.files.is_empty()),
    )
    proved require start_empty

    files_stay_home = tx.keeps_rule(
      "a request gains only files that were uploaded to it",
      all_edits(before, after, gains_only_own_files),
    )
    proved require files_stay_home

    start_sensible = tx.keeps_rule(
      "a new request has no count of 0, and its keywords each have a letter or a number",
      all_new(before, after, has_sensible_slots),
    )
    proved require start_sensible

    edits_are_fair = tx.keeps_rule(
      "an edit keeps a request's terms, files, confirmations, rejections and numbers",
      all_edits(before, after, is_fair_edit),
    )
    proved require edits_are_fair

    // This one is only proved.
    if not tx.skips_proof {
      proved require if before.is_well_matched() { after.is_well_matched() }
    }
  }
}

fn adds_and_removes_no_request(before: State, after: State) -> Bool {
  after.requests.all_changes(before.requests, (_, old_row, new_row) => {
    old_row is not none and new_row is not none
  })
}

fn has_same_slots_and_decisions(_id: Str, was: Request, now: Request) -> Bool {
  changes.has_same_slots_and_decisions(was.checklist, now.checklist)
}

fn tokens_have_requests(before: State, after: State) -> Bool {
  State { requests, token_hashes } = after
  token_hashes.all_changes(before.token_hashes, (id, _, hash) => hash is none or requests.has(id))
    and requests.all_changes(
      before.requests,
      (id, _, row) => row is not none or not token_hashes.has(id),
    )
}

fn gains_only_own_files(id: Str, was: Request, now: Request) -> Bool {
  changes.gains_only_own_files(id, was.checklist, now.checklist)
}

// This isn't asked of saved requests, since staff may set a count to 0, and a keyword can stop
// being searchable after an upgrade.
fn has_sensible_slots(request: Request) -> Bool {
  request.checklist.slots.all(slot => slot.count > 0)
    and slots.are_searchable(request.checklist.slots)
}

// The title and the five parts of `is_fair` share a rule, since a rule for each would add five
// calls of `all_edits` to every change, and each call copies rows that can be large.
fn is_fair_edit(_id: Str, was: Request, now: Request) -> Bool {
  was.title == now.title and changes.is_fair(was.checklist, now.checklist)
}

// Every stored checklist is as full as it can be, which is what makes `fillable` exact. That can't
// be tested as a row is read, so it's proved of a new server and of every change.
spec fn State.is_well_matched(self) -> Bool {
  every id: Text {
    if @requests.row(id) is some(stored) { is_well_matched_row(stored) }
  }
}

spec fn is_well_matched_row(stored: Private<Request>) -> Bool {
  every reader: Reader {
    if stored.read(reader) is some(request) {
      checklist.is_fullest(request.checklist.slots, request.checklist.files)
    }
  }
}

pub proof fn new_state_is_well_matched() { claim State {}.is_well_matched() }

// Whether `holds` is true of each request that was added.
fn all_new(before: State, after: State, holds: fn(Request) -> Bool) -> Bool {
  after.requests.all_changes(before.requests, (_, old_row, new_row) => {
    if old_row is not none { return true }
    stored = new_row else return true
    request = stored.read(private_rows.read_as(stored.owner)) else return false
    holds(request)
  })
}

// Whether `holds` is true of each request that was edited, and not added or deleted.
fn all_edits(before: State, after: State, holds: fn(Str, Request, Request) -> Bool) -> Bool {
  after.requests.all_changes(before.requests, (id, old_row, new_row) => {
    old_stored = old_row else return true
    new_stored = new_row else return true
    was = old_stored.read(private_rows.read_as(old_stored.owner)) else return false
    now = new_stored.read(private_rows.read_as(new_stored.owner)) else return false
    holds(id, was, now)
  })
}
