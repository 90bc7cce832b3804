// The stored data, and the rules that every change to it follows.
import server/private_rows { Private }
import server/saved_state { Tx }
import server/store
import ./checklist { Checklist }

pub const staff_role = 1

pub type Title = Text
  where not it.is_blank() and it.char_count() <= 200, "must have 1 to 200 characters"

// What the office has asked of one guest.
pub data Request { title: Title, checklist: Checklist }

// A request is keyed by its id, which is also the row's owner.
pub type State { pub requests: store.Table<Text, Private<Request>> = store.Table() }
pub State is store.Tables

pub const database = saved_state.Database<State>.new()

pub State is saved_state.Stored {
  keeps_files = true

  fn rules(before: State, after: State, edit tx: Tx) {
    State { requests } = after  // A new table won't compile until it's listed here.
    is_staff = tx.role >= staff_role

    only_staff_ask = requests.all_changes(before.requests, (_, old_row, new_row) => {
      is_staff or (old_row is not none and new_row is not none)
    })

    tx.guard_rule("only staff can add or remove a request", only_staff_ask)

    true_owner =
      requests.all_changes(before.requests, (id, _, row) => { row is none or row?.owner == id })
    tx.guard_rule("a request's row is owned by its own id", true_owner)
  }
}
