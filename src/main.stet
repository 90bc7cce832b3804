// A drop box that fits a guest's uploads to the checklist of documents that an office asked for.
// NOTES.md lists the rules that must always hold, and README.md says what checks each of them.

import cores
import settings
import system
import server/config
import server/http
import server/private_rows
import server/saved_state
import ./access
import ./checklist { Checklist }
import ./errors
import ./file_contents { Contents }
import ./privacy
import ./requests
import ./state { database, staff_role }
import ./uploads

// With the claim on `access.open`, this says that a guest can't look inside another's request.
claim never uses private_rows.read_as except [access.open, state.State.rules]

// `State.rules` can't tell whether a change was asked for, so each of these has just one route.
claim never uses Checklist.new except [requests.create]
claim never uses Checklist.add except [uploads.upload]
claim never uses Checklist.remove except [uploads.remove]
claim never uses Checklist.confirm except [uploads.confirm]
claim never uses Checklist.withdraw_confirmation except [uploads.withdraw_confirmation]
claim never uses Checklist.reject except [uploads.reject]
claim never uses Checklist.lift_rejection except [uploads.lift_rejection]
claim never uses Checklist.set_count except [requests.set_count]

// Nor can it tell where a new file's bytes came from, so they only ever come in an upload's body.
claim never uses Contents.new except [uploads.upload]

pub fn add_routes(edit router: http.Router<Text>) {
  requests.add_routes(edit router)
  uploads.add_routes(edit router)
  router.health("/healthz", () => true)
}

fn main() {
  system.private_file_modes()  // so that this machine's other users can't read what it saves
  host = settings.host("HOST") else "127.0.0.1"
  port = settings.port("PORT") else 8080
  staff_tokens = config.tokens_from_env("STAFF_TOKENS")
  http_config = http.Config { max_body: 65_536, staff_role, logged_params: ["id", "number"] }

  // Check the settings first, since opening the data may upgrade it, and that can't be undone.
  http_config.validate(host)
  with saved_state.Store = database.open() {
    cores.each(config.core_count(port), _ => {
      http.serve(
        host,
        port,
        http_config,
        call => access.sign_in(staff_tokens, call),
        errors.respond,
        add_routes,
        store: database.upkeep(),
      )
    })
  }
}
