// What a caller is told when a call is refused.
import error
import json
import server/http
import ./checklist { Refusal, Upload }
import ./slots { max_files }

pub fn of_refusal(refusal: Refusal) -> error.Error {
  match refusal {
    :no_such_file | :no_such_slot => error.not_found()
    :duplicate_file(original) => with_private_message(
      // Callers never see this message. It's the one that may be logged, so it names no file.
      error.conflict(
        "This request already has a file with the same contents.",
        code: "duplicate_file",
      ),
      about_copy_of(original),
    )
    :too_many_files =>
      error.conflict("A request holds at most {max_files} files.", code: "too_many_files")
    :file_is_confirmed =>
      error.conflict("Staff have confirmed where this file goes.", code: "file_is_confirmed")
    :file_is_rejected => error.conflict("Staff have rejected this file.", code: "file_is_rejected")
    :does_not_fit => error.conflict("The file doesn't fit that slot.", code: "does_not_fit")
    :slot_is_full => error.conflict("That slot is full of confirmed files.", code: "slot_is_full")
    :slot_wants_none => error.conflict("That slot asks for no files.", code: "slot_is_full")
    :too_many_wanted => error.with_field(
      error.bad_request("can't make the slots ask for more than {max_files} files in all"),
      "count",
    )
    :count_below_confirmed => error.conflict(
      "More files than that are confirmed in the slot.",
      code: "count_below_confirmed",
    )
  }
}

fn about_copy_of(original: Upload) -> Text {
  opening = "This is a copy of file {original.number}, \"{original.description.name}\""
  match original.placement {
    :leftover | :guessed(_) => "{opening}. To send it under a new name, remove that file first."
    :confirmed(_) => "{opening}, which staff have confirmed."
    :rejected(_) => "{opening}, which staff have rejected."
  }
}

// The caller gets `message` in place of the error's own, which may be logged and so can't have a
// guest's words in it.
fn with_private_message(take refusal: error.Error, take message: Text) -> error.Error {
  error.with_sentence(refusal, `{private_message}`, [("private_message", message)])
}

// Makes the response for every failure.
pub fn respond(call: http.Request, failure: error.Error) -> http.Response {
  if failure.sentence() is some((_, [("private_message", message)])) {
    body = json.object().put("error", http.error_code(call, failure)).put("message", message)
    return http.json(failure.status, body.finish())
  }

  http.coded_errors(call, failure)
}
