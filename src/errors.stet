// Refusals whose message has a guest's own words in it. An error's usual message may be logged, so
// it can't have those.
import error
import json
import server/http

// The caller gets `message` in place of the error's own.
pub fn with_private_message(take refusal: error.Error, take message: Text) -> error.Error {
  error.with_sentence(refusal, `{private_message}`, [("private_message", message)])
}

// Makes the response for every failure.
pub fn respond(call: http.Request, failure: error.Error) -> http.Response {
  if failure.sentence() is some((_, [("private_message", message)])) {
    body = json.object().put("error", http.error_code(call, failure)).put("message", message)
    return http.json(failure.status, body.finish())
  }

  http.coded_errors(call, failure)
}
