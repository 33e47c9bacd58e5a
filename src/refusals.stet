// How a failure is sent to the client.
import error
import json
import server/http { Request, Response }
import ./activity { Invalid }

pub fn bad_input(invalid: Invalid) -> error.Error {
  with_reason(error.with_field(error.bad_request(code: "invalid"), invalid.field), invalid.reason)
}

// A reason may quote what a client wrote, so it travels as a value, which isn't logged.
pub fn with_reason(refusal: error.Error, reason: Str) -> error.Error {
  error.with_sentence(refusal, `{reason}`, [("reason", reason)])
}

pub fn respond(request: Request, failure: error.Error) -> Response {
  some((_, [("reason", reason)])) =
    failure.sentence() else return http.coded_errors(request, failure)
  body = json.object().put("error", failure.client_code()).put("message", reason)
  field = error.field_of(failure)
  http.json(
    failure.status,
    (if field.is_empty() { body } else { body.put("field", field) }).finish(),
  )
}
