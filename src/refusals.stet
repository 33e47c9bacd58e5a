// How a failure is sent to the client.
import error
import json
import server/http { Request, Response }
import ./activity { Invalid }

// The reason quotes what the client wrote, so it travels as a value, which isn't logged.
pub fn bad_input(invalid: Invalid) -> error.Error {
  refusal = error.with_field(error.bad_request(code: "invalid"), invalid.field)
  error.with_sentence(refusal, `{reason}`, [("reason", invalid.reason)])
}

pub fn respond(request: Request, failure: error.Error) -> Response {
  some((_, [("reason", reason)])) =
    failure.sentence() else return http.coded_errors(request, failure)
  body = json.object().put("error", failure.client_code()).put("message", reason)
  http.json(failure.status, body.put("field", error.field_of(failure)).finish())
}
