// Refusals that name a glyph or a class. The name is sent to the caller, and isn't logged.
import error { Error, Sentence }
import json
import server/http

pub fn unknown_glyph(name: Str) -> Error {
  unknown("unknown_glyph", `There's no glyph {name}.`, name)
}

pub fn unknown_class(name: Str) -> Error {
  unknown("unknown_class", `There's no class {name} on that side.`, name)
}

fn unknown(code: Sentence, message: Literal, name: Str) -> Error {
  error.with_sentence(error.new(404, code: code), message, [("name", copy name)])
}

pub fn conflict(code: Sentence, message: Literal, name: Str) -> Error {
  error.with_sentence(error.conflict(code: code), message, [("name", copy name)])
}

// The response for every failure. It has the same form as the library's own.
pub fn respond(request: http.Request, failure: Error) -> http.Response {
  (template, values) = failure.sentence() else return http.json_errors(request, failure)
  var message = copy template
  for (placeholder, value) in values { message = message.replace("\{{placeholder}}", value) }
  body = json.object().text("error", message).text("code", "{failure.code}").finish()
  http.json(failure.status, body)
}
