// Refusals that name a glyph or a class. The name is sent to the caller, and isn't logged.
import error { Error, Sentence }
import json { Json }
import server/http

pub fn unknown_glyph(name: Str) -> Error {
  unknown("unknown_glyph", `There's no glyph {name}.`, name)
}

pub fn unknown_class(name: Str) -> Error {
  unknown("unknown_class", `There's no class {name} on that side.`, name)
}

fn unknown(code: Sentence, message: Literal, name: Str) -> Error {
  error.with_sentence(error.new(404, code: code), message, [("name", copy name)])
}

pub fn conflict(code: Sentence, message: Literal, name: Str) -> Error {
  error.with_sentence(error.conflict(code: code), message, [("name", copy name)])
}

// Says which step of a plan was refused, counting from 1.
pub fn at_step(take failure: Error, number: Int) -> Error {
  error.with_attachment(failure, "step", "{number}".bytes)
}

fn step_of(failure: Error) -> Int? {
  if failure.attachments().first_where(((name, _)) => name == "step") is some((_, number)) {
    return number.to_int()
  }

  // A step that can't be read is refused by the library, whose paths count from 0.
  (index, _) = (try error.field_of(failure).strip_prefix("steps[")).cut(']')
  Size.of(try index.to_int()).map(at => at + 1)
}

data Refusal is Json { error: Text, code: Text?, field: Text?, step: Int? }

// The response for every failure. It has the same form as the library's own.
pub fn respond(request: http.Request, failure: Error) -> http.Response {
  step = step_of(failure)
  if failure.sentence() is none and step is none { return http.json_errors(request, failure) }

  (code, field) = (unless_empty("{failure.code}"), unless_empty(error.field_of(failure)))
  http.json(failure.status, json.encode(Refusal { error: message_of(failure), code, field, step }))
}

fn message_of(failure: Error) -> Text {
  (template, values) = failure.sentence() else return failure.public_message()
  var message = copy template
  for (placeholder, value) in values { message = message.replace("\{{placeholder}}", value) }
  message
}

fn unless_empty(text: Str) -> Text? {
  if text.is_empty() { none } else { Text(text) }
}
