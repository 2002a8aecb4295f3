// Errors that name the parts and dates at fault, both in words and as fields.
import error
import json
import time { Date }
import server/http
import ./design { Pair }
import ./expansion { Unlistable }

// Each `{name}` in a sentence is filled in from the details.
pub type Details = [(Text, Text)]

// The request could never be right.
pub fn invalid(code: error.Sentence, sentence: Literal, details: Details) -> error.Error {
  error.with_sentence(error.bad_request(code: code), sentence, details)
}

// The request doesn't fit what's been saved.
pub fn conflict(code: error.Sentence, sentence: Literal, details: Details) -> error.Error {
  error.with_sentence(error.conflict(code: code), sentence, details)
}

pub fn clash(toy: Str, date: Date, pair: Pair) -> error.Error {
  conflict("incompatible", `{toy} would hold both {first} and {second} on {on}`, [
    ("toy", toy),
    ("on", "{date}"),
    ("first", pair.first),
    ("second", pair.second),
  ])
}

pub fn unlistable(whole: Str, date: Date, why: Unlistable) -> error.Error {
  details: List<(Text, Text)> = [("assembly", whole), ("on", "{date}")]
  match why {
    :contains_itself =>
      conflict("contains_itself", `{assembly} would contain itself on {on}`, details)
    :too_large => conflict("too_large", `{assembly} would have too many parts on {on}`, details)
  }
}

pub fn respond(request: http.Request, failure: error.Error) -> http.Response {
  (sentence, details) = failure.sentence() else return http.json_errors(request, failure)
  var message = copy sentence, fields = json.object()
  for (name, value) in details {
    message = message.replace("\{{name}}", value)
    fields = fields.text(name, value)
  }

  body = json.object()
    .text("error", message)
    .text("code", failure.client_code())
    .object("details", fields)
  http.json(failure.status, body.finish())
}
