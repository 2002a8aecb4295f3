// Errors that name the parts and dates at fault, both in words and as fields.
import error
import json { Json }
import time { Date }
import server/http
import ./design { Pair }
import ./expansion { Unlistable }

// Each `{name}` in a sentence is filled in from the details.
pub type Details = [(Text, Text)]

// The request could never be right.
pub fn invalid(code: error.Sentence, sentence: Literal, details: Details) -> error.Error {
  error.with_sentence(error.bad_request(code: code), sentence, details)
}

// The request doesn't fit what's been saved.
pub fn conflict(code: error.Sentence, sentence: Literal, details: Details) -> error.Error {
  error.with_sentence(error.conflict(code: code), sentence, details)
}

pub fn clash(toy: Str, date: Date, pair: Pair) -> error.Error {
  conflict("incompatible", `{toy} would hold both {first} and {second} on {on}`, [
    ("toy", toy),
    ("on", "{date}"),
    ("first", pair.first),
    ("second", pair.second),
  ])
}

pub fn unlistable(whole: Str, date: Date, why: Unlistable) -> error.Error {
  details: List<(Text, Text)> = [("assembly", whole), ("on", "{date}")]
  match why {
    :contains_itself =>
      conflict("contains_itself", `{assembly} would contain itself on {on}`, details)
    :too_large => conflict("too_large", `{assembly} would have too many parts on {on}`, details)
  }
}

pub data Refusal is Json { error: Text, code: Text, details: Map<Text, Text> }

// Returns none for an error that wasn't made here.
pub fn Refusal.of(failure: error.Error) -> Refusal? {
  (sentence, details) = try failure.sentence()
  var message = copy sentence
  for (name, value) in details { message = message.replace("\{{name}}", value) }
  Refusal { error: message, code: failure.client_code(), details: Map.of_pairs(details) }
}

pub fn respond(request: http.Request, failure: error.Error) -> http.Response {
  refusal = Refusal.of(failure) else return http.json_errors(request, failure)
  http.json(failure.status, json.encode(refusal))
}
