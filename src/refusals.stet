// Errors that name the parts and dates at fault, both in words and as fields.
import error
import json { Json }
import time { Date }
import server/http
import ./calendar
import ./design { Change, Day, Design, Pair, Passed, Taken }
import ./expansion { Unlistable }
import ./faults { Fault }
import ./presence { EmptyRecipe, Misfit }

// Each `{name}` in a sentence is filled in from the details.
pub type Details = [(Text, Text)]

// The request could never be right.
pub fn invalid(code: error.Sentence, sentence: Literal, details: Details) -> error.Error {
  error.with_sentence(error.bad_request(code: code), sentence, details)
}

// The request doesn't fit what's been saved.
fn conflict(code: error.Sentence, sentence: Literal, details: Details) -> error.Error {
  error.with_sentence(error.conflict(code: code), sentence, details)
}

pub fn begun(day: Day) -> error.Error {
  conflict("too_late", `{on} has already begun`, [("on", "{calendar.date_of(day)}")])
}

pub fn position_taken(design: Design, change: Change, taken: Taken) -> error.Error {
  (assembly, position) = design.locate(taken.position)
  conflict(
    "position_taken",
    if design.line_on(position, change.starts) is none {
      `on {on}, another change removes {assembly}'s position {position}`
    } else {
      `on {on}, another change fills {assembly}'s position {position}`
    },
    [
      ("on", "{calendar.date_of(change.starts)}"),
      ("assembly", assembly),
      ("position", position.name),
    ],
  )
}

pub fn misfit(found: Misfit) -> error.Error {
  details: List<(Text, Text)> = [
    ("assembly", found.assembly),
    ("on", "{calendar.date_of(found.day)}"),
    ("change", "{found.revision.change_id}"),
    ("position", found.position.name),
  ]
  match found.revision.action {
    :add => conflict(
      "position_exists",
      `on {on}, change {change} would add {assembly}'s position {position}, which would already be there`,
      details,
    )
    :replace | :remove => conflict(
      "position_absent",
      `on {on}, change {change} needs {assembly}'s position {position}, which would be absent`,
      details,
    )
  }
}

pub fn empty_recipe(empty: EmptyRecipe) -> error.Error {
  conflict("empty_recipe", `{assembly} would have no position on {on}`, [
    ("assembly", empty.assembly),
    ("on", "{calendar.date_of(empty.day)}"),
  ])
}

pub fn fault(found: Fault) -> error.Error {
  on = calendar.date_of(found.day)
  match found.flaw {
    :clash(pair) => clash(found.whole, on, pair)
    :unlistable(why) => unlistable(found.whole, on, why)
  }
}

pub fn clash(toy: Str, date: Date, pair: Pair) -> error.Error {
  conflict("incompatible", `{toy} would hold both {first} and {second} on {on}`, [
    ("toy", toy),
    ("on", "{date}"),
    ("first", pair.first),
    ("second", pair.second),
  ])
}

pub fn unlistable(whole: Str, date: Date, why: Unlistable) -> error.Error {
  details: List<(Text, Text)> = [("assembly", whole), ("on", "{date}")]
  match why {
    :contains_itself =>
      conflict("contains_itself", `{assembly} would contain itself on {on}`, details)
    :too_large => conflict("too_large", `{assembly} would have too many parts on {on}`, details)
  }
}

pub fn out_of_order(design: Design, passed: Passed) -> error.Error {
  (assembly, position) = design.locate(passed.position)
  conflict(
    "out_of_order",
    `it would pass change {change}, which starts on {on} and also names {assembly}'s position {position}`,
    [
      ("assembly", assembly),
      ("on", "{calendar.date_of(passed.day)}"),
      ("change", "{design.revisions[passed.position][passed.day].change_id}"),
      ("position", position.name),
    ],
  )
}

pub data Refusal is Json { error: Text, code: Text, details: Map<Text, Text> }

// Returns none for an error that wasn't made here.
pub fn Refusal.of(failure: error.Error) -> Refusal? {
  (sentence, pairs) = try failure.sentence()
  details = Map.of_pairs(pairs)
  Refusal { error: filled_in(sentence, details), code: failure.client_code(), details }
}

// This only looks for braces in the sentence, since a position's name may have them too.
fn filled_in(sentence: Str, details: Map<Text, Text>) -> Text {
  pieces = sentence.split('{').list()
  var message: Text = pieces[0]
  for piece in pieces[1..] {
    (name, after) = piece.cut('}')
    if details.get(name) is some(value) and after is some(words) {
      message.add("{value}{words}")
    } else {
      message.add("\{{piece}")
    }
  }

  message
}

expect filled_in(`{position} on {on}, {or}`, Map.of_pairs([("position", `{on}`), ("on", "Monday")]))
  == `{on} on Monday, {or}`

pub fn respond(request: http.Request, failure: error.Error) -> http.Response {
  refusal = Refusal.of(failure) else return http.json_errors(request, failure)
  http.json(failure.status, json.encode(refusal))
}
