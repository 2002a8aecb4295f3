// Helpers that write the server's replies as short texts, for tests to compare.
import json
import server/scenarios { Reply }

// Returns a reply's status, followed by its code if it's an error.
pub fn outcome(reply: Reply) -> Text {
  if reply.status() < 400 { "{reply.status()}" } else { "{reply.status()} {reply.text_at("code")}" }
}

// Writes the parts at this path as "GEAR-1 x3, MOTOR x1".
pub fn counts(reply: Reply, path: Str = "parts") -> Text {
  List
    .filled_by(reply.int_at("{path}.size"), at => {
      "{reply.text_at("{path}.{at}.code")} x{reply.int_at("{path}.{at}.count")}"
    })
    .join(", ")
}

// Writes these fields of each item at this path, as in "GEAR-1 3". A null is written as "null".
pub fn rows(reply: Reply, path: Str, fields: [Str]) -> List<Text> {
  items = json.decode<List<Map<Text, json.RawJson>>>(reply.json_at(path)) catch _ {
    panic("it's a list of objects")
  }

  items.map(item => fields.map(field => item[field].text().replace("\"", "")).join(" "))
}

// Writes a refusal with these of its details, as in "409 empty_recipe TOP 2027-03-10".
pub fn refusal(reply: Reply, details: [Str]) -> Text {
  "{outcome(reply)} {details.map(name => reply.text_at("details.{name}")).join(" ")}"
}

pub fn clash(reply: Reply) -> Text { refusal(reply, ["toy", "on"]) }

// This is for a misfit, or for a move that would pass another change.
pub fn position_at_fault(reply: Reply) -> Text {
  refusal(reply, ["assembly", "position", "on", "change"])
}

pub fn emptied(reply: Reply) -> Text { refusal(reply, ["assembly", "on"]) }

pub fn touched_batches(impact: Reply) -> List<Int> {
  List.filled_by(impact.int_at("batches.size"), at => impact.int_at("batches.{at}.id"))
}

// Writes how the touched batch at this index differs, as in "GEAR-1 600 0".
pub fn differences(impact: Reply, at: Int) -> List<Text> {
  rows(impact, "batches.{at}.differences", ["part", "before", "after"])
}

// Writes an outlook's or an impact's clashes as "2027-03-01 DUCK GEAR-1 SPRING-1".
pub fn unbuildable(reply: Reply) -> List<Text> {
  rows(reply, "unbuildable", ["on", "toy", "first", "second"])
}
