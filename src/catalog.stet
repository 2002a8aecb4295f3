// Loads the parts, and the design that they make up.
import json { Json }
import sql { Row }
import time { Date }
import server/db { Tx }
import server/row_ids { Id }
import ./access { Parts }
import ./design { Change, Design, Line, Pair, Position }
import ./refusals

// A code goes in paths. It has no lower case, so one part can't be entered under two spellings.
pub type Code = Text where is_code(it), "must be 1 to 40 capital letters, digits and hyphens"

fn is_code(text: Str) -> Bool {
  1 <= text.size <= 40 and text.bytes.all(byte => byte is 'A'..='Z' | '0'..='9' | '-')
}

pub type Name = Text where 1 <= it.char_count() <= 200
pub type Remark = Text where 1 <= it.char_count() <= 2_000
pub type PositionName = Text where 1 <= it.char_count() <= 40

pub type Kind = bought | assembly | toy
pub Kind is Json
pub Kind is Row

pub data Part is Json { code: Id<Parts>, name: Text, kind: Kind }
pub Part is Row { keyed_by = ["code"] }

pub data Catalog { parts: Map<Text, Part>, design: Design }

data PositionRow is Row { id: Int, assembly: Text, name: Text, original: Line }

data ApprovedRow is Row { change_id: Int, starts_on: Date, position_id: Int, line: Line }

// The design has every approved change in it, but for the one that's named.
pub fn load(edit tx: Tx, without_change: Int? = none) -> Catalog {
  var parts = Map<Text, Part>(), loaded = Design {}
  for part in tx.all<Part>("select * from {access.parts()} order by code") {
    if part.kind is :toy { loaded.toys.add(part.code.value) }
    parts[part.code.value] = part
  }

  for row in tx.all<PositionRow>("select * from {access.positions()} order by id") {
    position = Position { id: row.id, name: row.name, original: row.original }
    loaded.recipes.get_or_insert(row.assembly, []).push(position)
  }

  for pair in tx.all<Pair>("select first, second from {access.incompatibilities()} order by id") {
    loaded.forbid(pair)
  }

  for id, change in approved_changes(edit tx) {
    if id == without_change { continue }
    loaded.schedule(change) catch _ { panic("no two approved changes fill a position on one day") }
  }

  Catalog { parts, design: loaded }
}

fn approved_changes(edit tx: Tx) -> Map<Int, Change> {
  rows = tx.all<ApprovedRow>("""
    select change_id, starts_on, position_id, part, quantity
    from {access.changes()} join {access.substitutions()} on change_id = change.id
    where status = 'approved'
    """)

  var changes = Map<Int, Change>()
  for row in rows {
    edit change =
      changes.get_or_insert(row.change_id, Change { starts: row.starts_on.day_number() })
    change.lines[row.position_id] = row.line
  }

  changes
}

// Finds a part that a request's body names.
pub fn Catalog.named(self, code: Str) -> read Part {
  @parts.get(code)
    else fail refusals.invalid("unknown_part", `there's no part {part}`, [("part", code)])
}

// Parts that can't work together may be in two toys, so a toy is never part of anything else.
pub fn Catalog.check_component(self, code: Str) {
  if @named(code).kind is :toy {
    fail refusals.invalid("toy_as_part", `{part} is a toy, so it can't be a part`, [("part", code)])
  }
}
