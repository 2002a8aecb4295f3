// Loads the parts, and the design that they make up.
import json { Json }
import sql { Row }
import time { Date }
import server/db { Tx }
import server/row_ids { Id }
import ./access { Parts }
import ./checks
import ./design { Action, Change, Day, Design, Line, Pair, Position, Quantity, Revision }
import ./refusals

// A code goes in paths. It has no lower case, so one part can't be entered under two spellings.
pub type Code = Text where is_code(it), "must be 1 to 40 capital letters, digits and hyphens"

fn is_code(text: Str) -> Bool {
  1 <= text.size <= 40 and text.bytes.all(byte => byte is 'A'..='Z' | '0'..='9' | '-')
}

pub type Name = Text where 1 <= it.char_count() <= 200
pub type Remark = Text where 1 <= it.char_count() <= 2_000
pub type PositionName = Text where 1 <= it.char_count() <= 40

pub type Kind = bought | assembly | toy
pub Kind is Json
pub Kind is Row

pub data Part is Json { code: Id<Parts>, name: Text, kind: Kind }
pub Part is Row { keyed_by = ["code"] }

pub data Catalog { parts: Map<Text, Part>, design: Design }

// The database gives a row both of these, or neither.
data LineColumns is Row { part: Text?, quantity: Quantity? }

fn LineColumns.line(self) -> Line? { Line { part: try @part, quantity: try @quantity } }

data PositionRow is Row { id: Int, assembly: Text, name: Text, original: LineColumns }

fn PositionRow.position(self) -> Position {
  Position { id: @id, name: @name, original: @original.line() }
}

pub type RevisionRow { change_id: Int, action: Action, columns: LineColumns }
  where (action is :remove) == (columns.line() is none)

pub RevisionRow is Row

pub fn RevisionRow.revision(self) -> Revision {
  Revision { change_id: @change_id, action: @action, line: @columns.line() }
}

// One substitution of an approved change.
data ApprovedRow is Row { starts_on: Date, position_id: Int, stored: RevisionRow }

spec fn revises(rows: [ApprovedRow], position: Int, day: Day, revision: Revision) -> Bool {
  any row in rows {
    row.position_id == position
      and row.starts_on.day_number() == day
      and row.stored.revision() == revision
  }
}

// The design's revisions are exactly these rows.
spec fn is_revised_by(design: Design, rows: [ApprovedRow]) -> Bool {
  every position: Int, day: Day, revision: Revision {
    (design.revision(position, day) == revision) == revises(rows, position, day, revision)
  }
}

// The design has every approved change in it, and the positions that were entered or that those
// changes name. Any other position is absent on every day, and is left out so that proposals which
// go nowhere can't slow every list and check.
//
// A design that's `ready_for` a change is one that the change can be put into. It has that change's
// positions, even if it's only proposed, and none of its substitutions, even if it's approved.
pub fn load(edit tx: Tx, ready_for: Int? = none) -> Catalog {
  parts = tx.all<Part>("select * from {access.parts()} order by code")

  // With an `or` in place of the union, Postgres scans a long subquery again for every position.
  positions = tx.all<PositionRow>("""
    select * from {access.positions()} where part is not null
    union all
    select * from {access.positions()} where part is null and id in (
      select position_id from {access.changes()} join {access.substitutions()} on change_id = change.id
      where status = 'approved' or change_id = {ready_for})
    order by id
    """)
  pairs = tx.all<Pair>("select first, second from {access.incompatibilities()} order by id")
  loaded = design_of(parts, positions, pairs, approved_rows(edit tx, leaving_out: ready_for))
  Catalog { parts: Map.of(parts, part => (part.code.value, part)), design: loaded }
}

// Reads the approved changes back, since no proof sees what a statement does. A panic here undoes
// the decision.
pub fn confirm_saved(edit tx: Tx, checked: Design) {
  if revised_by(approved_rows(edit tx)).revisions != checked.revisions {
    panic("a decision saves the design that it checked")
  }
}

fn approved_rows(edit tx: Tx, leaving_out: Int? = none) -> List<ApprovedRow> {
  tx.all<ApprovedRow>("""
    select starts_on, position_id, change_id, action, part, quantity
    from {access.changes()} join {access.substitutions()} on change_id = change.id
    where status = 'approved' and change_id is distinct from {leaving_out}
    """)
}

// The design has all that's in these rows, and nothing else.
fn design_of(
  parts: [Part],
  positions: [PositionRow],
  pairs: [Pair],
  approved: [ApprovedRow],
) -> Design {
  claim every code: Text {
    result.toys.has(code) == any part in parts { part.code.value == code and part.kind is :toy }
  }

  claim every code: Text {
    result.recipe(code) == positions.filter(row => row.assembly == code).map(row => row.position())
  }

  claim every pair: Pair { result.is_incompatible(pair) == pairs.has(pair) }
  claim is_revised_by(result, approved)

  var loaded = revised_by(approved)
  for part in parts {
    if part.kind is :toy { loaded.toys.add(part.code.value) }
  }

  for at, row in positions {
    invariant every code: Text {
      loaded.recipe(code)
        == positions[..at].filter(each => each.assembly == code).map(each => each.position())
    }

    loaded.recipes.get_or_insert(row.assembly, []).push(row.position())
  }

  for at, pair in pairs {
    invariant every other: Pair { loaded.is_incompatible(other) == pairs[..at].has(other) }

    loaded.forbid(pair)
  }

  loaded
}

// Returns a design that has only revisions.
fn revised_by(rows: [ApprovedRow]) -> Design {
  claim identical(result, Design { revisions: result.revisions })
  claim is_revised_by(result, rows)

  var revised = Design {}
  for at, row in rows {
    invariant every position: Int, day: Day, revision: Revision {
      (revised.revision(position, day) == revision) == revises(rows[..at], position, day, revision)
    }

    edit revisions = revised.revisions.get_or_insert(row.position_id, Map())
    starts = row.starts_on.day_number()
    if revisions.has(starts) { panic("no two approved changes fill a position on one day") }
    revisions.put(starts, row.stored.revision())
  }

  revised
}

// `all` is the other changes' rows and this one's.
spec fn adds_rows_of(change: Change, others: [ApprovedRow], all: [ApprovedRow]) -> Bool {
  every position: Int, day: Day, revision: Revision {
    revises(all, position, day, revision)
      == (revises(others, position, day, revision)
        or (day == change.starts and change.revisions.get(position) == revision))
  }
}

// An approval or a cancellation saves only a status, which adds a change's rows to the approved
// ones or takes them away. In whatever order the rows are then loaded, they give the design that
// its check passed.
pub proof fn what_is_loaded_is_what_was_checked(
  before: Design,
  change: Change,
  today: Date,
  others: [ApprovedRow],
  all: [ApprovedRow],
) {
  require adds_rows_of(change, others, all)

  // This is the database's rule position_is_filled_once_a_day.
  require every position: Int, day: Day, revision: Revision {
    not (change.revises(position, day) and revises(others, position, day, revision))
  }

  claim if checks.with_change(before, change, today) returns after {
    if is_revised_by(before, others) { is_revised_by(after, all) }
  }

  claim if checks.without_change(before, change, today) returns after {
    if is_revised_by(before, all) { is_revised_by(after, others) }
  }
}

// The same goes for a move, which saves only a date.
pub proof fn what_is_loaded_is_what_was_moved(
  before: Design,
  change: Change,
  to: Day,
  today: Date,
  others: [ApprovedRow],
  all: [ApprovedRow],
  moved: [ApprovedRow],
) {
  require adds_rows_of(change, others, all) and adds_rows_of(change.moved_to(to), others, moved)
  require every position: Int, day: Day, revision: Revision {
    not (change.revises(position, day) and revises(others, position, day, revision))
  }

  claim if checks.with_move(before, change, to, today) returns after {
    if is_revised_by(before, all) { is_revised_by(after, moved) }
  }
}

// Finds a part that a request's body names.
pub fn Catalog.named(self, code: Str) -> read Part {
  @parts.get(code)
    else fail refusals.invalid("unknown_part", `there's no part {part}`, [("part", code)])
}

// Parts that can't work together may be in two toys, so a toy is never part of anything else.
pub fn Catalog.check_component(self, code: Str) {
  if @named(code).kind is :toy {
    fail refusals.invalid("toy_as_part", `{part} is a toy, so it can't be a part`, [("part", code)])
  }
}
