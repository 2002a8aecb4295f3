// The routes for changes. A change's substitutions are linked: they have no date or status of their
// own, so they can only be approved, moved, started and canceled together.
import error
import format
import json { Json }
import sql { Row }
import server/db { Page, Tx }
import server/http { Created, SignedIn }
import server/owned
import server/row
import server/row_ids { Id }
import server/verbs { Verbs }
import ./access { Changes, Designer, Lead }
import ./calendar { Date }
import ./catalog { Catalog, Code, Name, PositionName, RevisionRow }
import ./checks
import ./design { Action, Change, Design, Quantity }
import ./locks { Turn }
import ./query
import ./refusals

pub fn add_routes(edit router: http.Router<Text>) {
  router.change("POST /changes", propose)
  router.read("GET /changes", list)
  router.query("GET /changes/:id", show)
  router.change("POST /changes/:id/approve", approve)
  router.change("POST /changes/:id/reject", reject)
  router.change("POST /changes/:id/cancel", cancel)
  router.change("POST /changes/:id/move", move)
}

pub type Status = proposed | approved | rejected | canceled
pub Status is Json
pub Status is Row

pub data Summary is Row {
  id: Id<Changes>,
  title: Text,
  starts_on: Date,
  status: Status,
  proposed_by: Int,
  approved_by: Int?,
  closed_by: Int?,  // This is whoever rejected or canceled it.
  moved_by: Int?,   // This is whoever last moved it.
}

pub Summary is Json { writes_null = true }

// From the change's first day, this position of the assembly holds this many of the part. A
// `remove` has neither, and takes the position out.
data Substitution is Row {
  action: Action = :replace,
  assembly: Code,
  position: PositionName,
  part: Code?,
  quantity: Quantity?,
}

Substitution is Json { writes_null = true }

fn check_suits(action: Action, field: Str, is_given: Bool) {
  match (action, is_given) {
    (:replace | :add, false) => fail error.with_field(error.bad_request("is needed"), field)
    (:remove, true) =>
      fail error.with_field(error.bad_request("must be left out of a remove"), field)
    else => {}
  }
}

data Proposal is Json { title: Name, starts_on: Date, substitutions: List<Substitution> }

data NewSubstitution is Row {
  change_id: Int,
  position_id: Int,
  action: Action,
  part: Text?,
  quantity: Int?,
}

// A proposal isn't checked for fit or clashes. It changes nothing yet, and what it would meet may
// differ by the time that it's approved.
fn propose(designer: Designer, edit tx: Tx, new: Proposal) -> Created<Summary> {
  for at, each in new.substitutions {
    check_suits(each.action, "substitutions[{at}].part", each.part is not none)
    check_suits(each.action, "substitutions[{at}].quantity", each.quantity is not none)
  }

  error.check(not new.substitutions.is_empty(), "a change needs a substitution", code: "bad_change")
  turn = locks.take_turn(edit tx)
  checks.refuse_begun(new.starts_on.day_number(), calendar.today(edit tx))
  known = catalog.load(edit tx)

  change = row.required(tx.execute_one<Summary>("""
    insert into {access.changes_to_propose(designer, turn)} (title, starts_on, proposed_by)
    values ({new.title}, {new.starts_on}, {designer.account}) returning *
    """))

  reserve_positions(designer, turn, edit tx, known, new.substitutions)
  ids = position_ids(edit tx, new.substitutions.map(each => each.assembly))
  rows = new.substitutions.map(each => {
    if each.part is some(part) { known.check_component(part) }
    position_id = ids.get(Place { assembly: each.assembly, name: each.position })
      else fail refusals.invalid(
        "unknown_position",
        `{assembly} has no position named {position}`,
        [("assembly", each.assembly), ("position", each.position)],
      )
    NewSubstitution {
      change_id: change.id.value,
      position_id,
      action: each.action,
      part: each.part,
      quantity: each.quantity,
    }
  })

  error.check(
    Set.of(rows.map(each => each.position_id)).size == rows.size,
    "a change can't name a position twice",
    code: "bad_change",
  )

  _ = tx.insert_all(access.substitutions_for(designer, turn), rows)
  Created(change)
}

// A position is known by these, whichever change adds it.
data Place is Row { assembly: Text, name: Text }

// Gives a row to each position that's added, unless it has one.
fn reserve_positions(
  designer: Designer,
  turn: Turn,
  edit tx: Tx,
  known: Catalog,
  all: [Substitution],
) {
  places = all.filter(each => each.action is :add).map(each => {
    error.check(
      known.named(each.assembly).kind is not :bought,
      "a bought part can't be given a position",
      code: "bad_change",
    )
    Place { assembly: each.assembly, name: each.position }
  })

  _ = tx.insert_all(
    access.positions_for(designer, turn),
    places,
    on_conflict: "(assembly, name) do nothing",
  )
}

data PlaceRow is Row { id: Int, place: Place }

// Returns each of these assemblies' positions that was entered, or that any change adds.
fn position_ids(edit tx: Tx, assemblies: [Code]) -> Map<Place, Int> {
  rows = tx.all<PlaceRow>("select * from {access.positions()} where assembly = any({assemblies})")
  Map.of(rows, each => (each.place, each.id))
}

data WithStatus is http.Query { status: Status? = none }

fn list(
  _: SignedIn<Text>,
  request: http.Request,
  filter: WithStatus,
  paging: owned.Wanted<100>,
) -> Page<Summary> {
  query.allow_only(request, ["status", "after", "limit"])
  var rows = access.changes()
  if filter.status is some(status) { rows = rows.where("status = {status}") }
  db.page<Summary>(rows, "id", paging.page())
}

pub fn find(edit tx: Tx, id: Int) -> Summary { error.found(tx.find<Summary>(access.changes(), id)) }

data Details is Json { summary: format.Flat<Summary>, substitutions: List<Substitution> }

fn show(_: SignedIn<Text>, edit tx: Tx, request: http.Request, id: Int) -> Details {
  query.allow_only(request, [])
  summary = find(edit tx, id)
  substitutions = tx.all<Substitution>("""
    select action, recipe_position.assembly, recipe_position.name as position,
      substitution.part, substitution.quantity
    from {access.substitutions()} join {access.positions()} on recipe_position.id = position_id
    where change_id = {id} order by position_id
    """)

  Details { summary: format.Flat(summary), substitutions }
}

pub fn Summary.check_status(self, needed: Status) {
  if @status != needed {
    fail error.conflict("that change is {@status}", code: "wrong_status")
  }
}

// Fails if the change has been rejected or canceled.
pub fn Summary.check_open(self) {
  if @status is not :approved { @check_status(:proposed) }
}

data Revised is Row { position_id: Int, stored: RevisionRow }

pub fn Summary.load(self, edit tx: Tx) -> Change {
  claim if succeeds { result.starts == @starts_on.day_number() }

  rows = tx.all<Revised>(
    "select * from {access.substitutions()} where change_id = {@id} order by position_id"
  )
  Change {
    starts: @starts_on.day_number(),
    revisions: Map.of(rows, each => (each.position_id, each.stored.revision())),
  }
}

// Approvals take turns, so of two at once, the second is checked with the first.
fn approve(lead: Lead, edit tx: Tx, id: Int) -> Summary {
  turn = locks.take_turn(edit tx)
  summary = find(edit tx, id)
  summary.check_status(:proposed)
  change = summary.load(edit tx)
  known = catalog.load(edit tx, ready_for: summary.id.value)
  checked = checks.with_change(known.design, change, calendar.today(edit tx))
  save_checked(lead, turn, edit tx, summary, :approve, checked)
}

fn cancel(lead: Lead, edit tx: Tx, id: Int) -> Summary {
  turn = locks.take_turn(edit tx)
  summary = find(edit tx, id)
  summary.check_status(:approved)
  change = summary.load(edit tx)
  checked = checks.without_change(catalog.load(edit tx).design, change, calendar.today(edit tx))
  save_checked(lead, turn, edit tx, summary, :cancel, checked)
}

fn reject(lead: Lead, edit tx: Tx, id: Int) -> Summary {
  claim before set_status(_, _, _, _, status) { status is :rejected }

  turn = locks.take_turn(edit tx)
  summary = find(edit tx, id)
  summary.check_status(:proposed)
  set_status(lead, turn, edit tx, summary, :rejected)
}

data Move is Json { starts_on: Date }

// Moving an approved change alters the design, so that's checked as any other decision is.
fn move(lead: Lead, edit tx: Tx, id: Int, wanted: Move) -> Summary {
  to = wanted.starts_on
  turn = locks.take_turn(edit tx)
  summary = find(edit tx, id)
  summary.check_open()
  today = calendar.today(edit tx)
  checks.refuse_begun(to.day_number(), today)
  if to == summary.starts_on { return summary }
  if summary.status is :proposed { return move_proposal(lead, turn, edit tx, summary, to) }

  change = summary.load(edit tx)
  checked = checks.with_move(catalog.load(edit tx).design, change, to.day_number(), today)
  save_checked(lead, turn, edit tx, summary, :move(to), checked)
}

// A proposal isn't in the design, so there's nothing to check or to read back.
fn move_proposal(lead: Lead, turn: Turn, edit tx: Tx, summary: Summary, to: Date) -> Summary {
  proved require summary.status is :proposed
  claim before set_date(_, _, _, moved, _) { moved.status is :proposed }

  set_date(lead, turn, edit tx, summary, to)
}

// What a lead has decided to do with a change.
type Verdict = approve | cancel | move(Date)

// Every decision is saved here. `checked` is the design that passed its check.
fn save_checked(
  lead: Lead,
  turn: Turn,
  edit tx: Tx,
  summary: Summary,
  verdict: Verdict,
  checked: Design,
) -> Summary {
  claim after set_status(_, _, _, _, _) returned _ { catalog.confirm_saved called }
  claim after set_date(_, _, _, _, _) returned _ { catalog.confirm_saved called }

  // A check may take many seconds, and the first day that it would alter may have begun meanwhile.
  starts = summary.starts_on.day_number()
  first_altered = if verdict is :move(to) { min(starts, to.day_number()) } else { starts }
  checks.refuse_begun(first_altered, locks.held_today(lead, edit tx))

  saved = match verdict {
    :approve => set_status(lead, turn, edit tx, summary, :approved)
    :cancel => set_status(lead, turn, edit tx, summary, :canceled)
    :move(to) => set_date(lead, turn, edit tx, summary, to)
  }

  catalog.confirm_saved(edit tx, checked)
  saved
}

// src/main.stet has the rules for calling this.
fn set_status(lead: Lead, turn: Turn, edit tx: Tx, summary: Summary, status: Status) -> Summary {
  var columns: sql.Assign<Changes, sql.Everyone> = "status = {status}"
  if status is :approved {
    columns.add("approved_by = {lead.account}")
  } else {
    columns.add("closed_by = {lead.account}")
  }

  row.required(
    tx.execute_one<Summary>(
      "update {access.changes_to_decide(lead, turn)} set {columns} where id = {summary.id} returning *"
    )
  )
}

// src/main.stet has the rules for calling this too.
fn set_date(lead: Lead, turn: Turn, edit tx: Tx, summary: Summary, to: Date) -> Summary {
  row.required(tx.execute_one<Summary>("""
    update {access.changes_to_decide(lead, turn)} set starts_on = {to}, moved_by = {lead.account}
    where id = {summary.id} returning *
    """))
}
