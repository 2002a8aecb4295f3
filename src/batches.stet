// The routes for batches. A planned batch's list follows the design, and a finished one's is
// stored.
import error
import format
import json { Json }
import sql { Row }
import server/db { Page, Tx }
import server/http { Created, SignedIn }
import server/owned
import server/row
import server/row_ids { Id }
import server/verbs { Verbs }
import ./access { Batches, Lead }
import ./calendar { Date }
import ./catalog { Code }
import ./design { Quantity }
import ./lists { PartsList }
import ./locks
import ./query
import ./refusals

pub fn add_routes(edit router: http.Router<Text>) {
  router.change("POST /batches", plan)
  router.query("GET /batches", list)
  router.query("GET /batches/:id", show)
  router.read("GET /batches/:id/list", show_list)
  router.change("POST /batches/:id/finish", finish)
  router.change("POST /batches/:id/cancel", cancel)
}

type Status = planned | finished | canceled
Status is Json
Status is Row

pub data Batch is Row {
  id: Id<Batches>,
  toy: Text,
  units: Quantity,
  status: Status,
  entered_on: Date,
  planned_for: Date,
  built_on: Date?,
}

pub Batch is Json { writes_null = true }

// The day that a planned batch goes by. One that's overdue counts as planned for today.
pub fn Batch.build_day(self, today: Date) -> Date {
  if @planned_for < today { today } else { @planned_for }
}

// This is how every route shows a batch.
pub data BatchView is Json { batch: format.Flat<Batch>, overdue: Bool }

pub fn Batch.view(self, today: Date) -> BatchView {
  BatchView { batch: format.Flat(self), overdue: @status is :planned and @planned_for < today }
}

data NewBatch is Json { toy: Code, units: Quantity, planned_for: Date }

fn plan(lead: Lead, edit tx: Tx, new: NewBatch) -> Created<BatchView> {
  locks.hold_off_decisions(edit tx)
  today = calendar.today(edit tx)
  known = catalog.load(edit tx)
  error.check(
    known.named(new.toy).kind is :toy,
    "only a toy is built in batches",
    code: "not_a_toy",
  )
  if new.planned_for < today { fail error.conflict("that day is over", code: "too_late") }
  if lists.make(edit tx, known, new.toy, new.planned_for, new.units).clashes.first() is some(pair) {
    fail refusals.clash(new.toy, new.planned_for, pair)
  }

  batch = row.required(tx.execute_one<Batch>("""
    insert into {access.batches_for(lead)} (toy, units, entered_on, planned_for)
    values ({new.toy}, {new.units}, {today}, {new.planned_for}) returning *
    """))
  Created(batch.view(today))
}

data WithStatus is http.Query { status: Status? = none }

fn list(
  _: SignedIn<Text>,
  edit tx: Tx,
  request: http.Request,
  filter: WithStatus,
  paging: owned.Wanted<100>,
) -> Page<BatchView> {
  query.allow_only(request, ["status", "after", "limit"])
  var rows = access.batches()
  if filter.status is some(status) { rows = rows.where("status = {status}") }
  page = tx.page<Batch>(rows, "id", paging.page())
  today = calendar.today(edit tx)
  Page { items: page.items.map(batch => batch.view(today)), next: page.next }
}

// Returns the planned batches whose `build_day` is `from` or later.
pub fn planned_from(edit tx: Tx, from: Date, today: Date) -> List<Batch> {
  tx.all<Batch>("""
    select * from {access.batches()}
    where status = 'planned' and greatest(planned_for, {today}) >= {from} order by planned_for, id
    """)
}

fn find(edit tx: Tx, id: Int) -> Batch { error.found(tx.find<Batch>(access.batches(), id)) }

fn find_planned(edit tx: Tx, id: Int) -> Batch {
  batch = find(edit tx, id)
  if batch.status is not :planned {
    fail error.conflict("that batch is {batch.status}", code: "wrong_status")
  }

  batch
}

fn show(_: SignedIn<Text>, edit tx: Tx, request: http.Request, id: Int) -> BatchView {
  query.allow_only(request, [])
  find(edit tx, id).view(calendar.today(edit tx))
}

fn show_list(_: SignedIn<Text>, request: http.Request, id: Int) -> PartsList {
  // Until a batch is finished, its list is exact, and is never for a day that's over.
  claim if succeeds {
    any find(_, found_id) returned batch {
      found_id == id and (batch.status is :finished or is_list_to_build(result, batch))
    }
  }

  query.allow_only(request, [])
  today = locks.settled_today()
  db.snapshot(tx => list_of(edit tx, id, today))
}

// The list is for the batch's toy and units, on its planned day or today, whichever is later.
spec fn is_list_to_build(shown: PartsList, batch: Batch) -> Bool {
  shown.assembly == batch.toy
    and shown.units == batch.units
    and (any locks.settled_today() returned today {
      shown.on.day_number() == max(batch.planned_for.day_number(), today.day_number())
    })
    and any catalog.load(_, ready_for) returned known {
      ready_for is none and shown.has_exact_parts(known.design)
    }
}

fn list_of(edit tx: Tx, id: Int, today: Date) -> PartsList {
  if find(edit tx, id).status is :finished {
    return row.required(
      tx.one<json.AsText<PartsList>>(
        "select list from {access.built_lists()} where batch_id = {id}"
      )
    ).value
  }

  batch = find_planned(edit tx, id)
  lists.make(edit tx, catalog.load(edit tx), batch.toy, batch.build_day(today), batch.units)
}

data Built is Json { built_on: Date }

// A batch may be built early or late, so the lead says when it was. This records what has already
// happened, so a clash doesn't stop it, and is kept with the list.
fn finish(lead: Lead, edit tx: Tx, id: Int, built: Built) -> BatchView {
  // What's stored is the exact list for the batch's toy and units, on a day that has begun.
  claim if succeeds { store_list called }
  claim before calendar.today(_) { locks.hold_off_decisions returned _ }
  claim before store_list(_, _, batch_id, stored) {
    batch_id == id
      and stored.on == built.built_on
      and (any calendar.today(_) returned date { stored.on <= date })
      and any find_planned(_, found_id) returned found {
        found_id == batch_id and stored.assembly == found.toy and stored.units == found.units
      }
  }

  claim before store_list(_, _, _, stored) {
    any catalog.load(_, ready_for) returned known {
      ready_for is none and stored.has_exact_parts(known.design)
    }
  }

  built_on = built.built_on
  locks.hold_off_decisions(edit tx)
  today = calendar.today(edit tx)
  locks.take_batch(lead, edit tx, id)
  batch = find_planned(edit tx, id)
  if not (batch.entered_on <= built_on <= today) {
    fail error.conflict(
      "built_on has to be from the day the batch was entered until today",
      code: "bad_date",
    )
  }

  used = lists.make(edit tx, catalog.load(edit tx), batch.toy, built_on, batch.units)
  store_list(lead, edit tx, id, used)

  finished = row.required(tx.execute_one<Batch>("""
    update {access.batches_for(lead)} set status = 'finished', built_on = {built_on}
    where id = {id} returning *
    """))
  finished.view(today)
}

fn store_list(lead: Lead, edit tx: Tx, id: Int, used: PartsList) {
  tx.execute(
    "insert into {access.built_lists_for(lead)} (batch_id, list) values ({id}, {json.AsText(used)})"
  )
}

fn cancel(lead: Lead, edit tx: Tx, id: Int) -> BatchView {
  locks.take_batch(lead, edit tx, id)
  _ = find_planned(edit tx, id)
  canceled = row.required(
    tx.execute_one<Batch>(
      "update {access.batches_for(lead)} set status = 'canceled' where id = {id} returning *"
    )
  )
  canceled.view(calendar.today(edit tx))
}
