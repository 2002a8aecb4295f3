// The routes for parts that can't work together.
import error
import json { Json }
import sql { Row }
import time { Date }
import server/db { Page, Tx }
import server/http { Created, SignedIn }
import server/owned
import server/row_ids { Id }
import server/verbs { Verbs }
import ./access { Designer, Incompatibilities }
import ./calendar
import ./catalog { Code, Remark }
import ./locks
import ./query

pub fn add_routes(edit router: http.Router<Text>) {
  router.change("POST /incompatibilities", record)
  router.read("GET /incompatibilities", list)
  router.change("DELETE /incompatibilities/:id", retract)
}

data NewIncompatibility is Json { first: Code, second: Code, reason: Remark }

data Incompatibility is Row {
  id: Id<Incompatibilities>,
  first: Text,
  second: Text,
  reason: Text,
  recorded_by: Int,
  retracted_by: Int?,
  retracted_on: Date?,
}

Incompatibility is Json { writes_null = true }

// This is a finding and not a choice, so it's recorded even if it makes a toy unbuildable.
fn record(designer: Designer, edit tx: Tx, new: NewIncompatibility) -> Created<Incompatibility> {
  error.check(new.first != new.second, "name two different parts", code: "same_part")
  turn = locks.take_turn(edit tx)
  known = catalog.load(edit tx)
  known.check_component(new.first)
  known.check_component(new.second)

  (first, second) = if new.first < new.second {
    (new.first, new.second)
  } else {
    (new.second, new.first)
  }

  Created(
    tx.execute_one<Incompatibility>("""
      insert into {access.incompatibilities_for(designer, turn)} (first, second, reason, recorded_by)
      values ({first}, {second}, {new.reason}, {designer.account})
      on conflict (first, second) where retracted_by is null do nothing returning *
      """)
      else fail error.conflict("that pair is recorded already", code: "already_recorded")
  )
}

type Status = standing | retracted
data WithStatus is http.Query { status: Status = :standing }

fn list(
  _: SignedIn<Text>,
  request: http.Request,
  filter: WithStatus,
  paging: owned.Wanted<100>,
) -> Page<Incompatibility> {
  query.allow_only(request, ["status", "after", "limit"])
  rows = match filter.status {
    :standing => access.incompatibilities()
    :retracted => access.retracted_incompatibilities()
  }

  db.page<Incompatibility>(rows, "id", paging.page())
}

fn retract(designer: Designer, edit tx: Tx, id: Int) {
  turn = locks.take_turn(edit tx)
  today = calendar.today(edit tx)
  tx.must_change("""
    update {access.incompatibilities_for(designer, turn)}
    set retracted_by = {designer.account}, retracted_on = {today} where id = {id}
    """)
}
