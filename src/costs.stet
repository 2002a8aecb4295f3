// What bought parts cost, from day to day. Amounts are in yuan, and are never rounded.
import error
import json { Json }
import sql { Row }
import server/db { Page, Tx }
import server/http { SignedIn }
import server/owned
import server/verbs { Verbs }
import ./access { Buyer }
import ./calendar { Date }
import ./catalog { Part }
import ./query

pub fn add_routes(edit router: http.Router<Text>) {
  router.change("PUT /parts/:code/costs/:starts_on", enter)
  router.query("GET /parts/:code/costs", list)
}

// A washer costs less than a fen, so there are four places.
pub type Yuan = Decimal(4)
pub type UnitCost = Yuan where 0 <= it <= 1_000_000

// This counts ten-thousandths of a yuan, since the largest totals don't fit in a Decimal.
pub type Total = i128

pub fn times(cost: UnitCost, count: Int) -> Total { i128(cost.units) * i128(count) }

// Totals are sent as text, since many readers of JSON would round a long number.
pub fn text_of(total: Total) -> Text {
  require total >= 0

  "{total / 10_000}.{Int(total % 10_000).zero_pad(4)}"
}

expect text_of(times(0.0035, 3)) == "0.0105"
expect text_of(times(999_999.9999, 1_000_000_000_000_000)) == "999999999900000000000.0000"

data PartCost is Row { part: Text, unit_cost: UnitCost }

// Returns the latest cost that has started by that day, for each of these parts that has one.
pub fn on_day(edit tx: Tx, parts: [Text], on: Date) -> Map<Text, UnitCost> {
  rows = tx.all<PartCost>("""
    select distinct on (part) part, unit_cost from {access.costs()}
    where part = any({parts}) and starts_on <= {on} order by part, starts_on desc
    """)
  Map.of(rows, row => (row.part, row.unit_cost))
}

data NewCost is Json { unit_cost: UnitCost }

// An invoice may come late, so a cost can be backdated or corrected.
fn enter(buyer: Buyer, edit tx: Tx, code: Str, starts_on: Date, new: NewCost) {
  part = error.found(tx.find<Part>(access.parts(), code))
  if part.kind is not :bought {
    fail error.conflict("only a bought part has a cost of its own", code: "not_bought")
  }

  tx.execute("""
    insert into {access.costs_for(buyer)} (part, starts_on, unit_cost, entered_by)
    values ({code}, {starts_on}, {new.unit_cost}, {buyer.account})
    on conflict (part, starts_on)
    do update set unit_cost = excluded.unit_cost, entered_by = excluded.entered_by
    """)
}

data Cost is Json, Row { starts_on: Date, unit_cost: UnitCost, entered_by: Int }

fn list(
  _: SignedIn<Text>,
  edit tx: Tx,
  request: http.Request,
  code: Str,
  paging: owned.Wanted<100>,
) -> Page<Cost> {
  query.allow_only(request, ["after", "limit"])
  _ = error.found(tx.find<Part>(access.parts(), code))
  tx.page<Cost>(access.costs().where("part = {code}"), "starts_on", paging.page())
}
