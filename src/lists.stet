// A toy's or an assembly's parts list, for a day and a number of units.
import error
import json { Json }
import server/db { Tx }
import server/http { SignedIn }
import server/verbs { Verbs }
import ./calendar { Date }
import ./catalog { Catalog, Kind }
import ./costs { UnitCost }
import ./design { Day, Design, Pair, Quantity, end_of_time }
import ./expansion { Unlistable, held, max_lines }
import ./faults
import ./midnight
import ./refusals

pub fn add_routes(edit router: http.Router<Text>) {
  router.read("GET /parts/:code/list", show_list)
}

// Returns how many of each part, at any depth, it takes to build `units` of `whole`.
pub fn needs(design: Design, day: Day, whole: Str, units: Quantity) -> Map<Text, Int> {
  proved require day < end_of_time
  claim every part: Text, levels: Int {
    if succeeds and part != whole and levels >= max_lines {
      (result.get(part) else 0) == units * held(design, day, whole, part, levels)
    }
  }

  var totals = Map<Text, Int>()
  for part, count in expansion.expand(design, day, whole).counts {
    if part != whole { totals[part] = units * count }
  }

  totals
}

// A subassembly has no cost of its own, since its parts are listed too.
pub data ListedPart {
  code: Text,
  name: Text,
  kind: Kind,
  count: Int,
  unit_cost: UnitCost?,
  cost: Text?,
}

ListedPart is Json { writes_null = true }

pub data PartsList {
  assembly: Text,
  on: Date,
  units: Quantity,
  parts: List<ListedPart>,
  total_cost: Text?,  // There's no total while any part is unpriced.
  unpriced: List<Text>,
  clashes: List<Pair>,
}

// A finished batch's is stored as JSON.
pub PartsList is Json {
  writes_null = true
  is_saved = true
}

pub fn make(edit tx: Tx, known: Catalog, whole: Str, on: Date, units: Quantity) -> PartsList {
  day = on.day_number()
  (counts, clashes) = (
    needs(known.design, day, whole, units),
    faults.clashes_on(known.design, day, whole),
  ) catch why {
    fail refusals.unlistable(whole, on, why)
  }

  codes = counts.keys().sorted()
  unit_costs = costs.on_day(edit tx, codes, on)

  var parts = List<ListedPart>(), unpriced = List<Text>(), total: costs.Total = 0
  for code in codes {
    part = known.parts.get(code) else panic("a recipe only names parts that exist")
    (count, unit_cost) = (counts[code], unit_costs.get(code))
    cost = unit_cost.map(each => costs.times(each, count))
    if cost is some(amount) { total += amount } else if part.kind is :bought { unpriced.push(code) }
    parts.push(ListedPart {
      code,
      name: part.name,
      kind: part.kind,
      count,
      unit_cost,
      cost: cost.map(costs.text_of),
    })
  }

  total_cost: Text? = if unpriced.is_empty() { costs.text_of(total) } else { none }
  PartsList { assembly: whole, on, units, parts, total_cost, unpriced, clashes }
}

data Wanted is http.Query { on: Date? = none, units: Quantity = 1 }

fn show_list(_: SignedIn<Text>, code: Str, wanted: Wanted) -> PartsList {
  today = midnight.settled_today()
  db.snapshot(tx => {
    known = catalog.load(edit tx)
    if known.design.recipe(code).is_empty() {
      fail error.not_found("no toy or assembly has that code")
    }

    make(edit tx, known, code, wanted.on else today, wanted.units)
  })
}
