// A toy's or an assembly's parts list, for a day and a number of units.
import error
import json { Json }
import server/db { Tx }
import server/http { SignedIn }
import server/verbs { Verbs }
import ./calendar { Date }
import ./catalog { Catalog, Kind }
import ./costs { UnitCost }
import ./design { Day, Design, Pair, Quantity, end_of_time }
import ./expansion { Unlistable, held, is_listable, max_lines }
import ./faults { has_clash }
import ./locks
import ./query
import ./refusals

pub fn add_routes(edit router: http.Router<Text>) {
  router.read("GET /parts/:code/list", show_list)
}

// Returns how many of each part, at any depth, it takes to build `units` of `whole`.
pub fn needs(design: Design, day: Day, whole: Str, units: Quantity) -> Map<Text, Int> {
  proved require day < end_of_time
  claim every part: Text, levels: Int {
    if succeeds and part != whole and levels >= max_lines {
      (result.get(part) else 0) == units * held(design, day, whole, part, levels)
    }
  }

  claim every part: Text {
    if succeeds {
      result.has(part) == (part != whole and held(design, day, whole, part, max_lines) > 0)
    }
  }

  claim succeeds == is_listable(design, day, whole)

  one = expansion.expand(design, day, whole)
  var totals = Map<Text, Int>()
  for part, count in one.counts {
    // Without this, the proof needs a long search.
    invariant every done: Text {
      totals.has(done) == (done != whole and one.counts.has(done) and not _rest.has(done))
        and if totals.get(done) is some(total) { total == units * one.count(done) }
    }

    if part != whole { totals[part] = units * count }
  }

  totals
}

// A subassembly has no cost of its own, since its parts are listed too.
pub data ListedPart {
  code: Text,
  name: Text,
  kind: Kind,
  count: Int,
  unit_cost: UnitCost?,
  cost: Text?,
}

ListedPart is Json { writes_null = true }

pub data PartsList {
  assembly: Text,
  on: Date,
  units: Quantity,
  parts: List<ListedPart>,
  total_cost: Text?,  // There's no total while any part is unpriced.
  unpriced: List<Text>,
  clashes: List<Pair>,
}

// A finished batch's is stored as JSON.
pub PartsList is Json {
  writes_null = true
  is_saved = true
}

// The list has each part that's held on its day just once, with its exact count, and no others.
pub spec fn PartsList.has_exact_parts(self, design: Design) -> Bool {
  day = @on.day_number()
  (every listed in @parts {
    listed.count == @units * held(design, day, @assembly, listed.code, max_lines)
  })
    and every code: Text {
      @parts.count(listed => listed.code == code)
        == if code != @assembly and held(design, day, @assembly, code, max_lines) > 0 {
          1
        } else {
          0
        }
    }
}

pub fn make(edit tx: Tx, known: Catalog, whole: Str, on: Date, units: Quantity) -> PartsList {
  claim if succeeds {
    result.assembly == whole and result.on == on and result.units == units
  }

  claim if succeeds { result.has_exact_parts(known.design) }
  claim every pair: Pair {
    if succeeds {
      result.clashes.has(pair) == has_clash(known.design, on.day_number(), whole, pair)
    }
  }

  day = on.day_number()
  (counts, clashes) = (
    needs(known.design, day, whole, units),
    faults.clashes_on(known.design, day, whole),
  ) catch why {
    fail refusals.unlistable(whole, on, why)
  }

  parts = listed_parts(known, counts, costs.on_day(edit tx, counts.keys(), on))
  var unpriced = List<Text>(), total: costs.Total = 0
  for part in parts {
    if part.unit_cost is some(each) {
      total += costs.times(each, part.count)
    } else if part.kind is :bought {
      unpriced.push(part.code)
    }
  }

  total_cost: Text? = if unpriced.is_empty() { costs.text_of(total) } else { none }
  PartsList { assembly: whole, on, units, parts, total_cost, unpriced, clashes }
}

fn listed_parts(
  known: Catalog,
  counts: Map<Text, Int>,
  unit_costs: Map<Text, UnitCost>,
) -> List<ListedPart> {
  claim every listed in result { counts.get(listed.code) == listed.count }
  claim every code: Text {
    result.count(listed => listed.code == code) == if counts.has(code) { 1 } else { 0 }
  }

  prove every code: Text {
    counts.keys().count_of(code) == if counts.has(code) { 1 } else { 0 }
  }

  codes = counts.keys().sorted()

  var parts = List<ListedPart>()
  for at, code in codes {
    invariant every other: Text {
      parts.count(listed => listed.code == other) == codes[..at].count_of(other)
    }

    part = known.parts.get(code) else panic("a recipe only names parts that exist")
    (count, unit_cost) = (counts[code], unit_costs.get(code))
    cost = unit_cost.map(each => costs.text_of(costs.times(each, count)))
    parts.push(ListedPart { code, name: part.name, kind: part.kind, count, unit_cost, cost })
  }

  parts
}

data Wanted { on: Date? = none, units: Quantity = 1 }
Wanted is http.Query { null_is_none = false }  // So an empty `on` is refused, and isn't today.

fn show_list(_: SignedIn<Text>, request: http.Request, code: Str, wanted: Wanted) -> PartsList {
  claim if succeeds {
    result.assembly == code
      and result.units == wanted.units
      and if wanted.on is some(on) { result.on == on }
  }

  claim if succeeds {
    any catalog.load(_, ready_for) returned known {
      ready_for is none and result.has_exact_parts(known.design)
    }
  }

  query.allow_only(request, ["on", "units"])
  today = locks.settled_today()
  db.snapshot(tx => {
    known = catalog.load(edit tx)
    if known.design.recipe(code).is_empty() {
      fail error.not_found("no toy or assembly has that code")
    }

    make(edit tx, known, code, wanted.on else today, wanted.units)
  })
}
