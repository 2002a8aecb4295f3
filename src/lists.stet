// A toy's or an assembly's parts list, for a day and a number of units.
import error
import json { Json }
import server/db { Tx }
import server/http { SignedIn }
import server/verbs { Verbs }
import ./calendar { Date }
import ./catalog { Catalog, Kind }
import ./design { Day, Design, Pair, Quantity, end_of_time }
import ./expansion { Unlistable, held, max_lines }
import ./faults
import ./refusals

pub fn add_routes(edit router: http.Router<Text>) {
  router.query("GET /parts/:code/list", show_list)
}

// Returns how many of each part, at any depth, it takes to build `units` of `whole`.
pub fn needs(design: Design, day: Day, whole: Str, units: Quantity) -> Map<Text, Int> {
  proved require day < end_of_time
  claim every part: Text, levels: Int {
    if succeeds and part != whole and levels >= max_lines {
      (result.get(part) else 0) == units * held(design, day, whole, part, levels)
    }
  }

  var totals = Map<Text, Int>()
  for part, count in expansion.expand(design, day, whole).counts {
    if part != whole { totals[part] = units * count }
  }

  totals
}

pub data ListedPart { code: Text, name: Text, kind: Kind, count: Int }

pub data PartsList {
  assembly: Text,
  on: Date,
  units: Quantity,
  parts: List<ListedPart>,
  clashes: List<Pair>,
}

pub PartsList is Json { writes_null = true }

pub fn make(known: Catalog, whole: Str, on: Date, units: Quantity) -> PartsList {
  day = on.day_number()
  (totals, clashes) = (
    needs(known.design, day, whole, units),
    faults.clashes_on(known.design, day, whole),
  ) catch why {
    fail refusals.unlistable(whole, on, why)
  }

  parts = totals.keys().sorted().map(code => {
    part = known.parts.get(code) else panic("a recipe only names parts that exist")
    ListedPart { code, name: part.name, kind: part.kind, count: totals[code] }
  })

  PartsList { assembly: whole, on, units, parts, clashes }
}

data Wanted is http.Query { on: Date? = none, units: Quantity = 1 }

fn show_list(_: SignedIn<Text>, edit tx: Tx, code: Str, wanted: Wanted) -> PartsList {
  known = catalog.load(edit tx)
  if known.design.recipe(code).is_empty() {
    fail error.not_found("no toy or assembly has that code")
  }

  make(known, code, wanted.on else calendar.today(), wanted.units)
}
