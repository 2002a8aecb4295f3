// A slow, plain model of the studio that `studio.open` sets up, written from the spec's words. It
// calls none of the program's code. Days are days of March 2027.
import ./studio { march }

// No change starts more than this many days from today.
pub const notice = 7

pub const assemblies: [Str] = ["MOTOR", "GEARBOX", "LEG", "DRIVE"]

// A "remove" has no use for its part and quantity.
pub data Entry {
  assembly: Text,
  position: Text,
  part: Text,
  quantity: Int,
  action: Text = "replace",
  change: Int? = none,
}

pub data Change { id: Int, starts: Int, entries: List<Entry> }
pub data Batch { id: Int, toy: Text, units: Int, entered: Int, on: Int }
pub data Clash { on: Int, toy: Text, first: Text, second: Text }

pub data Retracted { id: Int, first: Text, second: Text, on: Int }

// An amount is in ten-thousandths of a yuan.
pub data Cost { part: Text, starts: Int, amount: Int }

// What a parts list says, as `studio.rows` writes it.
pub data Listing { on: Int, parts: List<Text>, total: Text?, clashes: List<Text> }

pub data Model {
  today: Int = 1,
  toys: List<Text> = ["CRAB", "DUCK", "TOP"],
  originals: List<Entry> = opening_recipes.map(entry_of),
  approved: List<Change> = [],
  waiting: List<Change> = [],
  forbidden: Map<Int, (Text, Text)> = Map(),
  retracted: List<Retracted> = [],
  costs: List<Cost> = [],
  planned: List<Batch> = [],
  finished: Map<Int, Listing> = Map(),
}

// An assembly, one of its positions, and the part and quantity to put there.
pub type Swap = (Str, Str, Str, Int)

const opening_recipes: [Swap] = [
  ("MOTOR", "spring", "SPRING-1", 1),
  ("MOTOR", "gear", "GEAR-1", 3),
  ("MOTOR", "screws", "SCREW", 2),
  ("DUCK", "motor", "MOTOR", 1),
  ("DUCK", "shell", "SHELL-1", 1),
  ("CRAB", "motor", "MOTOR", 2),
  ("CRAB", "screws", "SCREW", 5),
  ("TOP", "shell", "SHELL-1", 1),
]

pub fn entry_of(swap: Swap) -> Entry {
  Entry { assembly: swap.0, position: swap.1, part: swap.2, quantity: swap.3 }
}

pub fn Entry.shares_place(self, other: Entry) -> Bool {
  @assembly == other.assembly and @position == other.position
}

// Lives through each day in turn, making that day's substitutions.
fn Model.entries_on(self, day: Int) -> List<Entry> {
  var entries = copy @originals
  for passed in 1..=day {
    for new in @approved
        .filter(change => change.starts == passed)
        .flat_map(change => change.entries.map(entry => Entry {
          ..copy entry,
          change: change.id,
        })) {
      entries.retain(entry => not entry.shares_place(new))
      if new.action != "remove" { entries.push(new) }
    }
  }

  entries
}

pub fn Model.is_present(self, place: Entry, day: Int) -> Bool {
  @entries_on(day).any(entry => entry.shares_place(place))
}

// The entered positions come first, in their order, and then the others by name.
pub fn Model.recipe(self, whole: Str, day: Int) -> List<Text> {
  @entries_on(day)
    .filter(entry => entry.assembly == whole)
    .sorted_by(
      entry => (
        @originals.find_where(each => each.shares_place(entry)) else @originals.size,
        entry.position[..],
      )
    )
    .map(entry => "{entry.position} {entry.part} {entry.quantity}")
}

// Takes a toy apart on the bench, with an item for each single piece.
fn pieces(entries: [Entry], whole: Str) -> List<Text> {
  var bench = List<Text>()
  for entry in entries.filter(each => each.assembly == whole) {
    // allow(may-not-terminate): an assembly that holds itself is never taken apart
    for _ in 0..entry.quantity { bench += [entry.part] + pieces(entries, entry.part) }
  }

  bench
}

// The parts are in order of their codes.
pub fn Model.counts(self, whole: Str, day: Int) -> Map<Text, Int> {
  var counts = Map<Text, Int>()
  for piece in pieces(@entries_on(day), whole).sorted() { counts.increment(piece) }
  counts
}

// A batch that's still planned once its day is over counts as planned for today.
pub fn Model.day_of(self, batch: Batch) -> Int { max(batch.on, @today) }

pub fn Model.differences(self, after: Model, batch: Batch) -> List<Text> {
  day = @day_of(batch)
  (had, has) = (@counts(batch.toy, day), after.counts(batch.toy, day))
  Set.of(had.keys() + has.keys())
    .keys()
    .sorted()
    .filter(part => had.get(part) != has.get(part))
    .map(
      part => "{part} {batch.units * (had.get(part) else 0)} {batch.units * (has.get(part) else 0)}"
    )
}

// Returns each kind of part that's somewhere inside `whole`, even if there's a loop.
fn inside(entries: [Entry], whole: Str) -> Set<Text> {
  var found = Set<Text>(), unopened: List<Text> = [whole]
  while unopened.pop() is some(opened) {
    for entry in entries {
      if entry.assembly == opened and not found.has(entry.part) {
        found.add(entry.part)
        unopened.push(entry.part)
      }
    }
  }

  found
}

// Every later day is like the last of these.
pub fn Model.days_ahead(self) -> List<Int> { List.filled_by(notice + 2, ahead => @today + ahead) }

fn Model.has_loop_on(self, day: Int) -> Bool {
  entries = @entries_on(day)
  assemblies.any(assembly => inside(entries, assembly).has(assembly))
}

pub fn Model.has_loop(self) -> Bool { @days_ahead().any(day => @has_loop_on(day)) }

pub fn Model.clashes_on(self, on: Int) -> List<Clash> {
  entries = @entries_on(on)
  var found = List<Clash>()
  for toy in @toys {
    parts = inside(entries, toy)
    for _, (first, second) in @forbidden {
      if parts.has(first) and parts.has(second) { found.push(Clash { on, toy, first, second }) }
    }
  }

  found
}

// Returns each clash from today on, earliest first.
pub fn Model.clashes(self) -> List<Clash> { @days_ahead().flat_map(day => @clashes_on(day)) }

// Returns each kind of part that the toy has that day from one of these changes.
fn Model.fitted_by(self, changes: [Change], toy: Str, day: Int) -> Set<Text> {
  entries = @entries_on(day)
  var found = Set<Text>()
  for entry in entries {
    if not changes.any(change => change.id == entry.change) { continue }
    if entry.assembly == toy or inside(entries, toy).has(entry.assembly) {
      found.add(entry.part)
      found.add_all(inside(entries, entry.part))
    }
  }

  found
}

// Returns why the studio may not go from this model to that one, and the first day at fault.
pub fn Model.refusal_of(self, after: Model) -> (Text, Int)? {
  // These are newly approved, or on a new day.
  decided = after.approved.filter(change => not @approved.has(change))
  for day in @days_ahead() {
    if after.has_loop_on(day) { return ("contains_itself", day) }
    known = @clashes_on(day)
    for clash in after.clashes_on(day) {
      pair = Set.of([clash.first, clash.second])
      is_fed = after.fitted_by(decided, clash.toy, day).has_any(pair)
      was_fed = @fitted_by(decided, clash.toy, day).has_any(pair)
      if not known.has(clash) or (is_fed and not was_fed) { return ("incompatible", day) }
    }
  }

  none
}

// A refusal's code, and all of its details.
pub data Objection { code: Text, details: Map<Text, Text> }

fn objection_to(change: Change, entry: Entry, code: Str) -> Objection {
  Objection {
    code,
    details: Map.of_pairs([
      ("assembly", entry.assembly),
      ("position", entry.position),
      ("on", march(change.starts)),
      ("change", "{change.id}"),
    ]),
  }
}

fn Model.misfits_on(self, day: Int) -> List<Objection> {
  var found = List<Objection>()
  for change in @approved.filter(change => change.starts == day) {
    for entry in change.entries {
      was_present = @is_present(entry, day - 1)
      if was_present != (entry.action == "add") { continue }
      code = if was_present { "position_exists" } else { "position_absent" }
      found.push(objection_to(change, entry, code))
    }
  }

  found
}

fn Model.empty_recipes_on(self, day: Int) -> List<Objection> {
  entries = @entries_on(day)
  @originals
    .filter(original => not entries.any(entry => entry.assembly == original.assembly))
    .map(original => Objection {
      code: "empty_recipe",
      details: Map.of_pairs([("assembly", original.assembly), ("on", march(day))]),
    })
}

// Returns the earliest misfits, or else the earliest empty recipes. A refusal may name any of them.
pub fn Model.objections(self) -> List<Objection> {
  days = List.filled_by(@today + notice, at => at + 1)
  by_day = days.map(day => @misfits_on(day)) + days.map(day => @empty_recipes_on(day))
  by_day.first_where(found => not found.is_empty()) else return []
}

// Returns the earliest of the changes that a move would pass. A refusal may name any of them.
pub fn Model.passed_by(self, change: Change, to: Int) -> List<Objection> {
  var found = List<Objection>()
  for day in min(change.starts, to) + 1..max(change.starts, to) {
    for other in @approved.filter(other => other.starts == day) {
      for entry in other.entries.filter(
        entry => change.entries.any(own => own.shares_place(entry))
      ) {
        found.push(objection_to(other, entry, "out_of_order"))
      }
    }

    if not found.is_empty() { break }
  }

  found
}

pub fn Model.without(self, change: Change) -> Model {
  Model { ..copy self, approved: @approved.filter(other => other.id != change.id) }
}

pub fn Model.is_taken(self, change: Change) -> Bool {
  @approved.any(
    other => other.starts == change.starts
      and other.entries.any(entry => change.entries.any(new => new.shares_place(entry)))
  )
}

pub fn yuan(amount: Int) -> Text { "{amount / 10_000}.{(amount % 10_000).zero_pad(4)}" }

// The sort is stable, so of two costs for one day, this is the one that was entered last.
fn Model.cost(self, part: Str, day: Int) -> Int? {
  @costs
    .filter(cost => cost.part == part and cost.starts <= day)
    .sorted_by(cost => cost.starts)
    .last()?.amount
}

pub fn Model.listing(self, whole: Str, on: Int, units: Int) -> Listing {
  var parts = List<Text>(), total = 0, is_priced = true
  for part, count in @counts(whole, on) {
    cost = @cost(part, on).map(amount => amount * count * units)
    parts.push("{part} {count * units} {cost.map(yuan) else "null"}")
    total += cost else 0
    if cost is none and not assemblies.has(part) { is_priced = false }
  }

  clashes = @clashes_on(on).filter(clash => clash.toy == whole)
  Listing {
    on,
    parts,
    total: if is_priced { yuan(total) } else { none },
    clashes: clashes.map(clash => "{clash.first} {clash.second}").sorted(),
  }
}
