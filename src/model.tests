// A slow, plain model of the studio that `studio.open` sets up, written from the spec's words. It
// calls none of the program's code. Days are days of March 2027, and nothing starts after the 8th.
import ./studio { Swap }

pub const last_day = 9
pub const toys: [Str] = ["CRAB", "DUCK", "TOP"]

pub data Entry { assembly: Text, position: Text, part: Text, quantity: Int }
pub data Approved { id: Int, starts: Int, entries: List<Entry> }
pub data Model { approved: List<Approved> = [], forbidden: List<(Text, Text)> = [] }

pub const originals: [Swap] = [
  ("MOTOR", "spring", "SPRING-1", 1),
  ("MOTOR", "gear", "GEAR-1", 3),
  ("MOTOR", "screws", "SCREW", 2),
  ("DUCK", "motor", "MOTOR", 1),
  ("DUCK", "shell", "SHELL-1", 1),
  ("CRAB", "motor", "MOTOR", 2),
  ("CRAB", "screws", "SCREW", 5),
  ("TOP", "shell", "SHELL-1", 1),
]

pub fn entry_of(swap: Swap) -> Entry {
  Entry { assembly: swap.0, position: swap.1, part: swap.2, quantity: swap.3 }
}

fn Entry.shares_place(self, other: Entry) -> Bool {
  @assembly == other.assembly and @position == other.position
}

// Lives through each day in turn, making that day's substitutions.
fn Model.entries_on(self, day: Int) -> List<Entry> {
  var entries = originals.map(entry_of)
  for passed in 1..=day {
    for new in @approved
        .filter(change => change.starts == passed)
        .flat_map(change => change.entries) {
      entries = entries.map(entry => if entry.shares_place(new) { new } else { entry })
    }
  }

  entries
}

// Takes a toy apart on the bench, with an item for each single piece.
fn pieces(entries: [Entry], whole: Str) -> List<Text> {
  var bench = List<Text>()
  for entry in entries.filter(each => each.assembly == whole) {
    // allow(may-not-terminate): a model in which the motor holds itself is never taken apart
    for _ in 0..entry.quantity { bench += [entry.part] + pieces(entries, entry.part) }
  }

  bench
}

pub fn Model.list(self, toy: Str, day: Int) -> Text {
  bench = pieces(@entries_on(day), toy).sorted()
  Set.of(bench).keys().map(part => "{part} x{bench.count(each => each == part)}").join(", ")
}

// Returns each day, toy and pair of parts that clash, earliest first.
pub fn Model.clashes(self) -> List<(Int, Text, (Text, Text))> {
  var found = List<(Int, Text, (Text, Text))>()
  for day in 1..=last_day {
    for toy in toys {
      bench = pieces(@entries_on(day), toy)
      for pair in @forbidden {
        if bench.has(pair.0) and bench.has(pair.1) { found.push((day, toy, pair)) }
      }
    }
  }

  found
}

pub fn Model.first_added_clash(self, after: Model) -> Int? {
  known = @clashes()
  after.clashes().first_where(clash => not known.has(clash))?.0
}

pub fn Model.is_taken(self, change: Approved) -> Bool {
  @approved.any(
    other => other.starts == change.starts
      and other.entries.any(entry => change.entries.any(new => new.shares_place(entry)))
  )
}
