// What each toy and assembly is made of, on any day. This is plain data, with no database behind
// it.

import sql { Row }

// A day's number, counted from 1970.
pub type Day = Int

// This is later than any date.
pub const end_of_time: Day = 3_000_000

pub type Quantity = Int where 1 <= it <= 1_000_000

// So many of one part, which is named by its code.
pub data Line is Row { part: Text, quantity: Quantity }

// A place in a recipe, such as a motor's "spring". It holds its original line until it's revised.
pub data Position { id: Int, name: Text, original: Line }

// The lines that replace a position's original, each under the day on which it starts.
pub type Revisions = Map<Day, Line>

// Two parts that can't work together. Each pair is kept one way round.
pub data Pair is Row { first: Text, second: Text }

pub data Design {
  recipes: Map<Text, List<Position>> = Map(),  // A bought part has none.
  revisions: Map<Int, Revisions> = Map(),      // These are under their position's id.
  toys: Set<Text> = Set(),
  incompatible: Map<Text, Set<Text>> = Map(),  // Each pair's second part is under its first.
}

pub fn Design.recipe(self, part: Str) -> [Position] { @recipes.get(part) else return [] }

pub spec fn Design.is_incompatible(self, pair: Pair) -> Bool {
  @incompatible.get(pair.first) is some(seconds) and seconds.has(pair.second)
}

pub fn Design.forbid(edit self, pair: Pair) {
  claim every other: Pair {
    @is_incompatible(other) == (other == pair or (old self).is_incompatible(other))
  }

  @incompatible.get_or_insert(pair.first, Set()).add(pair.second)
}

pub spec fn Design.is_revised(self, position: Int, day: Day) -> Bool {
  @revisions.get(position) is some(revisions) and revisions.has(day)
}

// Returns the last day, up to and including this one, on which the position was revised.
fn Design.last_revised(self, position: Int, day: Day) -> Day? {
  claim if result is some(last) { last <= day and @is_revised(position, last) }
  claim every other: Day {
    if other <= day and @is_revised(position, other) { result is some(last) and other <= last }
  }

  var last: Day? = none
  for starts, _ in try @revisions.get(position) {
    if starts <= day and starts >= (last else starts) { last = starts }
  }

  last
}

// Returns the first day after this one on which the position is revised, or else `end_of_time`.
pub fn Design.next_revised(self, position: Int, day: Day) -> Day {
  claim result <= end_of_time and (result > day or result == end_of_time)
  claim every other: Day {
    if day < other < result { not @is_revised(position, other) }
  }

  var next = end_of_time
  for starts, _ in @revisions.get(position) else return end_of_time {
    if day < starts < next { next = starts }
  }

  next
}

pub fn Design.line_on(self, position: Position, day: Day) -> read Line {
  starts = @last_revised(position.id, day) else return position.original
  @revisions[position.id][starts]
}

pub proof fn original_holds_until_revised(design: Design, position: Position, day: Day) {
  require every starts: Day {
    if starts <= day { not design.is_revised(position.id, starts) }
  }

  claim design.line_on(position, day) == position.original
}

pub proof fn revision_holds_until_the_next(
  design: Design,
  position: Position,
  starts: Day,
  day: Day,
) {
  require starts <= day and design.is_revised(position.id, starts)
  require every other: Day {
    if starts < other <= day { not design.is_revised(position.id, other) }
  }

  claim design.line_on(position, day) == design.revisions[position.id][starts]
}
