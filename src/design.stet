// What each toy and assembly is made of, on any day. This is plain data, with no database behind
// it.

import json { Json }
import sql { Row }

// A day's number, counted from 1970.
pub type Day = Int

// This is later than any date.
pub const end_of_time: Day = 3_000_000

pub type Quantity = Int where 1 <= it <= 1_000_000

// So many of one part, which is named by its code.
pub data Line { part: Text, quantity: Quantity }

// A place in a recipe, such as a motor's "spring". It holds its original line until it's revised.
// One that wasn't entered with its assembly has no original, and is absent until it's added.
pub data Position { id: Int, name: Text, original: Line? }

pub type Action = replace | add | remove
pub Action is Json
pub Action is Row

// What one substitution does to its position, which then holds the line, or is absent.
pub data Revision { change_id: Int, action: Action, line: Line? }
  where (action is :remove) == (line is none)

// A position's revisions, each under the day on which it starts.
pub type Revisions = Map<Day, Revision>

// Two parts that can't work together. Each pair is kept one way round.
pub data Pair is Row { first: Text, second: Text }

pub data Design {
  recipes: Map<Text, List<Position>> = Map(),  // A bought part has none.
  revisions: Map<Int, Revisions> = Map(),      // These are under their position's id.
  toys: Set<Text> = Set(),
  incompatible: Map<Text, Set<Text>> = Map(),  // Each pair's second part is under its first.
}

pub fn Design.recipe(self, part: Str) -> [Position] { @recipes.get(part) else return [] }

// Returns the position that has this id, after its assembly's code.
pub fn Design.locate(self, id: Int) -> (Text, Position) {
  for assembly, recipe in @recipes {
    if recipe.first_where(each => each.id == id) is some(position) { return (assembly, position) }
  }

  panic("a change only names positions that exist")
}

pub spec fn Design.is_incompatible(self, pair: Pair) -> Bool {
  @incompatible.get(pair.first) is some(seconds) and seconds.has(pair.second)
}

pub fn Design.forbid(edit self, pair: Pair) {
  claim identical(self, Design { ..old self, incompatible: @incompatible })
  claim every other: Pair {
    @is_incompatible(other) == (other == pair or (old self).is_incompatible(other))
  }

  @incompatible.get_or_insert(pair.first, Set()).add(pair.second)
}

pub spec fn Design.revision(self, position: Int, day: Day) -> Revision? {
  (try @revisions.get(position)).get(day)
}

pub spec fn Design.is_revised(self, position: Int, day: Day) -> Bool {
  @revision(position, day) is not none
}

// Returns the last day, up to and including this one, on which the position was revised.
fn Design.last_revised(self, position: Int, day: Day) -> Day? {
  claim if result is some(last) { last <= day and @is_revised(position, last) }
  claim every other: Day {
    if other <= day and @is_revised(position, other) { result is some(last) and other <= last }
  }

  var last: Day? = none
  for starts, _ in try @revisions.get(position) {
    if starts <= day and starts >= (last else starts) { last = starts }
  }

  last
}

// Returns the first day after this one on which the position is revised, or else `end_of_time`.
pub fn Design.next_revised(self, position: Int, day: Day) -> Day {
  claim result <= end_of_time
  claim result == end_of_time or (result > day and @is_revised(position, result))
  claim every other: Day {
    if day < other < result { not @is_revised(position, other) }
  }

  var next = end_of_time
  for starts, _ in @revisions.get(position) else return end_of_time {
    if day < starts < next { next = starts }
  }

  next
}

// Returns none if the position is absent that day.
pub fn Design.line_on(self, position: Position, day: Day) -> read Line? {
  starts = @last_revised(position.id, day) else return position.original
  @revisions[position.id][starts].line
}

// Linked substitutions: a revision for each of some positions, under the position's id.
pub data Change { starts: Day, revisions: Map<Int, Revision> = Map() }

pub fn Change.moved_to(self, day: Day) -> Change { Change { starts: day, revisions: @revisions } }

pub spec fn Change.revises(self, position: Int, day: Day) -> Bool {
  day == @starts and @revisions.has(position)
}

pub spec fn Design.has(self, change: Change) -> Bool {
  every position, revision in change.revisions { @revision(position, change.starts) == revision }
}

// The change's revision of this position has started by that day, and no other has replaced it.
pub spec fn Design.follows(self, change: Change, position: Int, day: Day) -> Bool {
  change.revisions.has(position) and change.starts <= day and every other: Day {
    if change.starts < other <= day { not @is_revised(position, other) }
  }
}

// Another change revises this position on a day that a move would pass.
pub data Passed { position: Int, day: Day }

// Returns one of the earliest revisions of the change's positions between its own day and `to`.
pub fn Design.first_passed(self, change: Change, to: Day) -> Passed? {
  claim if result is some(passed) { @would_pass(change, to, passed.position, passed.day) }
  claim every position: Int, day: Day {
    if @would_pass(change, to, position, day) { result is some(passed) and passed.day <= day }
  }

  change.revisions.keys()
    .filter_map(position => {
      day = try @first_revised_between(position, min(change.starts, to), max(change.starts, to))
      Passed { position, day }
    })
    .min_by(passed => passed.day)
}

fn Design.first_revised_between(self, position: Int, early: Day, late: Day) -> Day? {
  claim if result is some(first) { early < first < late and @is_revised(position, first) }
  claim every day: Day {
    if early < day < late and @is_revised(position, day) { result is some(first) and first <= day }
  }

  var first: Day? = none
  for day, _ in try @revisions.get(position) {
    if early < day < (first else late) { first = day }
  }

  first
}

pub spec fn Design.would_pass(self, change: Change, to: Day, position: Int, day: Day) -> Bool {
  change.revisions.has(position)
    and @is_revised(position, day)
    and min(change.starts, to) < day < max(change.starts, to)
}

// Another change revises this position on the same day.
pub data Taken { position: Int }

// Adds all of a change's revisions, or none. If two changes could revise one position on one day,
// the loser's other revisions would start without that one.
fn Design.schedule(edit self, change: Change) {
  claim fails
    == any position, _ in change.revisions { (old self).is_revised(position, change.starts) }
  claim if fails { identical(self, old self) }
  claim identical(self, Design { ..old self, revisions: @revisions })
  claim every position: Int, day: Day {
    if succeeds {
      @revision(position, day)
        == if day == change.starts and change.revisions.has(position) {
          change.revisions.get(position)
        } else {
          (old self).revision(position, day)
        }
    }
  }

  for position, _ in change.revisions {
    if @revisions.get(position) is some(revisions) and revisions.has(change.starts) {
      fail Taken { position }
    }
  }

  for position, revision in change.revisions {
    invariant every id: Int, day: Day {
      @revision(id, day)
        == if day == change.starts and change.revisions.has(id) and not _rest.has(id) {
          change.revisions.get(id)
        } else {
          (old self).revision(id, day)
        }
    }

    @revisions.get_or_insert(position, Map()).put(change.starts, revision)
  }
}

// Takes out all of a change's revisions, and no others.
fn Design.unschedule(edit self, change: Change) {
  claim identical(self, Design { ..old self, revisions: @revisions })
  claim every position: Int, day: Day {
    @revision(position, day)
      == if change.revises(position, day) { none } else { (old self).revision(position, day) }
  }

  for position, _ in change.revisions {
    invariant every id: Int, day: Day {
      @revision(id, day)
        == if change.revises(id, day) and not _rest.has(id) {
          none
        } else {
          (old self).revision(id, day)
        }
    }

    edit revisions = @revisions.get(position) else continue
    _ = revisions.swap_remove(change.starts)
    if revisions.is_empty() { _ = @revisions.swap_remove(position) }
  }
}

pub fn Design.plus(self, change: Change) -> Design {
  var after = copy self
  after.schedule(change)
  after
}

pub fn Design.minus(self, change: Change) -> Design {
  var after = copy self
  after.unschedule(change)
  after
}

pub proof fn original_holds_until_revised(design: Design, position: Position, day: Day) {
  require every starts: Day {
    if starts <= day { not design.is_revised(position.id, starts) }
  }

  claim design.line_on(position, day) == position.original
}

pub proof fn revision_holds_until_the_next(
  design: Design,
  position: Position,
  starts: Day,
  day: Day,
) {
  require starts <= day and design.is_revised(position.id, starts)
  require every other: Day {
    if starts < other <= day { not design.is_revised(position.id, other) }
  }

  claim design.line_on(position, day) == design.revisions[position.id][starts].line
}
