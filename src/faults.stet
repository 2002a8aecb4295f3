// Finds when and why each toy can't be built, by looking at every day that differs.
import ./design { Change, Day, Design, Pair, Position, end_of_time }
import ./expansion { Expansion, Unlistable, expand, held, is_listable, max_lines }

pub type Flaw = clash(Pair) | unlistable(Unlistable)
pub data Fault { day: Day, whole: Text, flaw: Flaw }

// What turns the design `before` into `after`. A move has its change on the old day and on the new.
pub type Decision = approval(Change) | cancellation | move(was: Change, moved: Change)

// The pair can't work together, and the toy holds both of them on that day, at whatever depth.
pub spec fn has_clash(design: Design, day: Day, toy: Str, pair: Pair) -> Bool {
  design.toys.has(toy)
    and design.is_incompatible(pair)
    and held(design, day, toy, pair.first, max_lines) > 0
    and held(design, day, toy, pair.second, max_lines) > 0
}

pub spec fn adds_clash(before: Design, after: Design, day: Day, toy: Str, pair: Pair) -> Bool {
  has_clash(after, day, toy, pair) and not has_clash(before, day, toy, pair)
}

// One of these positions holds the change's line, which is `part` or has it inside. A `remove` has
// no line, so it supplies nothing.
spec fn fills_with(
  change: Change,
  design: Design,
  day: Day,
  positions: [Position],
  part: Str,
) -> Bool {
  any position in positions {
    design.follows(change, position.id, day)
      and change.revisions[position.id].line is some(line)
      and held(design, day, line.part, part, max_lines) > 0
  }
}

// That's so of a position anywhere in the toy.
pub spec fn puts_in(change: Change, design: Design, day: Day, toy: Str, part: Str) -> Bool {
  any assembly: Text {
    held(design, day, toy, assembly, max_lines) > 0
      and fills_with(change, design, day, design.recipe(assembly), part)
  }
}

// The change supplies one of a clashing pair, whether or not the toy would have had it anyway.
pub spec fn feeds_clash(change: Change, design: Design, day: Day, toy: Str, pair: Pair) -> Bool {
  has_clash(design, day, toy, pair)
    and (puts_in(change, design, day, toy, pair.first)
      or puts_in(change, design, day, toy, pair.second))
}

// Any decision is to blame for a clash that it adds. An approval is also to blame for one that its
// change feeds, and so is a move, unless the change fed it already.
pub spec fn is_to_blame(
  before: Design,
  after: Design,
  decision: Decision,
  day: Day,
  toy: Str,
  pair: Pair,
) -> Bool {
  adds_clash(before, after, day, toy, pair) or match decision {
    :approval(change) => feeds_clash(change, after, day, toy, pair)
    :cancellation => false
    :move(was, moved) =>
      feeds_clash(moved, after, day, toy, pair) and not feeds_clash(was, before, day, toy, pair)
  }
}

// From that day on, everything in `after` has a list, and the decision is to blame for no clash.
pub spec fn is_harmless(before: Design, after: Design, decision: Decision, from: Day) -> Bool {
  every day: Day, whole: Text {
    if from <= day < end_of_time and after.recipes.has(whole) {
      is_listable(after, day, whole)
        and every pair: Pair { not is_to_blame(before, after, decision, day, whole, pair) }
    }
  }
}

// Returns the incompatible pairs in a toy's expansion. An assembly on its own has none.
fn clashes(design: Design, whole: Str, parts: Expansion) -> List<Pair> {
  claim every pair: Pair {
    result.has(pair)
      == (design.toys.has(whole)
        and design.is_incompatible(pair)
        and parts.count(pair.first) > 0
        and parts.count(pair.second) > 0)
  }

  if not design.toys.has(whole) { return [] }
  var pairs = List<Pair>()
  for first, count in parts.counts {
    invariant every pair: Pair {
      pairs.has(pair)
        == (not _rest.has(pair.first)
          and design.is_incompatible(pair)
          and parts.count(pair.first) > 0
          and parts.count(pair.second) > 0)
    }

    if count > 0 { pairs.append(clashes_with(design, first, parts)) }
  }

  pairs
}

fn clashes_with(design: Design, first: Str, parts: Expansion) -> List<Pair> {
  claim every pair: Pair {
    result.has(pair)
      == (pair.first == first and design.is_incompatible(pair) and parts.count(pair.second) > 0)
  }

  seconds = design.incompatible.get(first) else return []
  seconds
    .filter(second => (parts.counts.get(second) else 0) > 0)
    .map(second => Pair { first, second })
}

pub fn clashes_on(design: Design, day: Day, whole: Str) -> List<Pair> {
  claim every pair: Pair {
    if succeeds and day < end_of_time { result.has(pair) == has_clash(design, day, whole, pair) }
  }

  clashes(design, whole, expand(design, day, whole))
}

// The parts are the same on each day before `until`.
data Supply { parts: Set<Text> = Set(), until: Day }

fn Supply.feeds(self, pair: Pair) -> Bool { @parts.has(pair.first) or @parts.has(pair.second) }

// Returns the parts that a change supplies, on one day, to whatever has this expansion.
fn supply_of(change: Change, design: Design, day: Day, whole: Expansion) -> Supply {
  proved require day < whole.until <= end_of_time and whole.has_no_zeros()
  claim day < result.until <= whole.until
  claim every on: Day, part: Text {
    if day <= on < result.until {
      result.parts.has(part) == any assembly: Text {
        whole.count(assembly) > 0 and fills_with(change, design, on, design.recipe(assembly), part)
      }
    }
  }

  if day < change.starts { return Supply { until: min(whole.until, change.starts) } }
  var supply = Supply { until: whole.until }
  for assembly, _ in whole.counts {
    invariant every on: Day, part: Text {
      if day <= on < supply.until {
        supply.parts.has(part) == any done: Text {
          whole.count(done) > 0
            and not _rest.has(done)
            and fills_with(change, design, on, design.recipe(done), part)
        }
      }
    }

    supply.add(change, design, day, design.recipe(assembly))
  }

  supply
}

fn Supply.add(edit self, change: Change, design: Design, day: Day, recipe: [Position]) {
  proved require change.starts <= day < @until <= end_of_time
  claim day < @until <= old @until
  claim every on: Day, part: Text {
    if day <= on < @until {
      @parts.has(part) == ((old @parts).has(part) or fills_with(change, design, on, recipe, part))
    }
  }

  for at, position in recipe {
    invariant every on: Day, part: Text {
      if day <= on < @until {
        @parts.has(part)
          == ((old @parts).has(part) or fills_with(change, design, on, recipe[..at], part))
      }
    }

    revision = change.revisions.get(position.id) else continue
    line = revision.line else continue
    replaced = design.next_revised(position.id, change.starts)
    if replaced <= day { continue }
    inside = expand(design, day, line.part) catch _ {
      panic("what's inside a listed toy has a list")
    }

    @parts.extend(inside.counts.keys())
    @until = min(@until, min(replaced, inside.until))
  }
}

// Returns the first fault of `whole` in `after`, on or after the day `from`. It leaves out any
// clash that the decision isn't to blame for.
fn first_added_to(
  before: Design,
  after: Design,
  decision: Decision,
  whole: Str,
  from: Day,
) -> Fault? {
  claim every day: Day, pair: Pair {
    if from <= day < end_of_time and is_to_blame(before, after, decision, day, whole, pair) {
      result is some(fault) and fault.day <= day
    }
  }

  claim if result is some(fault) {
    fault.whole == whole
      and from <= fault.day < end_of_time
      and if fault.flaw is :clash(pair) {
        is_to_blame(before, after, decision, fault.day, whole, pair)
      }
  }

  // The same goes for a day on which it has no list.
  claim every day: Day {
    if from <= day < end_of_time and not is_listable(after, day, whole) {
      result is some(fault) and fault.day <= day
    }
  }

  claim if result is some(fault) and fault.flaw is :unlistable(why) {
    why.applies(after, fault.day, whole)
  }

  var day = from
  while day < end_of_time {
    invariant every earlier: Day, pair: Pair {
      if from <= earlier < day {
        not is_to_blame(before, after, decision, earlier, whole, pair)
      }
    }

    parts = expand(after, day, whole) catch why {
      return Fault { day, whole, flaw: :unlistable(why) }
    }

    found = clashes(after, whole, parts)
    if found.is_empty() {
      day = parts.until
      continue
    }

    // A clash that's excused today stops being so on the day that `before` would have mended it.
    old_parts = expand(before, day, whole) catch _ { panic("a saved design can always be listed") }
    known = Set.of(clashes(before, whole, old_parts))
    (none_before, none_after) = (Supply { until: old_parts.until }, Supply { until: parts.until })
    (old_supply, supply) = match decision {
      :approval(change) => (none_before, supply_of(change, after, day, parts))
      :cancellation => (none_before, none_after)
      :move(was, moved) =>
        (supply_of(was, before, day, old_parts), supply_of(moved, after, day, parts))
    }

    blamed = found.first_where(
      pair => not known.has(pair) or (supply.feeds(pair) and not old_supply.feeds(pair))
    )
    if blamed is some(pair) { return Fault { day, whole, flaw: :clash(pair) } }

    day = min(supply.until, old_supply.until)
  }

  none
}

// Returns one of the earliest faults that the decision would add to any toy or assembly, on or
// after the day `from`.
pub fn first_added(before: Design, after: Design, decision: Decision, from: Day) -> Fault? {
  // No clash is missed, however far off it is, and none comes before the fault.
  claim every day: Day, toy: Text, pair: Pair {
    if from <= day < end_of_time
        and after.recipes.has(toy)
        and is_to_blame(before, after, decision, day, toy, pair) {
      result is some(fault) and fault.day <= day
    }
  }

  // The same goes for a day on which something has no list.
  claim every day: Day, whole: Text {
    if from <= day < end_of_time
        and after.recipes.has(whole)
        and not is_listable(after, day, whole) {
      result is some(fault) and fault.day <= day
    }
  }

  // The fault is real.
  claim if result is some(fault) {
    from <= fault.day < end_of_time and after.recipes.has(fault.whole) and match fault.flaw {
      :clash(pair) => is_to_blame(before, after, decision, fault.day, fault.whole, pair)
      :unlistable(why) => why.applies(after, fault.day, fault.whole)
    }
  }

  // An assembly that contains itself makes whatever holds it too large, so name the cause first.
  after.recipes.keys()
    .filter_map(whole => first_added_to(before, after, decision, whole, from))
    .min_by(fault => (fault.day, fault.flaw is not :unlistable(:contains_itself)))
}

// Returns the first fault of a new toy or assembly, on or after the day `from`. It has had no clash
// before, so none is excused.
pub fn first_of_new(design: Design, whole: Str, from: Day) -> Fault? {
  claim every day: Day, pair: Pair {
    if from <= day < end_of_time
        and (has_clash(design, day, whole, pair) or not is_listable(design, day, whole)) {
      result is some(fault) and fault.day <= day
    }
  }

  claim if result is some(fault) {
    from <= fault.day < end_of_time and fault.whole == whole and match fault.flaw {
      :clash(pair) => has_clash(design, fault.day, whole, pair)
      :unlistable(why) => why.applies(design, fault.day, whole)
    }
  }

  var day = from
  while day < end_of_time {
    parts = expand(design, day, whole) catch why {
      return Fault { day, whole, flaw: :unlistable(why) }
    }

    if clashes(design, whole, parts).first() is some(pair) {
      return Fault { day, whole, flaw: :clash(pair) }
    }

    day = parts.until
  }

  none
}

// Returns each pair that clashes in `whole` on or after the day `from`, with the first day that it
// does. Returns none if `whole` has no list on one of those days.
pub fn first_clashes(design: Design, whole: Str, from: Day) -> Map<Pair, Day>? {
  claim (result is none) == any day: Day {
    from <= day < end_of_time and not is_listable(design, day, whole)
  }

  claim every pair: Pair {
    if result is some(firsts) and firsts.get(pair) is some(first) {
      from <= first < end_of_time and has_clash(design, first, whole, pair)
    }
  }

  claim every day: Day, pair: Pair {
    if result is some(firsts)
        and from <= day < end_of_time
        and has_clash(design, day, whole, pair) {
      firsts.get(pair) is some(first) and first <= day
    }
  }

  var firsts = Map<Pair, Day>(), day = from
  while day < end_of_time {
    // No clash is missed on the days that are skipped, since the parts don't differ on those.
    invariant every earlier: Day, pair: Pair {
      if from <= earlier < day and has_clash(design, earlier, whole, pair) {
        firsts.get(pair) is some(first) and first <= earlier
      }
    }

    invariant every pair: Pair {
      if firsts.get(pair) is some(first) {
        from <= first < min(day, end_of_time) and has_clash(design, first, whole, pair)
      }
    }

    parts = expand(design, day, whole) catch _ { return none }
    add_new(edit firsts, clashes(design, whole, parts), day)
    day = parts.until
  }

  firsts
}

fn add_new(edit firsts: Map<Pair, Day>, pairs: [Pair], day: Day) {
  claim every pair: Pair {
    firsts.get(pair)
      == if pairs.has(pair) and not (old firsts).has(pair) {
        some(day)
      } else {
        (old firsts).get(pair)
      }
  }

  for at, pair in pairs {
    invariant every other: Pair {
      firsts.get(other)
        == if pairs[..at].has(other) and not (old firsts).has(other) {
          some(day)
        } else {
          (old firsts).get(other)
        }
    }

    if not firsts.has(pair) { firsts[pair] = day }
  }
}
