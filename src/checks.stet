// Decides whether one design may replace another.
import time { Date }
import ./design { Change, Day, Design, Pair, Position, end_of_time }
import ./expansion { held, is_listable, max_lines, same_lines_hold_the_same }
import ./faults { Decision, adds_clash, feeds_clash, has_clash, is_harmless }
import ./presence { all_fit, none_is_empty }
import ./refusals

// Returns the design with the change in it, or fails if the change may not be approved today.
pub fn with_change(before: Design, change: Change, today: Date) -> Design {
  // The result has the same toys, recipes and incompatibilities, so it's judged by the same rules.
  claim if succeeds {
    identical(result, Design { ..before, revisions: result.revisions })
  }

  // Every substitution that's still to start fits, and no recipe is empty from today on.
  claim if succeeds {
    all_fit(result, today.day_number()) and none_is_empty(result, today.day_number())
  }

  // No toy gains a clash, on any day from today on.
  claim every day: Day, toy: Text, pair: Pair {
    if succeeds and today.day_number() <= day < end_of_time and before.recipes.has(toy) {
      not adds_clash(before, result, day, toy, pair)
    }
  }

  // Nothing that it puts in a toy clashes with anything there, for as long as it stays.
  claim every day: Day, toy: Text, pair: Pair {
    if succeeds and day < end_of_time and before.recipes.has(toy) {
      not feeds_clash(change, result, day, toy, pair)
    }
  }

  // Every substitution is in force on the change's first day.
  claim every position: Position {
    if succeeds and change.revisions.get(position.id) is some(revision) {
      result.line_on(position, change.starts) == revision.line
    }
  }

  // None is in force before that, and today and the past stay as they were.
  claim every position: Position, day: Day {
    if succeeds and (day < change.starts or day <= today.day_number()) {
      result.line_on(position, day) == before.line_on(position, day)
    }
  }

  // Its substitutions are all that's added.
  claim every position: Int, day: Day {
    if succeeds {
      result.revision(position, day)
        == if change.revises(position, day) {
          change.revisions.get(position)
        } else {
          before.revision(position, day)
        }
    }
  }

  // No other change loses one of its substitutions on its own first day.
  claim every position: Position, day: Day {
    if succeeds and before.is_revised(position.id, day) {
      result.line_on(position, day) == before.line_on(position, day)
    }
  }

  // A change that's in time, and whose positions are free that day, passes just if every
  // substitution then fits, no recipe is empty, and it's harmless.
  claim if before.plus(change) returns changed {
    succeeds
      == (today.day_number() < change.starts
        and all_fit(changed, today.day_number())
        and none_is_empty(changed, today.day_number())
        and is_harmless(before, changed, :approval(change), today.day_number()))
  }

  refuse_begun(change.starts, today)
  after = before.plus(change) catch taken { fail refusals.position_taken(before, change, taken) }
  refuse_misfit_or_empty(after, today.day_number())
  refuse_faults(before, after, :approval(change), today.day_number())
  after
}

// Returns the design without an approved change, or fails if that may not be canceled today. It's
// checked as an approval is, since a later change may rely on it.
pub fn without_change(before: Design, change: Change, today: Date) -> Design {
  claim if succeeds {
    identical(result, Design { ..before, revisions: result.revisions })
  }

  // Every substitution that's still to start fits, and no recipe is empty from today on.
  claim if succeeds {
    all_fit(result, today.day_number()) and none_is_empty(result, today.day_number())
  }

  // No toy gains a clash, on any day from today on.
  claim every day: Day, toy: Text, pair: Pair {
    if succeeds and today.day_number() <= day < end_of_time and before.recipes.has(toy) {
      not adds_clash(before, result, day, toy, pair)
    }
  }

  // None of its substitutions starts: each position goes on holding what it did the day before.
  claim every position: Position {
    if succeeds and change.revisions.has(position.id) {
      not result.is_revised(position.id, change.starts)
        and result.line_on(position, change.starts) == before.line_on(position, change.starts - 1)
    }
  }

  // Every other substitution stays, and none is added.
  claim every position: Int, day: Day {
    if succeeds and not change.revises(position, day) {
      result.revision(position, day) == before.revision(position, day)
    }
  }

  // The days before its first stay as they were, and so do today and the past.
  claim every position: Position, day: Day {
    if succeeds and (day < change.starts or day <= today.day_number()) {
      result.line_on(position, day) == before.line_on(position, day)
    }
  }

  // A cancellation that's in time passes just if every substitution that's left fits, no recipe is
  // empty, and it's harmless.
  claim succeeds
    == (today.day_number() < change.starts
      and all_fit(before.minus(change), today.day_number())
      and none_is_empty(before.minus(change), today.day_number())
      and is_harmless(before, before.minus(change), :cancellation, today.day_number()))

  refuse_begun(change.starts, today)
  after = before.minus(change)
  refuse_misfit_or_empty(after, today.day_number())
  refuse_faults(before, after, :cancellation, today.day_number())
  after
}

spec fn keeps_order(design: Design, change: Change, to: Day) -> Bool {
  every position: Int, day: Day {
    if change.revisions.has(position) and design.is_revised(position, day) {
      (if day < change.starts { day < to }) and if day > change.starts { day > to }
    }
  }
}

// Returns the design with an approved change on another day, or fails if it may not be moved there
// today. The design with the change on neither day is never saved, so that one isn't judged.
pub fn with_move(before: Design, change: Change, to: Day, today: Date) -> Design {
  claim if succeeds {
    identical(result, Design { ..before, revisions: result.revisions })
  }

  // Every substitution that's still to start fits, and no recipe is empty from today on.
  claim if succeeds {
    all_fit(result, today.day_number()) and none_is_empty(result, today.day_number())
  }

  // No toy gains a clash, on any day from today on, and the change feeds none that it didn't.
  claim every day: Day, toy: Text, pair: Pair {
    if succeeds and today.day_number() <= day < end_of_time and before.recipes.has(toy) {
      not adds_clash(before, result, day, toy, pair)
        and if feeds_clash(change.moved_to(to), result, day, toy, pair) {
          feeds_clash(change, before, day, toy, pair)
        }
    }
  }

  // Every substitution is in force on the new day.
  claim every position: Position {
    if succeeds and change.revisions.get(position.id) is some(revision) {
      result.line_on(position, to) == revision.line
    }
  }

  // They all leave the old day for the new one, and nothing else is added.
  claim every position: Int, day: Day {
    if succeeds {
      result.revision(position, day)
        == if day == to and change.revisions.has(position) {
          change.revisions.get(position)
        } else if change.revises(position, day) {
          none
        } else {
          before.revision(position, day)
        }
    }
  }

  // No other change loses one of its substitutions on its own first day.
  claim every position: Position, day: Day {
    if succeeds and before.is_revised(position.id, day) and not change.revises(position.id, day) {
      result.line_on(position, day) == before.line_on(position, day)
    }
  }

  // Each other change to one of its positions stays on the same side of it.
  claim if succeeds { keeps_order(before, change, to) }

  // So a move undoes nothing: once both days have come, each position holds what it would have.
  claim every position: Position, day: Day {
    if succeeds and before.has(change) and day >= max(change.starts, to) {
      result.line_on(position, day) == before.line_on(position, day)
    }
  }

  // The days before the earlier of the two stay as they were, and so do today and the past.
  claim every position: Position, day: Day {
    if succeeds and (day < min(change.starts, to) or day <= today.day_number()) {
      result.line_on(position, day) == before.line_on(position, day)
    }
  }

  // A move whose positions are free on the new day passes just if neither day has begun, every
  // substitution then fits, no recipe is empty, it's harmless, and it keeps the order.
  claim if before.minus(change).plus(change.moved_to(to)) returns changed {
    succeeds
      == (today.day_number() < min(change.starts, to)
        and all_fit(changed, today.day_number())
        and none_is_empty(changed, today.day_number())
        and is_harmless(before, changed, :move(change, change.moved_to(to)), today.day_number())
        and keeps_order(before, change, to))
  }

  refuse_begun(to, today)
  refuse_begun(change.starts, today)
  (others, moved) = (before.minus(change), change.moved_to(to))
  after = others.plus(moved) catch taken { fail refusals.position_taken(others, moved, taken) }
  refuse_misfit_or_empty(after, today.day_number())
  refuse_faults(before, after, :move(change, moved), today.day_number())
  if before.first_passed(change, to) is some(passed) { fail refusals.out_of_order(before, passed) }
  after
}

// No decision alters the count of any part in any toy, on a day that has begun.
pub proof fn begun_days_keep_their_parts(
  before: Design,
  change: Change,
  to: Day,
  today: Date,
  day: Day,
  toy: Str,
  part: Str,
) {
  require day <= today.day_number()
  claim if with_change(before, change, today) returns after {
    held(after, day, toy, part, max_lines) == held(before, day, toy, part, max_lines)
  }

  claim if without_change(before, change, today) returns after {
    held(after, day, toy, part, max_lines) == held(before, day, toy, part, max_lines)
  }

  claim if with_move(before, change, to, today) returns after {
    held(after, day, toy, part, max_lines) == held(before, day, toy, part, max_lines)
  }

  if with_change(before, change, today) returns after {
    same_lines_hold_the_same(before, after, day, toy, part, max_lines)
  }

  if without_change(before, change, today) returns after {
    same_lines_hold_the_same(before, after, day, toy, part, max_lines)
  }

  if with_move(before, change, to, today) returns after {
    same_lines_hold_the_same(before, after, day, toy, part, max_lines)
  }
}

// A check only looks ahead, but what held on the earlier days still does. So no series of decisions
// leaves a misfit or an empty recipe on any day.
pub proof fn every_day_stays_sound(
  before: Design,
  change: Change,
  to: Day,
  today: Date,
  from: Day,
) {
  require all_fit(before, from) and none_is_empty(before, from)
  claim if with_change(before, change, today) returns after {
    all_fit(after, from) and none_is_empty(after, from)
  }

  claim if without_change(before, change, today) returns after {
    all_fit(after, from) and none_is_empty(after, from)
  }

  claim if with_move(before, change, to, today) returns after {
    all_fit(after, from) and none_is_empty(after, from)
  }
}

// Once a day has begun, batches may be under way from its lists.
pub fn refuse_begun(starts: Day, today: Date) {
  if starts <= today.day_number() { fail refusals.begun(starts) }
}

// Changes are approved in any order, so this looks at every substitution, and not just one
// change's.
fn refuse_misfit_or_empty(design: Design, from: Day) {
  claim succeeds == (all_fit(design, from) and none_is_empty(design, from))

  if presence.first_misfit(design, from) is some(misfit) { fail refusals.misfit(misfit) }
  if presence.first_empty(design, from) is some(empty) { fail refusals.empty_recipe(empty) }
}

// Fails if the decision would add a fault on or after the day `from`, and names the first.
fn refuse_faults(before: Design, after: Design, decision: Decision, from: Day) {
  claim succeeds == is_harmless(before, after, decision, from)

  if faults.first_added(before, after, decision, from) is some(fault) { fail refusals.fault(fault) }
}

// Nothing holds a new toy or assembly yet, so it's the only one that needs checking.
pub fn refuse_faults_of_new(design: Design, whole: Str, from: Day) {
  claim succeeds == every day: Day {
    if from <= day < end_of_time {
      is_listable(design, day, whole)
        and every pair: Pair { not has_clash(design, day, whole, pair) }
    }
  }

  if faults.first_of_new(design, whole, from) is some(fault) { fail refusals.fault(fault) }
}
