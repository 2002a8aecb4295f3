// Decides whether one design may replace another.
import error
import ./calendar
import ./design { Day, Design, Pair, end_of_time }
import ./faults { Fault, adds_clash }
import ./refusals

// Fails if `after` would add a fault on or after the day `from`, and names the first.
pub fn refuse_faults(before: Design, after: Design, from: Day) {
  claim every day: Day, toy: Text, pair: Pair {
    if succeeds and from <= day < end_of_time and after.recipes.has(toy) {
      not adds_clash(before, after, day, toy, pair)
    }
  }

  if faults.added(before, after, from).first() is some(fault) { fail refusal_for(fault) }
}

fn refusal_for(fault: Fault) -> error.Error {
  on = calendar.date_of(fault.day)
  match fault.flaw {
    :clash(pair) => refusals.clash(fault.whole, on, pair)
    :unlistable(why) => refusals.unlistable(fault.whole, on, why)
  }
}
