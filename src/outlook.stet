// Shows which toys can't be built, and from when.
import json { Json }
import time { Date }
import server/db
import server/http { SignedIn }
import server/verbs { Verbs }
import ./calendar
import ./catalog
import ./design { Day, Design, Pair, end_of_time }
import ./expansion { is_listable }
import ./faults { has_clash }
import ./query

pub fn add_routes(edit router: http.Router<Text>) { router.read("GET /outlook", show) }

// A pair of parts that clash in a toy, and the first day on which they do.
pub data Unbuildable { toy: Text, on: Date, first: Text, second: Text }
pub data Outlook { first_unbuildable_on: Date?, unbuildable: List<Unbuildable> }
pub Outlook is Json { writes_null = true }

spec fn Unbuildable.pair(self) -> Pair { Pair { first: @first, second: @second } }

spec fn times_shown(entries: [Unbuildable], toy: Str, pair: Pair) -> Int {
  entries.count(shown => shown.toy == toy and shown.pair() == pair)
}

// Returns none if something in the design has no parts list, which a saved design always has.
pub fn outlook_of(design: Design, today: Date) -> Outlook? {
  claim if result is none {
    any day: Day, whole: Text {
      today.day_number() <= day < end_of_time
        and design.recipes.has(whole)
        and not is_listable(design, day, whole)
    }
  }

  // Each toy that's shown holds that pair on that date.
  claim if result is some(outlook) {
    every shown in outlook.unbuildable {
      today.day_number() <= shown.on.day_number()
        and has_clash(design, shown.on.day_number(), shown.toy, shown.pair())
    }
  }

  // The first date is one of those.
  claim if result is some(outlook) and outlook.first_unbuildable_on is some(first) {
    any shown in outlook.unbuildable { shown.on == first }
  }

  // No clash comes before the first date, and each toy and pair is shown by its earliest day.
  claim every day: Day, toy: Text, pair: Pair {
    if result is some(outlook)
        and today.day_number() <= day < end_of_time
        and design.recipes.has(toy)
        and has_clash(design, day, toy, pair) {
      outlook.first_unbuildable_on is some(first)
        and first.day_number() <= day
        and any shown in outlook.unbuildable {
          shown.toy == toy and shown.pair() == pair and shown.on.day_number() <= day
        }
    }
  }

  // None is shown twice.
  claim every toy: Text, pair: Pair {
    if result is some(outlook) { times_shown(outlook.unbuildable, toy, pair) <= 1 }
  }

  from = today.day_number()
  var unbuildable = List<Unbuildable>()
  for whole, _ in design.recipes {
    invariant every day: Day, toy: Text, pair: Pair {
      if from <= day < end_of_time
          and design.recipes.has(toy)
          and not _rest.has(toy)
          and has_clash(design, day, toy, pair) {
        any shown in unbuildable {
          shown.toy == toy and shown.pair() == pair and shown.on.day_number() <= day
        }
      }
    }

    invariant every toy: Text, pair: Pair {
      times_shown(unbuildable, toy, pair) <= if _rest.has(toy) { 0 } else { 1 }
    }

    unbuildable.append(entries_for(whole, try faults.first_clashes(design, whole, from)))
  }

  unbuildable.sort_by(
    shown => (shown.on.day_number(), shown.toy[..], shown.first[..], shown.second[..])
  )
  Outlook { first_unbuildable_on: unbuildable.first()?.on, unbuildable }
}

fn entries_for(toy: Str, firsts: Map<Pair, Day>) -> List<Unbuildable> {
  claim every shown in result {
    shown.toy == toy and firsts.get(shown.pair()) == shown.on.day_number()
  }

  claim every other: Text, pair: Pair {
    times_shown(result, other, pair) == if other == toy and firsts.has(pair) { 1 } else { 0 }
  }

  var entries = List<Unbuildable>()
  for pair, day in firsts {
    invariant every other: Text, done: Pair {
      times_shown(entries, other, done)
        == if other == toy and firsts.has(done) and not _rest.has(done) { 1 } else { 0 }
    }

    on = calendar.date_of(day)
    entries.push(Unbuildable { toy, on, first: pair.first, second: pair.second })
  }

  entries
}

// In a large studio this takes seconds, so it's computed beside the other requests.
fn show(_: SignedIn<Text>, request: http.Request) -> Outlook {
  query.allow_only(request, [])
  (design, today) = db.snapshot(tx => (catalog.load(edit tx).design, calendar.today(edit tx)))
  request.compute(() => outlook_of(design, today)) else panic("a saved design can always be listed")
}
