// Shows what a change does: which planned batches it touches, and when toys become unbuildable.
import error
import format
import json { Json }
import time { Date }
import server/db { Tx }
import server/http { SignedIn }
import server/verbs { Verbs }
import ./batches { Batch, BatchView }
import ./catalog
import ./changes
import ./checks
import ./design { Change, Day, Design, Quantity, end_of_time }
import ./expansion { held, is_listable, max_lines }
import ./lists
import ./locks
import ./outlook { Outlook, outlook_of }
import ./presence
import ./query
import ./refusals { Refusal }

pub fn add_routes(edit router: http.Router<Text>) { router.read("GET /changes/:id/impact", show) }

// How many of a part a batch needs without the change, and with it.
data Difference { part: Text, before: Int, after: Int }

fn differences(
  before: Design,
  after: Design,
  day: Day,
  toy: Str,
  units: Quantity,
) -> List<Difference> {
  proved require day < end_of_time
  claim every part: Text {
    if succeeds and part != toy {
      result.any(each => each.part == part)
        == (held(before, day, toy, part, max_lines) != held(after, day, toy, part, max_lines))
    }
  }

  claim if succeeds {
    every each in result {
      each.part != toy
        and each.before == units * held(before, day, toy, each.part, max_lines)
        and each.after == units * held(after, day, toy, each.part, max_lines)
    }
  }

  claim succeeds == (is_listable(before, day, toy) and is_listable(after, day, toy))

  compare(lists.needs(before, day, toy, units), lists.needs(after, day, toy, units))
}

fn compare(before: Map<Text, Int>, after: Map<Text, Int>) -> List<Difference> {
  claim every part: Text {
    result.any(each => each.part == part) == ((before.get(part) else 0) != (after.get(part) else 0))
  }

  claim every each in result {
    each.before == (before.get(each.part) else 0)
      and each.after == (after.get(each.part) else 0)
      and each.before != each.after
  }

  parts = Set.of(before.keys()).union(Set.of(after.keys())).keys().sorted()
  prove every part: Text { parts.has(part) == (before.has(part) or after.has(part)) }
  parts
    .filter(part => (before.get(part) else 0) != (after.get(part) else 0))
    .map(part => Difference {
      part,
      before: before.get(part) else 0,
      after: after.get(part) else 0,
    })
}

// There are no differences to show if the toy would have no list at all without the change.
data Touched { batch: format.Flat<BatchView>, differences: List<Difference>? }
Touched is Json { writes_null = true }

// Returns none if the change leaves the batch's parts as they were.
fn effect_on(batch: Batch, today: Date, before: Design, after: Design) -> Touched? {
  spec on = max(batch.planned_for.day_number(), today.day_number())
  spec has_lists = is_listable(before, on, batch.toy) and is_listable(after, on, batch.toy)
  claim (result is none)
    == (has_lists and every part: Text {
      part == batch.toy
        or held(before, on, batch.toy, part, max_lines)
          == held(after, on, batch.toy, part, max_lines)
    })

  claim if result is some(touched) { identical(touched.batch.value, batch.view(today)) }
  claim if result is some(touched) {
    if has_lists {
      touched.differences == differences(before, after, on, batch.toy, batch.units)
    } else {
      touched.differences is none
    }
  }

  day = batch.build_day(today).day_number()
  found = differences(before, after, day, batch.toy, batch.units) catch _ {
    return Touched { batch: format.Flat(batch.view(today)), differences: none }
  }

  if found.is_empty() { return none }
  Touched { batch: format.Flat(batch.view(today)), differences: found }
}

data Impact {
  refusal: Refusal?,  // This is what approving the change would be refused with now.
  outlook: format.Flat<Outlook>,
  batches: List<Touched>,
}

Impact is Json { writes_null = true }

// A change, the design without it, and the batches that it could touch.
data Subject { change: Change, is_proposed: Bool, before: Design, planned: List<Batch> }

fn load(edit tx: Tx, id: Int, today: Date) -> Subject {
  summary = changes.find(edit tx, id)
  summary.check_open()
  Subject {
    change: summary.load(edit tx),
    is_proposed: summary.status is :proposed,
    before: catalog.load(edit tx, ready_for: id).design,
    planned: batches.planned_from(edit tx, summary.starts_on, today),
  }
}

// In a large studio this takes seconds, so it's computed beside the other requests.
fn show(_: SignedIn<Text>, request: http.Request, id: Int) -> Impact {
  query.allow_only(request, [])
  today = locks.settled_today()
  subject = db.snapshot(tx => load(edit tx, id, today))
  request.compute(() => impact_of(subject, today))
}

fn impact_of(subject: Subject, today: Date) -> Impact {
  Subject { change, is_proposed, before, planned } = subject
  refusal = if is_proposed { refusal_of(before, change, today) } else { none }

  // If the change leaves no design to show, the impact is refused as its approval would be.
  (after, outlook) = design_to_show(before, change, is_refused: refusal is not none, today) else {
    fail refusal else panic("a change that passes its check leaves a design to show")
  }

  Impact {
    refusal: refusal.map(
      failure => Refusal.of(failure) else panic("a check's failure has details")
    ),
    outlook: format.Flat(outlook),
    batches: planned.filter_map(batch => effect_on(batch, today, before, after)),
  }
}

// Returns the design with the change in it, and its outlook. Returns none if one of the change's
// positions is taken, a substitution wouldn't fit, or an assembly would be empty or have no list.
fn design_to_show(
  before: Design,
  change: Change,
  is_refused: Bool,
  today: Date,
) -> (Design, Outlook)? {
  after = before.plus(change) catch _ { return none }

  // A proposal may be too late, so this goes by its own first day and not by today.
  if is_refused and has_misfit_or_empty(after, change.starts - 1) { return none }
  outlook = try outlook_of(after, today)
  (after, outlook)
}

fn has_misfit_or_empty(design: Design, from: Day) -> Bool {
  presence.first_misfit(design, from) is not none or presence.first_empty(design, from) is not none
}

fn refusal_of(design: Design, change: Change, today: Date) -> error.Error? {
  _ = checks.with_change(design, change, today) catch failure { return failure }
  none
}
