// Takes random steps on both the server and the plain model, and expects them to agree.
import json
import random
import server/scenarios { Reply, day, move_clock }
import ./main { with_server }
import ./model { Batch, Change, Cost, Entry, Listing, Model, Objection, Retracted }
import ./replies { differences, outcome, rows, unbuildable }
import ./studio { Studio, Substitution, march }

with studio

// Takes 150 steps, and calls `also` after each with its number. A run that never met the outcomes
// in `to_meet` would agree with the model all too easily, so it has to meet them all.
fn compare(seed: Int, mixes_actions: Bool, to_meet: [Text], also: fn(edit Run, Int)) {
  with_server(() => {
    var run = Run.new(seed, mixes_actions)
    for at in 0..150 {
      run.step()
      also(edit run, at)
    }

    run.expect_batch_lists()
    run.expect_findings()
    run.build_what_is_due()
    for wanted in to_meet { expect run.seen.has(wanted) }
  })
}

fn refused(step: Str, codes: [Str]) -> List<Text> { codes.map(code => "{step}: 409 {code}") }

test "the server agrees with a plain model" {
  set_time_limit(120s)
  to_meet = refused("approve", ["incompatible", "position_taken"])
    + refused("cancel", ["incompatible", "too_late"])
    + refused("add", ["incompatible"])
    + [
      "approve: 200", "cancel: 200", "finish: 200", "build late: 200", "price: 204", "retract: 204",
    ]
  compare(each(1, 2, 3, 4), mixes_actions: false, to_meet, (_, _) => {})
}

test "the server agrees with a plain model when changes add and remove positions" {
  set_time_limit(120s)
  seed = each(3, 5, 6)  // These meet all of the refusals below, which many seeds don't.
  codes = ["position_exists", "position_absent", "empty_recipe", "incompatible"]
  to_meet = refused("approve", codes) + refused("cancel", codes) + ["approve: 200", "cancel: 200"]
  compare(seed, mixes_actions: true, to_meet, (run, _) => run.decide_more())
}

test "the server agrees with a plain model when changes are moved" {
  set_time_limit(120s)
  codes = [
    "too_late", "position_taken", "position_exists", "position_absent", "incompatible",
    "out_of_order",
  ]
  to_meet = refused("move", codes) + ["move: 200", "move proposal: 200"]
  compare(each(1, 2, 3), mixes_actions: true, to_meet, (run, at) => {
    run.decide_more()
    run.move_some()
    if at % 10 == 0 { run.move_past_others() }
  })
}

const bought: [Str] = ["SPRING-1", "SPRING-2", "GEAR-1", "GEAR-2", "SHELL-1", "SHELL-2", "SCREW"]

type Run {
  team: Studio,
  rng: random.Rng,
  mixes_actions: Bool,
  expected: Model = Model {},
  added: List<Entry> = [],  // Every `add` that has been proposed.
  seen: Set<Text> = Set(),  // Each kind of step that was taken, with how it ended.
}

// The hen is three subassemblies deep, and holds gearboxes at two depths.
fn Run.new(seed: Int, mixes_actions: Bool) -> Run {
  var run = Run { team: studio.open(), rng: random.new(seed), mixes_actions }
  run.add("assembly", "GEARBOX", [("gear", "GEAR-2", 2), ("screws", "SCREW", 1)])
  run.add("assembly", "LEG", [("knee", "GEARBOX", 2), ("spring", "SPRING-1", 1)])
  run.add("assembly", "DRIVE", [("motor", "MOTOR", 1), ("legs", "LEG", 2)])
  run.add("toy", "HEN", [("drive", "DRIVE", 2), ("neck", "GEARBOX", 1)])
  for toy in copy run.expected.toys {
    for on in run.expected.days_ahead() { run.plan(toy, on) }
  }

  for part in bought[1..] { run.price(part, 1) }
  run.seen.clear()
  run
}

fn Run.step(edit self) {
  match @rng.below(30) {
    0..=2 => @forbid()
    3 => @retract()
    4 => @add_toy()
    5..=6 => @price(@pick(bought), @any_day())
    7..=8 => @plan(@pick(@expected.toys), @pick(@expected.days_ahead()))
    9..=11 => @finish()
    12..=13 => @pass_a_day()
    14..=15 => @expected.waiting.push(@propose())
    16..=17 => @approve_oldest()
    18..=22 => @cancel_any()
    else => @approve(@propose())
  }

  expect_outlook(@team.lead.get("/outlook"), @expected)
  @expect_some_list()
}

// Tries one more approval, and then any cancellation that the model objects to in a way that this
// run hasn't met. One that's picked at random seldom leaves a misfit or an empty recipe.
fn Run.decide_more(edit self) {
  @approve(@propose())
  for change in @expected.approved.filter(change => change.starts > @expected.today) {
    objections = @expected.without(change).objections()
    if objections.any(each => not @seen.has("cancel: 409 {each.code}")) { @cancel(change) }
  }
}

// Tries to move a proposal, any approved change, and one that's still to start.
fn Run.move_some(edit self) {
  if not @expected.waiting.is_empty() { @move_proposal(@rng.below(@expected.waiting.size)) }
  for from in [0, @expected.today] {
    changes = @expected.approved.filter(change => change.starts > from)
    if not changes.is_empty() { @move_approved(@pick(changes), @day_to_move_to()) }
  }
}

// Tries to move each approved change past the others to its positions. A move that's picked at
// random is seldom refused for that alone.
fn Run.move_past_others(edit self) {
  for change in @expected.approved.filter(change => change.starts > @expected.today) {
    for to in [@expected.today + 1, @expected.today + model.notice] {
      if not @expected.passed_by(change, to).is_empty() { @move_approved(change, to) }
    }
  }
}

fn Run.expect_batch_lists(self) {
  for id, built in @expected.finished {
    expect_listing(@team.buyer.get("/batches/{id}/list"), built)
  }

  for batch in @expected.planned { @expect_planned_list(batch) }
}

fn Run.expect_planned_list(self, batch: Batch) {
  expect_listing(
    @team.buyer.get("/batches/{batch.id}/list"),
    @expected.listing(batch.toy, @expected.day_of(batch), batch.units),
  )
}

// Builds each batch that's due or overdue from its list, and expects the record to say the same.
// This ends the run, since the model isn't told.
fn Run.build_what_is_due(edit self) {
  for batch in @expected.planned.filter(batch => batch.on <= @expected.today) {
    path = "/batches/{batch.id}/list"
    shown = @team.buyer.get(path)
    step = if batch.on == @expected.today { "build on time" } else { "build late" }
    @expect_outcome(step, @team.finish(batch.id, march(@expected.today)), "200")
    expect @team.buyer.get(path).body == shown.body
  }
}

fn Run.pick<T: Copy>(edit self, items: [T]) -> T { items[@rng.below(items.size)] }

fn Run.component(edit self) -> Str {
  if @rng.below(4) == 0 { @pick(model.assemblies) } else { @pick(bought) }
}

// This may be in the past.
fn Run.any_day(edit self) -> Int { 1 + @rng.below(@expected.today + model.notice + 1) }

fn Run.expect_outcome(edit self, step: Str, reply: Reply, wanted: Str) {
  expect outcome(reply) == wanted
  @seen.add("{step}: {wanted}")
}

fn Run.expect_one_of(edit self, step: Str, reply: Reply, objections: [Objection]) {
  named = Objection {
    code: reply.text_at("code"),
    details: json.decode<Map<Text, Text>>(reply.json_at("details")),
  }

  expect objections.has(named)
  @expect_outcome(step, reply, "409 {named.code}")
}

// Expects the reply that the model calls for, and moves the model on if that's a success.
fn Run.expect_verdict(edit self, step: Str, reply: Reply, after: Model, success: Str = "200") {
  objections = after.objections()
  if not objections.is_empty() {
    @expect_one_of(step, reply, objections)
  } else if @expected.refusal_of(after) is some((code, on)) {
    @expect_outcome(step, reply, "409 {code}")
    expect reply.text_at("details.on") == march(on)
  } else {
    @expect_outcome(step, reply, success)
    @expected = after
  }
}

fn expect_outlook(reply: Reply, expected: Model) {
  clashes = expected.clashes()
  first = clashes.first().map(clash => json.quote(march(clash.on)))
  expect reply.json_at("first_unbuildable_on") == (first else "null")

  // Each toy and pair is shown on its first bad day. A space sorts before anything in a code.
  var firsts = Map<Text, Text>()
  for clash in clashes {
    _ = firsts.get_or_insert("{clash.toy} {clash.first} {clash.second}", march(clash.on))
  }

  expect unbuildable(reply) == firsts.map((clash, on) => "{on} {clash}").sorted()
}

fn Run.expect_some_list(edit self) {
  whole = @pick(@expected.originals.map(entry => entry.assembly))
  (on, units) = (@any_day(), 1 + @rng.below(500))
  reply = @team.lead.get("/parts/{whole}/list?on={march(on)}&units={units}")
  expect_listing(reply, @expected.listing(whole, on, units))
  if @mixes_actions {
    part = @team.lead.get("/parts/{whole}?on={march(on)}")
    expect rows(part, "recipe", ["position", "part", "quantity"]) == @expected.recipe(whole, on)
  }
}

fn expect_listing(reply: Reply, expected: Listing) {
  expect reply.text_at("on") == march(expected.on)
  expect rows(reply, "parts", ["code", "count", "cost"]) == expected.parts
  expect reply.json_at("total_cost") == (expected.total.map(total => json.quote(total)) else "null")
  expect rows(reply, "clashes", ["first", "second"]).sorted() == expected.clashes
}

fn Run.pass_a_day(edit self) {
  move_clock(day)
  @expected.today += 1
}

fn Run.add(edit self, kind: Str, code: Str, recipe: [(Str, Str, Int)]) {
  var after = copy @expected
  after.originals += recipe.map(
    ((position, part, quantity)) => model.entry_of((code, position, part, quantity))
  )
  if kind == "toy" { after.toys.push(code) }
  @expect_verdict("add", @team.add(kind, code, recipe), after, "201")
}

fn Run.add_toy(edit self) {
  recipe = [("head", @component(), 1), ("tail", @pick(model.assemblies), 2)]
  @add("toy", "TOY-{@expected.toys.size}", recipe)
}

fn Run.forbid(edit self) {
  (one, other) = (@component(), @component())
  pair = [one, other].sorted()
  reply = @team.forbid(one, other)
  if one == other { return @expect_outcome("forbid", reply, "400 same_part") }
  if @expected.forbidden.values().has((pair[0], pair[1])) {
    return @expect_outcome("forbid", reply, "409 already_recorded")
  }

  @expect_outcome("forbid", reply, "201")
  @expected.forbidden[reply.int_at("id")] = (pair[0], pair[1])
}

fn Run.retract(edit self) {
  if @expected.forbidden.is_empty() { return }
  id = @pick(@expected.forbidden.keys())
  @expect_outcome("retract", @team.designer.delete("/incompatibilities/{id}"), "204")
  (first, second) = @expected.forbidden.swap_remove(id) else panic("it was picked from these")
  @expected.retracted.push(Retracted { id, first, second, on: @expected.today })
  @expect_findings()
}

// Every finding that was ever recorded is on one list or the other, in order of id.
fn Run.expect_findings(self) {
  fields = ["id", "first", "second", "retracted_on"]
  expect rows(@team.buyer.get("/incompatibilities"), "items", fields)
    == @expected.forbidden.entry_list()
      .sorted_by(entry => entry.key)
      .map(entry => "{entry.key} {entry.value.0} {entry.value.1} null")
  expect rows(@team.buyer.get("/incompatibilities?status=retracted"), "items", fields)
    == @expected.retracted
      .sorted_by(finding => finding.id)
      .map(finding => "{finding.id} {finding.first} {finding.second} {march(finding.on)}")
}

fn Run.price(edit self, part: Str, starts: Int) {
  amount = @rng.below(30_000)
  @expect_outcome("price", @team.price(part, march(starts), model.yuan(amount)), "204")
  @expected.costs.push(Cost { part, starts, amount })
}

fn Run.plan(edit self, toy: Str, on: Int) {
  units = 1 + @rng.below(500)
  reply = @team.plan(toy, units, march(on))
  if @expected.clashes_on(on).any(clash => clash.toy == toy) {
    return @expect_outcome("plan", reply, "409 incompatible")
  }

  @expect_outcome("plan", reply, "201")
  @expected.planned.push(Batch { id: reply.int_at("id"), toy, units, entered: @expected.today, on })
}

fn Run.finish(edit self) {
  batch = @pick(@expected.planned)
  @expect_planned_list(batch)
  built_on = 1 + @rng.below(@expected.today + 1)
  reply = @team.finish(batch.id, march(built_on))
  if built_on < batch.entered or built_on > @expected.today {
    return @expect_outcome("finish", reply, "409 bad_date")
  }

  @expect_outcome("finish", reply, "200")
  @expected.planned.retain(other => other.id != batch.id)
  @expected.finished[batch.id] = @expected.listing(batch.toy, built_on, batch.units)
}

fn Run.propose(edit self) -> Change {
  (starts, entries) = if @mixes_actions { @some_actions() } else { @some_replacements() }
  Change { id: @team.proposed(march(starts), entries.map(substitution_for)), starts, entries }
}

fn substitution_for(entry: Entry) -> Substitution {
  match entry.action {
    "add" => studio.adding(entry.assembly, entry.position, entry.part, entry.quantity)
    "remove" => studio.removing(entry.assembly, entry.position)
    else => studio.replacing(entry.assembly, entry.position, entry.part, entry.quantity)
  }
}

fn Run.some_entry(edit self, assembly: Str, position: Str) -> Entry {
  model.entry_of((assembly, position, @component(), 1 + @rng.below(3)))
}

// Returns a first day, and what a change would do on it.
fn Run.some_replacements(edit self) -> (Int, List<Entry>) {
  var places = copy @expected.originals
  @rng.shuffle(edit places)
  entries = places[..1 + @rng.below(3)].map(place => @some_entry(place.assembly, place.position))
  (@expected.today + 1 + @rng.below(model.notice), entries)
}

// There are few of these, so that changes often meet.
const contested: [(Str, Str)] = [
  ("TOP", "shell"),
  ("TOP", "body"),
  ("GEARBOX", "gear"),
  ("GEARBOX", "screws"),
  ("MOTOR", "gear"),
  ("MOTOR", "washer"),
  ("MOTOR", "Zip"),
  ("DUCK", "motor"),
  ("HEN", "beak"),
]

fn Run.some_actions(edit self) -> (Int, List<Entry>) {
  starts = @expected.today + 1 + @rng.below(model.notice)
  var places = copy contested, entries = List<Entry>()

  // The top has just two, so it's the likeliest to be left empty.
  if @rng.below(3) == 0 { places.retain(place => place.0 == "TOP") }
  @rng.shuffle(edit places)
  for (assembly, position) in places[..1 + @rng.below(2)] {
    var entry = @some_entry(assembly, position)
    entry.action = @some_action(entry, starts)
    if entry.action == "add" { @added.push(entry) }
    entries.push(entry)
  }

  (starts, entries)
}

// This can always be proposed, and it usually fits.
fn Run.some_action(edit self, place: Entry, starts: Int) -> Text {
  if not (@expected.originals + @added).any(known => known.shares_place(place)) { return "add" }
  if @rng.below(10) == 0 { return @pick(["add", "replace", "remove"]) }
  if @expected.is_present(place, starts - 1) {
    @pick(["replace", "remove", "remove"])
  } else {
    "add"
  }
}

fn Run.approve_oldest(edit self) {
  if not @expected.waiting.is_empty() { @approve(@expected.waiting.remove(0)) }
}

fn Run.approve(edit self, change: Change) {
  impact = @team.lead.get("/changes/{change.id}/impact")
  reply = @team.decide(change.id, "approve")
  if change.starts <= @expected.today { return @expect_outcome("approve", reply, "409 too_late") }
  if @expected.is_taken(change) {
    return @expect_outcome("approve", reply, "409 position_taken")
  }

  after = Model { ..copy @expected, approved: @expected.approved + [change] }
  if after.has_loop() or not after.objections().is_empty() {
    expect impact.body == reply.body
  } else {
    expect impact.json_at("refusal") == if reply.status() == 200 { "null" } else { reply.body }
    expect_outlook(impact, after)
    expect_touched(impact, @expected, after)
  }

  @expect_verdict("approve", reply, after)
}

fn expect_touched(impact: Reply, before: Model, after: Model) {
  shown = List.filled_by(impact.int_at("batches.size"), at => {
    (
      impact.int_at("batches.{at}.id"),
      impact.json_at("batches.{at}.overdue") == "true",
      differences(impact, at),
    )
  })

  expect shown
    == before.planned
      .sorted_by(batch => batch.on)
      .map(batch => (batch.id, batch.on < before.today, before.differences(after, batch)))
      .filter(((_, _, parts)) => not parts.is_empty())
}

fn Run.cancel_any(edit self) {
  if not @expected.approved.is_empty() { @cancel(@pick(@expected.approved)) }
}

fn Run.cancel(edit self, change: Change) {
  after = @expected.without(change)
  if not after.has_loop() {
    expect_touched(@team.lead.get("/changes/{change.id}/impact"), after, @expected)
  }

  reply = @team.decide(change.id, "cancel")
  if change.starts <= @expected.today { return @expect_outcome("cancel", reply, "409 too_late") }
  @expect_verdict("cancel", reply, after)
}

// This may be today, which is too late.
fn Run.day_to_move_to(edit self) -> Int { @expected.today + @rng.below(model.notice + 1) }

fn Run.move_proposal(edit self, at: Int) {
  to = @day_to_move_to()
  reply = @team.move(@expected.waiting[at].id, march(to))
  if to <= @expected.today {
    return @expect_outcome("move proposal", reply, "409 too_late")
  }

  @expect_outcome("move proposal", reply, "200")
  @expected.waiting[at].starts = to
}

fn Run.move_approved(edit self, change: Change, to: Int) {
  moved = Change { ..copy change, starts: to }
  reply = @team.move(change.id, march(moved.starts))
  if change.starts <= @expected.today or moved.starts <= @expected.today {
    return @expect_outcome("move", reply, "409 too_late")
  }

  var after = @expected.without(change)
  if after.is_taken(moved) { return @expect_outcome("move", reply, "409 position_taken") }
  after.approved.push(moved)

  // Every other refusal comes first.
  passed = @expected.passed_by(change, moved.starts)
  if not passed.is_empty()
      and after.objections().is_empty()
      and @expected.refusal_of(after) is none {
    return @expect_one_of("move", reply, passed)
  }

  @expect_verdict("move", reply, after)
}
