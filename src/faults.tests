import ./sample {
  adding, define, duck_screws, duck_shell, motor_gear, motor_spring, removing, replacing,
}

fn revised(take design: Design, position: Int, day: Day, part: Str) -> Design {
  design.revisions.get_or_insert(position, Map()).put(day, replacing(part))
  design
}

fn duck_without(first: Str, second: Str) -> Design {
  var duck = sample.duck()
  duck.forbid(Pair { first, second })
  duck
}

fn duck_clash(day: Day, first: Str, second: Str) -> Fault {
  Fault { day, whole: "DUCK", flaw: :clash(Pair { first, second }) }
}

fn all(design: Design, from: Day) -> List<Fault> {
  design.recipes.keys().flat_map(whole => {
    firsts = first_clashes(design, whole, from) else panic("it has a list")
    firsts.map((pair, day) => Fault { day, whole, flaw: :clash(pair) })
  })
}

test "a change that's fine at first is at fault from the day that it meets a later one" {
  before = revised(duck_without("SHELL-2", "SPRING-2"), duck_shell, 2_000_000, "SHELL-2")
  after = revised(before, motor_spring, 10, "SPRING-2")
  expect all(before, 0).is_empty()
  expect added(before, after, no_change, 0) == [duck_clash(2_000_000, "SHELL-2", "SPRING-2")]
}

test "a clash of one day is found, but a part may arrive on the day that the other leaves" {
  before = revised(duck_without("GEAR-1", "SPRING-2"), motor_gear, 11, "GEAR-2")
  expect added(before, revised(before, motor_spring, 10, "SPRING-2"), no_change, 0)
    == [duck_clash(10, "GEAR-1", "SPRING-2")]
  expect added(before, revised(before, motor_spring, 11, "SPRING-2"), no_change, 0).is_empty()
}

test "a clash that's there already is excused, but only for as long as it would have lasted" {
  broken = duck_without("GEAR-1", "SPRING-1")
  expect all(broken, 5) == [duck_clash(5, "GEAR-1", "SPRING-1")]
  expect added(broken, revised(broken, duck_shell, 10, "SHELL-2"), no_change, 5).is_empty()

  mended = revised(broken, motor_gear, 20, "GEAR-2")
  expect added(broken, mended, no_change, 5).is_empty() and all(mended, 20).is_empty()
  expect added(mended, broken, no_change, 5) == [duck_clash(20, "GEAR-1", "SPRING-1")]
}

test "a change answers for a clash only while its own line supplies one of the parts" {
  replaced = each(30, 31)
  var before = duck_without("GEAR-1", "SCREW")
  define(edit before, "BEAK", [("SHELL-2", 1)])
  before = revised(revised(before, 6, 30, "SCREW"), duck_shell, replaced, "SHELL-2")

  // The duck has the clash all along, and the beak only holds a screw from day 30.
  change = Change { starts: 10, revisions: Map.of_pairs([(duck_shell, replacing("BEAK"))]) }

  expected: List<Fault> = if replaced == 30 { [] } else { [duck_clash(30, "GEAR-1", "SCREW")] }
  expect added(before, before.plus(change), change, 0) == expected
}

test "an add supplies a part of a standing clash, and a remove supplies nothing" {
  var before = duck_without("GEAR-1", "SCREW")
  spare = sample.reserve(edit before, "DUCK")
  more = Change { starts: 10, revisions: Map.of_pairs([(spare, adding("SCREW"))]) }
  expect added(before, before.plus(more), more, 0) == [duck_clash(10, "GEAR-1", "SCREW")]

  // The motor's own screws keep the clash going.
  fewer = Change { starts: 10, revisions: Map.of_pairs([(duck_screws, removing)]) }
  expect added(before, before.plus(fewer), fewer, 0).is_empty()
  expect all(before.plus(fewer), 10) == [duck_clash(10, "GEAR-1", "SCREW")]
}

test "parts clash only in one toy, and a subassembly counts as a part" {
  var apart = duck_without("SHELL-2", "SPRING-1")
  define(edit apart, "TOP", [("SHELL-2", 1)])
  apart.toys.add("TOP")
  define(edit apart, "SPARES", [("SHELL-2", 1), ("SPRING-1", 1)])
  expect all(apart, 0).is_empty()
  expect all(duck_without("MOTOR", "SHELL-1"), 0) == [duck_clash(0, "MOTOR", "SHELL-1")]
}

test "an assembly that would contain itself is named before what holds it" {
  var before = sample.duck()
  define(edit before, "GEARBOX", [("GEAR-2", 1)])
  after = revised(revised(before, 6, 10, "GEARBOX"), motor_gear, 10, "GEARBOX")
  expect added(before, after, no_change, 0).first()
    == Fault { day: 10, whole: "GEARBOX", flaw: :unlistable(:contains_itself) }
}
