import ./sample {
  adding, define, duck_screws, duck_shell, motor_gear, motor_spring, removing, replacing,
}

fn replacement(position: Int, starts: Day, part: Str) -> Change {
  Change { starts, revisions: Map.of_pairs([(position, replacing(part))]) }
}

fn duck_without(first: Str, second: Str) -> Design {
  var duck = sample.duck()
  duck.forbid(Pair { first, second })
  duck
}

fn duck_clash(day: Day, first: Str, second: Str) -> Fault {
  Fault { day, whole: "DUCK", flaw: :clash(Pair { first, second }) }
}

fn only_clash(day: Day, first: Str, second: Str) -> Map<Pair, Day> {
  Map.of_pairs([(Pair { first, second }, day)])
}

fn has_no_clash(design: Design, from: Day) -> Bool {
  design.recipes.keys().all(whole => first_clashes(design, whole, from)?.size == 0)
}

fn fault_of_approving(before: Design, change: Change, from: Day = 0) -> Fault? {
  first_added(before, before.plus(change), :approval(change), from)
}

fn fault_of_canceling(before: Design, change: Change, from: Day = 0) -> Fault? {
  first_added(before, before.minus(change), :cancellation, from)
}

test "a change that's fine at first is at fault from the day that it meets a later one" {
  before = duck_without("SHELL-2", "SPRING-2").plus(replacement(duck_shell, 2_000_000, "SHELL-2"))
  expect has_no_clash(before, 0)
  expect fault_of_approving(before, replacement(motor_spring, 10, "SPRING-2"))
    == duck_clash(2_000_000, "SHELL-2", "SPRING-2")
}

test "a clash of one day is found, but a part may arrive on the day that the other leaves" {
  before = duck_without("GEAR-1", "SPRING-2").plus(replacement(motor_gear, 11, "GEAR-2"))
  expect fault_of_approving(before, replacement(motor_spring, 10, "SPRING-2"))
    == duck_clash(10, "GEAR-1", "SPRING-2")
  expect fault_of_approving(before, replacement(motor_spring, 11, "SPRING-2")) is none
}

test "a clash that's there already is excused, but only for as long as it would have lasted" {
  broken = duck_without("GEAR-1", "SPRING-1")
  expect first_clashes(broken, "DUCK", 5) == only_clash(5, "GEAR-1", "SPRING-1")
  expect fault_of_approving(broken, replacement(duck_shell, 10, "SHELL-2"), from: 5) is none

  repair = replacement(motor_gear, 20, "GEAR-2")
  mended = broken.plus(repair)
  expect fault_of_approving(broken, repair, from: 5) is none and has_no_clash(mended, 20)
  expect fault_of_canceling(mended, repair, from: 5) == duck_clash(20, "GEAR-1", "SPRING-1")
}

test "a change answers for a clash only while its own line supplies one of the parts" {
  replaced = each(30, 31)
  var duck = duck_without("GEAR-1", "SCREW")
  define(edit duck, "BEAK", [("SHELL-2", 1)])
  before = duck.plus(replacement(6, 30, "SCREW")).plus(replacement(duck_shell, replaced, "SHELL-2"))

  // The duck has the clash all along, and the beak only holds a screw from day 30.
  expected: Fault? = if replaced == 30 { none } else { duck_clash(30, "GEAR-1", "SCREW") }
  expect fault_of_approving(before, replacement(duck_shell, 10, "BEAK")) == expected
}

test "an add supplies a part of a standing clash, and a remove supplies nothing" {
  var before = duck_without("GEAR-1", "SCREW")
  spare = sample.reserve(edit before, "DUCK")
  more = Change { starts: 10, revisions: Map.of_pairs([(spare, adding("SCREW"))]) }
  expect fault_of_approving(before, more) == duck_clash(10, "GEAR-1", "SCREW")

  // The motor's own screws keep the clash going.
  fewer = Change { starts: 10, revisions: Map.of_pairs([(duck_screws, removing)]) }
  expect fault_of_approving(before, fewer) is none
  expect first_clashes(before.plus(fewer), "DUCK", 10) == only_clash(10, "GEAR-1", "SCREW")
}

test "parts clash only in one toy, and a subassembly counts as a part" {
  var apart = duck_without("SHELL-2", "SPRING-1")
  define(edit apart, "TOP", [("SHELL-2", 1)])
  apart.toys.add("TOP")
  define(edit apart, "SPARES", [("SHELL-2", 1), ("SPRING-1", 1)])
  expect has_no_clash(apart, 0)
  expect first_clashes(duck_without("MOTOR", "SHELL-1"), "DUCK", 0)
    == only_clash(0, "MOTOR", "SHELL-1")
}

test "an assembly that holds both of a pair has no fault of its own" {
  (before, change) = (duck_without("GEAR-1", "SPRING-2"), replacement(motor_spring, 10, "SPRING-2"))
  after = before.plus(change)
  expect first_added_to(before, after, :approval(change), "MOTOR", 0) is none
  expect first_clashes(after, "MOTOR", 0)?.size == 0 and first_of_new(after, "MOTOR", 0) is none
  expect first_of_new(after, "DUCK", 0) == duck_clash(10, "GEAR-1", "SPRING-2")
}

test "an assembly that would contain itself is named before what holds it" {
  var before = sample.duck()
  define(edit before, "GEARBOX", [("GEAR-2", 1)])
  gearboxes = Map.of_pairs([(6, replacing("GEARBOX")), (motor_gear, replacing("GEARBOX"))])
  expect fault_of_approving(before, Change { starts: 10, revisions: gearboxes })
    == Fault { day: 10, whole: "GEARBOX", flaw: :unlistable(:contains_itself) }
}
