import ./sample { adding, define, motor_gear, removing, replacing }

test "counts multiply through subassemblies, and add up across them" {
  counts = expand(sample.duck(), 0, "DUCK").counts
  expect counts == Map<Text, Count>.of_pairs([
    ("DUCK", 1),
    ("MOTOR", 2),
    ("SPRING-1", 2),
    ("GEAR-1", 6),
    ("SHELL-1", 1),
    ("SCREW", 9),
  ])
}

test "a day has the latest revision that has started, in whatever order they were added" {
  var duck = sample.duck()
  duck.revisions[motor_gear] =
    Map.of_pairs([(20, replacing("GEAR-3", 5)), (10, replacing("GEAR-2", 4))])

  for (day, gear, count, until) in [
    (9, "GEAR-1", 6, 10),
    (10, "GEAR-2", 8, 20),
    (19, "GEAR-2", 8, 20),
    (20, "GEAR-3", 10, end_of_time),
  ] {
    expansion = expand(duck, day, "DUCK")
    expect expansion.counts.filter((part, _) => part.starts_with("GEAR")).size == 1
    expect expansion.counts.get(gear) == count and expansion.until == until
  }
}

test "a position counts just while it's present, and an absent one still ends the day's counts" {
  var duck = sample.duck()
  washer = sample.reserve(edit duck, "MOTOR")
  duck.revisions[washer] = Map.of_pairs([(10, adding("WASHER", 2)), (20, removing)])
  for (day, count, until) in [(9, 0, 10), (10, 4, 20), (19, 4, 20), (20, 0, end_of_time)] {
    expansion = expand(duck, day, "DUCK")
    expect (expansion.counts.get("WASHER") else 0) == count and expansion.until == until
    expect expansion.lines == if count == 0 { 7 } else { 8 }
  }
}

test "an assembly that contains itself has no list, and nor has a toy that holds it" {
  var duck = sample.duck()
  define(edit duck, "GEARBOX", [("MOTOR", 1)])
  duck.revisions[motor_gear] = Map.of_pairs([(10, replacing("GEARBOX"))])
  expect expand(duck, 9, "GEARBOX").counts.get("GEAR-1") == 3
  expect expand(duck, 10, "MOTOR") fails Unlistable.contains_itself
  expect expand(duck, 10, "DUCK") fails Unlistable.too_large
}

test "a count may reach its limit, but not pass it by multiplying or by adding" {
  var design = Design {}
  define(edit design, "BAG", [("BEAD", 1_000_000)])
  define(edit design, "FULL", [("BAG", 1_000)])
  define(edit design, "MULTIPLIED", [("BAG", 1_001)])
  define(edit design, "ADDED", [("FULL", 1), ("BEAD", 1)])
  expect expand(design, 0, "FULL").counts.get("BEAD") == 1_000_000_000
  expect expand(design, 0, each("MULTIPLIED", "ADDED")) fails Unlistable.too_large
}

test "a list may be as deep as its limit on lines" {
  var design = Design {}
  for level in 1..=1_000 { define(edit design, "L{level}", [("L{level - 1}", 1)]) }
  expect expand(design, 0, "L999").counts.size == 1_000
  expect expand(design, 0, "L1000") fails Unlistable.too_large
}
