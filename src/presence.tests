import ./sample { adding, define, duck_shell, motor_gear, removing, replacing }

fn misfit_day(design: Design) -> Day? { first_misfit(design, 0)?.day }

test "an add needs its position to be absent the day before, and the others need it present" {
  (is_entered, revision) = (each(true, false), each(adding("CLIP"), replacing("CLIP"), removing))
  var duck = sample.duck()
  position = if is_entered { motor_gear } else { sample.reserve(edit duck, "MOTOR") }
  duck.revisions[position] = Map.of_pairs([(10, revision)])
  expect misfit_day(duck) == if is_entered == (revision.action is :add) { some(10) } else { none }
}

test "a position may be removed and added again on days that follow each other" {
  var duck = sample.duck()
  duck.revisions[motor_gear] =
    Map.of_pairs([(12, removing), (10, removing), (11, adding("GEAR-2"))])
  expect misfit_day(duck) is none
}

test "the earliest misfit is named, in whatever order they're found" {
  (gear, shell) = each((15, 16), (16, 15))
  var duck = sample.duck()
  duck.revisions[motor_gear] =
    Map.of_pairs([(30, adding("GEAR-2")), (gear, replacing("GEAR-2")), (10, removing)])
  duck.revisions[duck_shell] = Map.of_pairs([(shell, adding("SHELL-2"))])
  expect first_misfit(duck, 0).map(misfit => (misfit.day, misfit.position.id))
    == (15, if gear == 15 { motor_gear } else { duck_shell })
}

test "a recipe that's empty for one day is found, but one position may take over from another" {
  var design = Design {}
  define(edit design, "TOP", [("SHELL-1", 1)])
  (shell, body) = (0, sample.reserve(edit design, "TOP"))
  design.revisions[shell] = Map.of_pairs([(10, removing), (21, adding("SHELL-1"))])
  design.revisions[body] = Map.of_pairs([(10, adding("SHELL-2")), (21, removing)])
  expect first_empty(design, 0) is none

  design.revisions[body] = Map.of_pairs([(10, adding("SHELL-2")), (20, removing)])
  expect first_empty(design, 0) == EmptyRecipe { day: 20, assembly: "TOP" }
}

test "the recipe that's empty soonest is named" {
  (top, bag) = each((10, 2_000_000), (2_000_000, 10))
  var design = Design {}
  define(edit design, "TOP", [("SHELL-1", 1)])
  define(edit design, "BAG", [("SCREW", 1)])
  for position, day in [top, bag] { design.revisions[position] = Map.of_pairs([(day, removing)]) }
  expect first_empty(design, 0)
    == EmptyRecipe { day: 10, assembly: if top == 10 { "TOP" } else { "BAG" } }
}
