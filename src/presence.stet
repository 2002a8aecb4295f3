// Finds a substitution that doesn't fit its position, or a recipe that has no position left.
import ./design { Day, Design, Position, Revision, end_of_time }

pub spec fn is_present(design: Design, position: Position, day: Day) -> Bool {
  design.line_on(position, day) is not none
}

// A substitution starts that day, after the day `from`. It's an `add` though its position was
// present the day before, or it's a `replace` or a `remove` though its position was absent.
pub spec fn misfits(design: Design, position: Position, from: Day, day: Day) -> Bool {
  from < day and design.revision(position.id, day) is some(revision) and match revision.action {
    :add => is_present(design, position, day - 1)
    :replace | :remove => not is_present(design, position, day - 1)
  }
}

pub spec fn all_fit(design: Design, from: Day) -> Bool {
  every assembly: Text, day: Day {
    every position in design.recipe(assembly) { not misfits(design, position, from, day) }
  }
}

spec fn are_absent(design: Design, positions: [Position], day: Day) -> Bool {
  every position in positions { not is_present(design, position, day) }
}

pub spec fn is_empty(design: Design, assembly: Str, day: Day) -> Bool {
  design.recipes.has(assembly) and are_absent(design, design.recipe(assembly), day)
}

pub spec fn none_is_empty(design: Design, from: Day) -> Bool {
  every assembly: Text, day: Day {
    if from <= day < end_of_time { not is_empty(design, assembly, day) }
  }
}

// Where all fit, a part that was taken out never comes back unasked, and an `add` never pushes out
// a part that's there.
pub proof fn only_an_add_brings_a_position(
  design: Design,
  assembly: Text,
  position: Position,
  from: Day,
  day: Day,
) {
  require all_fit(design, from) and from < day and design.recipe(assembly).has(position)
  claim (is_present(design, position, day) and not is_present(design, position, day - 1))
    == (design.revision(position.id, day) is some(revision) and revision.action is :add)
}

pub data Misfit { day: Day, assembly: Text, position: Position, revision: Revision }

// Returns one of the earliest misfits that start after the day `from`.
pub fn first_misfit(design: Design, from: Day) -> Misfit? {
  claim (result is none) == all_fit(design, from)
  claim if result is some(misfit) {
    design.recipe(misfit.assembly).has(misfit.position)
      and misfits(design, misfit.position, from, misfit.day)
      and design.revision(misfit.position.id, misfit.day) == misfit.revision
  }

  claim every assembly: Text, day: Day {
    every position in design.recipe(assembly) {
      if misfits(design, position, from, day) { result is some(misfit) and misfit.day <= day }
    }
  }

  var first: Misfit? = none
  for assembly, recipe in design.recipes {
    misfit = first_misfit_in(design, assembly, recipe, from) else continue
    if first is some(found) and found.day <= misfit.day { continue }
    first = misfit
  }

  first
}

fn first_misfit_in(design: Design, assembly: Str, recipe: [Position], from: Day) -> Misfit? {
  claim if result is some(misfit) {
    misfit.assembly == assembly
      and recipe.has(misfit.position)
      and misfits(design, misfit.position, from, misfit.day)
      and design.revision(misfit.position.id, misfit.day) == misfit.revision
  }

  claim every day: Day {
    every position in recipe {
      if misfits(design, position, from, day) { result is some(misfit) and misfit.day <= day }
    }
  }

  recipe
    .filter_map(position => {
      day = try first_misfit_day(design, position, from)
      Misfit { day, assembly, position, revision: design.revisions[position.id][day] }
    })
    .min_by(misfit => misfit.day)
}

fn first_misfit_day(design: Design, position: Position, from: Day) -> Day? {
  claim if result is some(first) { misfits(design, position, from, first) }
  claim every day: Day {
    if misfits(design, position, from, day) { result is some(first) and first <= day }
  }

  var first: Day? = none
  revisions = try design.revisions.get(position.id)
  for day, revision in revisions {
    invariant every done: Day {
      if not _rest.has(done) and misfits(design, position, from, done) {
        first is some(found) and found <= done
      }
    }

    if day <= from or day > (first else day) { continue }
    was_absent = design.line_on(position, day - 1) is none
    if was_absent != (revision.action is :add) { first = day }
  }

  first
}

pub data EmptyRecipe { day: Day, assembly: Text }

// Returns one of the recipes that are empty soonest, on or after the day `from`.
pub fn first_empty(design: Design, from: Day) -> EmptyRecipe? {
  claim (result is none) == none_is_empty(design, from)
  claim if result is some(empty) {
    from <= empty.day < end_of_time and is_empty(design, empty.assembly, empty.day)
  }

  claim every assembly: Text, day: Day {
    if from <= day < end_of_time and is_empty(design, assembly, day) {
      result is some(empty) and empty.day <= day
    }
  }

  var first: EmptyRecipe? = none
  for assembly, recipe in design.recipes {
    day = first_empty_day(design, recipe, from) else continue
    if day < (first?.day else end_of_time) { first = EmptyRecipe { day, assembly } }
  }

  first
}

fn first_empty_day(design: Design, recipe: [Position], from: Day) -> Day? {
  claim if result is some(first) {
    from <= first < end_of_time and are_absent(design, recipe, first)
  }

  claim every on: Day {
    if from <= on < end_of_time and are_absent(design, recipe, on) {
      result is some(first) and first <= on
    }
  }

  var day = from
  while day < end_of_time {
    // One position that's present keeps the recipe from being empty until it's next revised.
    present =
      recipe.first_where(position => design.line_on(position, day) is not none) else return day
    day = design.next_revised(present.id, day)
  }

  none
}
