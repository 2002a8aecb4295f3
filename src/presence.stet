// Finds a substitution that doesn't fit its position, or a recipe that has no position left.
import ./design { Day, Design, Position, Revision, end_of_time }

pub spec fn is_present(design: Design, position: Position, day: Day) -> Bool {
  design.line_on(position, day) is not none
}

// A substitution starts that day, after the day `from`. It's an `add` though its position was
// present the day before, or it's a `replace` or a `remove` though its position was absent.
pub spec fn misfits(design: Design, position: Position, from: Day, day: Day) -> Bool {
  from < day and design.revision(position.id, day) is some(revision) and match revision.action {
    :add => is_present(design, position, day - 1)
    :replace | :remove => not is_present(design, position, day - 1)
  }
}

pub spec fn all_fit(design: Design, from: Day) -> Bool {
  every assembly: Text, day: Day {
    every position in design.recipe(assembly) { not misfits(design, position, from, day) }
  }
}

pub spec fn is_empty(design: Design, assembly: Str, day: Day) -> Bool {
  design.recipes.has(assembly)
    and every position in design.recipe(assembly) { not is_present(design, position, day) }
}

pub spec fn none_is_empty(design: Design, from: Day) -> Bool {
  every assembly: Text, day: Day {
    if from <= day < end_of_time { not is_empty(design, assembly, day) }
  }
}

pub data Misfit { day: Day, assembly: Text, position: Position, revision: Revision }

// Returns one of the earliest misfits that start after the day `from`.
pub fn first_misfit(design: Design, from: Day) -> Misfit? {
  claim (result is none) == all_fit(design, from)
  claim if result is some(misfit) {
    design.recipe(misfit.assembly).has(misfit.position)
      and misfits(design, misfit.position, from, misfit.day)
      and design.revision(misfit.position.id, misfit.day) == misfit.revision
  }

  claim every assembly: Text, day: Day {
    every position in design.recipe(assembly) {
      if misfits(design, position, from, day) { result is some(misfit) and misfit.day <= day }
    }
  }

  var first: Misfit? = none
  for assembly, recipe in design.recipes {
    for position in recipe {
      for day, revision in design.revisions.get(position.id) else continue {
        if day <= from or (first is some(found) and found.day <= day) { continue }
        was_absent = design.line_on(position, day - 1) is none
        if was_absent != (revision.action is :add) {
          first = Misfit { day, assembly, position, revision }
        }
      }
    }
  }

  first
}

pub data EmptyRecipe { day: Day, assembly: Text }

// Returns one of the recipes that are empty soonest, on or after the day `from`.
pub fn first_empty(design: Design, from: Day) -> EmptyRecipe? {
  claim (result is none) == none_is_empty(design, from)
  claim if result is some(empty) {
    from <= empty.day < end_of_time and is_empty(design, empty.assembly, empty.day)
  }

  claim every assembly: Text, day: Day {
    if from <= day < end_of_time and is_empty(design, assembly, day) {
      result is some(empty) and empty.day <= day
    }
  }

  var first: EmptyRecipe? = none
  for assembly, recipe in design.recipes {
    day = first_empty_day(design, recipe, from) else continue
    if day < (first?.day else end_of_time) { first = EmptyRecipe { day, assembly } }
  }

  first
}

fn first_empty_day(design: Design, recipe: [Position], from: Day) -> Day? {
  var day = from
  while day < end_of_time {
    // One position that's present keeps the recipe from being empty until it's next revised.
    present =
      recipe.first_where(position => design.line_on(position, day) is not none) else return day
    day = design.next_revised(present.id, day)
  }

  none
}
