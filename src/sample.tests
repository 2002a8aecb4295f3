// Helpers that build small designs for tests.
import ./design { Design, Line, Position, Quantity, Revision }

// Gives `whole` a recipe. Positions are numbered from 0, across the design, as they're added.
pub fn define(edit design: Design, whole: Str, lines: [(Str, Quantity)]) {
  var positions = List<Position>()
  first_id = design.recipes.values().sum(recipe => recipe.size)
  for at, (part, quantity) in lines {
    positions.push(Position { id: first_id + at, name: "{at}", original: Line { part, quantity } })
  }

  design.recipes[whole] = positions
}

// Gives `whole` a position that's absent until it's added, and returns its id.
pub fn reserve(edit design: Design, whole: Str) -> Int {
  id = design.recipes.values().sum(recipe => recipe.size)
  design.recipes[whole].push(Position { id, name: "{id}", original: none })
  id
}

pub fn replacing(part: Str, quantity: Quantity = 1) -> Revision {
  Revision { change_id: 1, action: :replace, line: Line { part, quantity } }
}

pub fn adding(part: Str, quantity: Quantity = 1) -> Revision {
  Revision { change_id: 1, action: :add, line: Line { part, quantity } }
}

pub const removing = Revision { change_id: 1, action: :remove, line: none }

pub const motor_spring = 0
pub const motor_gear = 1
pub const duck_shell = 4
pub const duck_screws = 5

pub fn duck() -> Design {
  var design = Design {}
  define(edit design, "MOTOR", [("SPRING-1", 1), ("GEAR-1", 3), ("SCREW", 2)])
  define(edit design, "DUCK", [("MOTOR", 2), ("SHELL-1", 1), ("SCREW", 5)])
  design.toys.add("DUCK")
  design
}
