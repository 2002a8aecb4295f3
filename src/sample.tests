// Helpers that build small designs for tests.
import ./design { Design, Line, Position, Quantity }

// Gives `whole` a recipe. Positions are numbered from 0, across the design, as they're added.
pub fn define(edit design: Design, whole: Str, lines: [(Str, Quantity)]) {
  var positions = List<Position>()
  first_id = design.recipes.values().sum(recipe => recipe.size)
  for at, (part, quantity) in lines {
    positions.push(Position { id: first_id + at, name: "{at}", original: Line { part, quantity } })
  }

  design.recipes[whole] = positions
}

pub const motor_spring = 0
pub const motor_gear = 1
pub const duck_shell = 4

pub fn duck() -> Design {
  var design = Design {}
  define(edit design, "MOTOR", [("SPRING-1", 1), ("GEAR-1", 3), ("SCREW", 2)])
  define(edit design, "DUCK", [("MOTOR", 2), ("SHELL-1", 1), ("SCREW", 5)])
  design.toys.add("DUCK")
  design
}
