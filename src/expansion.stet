// Expands a toy or an assembly into all of its parts, for one day.
import ./design { Day, Design, Line, Position, end_of_time }

// A list with every subassembly written out in full may have this many lines. A toy has dozens.
pub const max_lines = 1_000

// The most of one part that one toy or assembly may hold.
pub const max_count = 1_000_000_000

pub type Count = Int where 0 <= it <= max_count
pub type Unlistable = contains_itself | too_large

pub data Expansion {
  counts: Map<Text, Count> = Map(),  // These include the subassemblies, and one of the whole.
  lines: Size = 0,
  until: Day = end_of_time,  // The counts are the same on each day before this one.
}

// How many of `part` there are in one `whole`, looking no more than `levels` deep.
pub spec fn held(design: Design, day: Day, whole: Str, part: Str, levels: Int) -> Int {
  decreases (max(levels, 0), 0)
  claim result >= 0

  if levels <= 0 { return 0 }
  itself = if whole == part { 1 } else { 0 }
  itself + held_in(design, day, design.recipe(whole), part, levels - 1)
}

spec fn held_in(design: Design, day: Day, positions: [Position], part: Str, levels: Int) -> Int {
  decreases (max(levels, 0), 1)
  claim result >= 0

  positions.sum(position => {
    if design.line_on(position, day) is some(line) {
      line.quantity * held(design, day, line.part, part, levels)
    } else {
      0
    }
  })
}

// How many lines `whole` has with every subassembly written out, down to `levels` deep.
spec fn lines_of(design: Design, day: Day, whole: Str, levels: Int) -> Int {
  decreases (max(levels, 0), 0)
  claim result >= 0

  if levels <= 0 { 0 } else { 1 + lines_in(design, day, design.recipe(whole), levels - 1) }
}

spec fn lines_in(design: Design, day: Day, positions: [Position], levels: Int) -> Int {
  decreases (max(levels, 0), 1)
  claim result >= 0

  positions.sum(position => {
    if design.line_on(position, day) is some(line) {
      lines_of(design, day, line.part, levels)
    } else {
      0
    }
  })
}

// Whether this is true of `whole` on that day. It looks one level further than any list may go.
pub spec fn Unlistable.applies(self, design: Design, day: Day, whole: Str) -> Bool {
  levels = max_lines + 1
  match self {
    :contains_itself => held(design, day, whole, whole, levels) > 1
    :too_large => lines_of(design, day, whole, levels) > max_lines
      or any part: Text { held(design, day, whole, part, levels) > max_count }
  }
}

pub spec fn is_listable(design: Design, day: Day, whole: Str) -> Bool {
  not Unlistable.contains_itself.applies(design, day, whole)
    and not Unlistable.too_large.applies(design, day, whole)
}

pub proof fn same_lines_hold_the_same(
  one: Design,
  other: Design,
  day: Day,
  whole: Str,
  part: Str,
  levels: Int,
) {
  require identical(one.recipes, other.recipes)
  require every position: Position { one.line_on(position, day) == other.line_on(position, day) }
  claim held(one, day, whole, part, levels) == held(other, day, whole, part, levels)
  decreases max(levels, 0)

  if levels <= 0 { return }
  prove every position in one.recipe(whole) {
    if one.line_on(position, day) is some(line) {
      held(one, day, line.part, part, levels - 1) == held(other, day, line.part, part, levels - 1)
    }
  } by {
    if one.line_on(position, day) is some(line) {
      same_lines_hold_the_same(one, other, day, line.part, part, levels - 1)
    }
  }
}

pub spec fn Expansion.count(self, part: Str) -> Int { @counts.get(part) else 0 }

pub spec fn Expansion.has_no_zeros(self) -> Bool {
  every _, count in @counts { count > 0 }
}

pub fn expand(design: Design, day: Day, whole: Str) -> Expansion {
  // No list is deeper than it's long, so looking any deeper finds nothing more.
  claim every on: Day, part: Text, levels: Int {
    if succeeds and day <= on < result.until and levels >= max_lines {
      result.count(part) == held(design, on, whole, part, levels)
    }
  }

  claim if succeeds and day < end_of_time { day < result.until <= end_of_time }
  claim if succeeds { result.has_no_zeros() }

  // It fails just when there's no list, and gives a true reason.
  claim if fails Unlistable.contains_itself {
    Unlistable.contains_itself.applies(design, day, whole)
  }

  claim if fails Unlistable.too_large and day < end_of_time {
    Unlistable.too_large.applies(design, day, whole)
  }

  claim every on: Day {
    if succeeds and day <= on < result.until { is_listable(design, on, whole) }
  }

  var expansion = Expansion {}
  expansion.add(design, day, whole, whole, 1)
  expansion
}

// Adding `count` of `item` would pass neither limit.
spec fn Expansion.has_room(
  self,
  design: Design,
  day: Day,
  item: Str,
  count: Int,
  levels: Int,
) -> Bool {
  @lines + lines_of(design, day, item, levels) <= max_lines and every part: Text {
    @count(part) + count * held(design, day, item, part, levels) <= max_count
  }
}

// Adds `count` of `item`, which is `top` or is somewhere inside it, and all that those are made of.
fn Expansion.add(edit self, design: Design, day: Day, top: Str, item: Str, count: Count) {
  proved require count > 0 and @lines <= max_lines
  claim if succeeds and (old self).has_no_zeros() { @has_no_zeros() }
  claim terminates
  decreases max(max_lines - @lines, 0)
  claim if succeeds { old @lines < @lines <= max_lines and @until <= old @until }
  claim if succeeds and day < old @until <= end_of_time { day < @until }
  claim every on: Day, part: Text, levels: Int {
    if succeeds and day <= on < @until and levels >= max_lines - old @lines {
      @count(part) == (old self).count(part) + count * held(design, on, item, part, levels)
    }
  }

  claim every on: Day, levels: Int {
    if succeeds and day <= on < @until and levels >= max_lines - old @lines {
      @lines == old @lines + lines_of(design, on, item, levels)
    }
  }

  // It fails if `top` turns up inside `item`, and otherwise only for want of room.
  claim if succeeds {
    @count(top) == (old self).count(top) + if item == top { count } else { 0 }
  }

  claim every levels: Int {
    if fails Unlistable.contains_itself and levels > max_lines - old @lines {
      held_in(design, day, design.recipe(item), top, levels - 1) > 0
    }
  }

  claim every levels: Int {
    if fails Unlistable.too_large
        and levels > max_lines - old @lines
        and day < old @until <= end_of_time {
      not (old self).has_room(design, day, item, count, levels)
    }
  }

  if @lines >= max_lines { fail Unlistable.too_large }
  @lines += 1
  total = Count.of((@counts.get(item) else 0) + count) else fail Unlistable.too_large
  @counts[item] = total

  recipe = design.recipe(item)
  for at, position in recipe {
    invariant old @lines < @lines <= max_lines and @until <= old @until
    invariant if (old self).has_no_zeros() { @has_no_zeros() }
    invariant if day < old @until <= end_of_time { day < @until }
    invariant every on: Day, part: Text, levels: Int {
      if day <= on < @until and levels >= max_lines - old @lines {
        @count(part) - (old self).count(part)
          == (if item == part { count } else { 0 })
            + count * held_in(design, on, recipe[..at], part, levels - 1)
      }
    }

    invariant every on: Day, levels: Int {
      if day <= on < @until and levels >= max_lines - old @lines {
        @lines == old @lines + 1 + lines_in(design, on, recipe[..at], levels - 1)
      }
    }

    invariant @count(top) == (old self).count(top) + if item == top { count } else { 0 }

    // A position that's absent today may be added later.
    @until = min(@until, design.next_revised(position.id, day))
    line = design.line_on(position, day) else continue
    proof recipe_has_at_least_its_start(design, day, recipe, at, line, count)
    if line.part == top { fail Unlistable.contains_itself }
    needed = Count.of(count * line.quantity) else fail Unlistable.too_large
    @add(design, day, top, line.part, needed)
  }
}

// A recipe has at least the parts and the lines of its positions up to and including `at`.
proof fn recipe_has_at_least_its_start(
  design: Design,
  day: Day,
  recipe: [Position],
  at: Int,
  line: Line,
  count: Int,
) {
  require 0 <= at < recipe.size and count > 0
  require design.line_on(recipe[at], day) == line
  claim every part: Text, levels: Int {
    count * held_in(design, day, recipe, part, levels)
      >= count * held_in(design, day, recipe[..at], part, levels)
        + count * line.quantity * held(design, day, line.part, part, levels)
  }

  claim every levels: Int {
    if levels > 0 {
      count * held_in(design, day, recipe, line.part, levels) >= count * line.quantity
    }
  }

  claim every part: Text, levels: Int {
    if levels > 0 and held_in(design, day, design.recipe(line.part), part, levels - 1) > 0 {
      held_in(design, day, recipe, part, levels) > 0
    }
  }

  claim every levels: Int {
    lines_in(design, day, recipe, levels)
      >= lines_in(design, day, recipe[..at], levels) + lines_of(design, day, line.part, levels)
  }
}
