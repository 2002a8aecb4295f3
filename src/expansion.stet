// Expands a toy or an assembly into all of its parts, for one day.
import ./design { Day, Design, Position, end_of_time }

// A list with every subassembly written out in full may have this many lines. A toy has dozens.
pub const max_lines = 1_000

// The most of one part that one toy or assembly may hold.
pub const max_count = 1_000_000_000

pub type Count = Int where 0 <= it <= max_count
pub type Unlistable = contains_itself | too_large

pub data Expansion {
  counts: Map<Text, Count> = Map(),  // These include the subassemblies, and one of the whole.
  lines: Size = 0,
  until: Day = end_of_time,  // The counts are the same on each day before this one.
}

// How many of `part` there are in one `whole`, looking no more than `levels` deep.
pub spec fn held(design: Design, day: Day, whole: Str, part: Str, levels: Int) -> Int {
  decreases (max(levels, 0), 0)

  if levels <= 0 { return 0 }
  itself = if whole == part { 1 } else { 0 }
  itself + held_in(design, day, design.recipe(whole), part, levels - 1)
}

spec fn held_in(design: Design, day: Day, positions: [Position], part: Str, levels: Int) -> Int {
  decreases (max(levels, 0), 1)

  positions.sum(position => {
    line = design.line_on(position, day)
    line.quantity * held(design, day, line.part, part, levels)
  })
}

pub proof fn same_lines_hold_the_same(
  one: Design,
  other: Design,
  day: Day,
  whole: Str,
  part: Str,
  levels: Int,
) {
  require identical(one.recipes, other.recipes)
  require every position: Position { one.line_on(position, day) == other.line_on(position, day) }
  claim held(one, day, whole, part, levels) == held(other, day, whole, part, levels)
  decreases max(levels, 0)

  if levels <= 0 { return }
  prove every position in one.recipe(whole) {
    held(one, day, one.line_on(position, day).part, part, levels - 1)
      == held(other, day, one.line_on(position, day).part, part, levels - 1)
  } by {
    same_lines_hold_the_same(one, other, day, one.line_on(position, day).part, part, levels - 1)
  }
}

pub spec fn Expansion.count(self, part: Str) -> Int { @counts.get(part) else 0 }

pub spec fn Expansion.has_no_zeros(self) -> Bool {
  every _, count in @counts { count > 0 }
}

pub fn expand(design: Design, day: Day, whole: Str) -> Expansion {
  // No list is deeper than it's long, so looking any deeper finds nothing more.
  claim every on: Day, part: Text, levels: Int {
    if succeeds and day <= on < result.until and levels >= max_lines {
      result.count(part) == held(design, on, whole, part, levels)
    }
  }

  claim if succeeds and day < end_of_time { day < result.until <= end_of_time }
  claim if succeeds { result.has_no_zeros() }

  var expansion = Expansion {}
  expansion.add(design, day, whole, whole, 1)
  expansion
}

// Adds `count` of `item`, which is `top` or is somewhere inside it, and all that those are made of.
fn Expansion.add(edit self, design: Design, day: Day, top: Str, item: Str, count: Count) {
  proved require count > 0
  claim if succeeds and (old self).has_no_zeros() { @has_no_zeros() }
  claim terminates
  decreases max(max_lines - @lines, 0)
  claim if succeeds { old @lines < @lines <= max_lines and @until <= old @until }
  claim if succeeds and day < old @until <= end_of_time { day < @until }
  claim every on: Day, part: Text, levels: Int {
    if succeeds and day <= on < @until and levels >= max_lines - old @lines {
      @count(part) == (old self).count(part) + count * held(design, on, item, part, levels)
    }
  }

  if @lines >= max_lines { fail Unlistable.too_large }
  @lines += 1
  total = Count.of((@counts.get(item) else 0) + count) else fail Unlistable.too_large
  @counts[item] = total

  recipe = design.recipe(item)
  for at, position in recipe {
    invariant old @lines < @lines <= max_lines and @until <= old @until
    invariant if (old self).has_no_zeros() { @has_no_zeros() }
    invariant if day < old @until <= end_of_time { day < @until }
    invariant every on: Day, part: Text, levels: Int {
      if day <= on < @until and levels >= max_lines - old @lines {
        @count(part) - (old self).count(part)
          == (if item == part { count } else { 0 })
            + count * held_in(design, on, recipe[..at], part, levels - 1)
      }
    }

    line = design.line_on(position, day)
    if line.part == top { fail Unlistable.contains_itself }
    needed = Count.of(count * line.quantity) else fail Unlistable.too_large
    @until = min(@until, design.next_revised(position.id, day))
    @add(design, day, top, line.part, needed)
  }
}
