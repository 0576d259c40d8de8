// An author's list of the levels that a machine can show, which may be in any order and have
// repeats.
import ./color { Color }
import ./fixed { Fraction, one }
import ./number_lists

// The midpoint of two levels is a multiple of a half, so the nearest level is the same throughout
// each half of a unit. Half n runs from n / 2 to (n + 1) / 2.
const half_count = 2 * 255

// A list of levels, with the nearest one for each half. If it's empty, every value is a level, and
// there's no table.
pub type Levels { pub readonly listed: List<u8>, nearest: List<u8> }
  claim @nearest.size == if @listed.is_empty() { 0 } else { half_count }
  claim every half, level in @nearest { is_nearest_to(half, level, @listed) }

pub fn Levels.new(listed: [u8]) -> Levels {
  claim result.listed == listed

  if listed.is_empty() { return Levels { listed, nearest: [] } }

  distinct = number_lists.once_each(listed.map(Int), 256)
  Levels { listed, nearest: List.filled_by(half_count, half => nearest_to(half, distinct)) }
}

fn nearest_to(half: Int, levels: [Int]) -> u8 {
  proved require 0 <= half < half_count
  proved require levels.size > 0 and every level in levels { 0 <= level <= 255 }
  claim levels.has(Int(result))
  claim every level in levels {
    gap(4 * result, 2 * half + 1) <= gap(4 * level, 2 * half + 1)
  }

  var nearest = levels[0]
  for level in levels {
    if quarters_from(half, level) < quarters_from(half, nearest) { nearest = level }
  }

  u8(nearest)
}

// How far a level is from the middle of a half, in quarters of a unit.
fn quarters_from(half: Int, level: Int) -> Int {
  proved require 0 <= half < half_count and 0 <= level <= 255

  (4 * level - (2 * half + 1)).abs()
}

// Whether a level is the one that's nearest to the middle of a half.
spec fn is_nearest_to(half: Int, level: u8, levels: [u8]) -> Bool {
  levels.has(level)
    and every other in levels { gap(4 * level, 2 * half + 1) <= gap(4 * other, 2 * half + 1) }
}

// Sets these entries to their colors a fraction of the way from the start to the target, for a
// single fade or a cue. It's inline for the sake of shows that have a cue for each entry.
pub inline fn Levels.set_colors(
  self,
  edit palette: [Color],
  start: [Color],
  target: [Color],
  entries: [Int],
  fraction: Fraction,
) {
  proved require palette.size == start.size == target.size
  proved require every entry in entries { 0 <= entry < palette.size }
  claim every at, before in old palette {
    palette[at] == if entries.has(at) { @color_at(start[at], target[at], fraction) } else { before }
  }

  claim Levels.color_at.calls.size == entries.size

  for entry in entries {
    palette[entry] = @color_at(start[entry], target[entry], fraction)
  }
}

// Returns a fading entry's color. At 0 and at `one`, that's its start and its target, even if those
// aren't levels. It's inline so that a fade with no levels loses no speed.
pub inline fn Levels.color_at(self, start: Color, target: Color, fraction: Fraction) -> Color {
  claim is_rounded(result, start, target, fraction, @listed)

  if fraction == 0 or fraction == one or @nearest.is_empty() {
    return start.toward(target, fraction)
  }

  Color {
    red: @nearest_level(start.red, target.red, fraction),
    green: @nearest_level(start.green, target.green, fraction),
    blue: @nearest_level(start.blue, target.blue, fraction),
  }
}

// Returns the level that's nearest to the point a fraction of the way from start to target. If that
// level is behind the start or past the target, it returns that end, since no fade may leave them.
fn Levels.nearest_level(self, start: u8, target: u8, fraction: Fraction) -> u8 {
  proved require not @listed.is_empty() and 0 < fraction < one
  claim takes_nearest(result, start, target, fraction, @listed)

  if start == target { return start }

  // A point where two halves meet is in the one ahead, so a tie goes toward the target.
  moved = 2 * (Int(target) - start).abs() * fraction / one
  half = if start < target { 2 * Int(start) + moved } else { 2 * Int(start) - moved - 1 }

  // The exact point is in that half, so the half's level is the nearest to it.
  spec point = start * one + (target - start) * fraction
  prove is_in_half(point, half, start, target)
  prove every other in @listed { is_preferred(@nearest[half], other, point, target) } by {
    is_nearest_throughout(half, @nearest[half], other, point, start, target)
  }

  @nearest[half].clamp(min(start, target), max(start, target))
}

// Whether a fixed-point `point` that's short of the target is in a half, by the rule for edges that
// `nearest_level` gives.
spec fn is_in_half(point: Int, half: Int, start: Int, target: Int) -> Bool {
  past = 2 * point - half * one
  if start < target {
    point < target * one and 0 <= past < one
  } else {
    point > target * one and 0 < past <= one
  }
}

// The level that's nearer to the middle of a half is the better one for every point in it.
proof fn is_nearest_throughout(
  half: Int,
  level: Int,
  other: Int,
  point: Int,
  start: Int,
  target: Int,
) {
  require start != target and is_in_half(point, half, start, target)
  require gap(4 * level, 2 * half + 1) <= gap(4 * other, 2 * half + 1)
  claim is_preferred(level, other, point, target)
}

// Whether a color is the one for a frame that used this fraction.
pub spec fn is_rounded(
  shown: Color,
  start: Color,
  target: Color,
  fraction: Int,
  levels: [u8],
) -> Bool {
  if fraction == 0 { return shown == start }
  if fraction == one { return shown == target }
  if levels.size == 0 { return color.is_nearest(shown, start, target, fraction) }
  takes_nearest(shown.red, start.red, target.red, fraction, levels)
    and takes_nearest(shown.green, start.green, target.green, fraction, levels)
    and takes_nearest(shown.blue, start.blue, target.blue, fraction, levels)
}

// Whether a value is the nearest level, or else the end of the fade that that level is beyond.
pub spec fn takes_nearest(
  value: Int,
  start: Int,
  target: Int,
  fraction: Int,
  levels: [u8],
) -> Bool {
  point = start * one + (target - start) * fraction
  any level in levels {
    value == min(max(Int(level), min(start, target)), max(start, target))
      and (start == target or every other in levels { is_preferred(level, other, point, target) })
  }
}

// Whether a level is as good a choice as another. The one nearer the fixed-point `point` wins, and
// then the one nearer the target.
pub spec fn is_preferred(level: Int, other: Int, point: Int, target: Int) -> Bool {
  if gap(level * one, point) != gap(other * one, point) {
    gap(level * one, point) < gap(other * one, point)
  } else {
    gap(level, target) <= gap(other, target)
  }
}

pub spec fn gap(a: Int, b: Int) -> Int { max(a - b, b - a) }

// A larger fraction takes a channel at least as far.
pub proof fn goes_as_far(
  levels: Levels,
  start: u8,
  target: u8,
  earlier: Fraction,
  later: Fraction,
) {
  require not levels.listed.is_empty() and 0 < earlier <= later < one

  spec before = levels.nearest_level(start, target, earlier)
  spec after = levels.nearest_level(start, target, later)
  claim if start <= target { before <= after } else { before >= after }
}
