// The two steps in showing that two fades have the same colors: they go as far on each frame, and
// that point is rounded in only one way.

part of proved

// Two fades go as far on every step, if they do on each step that they begin from the same point.
proof fn go_as_far(a: [Int], b: [Int], last: Int) {
  require 0 <= last < a.size == b.size and a[0] == b[0]
  require every step in 1..a.size {
    if a[step - 1] == b[step - 1] { a[step] == b[step] }
  }

  claim every step in 0..=last { a[step] == b[step] }

  if last > 0 { go_as_far(a, b, last - 1) }
}

spec fn plan_fractions(plan: Plan) -> [Int] { plan.frames.map(frame => Int(frame.fraction)) }

spec fn run_fractions(run: timelines.Run) -> [Int] { run.fractions.map(fraction => Int(fraction)) }

spec fn has_same_levels(a: [u8], b: [u8]) -> Bool {
  every level: u8 { a.has(level) == b.has(level) }
}

// Only one color is right for a fraction, however the levels are listed.
proof fn rounds_one_way(
  a: Color,
  b: Color,
  start: Color,
  target: Color,
  fraction: Int,
  levels: [u8],
  relisted: [u8],
) {
  require has_same_levels(levels, relisted)
  require level_lists.is_rounded(a, start, target, fraction, levels)
  require level_lists.is_rounded(b, start, target, fraction, relisted)
  claim a == b

  prove if levels.size > 0 { relisted.has(levels[0]) }
  prove if relisted.size > 0 { levels.has(relisted[0]) }

  if levels.size > 0 and fraction != 0 and fraction != one {
    takes_one_level(a.red, b.red, start.red, target.red, fraction, levels, relisted)
    takes_one_level(a.green, b.green, start.green, target.green, fraction, levels, relisted)
    takes_one_level(a.blue, b.blue, start.blue, target.blue, fraction, levels, relisted)
  }
}

proof fn takes_one_level(
  a: u8,
  b: u8,
  start: u8,
  target: u8,
  fraction: Int,
  levels: [u8],
  relisted: [u8],
) {
  require has_same_levels(levels, relisted) and fraction != one
  require level_lists.takes_nearest(a, start, target, fraction, levels)
  require level_lists.takes_nearest(b, start, target, fraction, relisted)
  claim a == b

  prove every level in levels { relisted.has(level) }
  prove every level in relisted { levels.has(level) }
}
