import ./helpers { four_levels, gray }

// What one channel shows, at any fraction.
fn Levels.shown_at(self, start: u8, target: u8, fraction: Fraction) -> u8 {
  @color_at(gray(start), gray(target), fraction).red
}

test "a channel takes the level that's nearest to its exact point" {
  expect Levels(four_levels).nearest_level(0, 255, one / 5) == 85
  expect Levels(four_levels).nearest_level(255, 0, one / 5) == 170

  // The point is 2.6 and then 2.4. Rounded to 3 or 2 first, it would tie.
  expect Levels([0, 6]).nearest_level(0, 6, one * 26 / 60) == 0
  expect Levels([0, 4, 6]).nearest_level(6, 0, one * 36 / 60) == 4
}

test "a tie goes toward the target" {
  levels = Levels([10, 13])
  expect levels.nearest_level(10, 13, one / 2) == 13
    and levels.nearest_level(10, 13, one / 2 - 1) == 10
  expect levels.nearest_level(13, 10, one / 2) == 10
    and levels.nearest_level(13, 10, one / 2 - 1) == 13
}

test "a level behind the start or past the target gives way to that end" {
  expect Levels(four_levels).nearest_level(100, 255, one / 8) == 100
  expect Levels(four_levels).nearest_level(255, 100, one * 7 / 8) == 100
  expect Levels(four_levels).nearest_level(100, 100, one / 2) == 100
}

test "no levels, and all 256, both give the nearest whole value" (
  start: Color,
  target: Color,
  fraction: Fraction,
) {
  listed = each(List<u8>(), List.filled_by(256, value => u8(value)))
  expect Levels(listed).color_at(start, target, fraction) == start.toward(target, fraction)
}

test "the two ends are exact, whatever the levels" (listed: List<u8>, start: Color, target: Color) {
  expect Levels(listed).color_at(start, target, 0) == start
  expect Levels(listed).color_at(start, target, one) == target
}

test "a target that's midway between two levels has the one that doesn't pass it, until 1.0" {
  levels = Levels([0, 100])
  expect levels.shown_at(0, 50, one - 1) == 0 and levels.shown_at(0, 50, one) == 50
  expect levels.shown_at(100, 50, one - 1) == 100 and levels.shown_at(100, 50, one) == 50
}

// A plain version, which tries every level. It's in floats, which are exact at these sizes.
fn model_level(listed: [u8], start: u8, target: u8, fraction: Int) -> u8 {
  if fraction == 0 { return start }
  if fraction == 65_536 { return target }

  point = F64(start) + (F64(target) - F64(start)) * F64(fraction) / 65536.0
  nearest = listed.min_by(level => ((F64(level) - point).abs(), (Int(level) - target).abs()))
    else panic("there's a level")

  nearest.clamp(min(start, target), max(start, target))
}

test "a channel agrees with a plain model" (
  first: u8,
  others: List<u8>,
  start: u8,
  target: u8,
  fraction: Fraction,
) {
  listed = others + [first]
  expect Levels(listed).shown_at(start, target, fraction)
    == model_level(listed, start, target, fraction)
}

// Generated inputs would seldom tie.
test "a channel agrees with the model on each side of a tie, for every list of low or high levels" {
  lowest = each(0, 250)
  values = List.filled_by(6, at => u8(lowest + at))
  for bits in 1..64 {
    listed = values.filter(value => ((bits >> (value - lowest)) & 1) == 1)
    levels = Levels(listed)
    for start in values {
      for target in values {
        for fraction in [0, 1, one / 4, one / 2 - 1, one / 2, one / 2 + 1, one - 1, one] {
          expect levels.shown_at(start, target, fraction)
            == model_level(listed, start, target, fraction)
        }
      }
    }
  }
}
