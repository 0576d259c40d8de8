expect nearest_value(0, 255, one / 4) == 64
expect nearest_value(255, 0, one / 4) == 191

test "a tie goes toward the target" {
  expect nearest_value(10, 11, one / 2) == 11
  expect nearest_value(11, 10, one / 2) == 10
  expect nearest_value(10, 11, one / 2 - 1) == 10
  expect nearest_value(11, 10, one / 2 - 1) == 11
}

test "the ends are exact" (start: u8, target: u8) {
  expect nearest_value(start, target, 0) == start
  expect nearest_value(start, target, one) == target
}

test "fading down mirrors fading up" (start: u8, target: u8, fraction: Fraction) {
  expect nearest_value(255 - start, 255 - target, fraction)
    == 255 - nearest_value(start, target, fraction)
}
