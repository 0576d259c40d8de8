// The fixed-point numbers that fades are worked out in, which have 16 bits after the point.

// The whole of a fade, or 1.0.
pub const one = 65_536

// A part of a fade, from none of it to all of it.
pub type Fraction = Int where 0 <= it <= one

// Returns the value that's a fraction of the way from start to target, to the nearest whole number.
// A tie goes toward the target, so that fading up and fading down take the same steps.
pub fn nearest_value(start: u8, target: u8, fraction: Fraction) -> u8 {
  claim is_nearest(result, start, target, fraction)

  distance = (Int(target) - start).abs()
  moved = (distance * fraction + one / 2) / one
  u8(if start <= target { start + moved } else { start - moved })
}

// Whether a value is within half a unit of the exact point that's a fraction of the way along. Of
// two that are, only the one nearer the target counts, so just one value does.
pub spec fn is_nearest(value: Int, start: Int, target: Int, fraction: Int) -> Bool {
  error = (value - start) * one - (target - start) * fraction
  if start <= target { -one < 2 * error <= one } else { -one <= 2 * error < one }
}
