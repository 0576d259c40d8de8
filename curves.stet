// Some common curves. Any function from a Fraction to an Int will do in their place.

pub module

must not panic

import ./palette_fade { Fraction, one }

// Moves at a steady rate.
pub fn linear(progress: Fraction) -> Fraction { progress }

// Starts slowly, and speeds up.
pub fn ease_in(progress: Fraction) -> Fraction { progress * progress / one }

// Starts quickly, and slows down.
pub fn ease_out(progress: Fraction) -> Fraction { one - ease_in(one - progress) }

// Starts and ends slowly. This is smoothstep, 3t² - 2t³. It divides only once, since rounding
// partway would make it turn back by a unit here and there.
pub fn ease_in_out(progress: Fraction) -> Fraction {
  progress * progress * (3 * one - 2 * progress) / (one * one)
}
