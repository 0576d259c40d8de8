// Plans fades for indexed-color palettes.

pub module

must be proved
must not panic

import ./color
import ./fixed

pub type Color = color.Color
pub type Rgb = color.Rgb
pub type Fraction = fixed.Fraction

// The fixed-point number 1.0.
pub const one = fixed.one
