// What the scripts that make the largest plans share.
import palette_fade { Fraction, one }

pub const eight_levels: List<u8> = [0, 52, 87, 116, 144, 172, 206, 255]

// Climbs past both ends of its range, and keeps falling back on the way.
pub fn sawtooth(progress: Fraction) -> Int { progress * 3 / 2 - one / 4 - progress % 1000 * 5 }
