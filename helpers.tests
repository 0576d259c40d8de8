// What the tests of several modules share.
import ./palette_fade { Color, Fraction, one }
import ./timelines { Cue }

pub const four_levels: List<u8> = [0, 85, 170, 255]
pub const eight_levels: List<u8> = [0, 52, 87, 116, 144, 172, 206, 255]

pub fn gray(value: u8) -> Color { Color { red: value, green: value, blue: value } }

pub fn grays(values: [u8]) -> List<Color> { values.map(gray) }

// A curve's answer, for generated tests. An Int alone would seldom fall inside a curve's range.
pub type Answer = tame(Fraction) | wild(Int)

pub fn Answer.value(self) -> Int {
  match self {
    :tame(fraction) => fraction
    :wild(number) => number
  }
}

// The plain lookup, in a table with a step for each frame from the first to the last.
pub fn lookup(progress: Fraction, steps: [Int]) -> Int { steps[progress * (steps.size - 1) / one] }

// A curve that gives these answers in turn, in a fade that has that many frames in between.
pub fn in_turn(progress: Fraction, answers: [Int]) -> Int {
  answers[progress * (answers.size + 1) / one - 1]
}

// A cue with a step of its table for each frame.
pub fn table_cue(begin: Int, entries: [Int], target: [Color], steps: [Int]) -> Cue {
  Cue { begin, frame_count: steps.size - 1, target, entries, curve: lookup(_, steps) }
}
