// What the tests of several modules share.
import ./curves
import ./palette_fade { Color, Fade, Fraction, one }
import ./timelines { Cue, Timeline }

pub const four_levels: List<u8> = [0, 85, 170, 255]
pub const eight_levels: List<u8> = [0, 52, 87, 116, 144, 172, 206, 255]

pub fn gray(value: u8) -> Color { Color { red: value, green: value, blue: value } }

pub fn grays(values: [u8]) -> List<Color> { values.map(gray) }

// A curve's answer, for generated tests. An Int alone would seldom fall inside a curve's range.
pub type Answer = tame(Fraction) | wild(Int)

pub fn Answer.value(self) -> Int {
  match self {
    :tame(fraction) => fraction
    :wild(number) => number
  }
}

// The plain lookup, in a table with a step for each frame from the first to the last.
pub fn lookup(progress: Fraction, steps: [Int]) -> Int { steps[progress * (steps.size - 1) / one] }

// A curve that gives these answers in turn, in a fade that has that many frames in between.
pub fn in_turn(progress: Fraction, answers: [Int]) -> Int {
  answers[progress * (answers.size + 1) / one - 1]
}

pub fn gray_fade(start: u8, target: u8, frame_count: Int) -> Fade {
  Fade { start: [gray(start)], target: [gray(target)], frame_count, entries: [0] }
}

pub fn linear_cue(begin: Int, frame_count: Int, entries: [Int], target: [Color]) -> Cue {
  Cue { begin, frame_count, target, entries, curve: curves.linear }
}

// A timeline that has this fade as its one cue, with the linear curve.
pub fn as_timeline(fade: Fade) -> Timeline {
  cue = linear_cue(0, fade.frame_count, fade.entries, fade.target)
  Timeline { start: fade.start, frame_count: fade.frame_count, cues: [cue] }
}

// A cue with a step of its table for each frame.
pub fn table_cue(begin: Int, entries: [Int], target: [Color], steps: [Int]) -> Cue {
  Cue { begin, frame_count: steps.size - 1, target, entries, curve: lookup(_, steps) }
}
