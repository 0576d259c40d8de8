// Plans fades for indexed-color palettes.

pub module

must be proved
must not panic

import ./color
import ./fixed

pub type Color = color.Color
pub type Rgb = color.Rgb
pub type Fraction = fixed.Fraction

// The fixed-point number 1.0.
pub const one = fixed.one

// The longest fade whose progress can be worked out in an Int. Memory runs out long before this.
pub const max_frame_count: Int = Int.max_value() / one

// What an author asks for.
pub data Fade {
  start: List<Color>,
  target: List<Color>,

  // The number of frames that follow frame zero, which is also the final frame's number.
  frame_count: Int,

  // The indexes of the entries that take part, in any order. A repeat makes no difference.
  entries: List<Int>,
}

// Why a fade can't be planned.
pub type Problem = sizes_differ(Int, Int) | bad_frame_count(Int) | no_such_entry(Int)

pub Problem is Shown {
  fn text(self) -> Text {
    match self {
      :sizes_differ(start, target) =>
        "the start palette's size is {start}, but the target's is {target}"
      :bad_frame_count(count) =>
        "the frame count is {count}, but has to be from 1 to {max_frame_count}"
      :no_such_entry(entry) => "the palettes have no entry {entry}"
    }
  }
}

// Fails if the fade can't be planned. Planning makes this check too.
pub fn Fade.check(self) fails Problem {
  claim succeeds == @is_valid()

  if @start.size != @target.size { fail :sizes_differ(@start.size, @target.size) }
  if not (1 <= @frame_count <= max_frame_count) { fail :bad_frame_count(@frame_count) }
  for entry in @entries {
    if not (0 <= entry < @start.size) { fail :no_such_entry(entry) }
  }
}

pub spec fn Fade.is_valid(self) -> Bool {
  @start.size == @target.size
    and 1 <= @frame_count <= max_frame_count
    and every entry in @entries { 0 <= entry < @start.size }
}
