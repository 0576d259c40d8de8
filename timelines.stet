// Plans several fades of one palette together, on a timeline.

pub module

must be proved
must not panic

import ./palette_fade { Color, Fraction, Problem, max_color_count, max_frame_count }

// One fade on a timeline. It starts from the colors that its entries have on its beginning frame.
pub data Cue {
  // The cue runs from frame `begin` to frame `begin + frame_count`.
  begin: Int,
  frame_count: Int,

  target: List<Color>,

  // The indexes of the entries that take part, in any order. A repeat makes no difference.
  entries: List<Int>,

  // A named function, such as `curves.linear`, or one with its table, such as `lookup(_, steps)`.
  curve: fn(Fraction) -> Int,
}

// What an author asks for.
pub data Timeline {
  start: List<Color>,

  // The number of frames that follow frame zero, which is also the final frame's number.
  frame_count: Int,

  // These are numbered from 0 as they're listed, and needn't be in order of time.
  cues: List<Cue>,
}

// Why a timeline can't be planned. `bad_cue` has the cue's number, and `too_large` is as for a
// single fade.
pub type TimelineProblem = bad_frame_count(Int) | bad_cue(Int, CueProblem) | too_large(i128, Int)

// What's wrong with a cue. `outside_timeline` has the cue's beginning frame, its last frame, which
// may not fit in an Int, and the timeline's final frame.
pub type CueProblem =
  | sizes_differ(Int, Int)
  | bad_frame_count(Int)
  | outside_timeline(Int, i128, Int)
  | no_such_entry(Int)

pub TimelineProblem is Shown {
  fn text(self) -> Text {
    match self {
      :bad_frame_count(count) => "{Problem.bad_frame_count(count)}"
      :bad_cue(number, problem) => "cue {number}: {problem}"
      :too_large(count, limit) => "{Problem.too_large(count, limit)}"
    }
  }
}

pub CueProblem is Shown {
  fn text(self) -> Text {
    match self {
      :sizes_differ(start, target) => "{Problem.sizes_differ(start, target)}"
      :bad_frame_count(count) => "{Problem.bad_frame_count(count)}"
      :outside_timeline(begin, _, _) if begin < 0 =>
        "it begins on frame {begin}, before the timeline's frame 0"
      :outside_timeline(begin, end, final) =>
        "it runs from frame {begin} to {end}, past the timeline's final frame, {final}"
      :no_such_entry(entry) => "{Problem.no_such_entry(entry)}"
    }
  }
}

// Fails if the timeline can't be planned.
pub fn Timeline.check(self) fails TimelineProblem {
  if not (1 <= @frame_count <= max_frame_count) { fail :bad_frame_count(@frame_count) }
  for number, cue in @cues {
    if @problem_with(cue) is some(problem) { fail :bad_cue(number, problem) }
  }

  color_count = i128(@frame_count + 1) * @start.size
  if color_count > max_color_count { fail :too_large(color_count, max_color_count) }
}

fn Timeline.problem_with(self, cue: Cue) -> CueProblem? {
  if cue.target.size != @start.size { return :sizes_differ(@start.size, cue.target.size) }
  if not (1 <= cue.frame_count <= max_frame_count) { return :bad_frame_count(cue.frame_count) }

  end = i128(cue.begin) + cue.frame_count
  if cue.begin < 0 or end > @frame_count { return :outside_timeline(cue.begin, end, @frame_count) }

  for entry in cue.entries {
    if not (0 <= entry < @start.size) { return :no_such_entry(entry) }
  }

  none
}
