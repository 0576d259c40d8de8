// Plans fades for indexed-color palettes.

pub module

must be proved
must not panic

import ./color
import ./corrections
import ./fixed
import ./level_lists { Levels }
import ./number_lists

pub type Color = color.Color
pub type Rgb = color.Rgb
pub type Fraction = fixed.Fraction

// The fixed-point number 1.0.
pub const one = fixed.one

// The longest fade.
pub const max_frame_count: Int = 1_000_000

// The most colors that a plan may hold. Every frame has the whole palette, whichever entries fade.
pub const max_color_count: Int = 100_000_000

// What an author asks for.
pub data Fade {
  start: List<Color>,
  target: List<Color>,

  // The number of frames that follow frame zero, which is also the final frame's number.
  frame_count: Int,

  // The indexes of the entries that take part, in any order. A repeat makes no difference.
  entries: List<Int>,
}

// Why a fade can't be planned. `too_large` has the number of colors that the plan would hold, which
// may not fit in an Int, and then the limit.
pub type Problem =
  | sizes_differ(Int, Int)
  | bad_frame_count(Int)
  | no_such_entry(Int)
  | too_large(i128, Int)

pub Problem is Shown {
  fn text(self) -> Text {
    match self {
      :sizes_differ(start, target) =>
        "the start palette's size is {start}, but the target's is {target}"
      :bad_frame_count(count) =>
        "the frame count is {count}, but has to be from 1 to {max_frame_count}"
      :no_such_entry(entry) => "the palettes have no entry {entry}"
      :too_large(count, limit) => "the plan would hold {count} colors, but the limit is {limit}"
    }
  }
}

// Fails if the fade can't be planned. Planning makes this check too.
pub fn Fade.check(self) fails Problem {
  claim succeeds == @is_valid()
  claim if fails problem { @is_first_problem(problem) }
  claim never allocates

  // This follows from the first claim, but only a short claim removes guards without the prover.
  // Without it, adding the package to a project reports that `plan` may overflow.
  claim if succeeds { 1 <= @frame_count <= max_frame_count }

  if @start.size != @target.size { fail :sizes_differ(@start.size, @target.size) }
  if not (1 <= @frame_count <= max_frame_count) { fail :bad_frame_count(@frame_count) }
  for entry in @entries {
    if not (0 <= entry < @start.size) { fail :no_such_entry(entry) }
  }

  color_count = i128(@frame_count + 1) * @start.size
  if color_count > max_color_count { fail :too_large(color_count, max_color_count) }
}

pub spec fn Fade.is_valid(self) -> Bool {
  @start.size == @target.size
    and 1 <= @frame_count <= 1_000_000
    and (@frame_count + 1) * @start.size <= 100_000_000
    and every entry in @entries { 0 <= entry < @start.size }
}

// Whether a problem is the one to report: the sizes come first, then the frame count, then the
// first entry in the list that the palettes don't have, and then the plan's size.
pub spec fn Fade.is_first_problem(self, problem: Problem) -> Bool {
  if @start.size != @target.size {
    problem is :sizes_differ(start, target) and start == @start.size and target == @target.size
  } else if @frame_count < 1 or @frame_count > 1_000_000 {
    problem is :bad_frame_count(count) and count == @frame_count
  } else if @entries.first_where(listed => listed < 0 or listed >= @start.size) is some(first) {
    problem is :no_such_entry(entry) and entry == first
  } else {
    problem is :too_large(count, limit)
      and count == (@frame_count + 1) * @start.size
      and limit == 100_000_000
  }
}

pub data Frame {
  // What the curve returned. It isn't asked about the first or the final frame, so those have 0
  // and `one`.
  requested: Int,

  // How far the fade has gone. This differs from `requested` where the curve had to be corrected.
  fraction: Fraction,

  // Every entry's color, ready to be copied in.
  palette: List<Color>,
}

// A fade's frames, from frame zero to the final one. These claims are on the type, and not on
// `Fade.plan`, so that they hold of every Plan, whichever curve it came from.
//
// Unlike a TimelinePlan, it doesn't keep its levels. All of its fields are public, so a program may
// name each of them in a pattern, and one more would break that.
pub type Plan { pub readonly fade: Fade, pub readonly frames: List<Frame> }
  claim @fade.is_valid() and @frames.size == @fade.frame_count + 1
  claim every frame in @frames { frame.palette.size == @fade.start.size }

  // No plan is over the limits. They're written out here, so that this checks the constants too.
  claim @frames.size <= 1_000_001 and @frames.size * @fade.start.size <= 100_000_000

  // Frame zero is the start palette.
  claim @frames[0].palette == @fade.start

  // Every entry in the fade lands exactly on its target.
  claim every entry in @fade.entries {
    @frames[@fade.frame_count].palette[entry] == @fade.target[entry]
  }

  // Any frame that used 0 shows the start, and any that used 1.0 shows the target.
  claim every frame in @frames {
    every entry in @fade.entries {
      is_exact_at_ends(
        frame.palette[entry],
        @fade.start[entry],
        @fade.target[entry],
        frame.fraction,
      )
    }
  }

  // No channel turns back, or passes its target.
  claim every number in 1..@frames.size {
    every entry, target in @fade.target {
      is_on_the_way(@frames[number].palette[entry], @frames[number - 1].palette[entry], target)
    }
  }

  // Of any two frames, the one that used more is at least as far along. So two that used the same
  // fraction have the same colors.
  claim every a in @frames, b in @frames {
    if a.fraction <= b.fraction {
      every entry, target in @fade.target {
        is_on_the_way(b.palette[entry], a.palette[entry], target)
      }
    }
  }

  // The other entries never change.
  claim every frame in @frames {
    every entry, start in @fade.start { @fade.entries.has(entry) or frame.palette[entry] == start }
  }

  // The first and the final frames ask for the two ends, and never need correcting.
  claim @frames[0].requested == 0 and @frames[@fade.frame_count].requested == one

  // The curve is obeyed as far as those rules allow.
  claim follows_requests(@frames)

// Whether each fading channel is as far along as its frame says, to the nearest level. A Plan
// doesn't keep its levels, so this is claimed by the functions that make one.
pub spec fn Plan.is_rounded_to(self, levels: [u8]) -> Bool {
  every frame in @frames {
    every entry in @fade.entries {
      level_lists.is_rounded(
        frame.palette[entry],
        @fade.start[entry],
        @fade.target[entry],
        frame.fraction,
        levels,
      )
    }
  }
}

// Works out every frame of the fade.
//
// The curve is given the progress through the fade, and returns how far the colors should have
// moved, from 0 to `one`. It's called once for each frame between the first and the final one, in
// order. It may return anything: the fade holds still while the curve is below its earlier peak or
// below 0, and a value above `one` counts as `one`.
//
// The levels are the values that a machine's channels can show, in any order. While the fade is
// between 0 and `one`, a fading channel takes the nearest of them, without leaving the range from
// its start to its target. If there are none, every value is a level. They're a List, and not a
// slice, so that text can't be passed for them.
pub fn Fade.plan(self, curve: readonly fn(Fraction) -> Int, levels: List<u8> = []) -> Plan
    fails Problem {
  claim succeeds == @is_valid()
  claim if succeeds { result.fade == self and result.is_rounded_to(levels) }
  claim if fails problem { @is_first_problem(problem) }
  claim if fails { Fade.follow never called }

  @check()

  var requests = List<Int>()
  requests.reserve(@frame_count + 1)
  requests.push(0)
  for number in 1..@frame_count { requests.push(curve(progress_at(number, @frame_count))) }
  requests.push(one)

  @follow(requests, Levels(levels))
}

// The progress of a frame between the first and the final one. It's rounded up, since a lookup in a
// table rounds down, and would otherwise find the step before. `one` belongs to the final frame.
internal fn progress_at(number: Int, frame_count: Int) -> Fraction {
  require 0 < number < frame_count <= max_frame_count

  min((number * one).ceil_div(frame_count), one - 1)
}

// Makes the plan from the fraction that's requested for each frame.
fn Fade.follow(self, requests: [Int], levels: Levels) -> Plan {
  proved require @is_valid() and requests.size == @frame_count + 1
  proved require requests[0] == 0 and requests[@frame_count] == one
  claim result.fade == self and result.is_rounded_to(levels.listed)
  claim every number, frame in result.frames { frame.requested == requests[number] }
  claim Levels.color_at.calls.size <= requests.size * @start.size

  fading = @fading_entries()
  var frames = List<Frame>(), fraction: Fraction = 0
  for number, requested in requests {
    invariant frames.size == number and fraction == fraction_before(frames, number)
    invariant follows_requests(frames)
    invariant Levels.color_at.calls.size <= number * @start.size
    invariant every frame in frames { @shows(frame.palette, frame.fraction, levels) }

    fraction = corrections.correct(requested, fraction)
    palette = @palette_at(fading, fraction, levels)
    frames.push(Frame { requested, fraction, palette })
  }

  prove every entry, start in @start { frames[0].palette[entry] == start }
  prove every a in frames, b in frames {
    every entry, target in @target {
      if a.fraction <= b.fraction { is_on_the_way(b.palette[entry], a.palette[entry], target) }
    }
  } by {
    never_turns_back(levels, @start[entry], target, a.fraction, b.fraction)
  }

  Plan { fade: self, frames }
}

// A larger fraction takes each channel at least as far, and never past its target.
internal proof fn never_turns_back(
  levels: Levels,
  start: Color,
  target: Color,
  earlier: Fraction,
  later: Fraction,
) {
  require earlier <= later
  claim is_on_the_way(
    levels.color_at(start, target, later),
    levels.color_at(start, target, earlier),
    target,
  )

  if not levels.listed.is_empty() and 0 < earlier and later < one {
    level_lists.goes_as_far(levels, start.red, target.red, earlier, later)
    level_lists.goes_as_far(levels, start.green, target.green, earlier, later)
    level_lists.goes_as_far(levels, start.blue, target.blue, earlier, later)
  }
}

// The entries that take part, once each and in order.
internal fn Fade.fading_entries(self) -> List<Int> {
  proved require @is_valid()
  claim every entry: Int { result.has(entry) == @entries.has(entry) }
  claim result.size <= @start.size

  number_lists.once_each(@entries, @start.size)
}

// Each frame is worked out from the start palette, so rounding errors don't add up.
fn Fade.palette_at(self, fading: [Int], fraction: Fraction, levels: Levels) -> List<Color> {
  proved require @is_valid()
  proved require every entry: Int { fading.has(entry) == @entries.has(entry) }
  claim @shows(result, fraction, levels)
  claim Levels.color_at.calls.size == fading.size

  var palette = @start
  levels.set_colors(edit palette, @start, @target, fading, fraction)
  palette
}

// Whether a palette is the one for a fraction of the fade.
spec fn Fade.shows(self, palette: [Color], fraction: Fraction, levels: Levels) -> Bool {
  palette.size == @start.size == @target.size and every entry, start in @start {
    palette[entry]
      == if @entries.has(entry) { levels.color_at(start, @target[entry], fraction) } else { start }
  }
}

// Whether each frame goes as far as was requested, short of turning back or passing the end.
spec fn follows_requests(frames: [Frame]) -> Bool {
  every number, frame in frames {
    corrections.is_corrected(frame.fraction, frame.requested, fraction_before(frames, number))
  }
}

spec fn fraction_before(frames: [Frame], number: Int) -> Int {
  if 1 <= number <= frames.size { frames[number - 1].fraction } else { 0 }
}

// Whether a color is the start if its frame used 0, and the target if it used 1.0.
pub spec fn is_exact_at_ends(shown: Color, start: Color, target: Color, fraction: Int) -> Bool {
  (fraction != 0 or shown == start) and (fraction != 65_536 or shown == target)
}

// Whether each channel of a color lies between the previous color's and the target's.
pub spec fn is_on_the_way(next: Color, previous: Color, target: Color) -> Bool {
  is_between(next.red, previous.red, target.red)
    and is_between(next.green, previous.green, target.green)
    and is_between(next.blue, previous.blue, target.blue)
}

spec fn is_between(value: Int, a: Int, b: Int) -> Bool { a <= value <= b or b <= value <= a }
