// Plans several fades of one palette together, on a timeline.

pub module

must be proved
must not panic

import ./entry_lists
import ./palette_fade {
  Color, Fraction, Problem, max_color_count, max_frame_count, one, progress_at,
}

// One fade on a timeline. It starts from the colors that its entries have on its beginning frame.
pub data Cue {
  // The cue runs from frame `begin` to frame `begin + frame_count`.
  begin: Int,
  frame_count: Int,

  target: List<Color>,

  // The indexes of the entries that take part, in any order. A repeat makes no difference.
  entries: List<Int>,

  // A named function, such as `curves.linear`, or one with its table, such as `lookup(_, steps)`.
  curve: fn(Fraction) -> Int,
}

// What an author asks for.
pub data Timeline {
  start: List<Color>,

  // The number of frames that follow frame zero, which is also the final frame's number.
  frame_count: Int,

  // These are numbered from 0 as they're listed, and needn't be in order of time.
  cues: List<Cue>,
}

// Why a timeline can't be planned. `bad_cue` has the cue's number, and `too_large` is as for a
// single fade. `clash` has a cue, the one listed before it that it clashes with, and an entry that
// they share.
pub type TimelineProblem =
  | bad_frame_count(Int)
  | bad_cue(Int, CueProblem)
  | too_large(i128, Int)
  | clash(Int, Int, Int)

// What's wrong with a cue. `outside_timeline` has the cue's beginning frame, its last frame, which
// may not fit in an Int, and the timeline's final frame.
pub type CueProblem =
  | sizes_differ(Int, Int)
  | bad_frame_count(Int)
  | outside_timeline(Int, i128, Int)
  | no_such_entry(Int)

pub TimelineProblem is Shown {
  fn text(self) -> Text {
    match self {
      :bad_frame_count(count) => "{Problem.bad_frame_count(count)}"
      :bad_cue(number, problem) => "cue {number}: {problem}"
      :too_large(count, limit) => "{Problem.too_large(count, limit)}"
      :clash(later, earlier, entry) => "cue {later} clashes with cue {earlier} on entry {entry}"
    }
  }
}

pub CueProblem is Shown {
  fn text(self) -> Text {
    match self {
      :sizes_differ(start, target) => "{Problem.sizes_differ(start, target)}"
      :bad_frame_count(count) => "{Problem.bad_frame_count(count)}"
      :outside_timeline(begin, _, _) if begin < 0 =>
        "it begins on frame {begin}, before the timeline's frame 0"
      :outside_timeline(begin, end, final) =>
        "it runs from frame {begin} to {end}, past the timeline's final frame, {final}"
      :no_such_entry(entry) => "{Problem.no_such_entry(entry)}"
    }
  }
}

// Fails if the timeline can't be planned. Planning makes this check too.
pub fn Timeline.check(self) fails TimelineProblem {
  if not (1 <= @frame_count <= max_frame_count) { fail :bad_frame_count(@frame_count) }
  for number, cue in @cues {
    if @problem_with(cue) is some(problem) { fail :bad_cue(number, problem) }
  }

  color_count = i128(@frame_count + 1) * @start.size
  if color_count > max_color_count { fail :too_large(color_count, max_color_count) }

  if @has_clash(@cues.size) {
    @check_against_earlier(@cues.size.partition_point(number => not @has_clash(number + 1)))
  }
}

fn Timeline.problem_with(self, cue: Cue) -> CueProblem? {
  if cue.target.size != @start.size { return :sizes_differ(@start.size, cue.target.size) }
  if not (1 <= cue.frame_count <= max_frame_count) { return :bad_frame_count(cue.frame_count) }

  end = i128(cue.begin) + cue.frame_count
  if cue.begin < 0 or end > @frame_count { return :outside_timeline(cue.begin, end, @frame_count) }

  for entry in cue.entries {
    if not (0 <= entry < @start.size) { return :no_such_entry(entry) }
  }

  none
}

// Whether any two of the first `count` cues clash. It takes them in order of time, since a long
// show has too many cues to compare every pair.
fn Timeline.has_clash(self, count: Size) -> Bool {
  var busy_until = List.filled(@start.size, u32(0))
  for number in @in_time_order(count) {
    cue = @cues[number]
    if cue.entries.any(entry => busy_until[entry] > cue.begin) { return true }
    for entry in cue.entries { busy_until[entry] = u32(cue.end()) }
  }

  false
}

// Returns the numbers of the first `count` cues, in order of their beginning frames.
fn Timeline.in_time_order(self, count: Size) -> List<Int> {
  var numbers = List.filled_by(count, number => number)
  numbers.sort_by_int(number => @cues[number].begin)
  numbers
}

// Fails if a cue clashes with one that's listed before it.
fn Timeline.check_against_earlier(self, later: Int) fails TimelineProblem {
  cue = @cues[later]
  is_listed = entry_lists.marks(cue.entries, @start.size)
  for earlier in 0..later {
    other = @cues[earlier]
    if other.end() <= cue.begin or cue.end() <= other.begin { continue }
    if other.entries.filter(entry => is_listed[entry]).min() is some(lowest) {
      fail :clash(later, earlier, lowest)
    }
  }
}

// The cue's last frame.
fn Cue.end(self) -> Int { @begin + @frame_count }

// A timeline's frames.
pub type TimelinePlan {
  pub readonly timeline: Timeline,

  // The whole palette for each frame, from frame zero to the final one, ready to be copied in.
  pub readonly palettes: List<List<Color>>,

  // There's one for each cue.
  internal readonly runs: List<Run>,
}

// What a cue does. Its steps are its frames, counted from its beginning. A cue with no entries has
// no steps.
internal data Run {
  // The cue's entries, once each.
  entries: List<Int>,

  // How far the cue has gone on each step, and whether that's what its curve asked for. A plan may
  // have as many steps as colors, so these are kept small.
  fractions: List<SmallFraction>,
  corrections: List<Correction>,
}

internal type SmallFraction = u32 where it <= one
internal type Correction = obeyed | held | capped

// Works out every frame of the timeline. Each cue's curve is asked and corrected just as in
// `Fade.plan`, unless the cue has no entries.
pub fn Timeline.plan(self) -> TimelinePlan fails TimelineProblem {
  @check()
  @follow(@cues.map(cue => cue.run()))
}

fn Cue.run(self) -> Run {
  var run = Run {
    entries: entry_lists.once_each(@entries, @target.size),
    fractions: [],
    corrections: [],
  }

  if @entries.is_empty() { return run }

  run.fractions.reserve(@frame_count + 1)
  run.corrections.reserve(@frame_count + 1)
  var fraction: Fraction = 0
  for step in 0..=@frame_count {
    requested = @request(step)
    fraction = requested.clamp(fraction, one)
    run.fractions.push(u32(fraction))
    run.corrections.push(
      if requested < fraction { :held } else if requested > fraction { :capped } else { :obeyed }
    )
  }

  run
}

// How far the cue should have gone on a step. The curve isn't asked about the first or the last.
fn Cue.request(self, step: Int) -> Int {
  if step == 0 { return 0 }
  if step == @frame_count { one } else { @curve(progress_at(step, @frame_count)) }
}

// Makes the plan from each cue's run. A frame only looks at the cues that are running on it.
fn Timeline.follow(self, take runs: List<Run>) -> TimelinePlan {
  beginning_on = @cues_by_beginning()
  var palettes: List<List<Color>> = [@start], running = List<Int>()
  for previous in 0..@frame_count {
    running.retain(number => @cues[number].end() > previous)
    running.extend(beginning_on[previous])
    palettes.push(@next_palette(palettes, runs, running))
  }

  TimelinePlan { timeline: self, palettes, runs }
}

// Returns the numbers of the cues that begin on each frame, apart from those with no entries.
fn Timeline.cues_by_beginning(self) -> List<List<Int>> {
  var beginning_on = List.filled(@frame_count, List<Int>())
  for number, cue in @cues {
    if not cue.entries.is_empty() { beginning_on[cue.begin].push(number) }
  }

  beginning_on
}

// Each color is worked out from the cue's beginning frame, so rounding errors don't add up.
fn Timeline.next_palette(
  self,
  palettes: [List<Color>],
  runs: [Run],
  running: [Int],
) -> List<Color> {
  var palette = palettes[palettes.size - 1]
  for number in running {
    cue = @cues[number]
    start = palettes[cue.begin]
    fraction = runs[number].fractions[palettes.size - cue.begin]
    for entry in runs[number].entries {
      palette[entry] = start[entry].toward(cue.target[entry], fraction)
    }
  }

  palette
}
