// Plans several fades of one palette together, on a timeline.

pub module

must be proved
must not panic

part timeline_check

import ./corrections { Correction }
import ./level_lists { Levels }
import ./number_lists
import ./palette_fade {
  Color, Fraction, Problem, max_color_count, max_frame_count, one, progress_at,
}

// One fade on a timeline. It starts from the colors that its entries have on its beginning frame.
pub data Cue {
  // The cue runs from frame `begin` to frame `begin + frame_count`.
  begin: Int,
  frame_count: Int,

  target: List<Color>,

  // The indexes of the entries that take part, in any order. A repeat makes no difference.
  entries: List<Int>,

  // A named function, such as `curves.linear`, or one with its table, such as `lookup(_, steps)`.
  curve: fn(Fraction) -> Int,
}

// What an author asks for.
pub data Timeline {
  start: List<Color>,

  // The number of frames that follow frame zero, which is also the final frame's number.
  frame_count: Int,

  // These are numbered from 0 as they're listed, and needn't be in order of time.
  cues: List<Cue>,
}

// The cue's last frame.
fn Cue.end(self) -> Int {
  proved require 0 <= @begin <= max_frame_count and 0 <= @frame_count <= max_frame_count

  @begin + @frame_count
}

// A timeline's frames. These claims hold of every plan, whichever curves it came from. None of them
// may call a curve, even through a spec function. An author's curve might not return, so the claims
// would then be no use in showing an importer that planning and the previews can't panic.
pub type TimelinePlan {
  pub readonly timeline: Timeline,

  // The whole palette for each frame, from frame zero to the final one, ready to be copied in.
  pub readonly palettes: List<List<Color>>,

  // There's one for each cue.
  internal readonly runs: List<Run>,

  // The levels, as they were given, so that the claims below can speak of them. A Plan can't have
  // such a field, but this type can, since `runs` already stops a pattern from naming every field.
  internal readonly levels: List<u8>,
}
  claim @timeline.is_valid() and @palettes.size == @timeline.frame_count + 1
  claim every palette in @palettes { palette.size == @timeline.start.size }
  claim @timeline.has_runs(@runs)

  // Frame zero is the start palette.
  claim @palettes[0] == @timeline.start

  // Each cue lands exactly on its target.
  claim every cue in @timeline.cues {
    every entry in cue.entries {
      @palettes[cue.begin + cue.frame_count][entry] == cue.target[entry]
    }
  }

  // Any step of a cue that used 0 shows its start, and any that used 1.0 shows its target. The last
  // claim implies this, but only while `is_rounded` says so. This one doesn't mention the levels,
  // so a change to how they're chosen can't loosen it unnoticed.
  claim every number, cue in @timeline.cues {
    every step in 0..=cue.frame_count {
      every entry in cue.entries {
        palette_fade.is_exact_at_ends(
          @palettes[cue.begin + step][entry],
          @palettes[cue.begin][entry],
          cue.target[entry],
          @runs[number].fractions[step],
        )
      }
    }
  }

  // During a cue, no channel of its entries turns back, or passes its target.
  claim every cue in @timeline.cues {
    every frame in cue.begin + 1..=cue.begin + cue.frame_count {
      every entry in cue.entries {
        palette_fade.is_on_the_way(
          @palettes[frame][entry],
          @palettes[frame - 1][entry],
          cue.target[entry],
        )
      }
    }
  }

  // An entry changes only during a cue that lists it.
  claim every frame in 1..@palettes.size {
    every entry in 0..@timeline.start.size {
      @palettes[frame][entry] == @palettes[frame - 1][entry]
        or any cue in @timeline.cues { cue.moves(entry, frame) }
    }
  }

  // It's then as far along as that cue's run says, to the nearest level.
  claim every number, cue in @timeline.cues {
    every step in 0..=cue.frame_count {
      every entry in cue.entries {
        level_lists.is_rounded(
          @palettes[cue.begin + step][entry],
          @palettes[cue.begin][entry],
          cue.target[entry],
          @runs[number].fractions[step],
          @levels,
        )
      }
    }
  }

// Whether each cue went as far on each step as its curve asked, after holding or capping.
pub spec fn TimelinePlan.follows_its_curves(self) -> Bool {
  every number, cue in @timeline.cues { cue.is_followed_by(@runs[number]) }
}

// What a cue does. Its steps are its frames, counted from its beginning. A cue with no entries has
// no steps.
internal type Run {
  // The cue's entries, once each.
  internal readonly entries: List<Int>,

  // How far the cue has gone on each step, and whether that's what its curve asked for. A plan may
  // have as many steps as colors, so these are kept small: a step has a byte for its correction,
  // where a single fade's Frame has the curve's whole answer.
  internal readonly fractions: List<SmallFraction>,
  internal readonly corrections: List<Correction>,
}
  claim @corrections.size == @fractions.size

  // It begins at 0, and never turns back.
  claim @fractions.size == 0 or @fractions[0] == 0
  claim every step in 1..@fractions.size { @fractions[step - 1] <= @fractions[step] }

internal type SmallFraction = u32 where it <= one

// Adds a step that goes as far as was requested, short of turning back or passing the end.
inline fn Run.add_step(edit self, requested: Int) {
  proved require @fractions.size > 0 or requested == 0

  fraction = corrections.correct(requested, @fractions.last() else 0)
  @fractions.push(u32(fraction))
  @corrections.push(Correction.between(requested, fraction))
}

// Works out every frame of the timeline. Each cue's curve is asked and corrected just as in
// `Fade.plan`, unless the cue has no entries. The levels are as for a single fade, and go for all
// of the cues.
//
// allow(not-assumed): some of its claims are about curves, which could be any that an importer has.
pub fn Timeline.plan(self, levels: List<u8> = []) -> TimelinePlan fails TimelineProblem {
  claim succeeds == @is_valid()
  claim if succeeds { identical(result.timeline, self) and result.levels == levels }
  claim if succeeds { result.follows_its_curves() }
  claim if fails problem { @is_first_problem(problem) }
  claim if fails { Cue.ask never called and Timeline.follow never called }

  // Each cue is run once, and no curve is asked outside its cue's run.
  claim if succeeds {
    Cue.run.calls.size == @cues.size and Cue.ask.calls.size == @cues.sum(cue => cue.questions())
  }

  @check()

  var runs = List<Run>()
  for number, cue in @cues {
    invariant Cue.ask.calls.size == @cues[..number].sum(each => each.questions())

    runs.push(cue.run(number_lists.once_each(cue.entries, @start.size)))
  }

  @follow(runs, Levels(levels))
}

// Asks the cue's curve about each step. It's given the cue's entries, once each.
//
// It has no `proved require`, since publishing can't confirm one on a function that's set aside.
// allow(not-assumed): its claims are about a curve, which could be any that an importer has.
fn Cue.run(self, take entries: List<Int>) -> Run {
  require 1 <= @frame_count <= max_frame_count
  claim result.entries == old entries and @has_steps(result)
  claim @is_followed_by(result)

  // The curve is asked once for each frame in between, in order, unless there are no entries.
  claim Cue.ask.calls.size == @questions()
  claim before Cue.ask(_, progress) { progress == @progress_of(Cue.ask.calls.size + 1) }

  var run = Run { entries, fractions: [], corrections: [] }
  if @entries.is_empty() { return run }

  run.fractions.reserve(@frame_count + 1)
  run.corrections.reserve(@frame_count + 1)
  run.add_step(0)
  for step in 1..@frame_count {
    invariant run.fractions.size == step and @is_followed_by(run)
    invariant Cue.ask.calls.size == step - 1

    run.add_step(@ask(progress_at(step, @frame_count)))
  }

  run.add_step(one)
  run
}

// Every call of a curve goes through this, so that claims can count them.
fn Cue.ask(self, progress: Fraction) -> Int { @curve(progress) }

// Makes the plan from each cue's run. A frame only looks at the cues that are running on it.
//
// It's `internal` so that publishing records its proof, though its only caller is set aside.
internal fn Timeline.follow(self, take runs: List<Run>, levels: Levels) -> TimelinePlan {
  proved require @is_valid() and @has_runs(runs)
  claim identical(result.timeline, self) and result.levels == levels.listed
  claim result.runs == old runs

  beginning_on = @cues_by_beginning()
  var palettes: List<List<Color>> = [@start], running = List<Int>()
  for previous in 0..@frame_count {
    invariant palettes.size == previous + 1 and palettes[0] == @start
    invariant every palette in palettes { palette.size == @start.size }
    invariant every number: Int { running.has(number) == @is_running(number, previous) }
    invariant every frame in 1..palettes.size {
      @shows(palettes[frame], frame, palettes, runs, levels)
    }

    running = @still_running(running, previous) + beginning_on[previous]
    palettes.push(@next_palette(palettes, runs, running, levels))
  }

  prove every number, cue in @cues {
    every frame in cue.begin..=cue.begin + cue.frame_count {
      every entry in cue.entries {
        palettes[frame][entry] == levels.color_at(
          palettes[cue.begin][entry],
          cue.target[entry],
          cue.fraction_on(frame, runs[number]),
        )
      }
    }
  }

  prove every number, cue in @cues {
    every frame in cue.begin + 1..=cue.begin + cue.frame_count {
      every entry in cue.entries {
        palette_fade.is_on_the_way(
          palettes[frame][entry],
          palettes[frame - 1][entry],
          cue.target[entry],
        )
      }
    }
  } by {
    palette_fade.never_turns_back(
      levels,
      palettes[cue.begin][entry],
      cue.target[entry],
      cue.fraction_on(frame - 1, runs[number]),
      cue.fraction_on(frame, runs[number]),
    )
  }

  TimelinePlan { timeline: self, palettes, runs, levels: levels.listed }
}

// Returns those of a frame's running cues that go on to the next frame.
fn Timeline.still_running(self, running: [Int], frame: Size) -> List<Int> {
  proved require @is_well_formed() and every number in running { @is_running(number, frame) }
  claim every number: Int {
    result.has(number) == (running.has(number) and @is_running(number, frame + 1))
  }

  running.filter(number => @cues[number].end() > frame)
}

// Returns the numbers of the cues that begin on each frame, apart from those with no entries.
fn Timeline.cues_by_beginning(self) -> List<List<Int>> {
  proved require @is_well_formed()
  claim result.size == @frame_count
  claim every frame, numbers in result {
    every number: Int {
      numbers.has(number) == (@is_running(number, frame + 1) and @cues[number].begin == frame)
    }
  }

  var beginning_on = List.filled(@frame_count, List<Int>())
  for number, cue in @cues {
    invariant every frame, numbers in beginning_on {
      every other: Int {
        numbers.has(other)
          == (other < number and @is_running(other, frame + 1) and @cues[other].begin == frame)
      }
    }

    if not cue.entries.is_empty() { beginning_on[cue.begin].push(number) }
  }

  beginning_on
}

// Each color is worked out from the cue's beginning frame, so rounding errors don't add up.
fn Timeline.next_palette(
  self,
  palettes: [List<Color>],
  runs: [Run],
  running: [Int],
  levels: Levels,
) -> List<Color> {
  proved require @is_valid() and @has_runs(runs) and palettes.size >= 1
  proved require every palette in palettes { palette.size == @start.size }
  proved require every number: Int { running.has(number) == @is_running(number, palettes.size) }
  claim result.size == @start.size and @shows(result, palettes.size, palettes, runs, levels)

  frame = palettes.size
  var palette = palettes[frame - 1]
  for done, number in running {
    invariant palette.size == @start.size
    invariant every other in running[..done] {
      @cues[other].shows(palette, frame, palettes, runs[other], levels)
    }

    invariant every entry in 0..@start.size {
      palette[entry] == palettes[frame - 1][entry] or any cue in @cues { cue.moves(entry, frame) }
    }

    cue = @cues[number]
    run = runs[number]
    fraction = cue.fraction_on(frame, run)
    levels.set_colors(edit palette, palettes[cue.begin], cue.target, run.entries, fraction)
  }

  palette
}

// How far the cue has gone on one of the timeline's frames.
fn Cue.fraction_on(self, frame: Int, run: Run) -> Fraction {
  proved require 0 <= @begin <= frame < @begin + run.fractions.size

  run.fractions[frame - @begin]
}

// Whether a cue moves an entry between a frame and the one before it.
pub spec fn Cue.moves(self, entry: Int, frame: Int) -> Bool {
  @entries.has(entry) and @begin < frame <= @begin + @frame_count
}

// Whether there's a cue with this number, which moves any entries on a frame.
spec fn Timeline.is_running(self, number: Int, frame: Int) -> Bool {
  0 <= number < @cues.size
    and @cues[number].entries.size > 0
    and @cues[number].begin < frame <= @cues[number].begin + @cues[number].frame_count
}

// Whether a palette is the one for a frame, given the palettes before it.
spec fn Timeline.shows(
  self,
  palette: [Color],
  frame: Int,
  palettes: [List<Color>],
  runs: [Run],
  levels: Levels,
) -> Bool {
  (every number, cue in @cues {
    if @is_running(number, frame) { cue.shows(palette, frame, palettes, runs[number], levels) }
  })
    and every entry in 0..@start.size {
      palette[entry] == palettes[frame - 1][entry] or any cue in @cues { cue.moves(entry, frame) }
    }
}

spec fn Cue.shows(
  self,
  palette: [Color],
  frame: Int,
  palettes: [List<Color>],
  run: Run,
  levels: Levels,
) -> Bool {
  every entry in @entries {
    palette[entry]
      == levels.color_at(palettes[@begin][entry], @target[entry], @fraction_on(frame, run))
  }
}

spec fn Timeline.has_runs(self, runs: [Run]) -> Bool {
  runs.size == @cues.size and every number, cue in @cues { cue.has_run(runs[number]) }
}

// Whether a run has the cue's entries and steps. This doesn't depend on the curve.
spec fn Cue.has_run(self, run: Run) -> Bool {
  (every entry: Int { run.entries.has(entry) == @entries.has(entry) })
    and run.entries.size <= @target.size
    and @has_steps(run)
}

// Whether a run has a step for each of the cue's frames, and lands, unless the cue has no entries.
spec fn Cue.has_steps(self, run: Run) -> Bool {
  if @entries.size == 0 { return run.fractions.size == 0 }
  0 <= @frame_count == run.fractions.size - 1 and run.fractions[@frame_count] == one
}

// Whether each step goes as far as was requested, short of turning back or passing the end, and
// says whether it was held or capped.
internal spec fn Cue.is_followed_by(self, run: Run) -> Bool {
  every step, fraction in run.fractions {
    requested = @requested_on(step)
    corrections.is_corrected(fraction, requested, run.fraction_before(step))
      and (run.corrections[step] == :held) == (requested < fraction)
      and (run.corrections[step] == :capped) == (requested > one)
  }
}

internal spec fn Cue.requested_on(self, step: Int) -> Int {
  if step <= 0 { return 0 }
  if step >= @frame_count { return one }
  @curve(@progress_of(step))
}

// Step n of N has n × 65,536 / N, rounded up, but never more than 65,535.
spec fn Cue.progress_of(self, step: Int) -> Int {
  require @frame_count > 0

  min((step * 65_536 + @frame_count - 1) / @frame_count, 65_535)
}

// How many times the cue's curve is to be asked.
spec fn Cue.questions(self) -> Int {
  if @entries.size == 0 { 0 } else { @frame_count - 1 }
}

spec fn Run.fraction_before(self, step: Int) -> Int {
  if 1 <= step <= @fractions.size { @fractions[step - 1] } else { 0 }
}
