// This file is only here for its proofs, and the package's users can't import it.
//
// A function that takes a closure is proved for the closures that the package gives it. These two
// stand for any curve that a user could write.
//
// allow(not-assumed): no importer can call these, and some are about curves that importers store.

import ./level_lists { Levels }
import ./palette_fade { Color, Fade, Fraction, Plan, Problem, one }
import ./timelines { Cue, Timeline, TimelinePlan, TimelineProblem }

// Frame n of N has n × 65,536 / N, rounded up, but never more than 65,535.
spec fn progress_of(number: Int, frame_count: Int) -> Int {
  require frame_count > 0

  min((number * 65_536 + frame_count - 1) / frame_count, 65_535)
}

// Every curve whose answer depends only on the progress is some table of answers.
pub type AnyTable = List<Int> where it.size == one + 1

pub fn plan_with_any_table(fade: Fade, answers: AnyTable, levels: [u8]) -> Plan fails Problem {
  claim succeeds == fade.is_valid()

  // Each frame uses the curve's answer for that frame's progress.
  claim if succeeds {
    every number in 1..fade.frame_count {
      result.frames[number].requested == answers[progress_of(number, fade.frame_count)]
    }
  }

  // No more colors are worked out than the plan holds, however often an entry is listed.
  claim if succeeds {
    Levels.color_at.calls.size <= (fade.frame_count + 1) * fade.start.size
  }

  // The code's progress is the one that's specified.
  prove if fade.is_valid() {
    every number in 1..fade.frame_count {
      palette_fade.progress_at(number, fade.frame_count) == progress_of(number, fade.frame_count)
    }
  }

  fade.plan(progress => answers[progress], levels)
}

// Any other curve reads a port, and may give a different answer each time that it's asked.
pub port AnyCurve {
  at(progress: Fraction) readonly -> Int
}

pub fn plan_with_any_answers(fade: Fade, levels: [u8]) -> Plan fails Problem {
  claim terminates
  claim succeeds == fade.is_valid()
  claim if not fade.is_valid() { AnyCurve.at never called }

  // The curve is asked once for each frame in between, in order, and that frame uses its answer.
  claim if succeeds { AnyCurve.at.calls.size == fade.frame_count - 1 }
  claim if succeeds {
    every earlier, call in AnyCurve.at.calls {
      call.args.progress == progress_of(earlier + 1, fade.frame_count)
        and call.result == result.frames[earlier + 1].requested
    }
  }

  // The plain lookup in a table with a value for each frame finds that frame's own step.
  claim if succeeds and fade.frame_count <= 65_536 {
    every earlier, call in AnyCurve.at.calls {
      call.args.progress * fade.frame_count / one == earlier + 1
    }
  }

  // However long the fade is, no frame in between is taken for the first or the final one.
  claim every call in AnyCurve.at.calls { 0 < call.args.progress < one }

  fade.plan(progress => AnyCurve.at(progress), levels)
}

// A call of a cue's curve is proved for the functions that the package stores in a cue. Such a
// function can't use a port, so it's always some table of answers, and this stands for them all.
pub fn with_any_table(cue: Cue, answers: AnyTable) -> Cue {
  Cue { ..cue, curve: answer_in(_, answers) }
}

fn answer_in(progress: Fraction, answers: AnyTable) -> Int { answers[progress] }

pub fn plan_any_timeline(timeline: Timeline, levels: [u8]) -> TimelinePlan fails TimelineProblem {
  claim terminates

  timeline.plan(levels)
}

// Plans the single fade that a cue stands for, from the palette on the cue's beginning frame and
// with the timeline's levels. `Timeline.plan` claims that every plan follows its curves.
pub fn single_fade_for(plan: TimelinePlan, number: Size) -> Plan fails Problem {
  require number < plan.timeline.cues.size and plan.timeline.cues[number].entries.size > 0
  claim succeeds

  spec begin = plan.timeline.cues[number].begin

  // The cue's entries take exactly that fade's colors, whatever other cues there are.
  claim if succeeds and plan.follows_its_curves() {
    every step, frame in result.frames {
      every entry in plan.timeline.cues[number].entries {
        plan.palettes[begin + step][entry] == frame.palette[entry]
      }
    }
  }

  // It's held and capped on the same steps.
  claim if succeeds and plan.follows_its_curves() {
    every step, frame in result.frames {
      (plan.runs[number].corrections[step] == :held) == (frame.requested < frame.fraction)
        and (plan.runs[number].corrections[step] == :capped) == (frame.requested > frame.fraction)
    }
  }

  cue = plan.timeline.cues[number]
  fade = Fade {
    start: plan.palettes[cue.begin],
    target: cue.target,
    frame_count: cue.frame_count,
    entries: cue.entries,
  }

  single = fade.plan(progress => cue.curve(progress), plan.levels)

  // The two have the same answers from the curve, and so they go as far on each step.
  prove every step, frame in single.frames { frame.requested == cue.requested_on(step) }
  proof if plan.follows_its_curves() {
    go_as_far(run_fractions(plan.runs[number]), plan_fractions(single), cue.frame_count)
  }

  // Both round that point to the same levels, which can only be done in one way.
  prove every step in 1..cue.frame_count {
    every entry in cue.entries {
      if plan.follows_its_curves() {
        plan.palettes[begin + step][entry] == single.frames[step].palette[entry]
      }
    }
  } by {
    rounds_one_way(
      plan.palettes[begin + step][entry],
      single.frames[step].palette[entry],
      plan.palettes[begin][entry],
      cue.target[entry],
      single.frames[step].fraction,
      plan.levels,
      plan.levels,
    )
  }

  single
}

// Two fades go as far on every step, if they do on each step that they begin from the same point.
proof fn go_as_far(a: [Int], b: [Int], last: Int) {
  require 0 <= last < a.size == b.size and a[0] == b[0]
  require every step in 1..a.size {
    if a[step - 1] == b[step - 1] { a[step] == b[step] }
  }

  claim every step in 0..=last { a[step] == b[step] }

  if last > 0 { go_as_far(a, b, last - 1) }
}

spec fn plan_fractions(plan: Plan) -> [Int] { plan.frames.map(frame => Int(frame.fraction)) }

spec fn run_fractions(run: timelines.Run) -> [Int] { run.fractions.map(fraction => Int(fraction)) }

spec fn has_same_levels(a: [u8], b: [u8]) -> Bool {
  every level: u8 { a.has(level) == b.has(level) }
}

// The order of a fade's levels, and any repeats, make no difference to its colors.
pub fn plan_fade_twice(fade: Fade, answers: AnyTable, levels: [u8], relisted: [u8]) -> (Plan, Plan)
    fails Problem {
  proved require has_same_levels(levels, relisted)
  claim if succeeds {
    every number in 0..=fade.frame_count {
      every entry in 0..fade.start.size {
        result.0.frames[number].palette[entry] == result.1.frames[number].palette[entry]
      }
    }
  }

  a = plan_with_any_table(fade, answers, levels)
  b = plan_with_any_table(fade, answers, relisted)
  proof go_as_far(plan_fractions(a), plan_fractions(b), fade.frame_count)
  prove every number in 1..fade.frame_count {
    every entry in fade.entries {
      a.frames[number].palette[entry] == b.frames[number].palette[entry]
    }
  } by {
    rounds_one_way(
      a.frames[number].palette[entry],
      b.frames[number].palette[entry],
      fade.start[entry],
      fade.target[entry],
      a.frames[number].fraction,
      levels,
      relisted,
    )
  }

  (a, b)
}

proof fn rounds_one_way(
  a: Color,
  b: Color,
  start: Color,
  target: Color,
  fraction: Int,
  levels: [u8],
  relisted: [u8],
) {
  require has_same_levels(levels, relisted)
  require level_lists.is_rounded(a, start, target, fraction, levels)
  require level_lists.is_rounded(b, start, target, fraction, relisted)
  claim a == b

  prove if levels.size > 0 { relisted.has(levels[0]) }
  prove if relisted.size > 0 { levels.has(relisted[0]) }

  if levels.size > 0 and fraction != 0 and fraction != one {
    takes_one_level(a.red, b.red, start.red, target.red, fraction, levels, relisted)
    takes_one_level(a.green, b.green, start.green, target.green, fraction, levels, relisted)
    takes_one_level(a.blue, b.blue, start.blue, target.blue, fraction, levels, relisted)
  }
}

proof fn takes_one_level(
  a: u8,
  b: u8,
  start: u8,
  target: u8,
  fraction: Int,
  levels: [u8],
  relisted: [u8],
) {
  require has_same_levels(levels, relisted) and fraction != one
  require level_lists.takes_nearest(a, start, target, fraction, levels)
  require level_lists.takes_nearest(b, start, target, fraction, relisted)
  claim a == b

  prove every level in levels { relisted.has(level) }
  prove every level in relisted { levels.has(level) }
}

// Nor do they to a timeline's.
pub fn plan_timeline_twice(
  timeline: Timeline,
  levels: [u8],
  relisted: [u8],
) -> (TimelinePlan, TimelinePlan) fails TimelineProblem {
  proved require has_same_levels(levels, relisted)
  claim if succeeds { agree_up_to(result.0, result.1, timeline.frame_count) }

  a = timeline.plan(levels)
  b = timeline.plan(relisted)
  proof timelines_agree(a, b, timeline.frame_count)
  (a, b)
}

spec fn agree_up_to(a: TimelinePlan, b: TimelinePlan, last: Int) -> Bool {
  every frame in 0..=last {
    every entry in 0..a.timeline.start.size { a.palettes[frame][entry] == b.palettes[frame][entry] }
  }
}

proof fn timelines_agree(a: TimelinePlan, b: TimelinePlan, last: Int) {
  require identical(a.timeline, b.timeline) and has_same_levels(a.levels, b.levels)
  require a.follows_its_curves() and b.follows_its_curves()
  require 0 <= last <= a.timeline.frame_count
  claim agree_up_to(a, b, last)

  if last > 0 {
    timelines_agree(a, b, last - 1)
    prove every number, cue in a.timeline.cues {
      every entry in cue.entries {
        if cue.begin < last < cue.begin + cue.frame_count {
          a.palettes[last][entry] == b.palettes[last][entry]
        }
      }
    } by {
      step = last - cue.begin
      prove cue.is_followed_by(a.runs[number]) and cue.is_followed_by(b.runs[number])
      prove a.runs[number].fractions.size == b.runs[number].fractions.size == cue.frame_count + 1
      go_as_far(run_fractions(a.runs[number]), run_fractions(b.runs[number]), step)
      rounds_one_way(
        a.palettes[cue.begin + step][entry],
        b.palettes[cue.begin + step][entry],
        a.palettes[cue.begin][entry],
        cue.target[entry],
        a.runs[number].fractions[step],
        a.levels,
        b.levels,
      )
    }
  }
}

spec fn can_show(levels: [u8], color: Color) -> Bool {
  levels.has(color.red) and levels.has(color.green) and levels.has(color.blue)
}

// A machine that can show an entry's start and its target can show it on every frame.
pub fn plan_fade_for_machine(fade: Fade, levels: [u8]) -> Plan fails Problem {
  claim if succeeds {
    every frame in result.frames {
      every entry, start in fade.start {
        if can_show(levels, start) and can_show(levels, fade.target[entry]) {
          can_show(levels, frame.palette[entry])
        }
      }
    }
  }

  plan = fade.plan(progress => AnyCurve.at(progress), levels)
  prove every number in 1..fade.frame_count {
    every entry in fade.entries {
      if can_show(levels, fade.start[entry]) and can_show(levels, fade.target[entry]) {
        can_show(levels, plan.frames[number].palette[entry])
      }
    }
  }

  plan
}

proof fn stays_on_levels(shown: Color, start: Color, target: Color, fraction: Int, levels: [u8]) {
  claim if can_show(levels, start)
      and can_show(levels, target)
      and level_lists.is_rounded(shown, start, target, fraction, levels) {
    can_show(levels, shown)
  }
}

// The same goes for an entry of a timeline, if the machine can show the target of each of its cues.
pub proof fn timeline_stays_on_levels(plan: TimelinePlan, entry: Int, last: Int) {
  require 0 <= entry < plan.timeline.start.size and 0 <= last < plan.palettes.size
  require can_show(plan.levels, plan.timeline.start[entry])
  require every cue in plan.timeline.cues {
    if cue.entries.has(entry) { can_show(plan.levels, cue.target[entry]) }
  }

  claim every frame in 0..=last { can_show(plan.levels, plan.palettes[frame][entry]) }

  if last > 0 {
    timeline_stays_on_levels(plan, entry, last - 1)
    prove every number, cue in plan.timeline.cues {
      if cue.entries.has(entry) and cue.begin < last < cue.begin + cue.frame_count {
        can_show(plan.levels, plan.palettes[last][entry])
      }
    } by {
      step = last - cue.begin
      stays_on_levels(
        plan.palettes[cue.begin + step][entry],
        plan.palettes[cue.begin][entry],
        cue.target[entry],
        plan.runs[number].fractions[step],
        plan.levels,
      )
    }
  }
}
