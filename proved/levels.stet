// The rules about levels that take more than one plan or frame to state.

part of proved

// ## The order of the levels, and repeats

// The order of a fade's levels, and any repeats, make no difference to its colors.
pub fn plan_fade_twice(fade: Fade, answers: AnyTable, levels: [u8], relisted: [u8]) -> (Plan, Plan)
    fails Problem {
  proved require has_same_levels(levels, relisted)
  claim if succeeds {
    every number in 0..=fade.frame_count {
      every entry in 0..fade.start.size {
        result.0.frames[number].palette[entry] == result.1.frames[number].palette[entry]
      }
    }
  }

  a = plan_with_any_table(fade, answers, levels)
  b = plan_with_any_table(fade, answers, relisted)
  proof go_as_far(plan_fractions(a), plan_fractions(b), fade.frame_count)
  prove every number in 1..fade.frame_count {
    every entry in fade.entries {
      a.frames[number].palette[entry] == b.frames[number].palette[entry]
    }
  } by {
    rounds_one_way(
      a.frames[number].palette[entry],
      b.frames[number].palette[entry],
      fade.start[entry],
      fade.target[entry],
      a.frames[number].fraction,
      levels,
      relisted,
    )
  }

  (a, b)
}

// The order of a timeline's levels, and any repeats, make no difference to its colors.
pub fn plan_timeline_twice(
  timeline: Timeline,
  levels: [u8],
  relisted: [u8],
) -> (TimelinePlan, TimelinePlan) fails TimelineProblem {
  proved require has_same_levels(levels, relisted)
  claim if succeeds { agree_up_to(result.0, result.1, timeline.frame_count) }

  a = timeline.plan(levels)
  b = timeline.plan(relisted)
  proof timelines_agree(a, b, timeline.frame_count)
  (a, b)
}

spec fn agree_up_to(a: TimelinePlan, b: TimelinePlan, last: Int) -> Bool {
  every frame in 0..=last {
    every entry in 0..a.timeline.start.size { a.palettes[frame][entry] == b.palettes[frame][entry] }
  }
}

proof fn timelines_agree(a: TimelinePlan, b: TimelinePlan, last: Int) {
  require identical(a.timeline, b.timeline) and has_same_levels(a.levels, b.levels)
  require a.follows_its_curves() and b.follows_its_curves()
  require 0 <= last <= a.timeline.frame_count
  claim agree_up_to(a, b, last)

  if last > 0 {
    timelines_agree(a, b, last - 1)
    prove every number, cue in a.timeline.cues {
      every entry in cue.entries {
        if cue.begin < last < cue.begin + cue.frame_count {
          a.palettes[last][entry] == b.palettes[last][entry]
        }
      }
    } by {
      step = last - cue.begin
      prove cue.is_followed_by(a.runs[number]) and cue.is_followed_by(b.runs[number])
      prove a.runs[number].fractions.size == b.runs[number].fractions.size == cue.frame_count + 1
      go_as_far(run_fractions(a.runs[number]), run_fractions(b.runs[number]), step)
      rounds_one_way(
        a.palettes[cue.begin + step][entry],
        b.palettes[cue.begin + step][entry],
        a.palettes[cue.begin][entry],
        cue.target[entry],
        a.runs[number].fractions[step],
        a.levels,
        b.levels,
      )
    }
  }
}

// ## Colors that a machine can show

spec fn can_show(levels: [u8], color: Color) -> Bool {
  levels.has(color.red) and levels.has(color.green) and levels.has(color.blue)
}

// A machine that can show an entry's start and its target can show it on every frame.
pub fn plan_fade_for_machine(fade: Fade, levels: [u8]) -> Plan fails Problem {
  claim if succeeds {
    every frame in result.frames {
      every entry, start in fade.start {
        if can_show(levels, start) and can_show(levels, fade.target[entry]) {
          can_show(levels, frame.palette[entry])
        }
      }
    }
  }

  plan = fade.plan(progress => AnyCurve.at(progress), levels)
  prove every number in 1..fade.frame_count {
    every entry in fade.entries {
      if can_show(levels, fade.start[entry]) and can_show(levels, fade.target[entry]) {
        can_show(levels, plan.frames[number].palette[entry])
      }
    }
  }

  plan
}

proof fn stays_on_levels(shown: Color, start: Color, target: Color, fraction: Int, levels: [u8]) {
  claim if can_show(levels, start)
      and can_show(levels, target)
      and level_lists.is_rounded(shown, start, target, fraction, levels) {
    can_show(levels, shown)
  }
}

// A machine that can show a timeline's entry at the start, and in the target of each cue that lists
// it, can show it on every frame.
pub proof fn timeline_stays_on_levels(plan: TimelinePlan, entry: Int, last: Int) {
  require 0 <= entry < plan.timeline.start.size and 0 <= last < plan.palettes.size
  require can_show(plan.levels, plan.timeline.start[entry])
  require every cue in plan.timeline.cues {
    if cue.entries.has(entry) { can_show(plan.levels, cue.target[entry]) }
  }

  claim every frame in 0..=last { can_show(plan.levels, plan.palettes[frame][entry]) }

  if last > 0 {
    timeline_stays_on_levels(plan, entry, last - 1)
    prove every number, cue in plan.timeline.cues {
      if cue.entries.has(entry) and cue.begin < last < cue.begin + cue.frame_count {
        can_show(plan.levels, plan.palettes[last][entry])
      }
    } by {
      step = last - cue.begin
      stays_on_levels(
        plan.palettes[cue.begin + step][entry],
        plan.palettes[cue.begin][entry],
        cue.target[entry],
        plan.runs[number].fractions[step],
        plan.levels,
      )
    }
  }
}
