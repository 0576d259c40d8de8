// A cue does just what the single fade that it stands for would do.

part of proved

// Plans the single fade that a cue stands for, from the palette on the cue's beginning frame and
// with the timeline's levels. `Timeline.plan` claims that every plan follows its curves.
pub fn single_fade_for(plan: TimelinePlan, number: Size) -> Plan fails Problem {
  require number < plan.timeline.cues.size and plan.timeline.cues[number].entries.size > 0
  claim succeeds

  spec begin = plan.timeline.cues[number].begin

  // The cue's entries take exactly that fade's colors, whatever other cues there are.
  claim if succeeds and plan.follows_its_curves() {
    every step, frame in result.frames {
      every entry in plan.timeline.cues[number].entries {
        plan.palettes[begin + step][entry] == frame.palette[entry]
      }
    }
  }

  // It's held and capped on the same steps.
  claim if succeeds and plan.follows_its_curves() {
    every step, frame in result.frames {
      (plan.runs[number].corrections[step] == :held) == (frame.requested < frame.fraction)
        and (plan.runs[number].corrections[step] == :capped) == (frame.requested > frame.fraction)
    }
  }

  cue = plan.timeline.cues[number]
  fade = Fade {
    start: plan.palettes[cue.begin],
    target: cue.target,
    frame_count: cue.frame_count,
    entries: cue.entries,
  }

  single = fade.plan(progress => cue.curve(progress), plan.levels)

  // The two have the same answers from the curve, and so they go as far on each step.
  prove every step, frame in single.frames { frame.requested == cue.requested_on(step) }
  proof if plan.follows_its_curves() {
    go_as_far(run_fractions(plan.runs[number]), plan_fractions(single), cue.frame_count)
  }

  // Both round that point to the same levels, which can only be done in one way.
  prove every step in 1..cue.frame_count {
    every entry in cue.entries {
      if plan.follows_its_curves() {
        plan.palettes[begin + step][entry] == single.frames[step].palette[entry]
      }
    }
  } by {
    rounds_one_way(
      plan.palettes[begin + step][entry],
      single.frames[step].palette[entry],
      plan.palettes[begin][entry],
      cue.target[entry],
      single.frames[step].fraction,
      plan.levels,
      plan.levels,
    )
  }

  single
}
