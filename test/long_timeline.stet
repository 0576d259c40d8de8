// Plans a ten-minute show against the clock, and then the largest timelines that the limits allow.
// It checks every value in them.
import palette_fade { Color, Fade }
import palette_fade/timelines { Cue, Timeline, TimelinePlan }
import ./support/samples { eight_levels, sawtooth }

fn main() {
  // The show, with cues that move every entry, and with 250 at once that move one each.
  for groups in [1, 250] {
    show = timeline_of(256, 36_000, groups, 2_000 / groups)
    time_show(show, [])
    time_show(show, eight_levels)
    time_show(show, List.filled_by(256, value => u8(value)))
  }

  // The most colors, all in their own cues.
  largest = timeline_of(256, 390_624, 256, 1)
  check_plan(largest.plan(), [])
  check_plan(largest.plan(eight_levels), eight_levels)

  // The most frames, with a cue for each, and then with a clash at the end of the list.
  var cuts = timeline_of(1, 1_000_000, 1, 1_000_000)
  check_plan(cuts.plan(), [])
  cuts.cues.push(cuts.cues[999_998])
  cuts.check() catch problem {
    if problem == :clash(1_000_000, 999_998, 0) { return }
  }

  panic("the clash wasn't found")
}

fn time_show(show: Timeline, levels: List<u8>) {
  began = Clock.monotonic()
  plan = show.plan(levels)
  took = Clock.monotonic() - began

  // It takes 0.3 s at most. The rest is room for a slow or busy machine.
  if took > 3s { panic("the show took {took} with {levels.size} levels") }
  check_plan(plan, levels)
}

fn palette(size: Size, seed: Int) -> List<Color> {
  List.filled_by(size, entry => Color.rgb((entry * 0x010305 + seed * 0x5b3d71) % 0x100_0000))
}

// Splits the entries into groups, and keeps each moving throughout by cues that meet. The latest
// cues are listed first.
fn timeline_of(size: Size, frame_count: Int, groups: Int, cues_each: Int) -> Timeline {
  length = frame_count / cues_each
  var cues = List<Cue>()
  for at in reverse 0..cues_each {
    for group in 0..groups {
      entries = List.filled_by(size, entry => entry).filter(entry => entry % groups == group)
      target = palette(size, at + group + 1)
      cues.push(Cue { begin: at * length, frame_count: length, target, entries, curve: sawtooth })
    }
  }

  Timeline { start: palette(size, 0), frame_count, cues }
}

// Compares each cue with a single fade of just its entries.
fn check_plan(plan: TimelinePlan, levels: List<u8>) {
  if plan.palettes[0] != plan.timeline.start { panic("frame zero isn't the start") }
  for number, cue in plan.timeline.cues {
    fade = Fade {
      start: cue.entries.map(entry => plan.palettes[cue.begin][entry]),
      target: cue.entries.map(entry => cue.target[entry]),
      frame_count: cue.frame_count,
      entries: List.filled_by(cue.entries.size, at => at),
    }

    for step, frame in fade.plan(sawtooth, levels).frames {
      for at, entry in cue.entries {
        if plan.palettes[cue.begin + step][entry] != frame.palette[at] {
          panic("cue {number} differs from its single fade on step {step}")
        }
      }
    }
  }
}
