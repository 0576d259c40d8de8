#!/bin/sh
# Programs from before there were levels, which still have to work. Each did with the package as it
# was then, so don't change them.
set -eu

. test/support/project.sh
add_package

# A program may name every field, compare plans and pass `plan` by its name.
cat > src/main.stet <<'END'
import retro/palette_fade { Fade, Plan }
import retro/palette_fade/curves
import retro/palette_fade/timelines { Timeline }

fn main() {
  asked = Fade { start: [], target: [], frame_count: 6, entries: [] }
  plan = asked.plan(curves.linear)
  Plan { fade, frames } = plan
  Fade { start, target: _, frame_count, entries: _ } = fade
  timeline = Timeline { start, frame_count, cues: [] }
  Timeline { start: _, frame_count: _, cues: _ } = timeline
  palettes = [timeline].map(Timeline.plan)[0].palettes
  Console.print("{frames.size} {palettes.size} {plan == asked.plan(curves.linear)}")
}
END
run "a program that names every field"
expect_printed "7 7 true"

# The rest are released, since their own proofs rely on a plan that they're handed.
cat > src/main.stet <<'END'
import retro/palette_fade { Color, Fade, Plan, one }
import retro/palette_fade/curves

fn color_on(plan: Plan, number: Size, entry: Int) -> Color {
  require number < plan.frames.size and plan.fade.entries.has(entry)
  claim if plan.frames[number].fraction == one { result == plan.fade.target[entry] }

  plan.frames[number].palette[entry]
}

fn main() {
  fade = Fade { start: [Color.rgb(0x646464)], target: [Color.rgb(0)], frame_count: 4, entries: [0] }
  Console.print("{color_on(fade.plan(curves.linear), 1, 0)}")
}
END
release "a program that relies on the target at 1.0"
expect_printed "#4b4b4b"

cat > src/main.stet <<'END'
must not panic

import retro/palette_fade { Color, Fade, Plan, one }
import retro/palette_fade/curves

fn check_waiting(plan: Plan) {
  for frame in plan.frames {
    for entry in plan.fade.entries {
      if frame.fraction == 0 and frame.palette[entry] != plan.fade.start[entry] { panic("moved") }
    }
  }
}

fn main() {
  fade = Fade { start: [Color.rgb(0x646464)], target: [Color.rgb(0)], frame_count: 4, entries: [0] }
  check_waiting(fade.plan(curves.linear))
  Console.print("ok")
}
END
release "a program that relies on the start at 0"
expect_printed ok

cat > src/main.stet <<'END'
import retro/palette_fade { Color, Fade, Plan }
import retro/palette_fade/curves

fn needs_copying(plan: Plan, number: Size, entry: Int) -> Bool {
  require 0 < number < plan.frames.size and plan.fade.entries.has(entry)
  claim result or plan.frames[number].palette[entry] == plan.frames[number - 1].palette[entry]

  plan.frames[number].fraction != plan.frames[number - 1].fraction
}

fn main() {
  fade = Fade { start: [Color.rgb(0x646464)], target: [Color.rgb(0)], frame_count: 4, entries: [0] }
  Console.print("{needs_copying(fade.plan(curves.linear), 1, 0)}")
}
END
release "a program that skips the frames that are held"
expect_printed true
