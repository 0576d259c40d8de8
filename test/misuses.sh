#!/bin/sh
# A program that misuses the package is refused, and is told why.
set -eu

. test/support/project.sh
add_package

# Writes a program that runs these lines on a fade of 6 frames, with any further import.
write_program() {
  cat > src/main.stet <<END
import retro/palette_fade { Fade }
${2:-}

fn main() {
  fade = Fade { start: [], target: [], frame_count: 6, entries: [] }
$1
}
END
}

# A curve can't change anything.
write_program '  var calls = 0
  _ = fade.plan(progress => { calls += 1; progress })
  Console.print("{calls}")'
expect_error 'error: capture-edited'

# Nobody can change a plan once it's made.
write_program '  var plan = fade.plan(progress => progress)
  plan.frames.clear()'
expect_error 'error: private-field'

write_program '  timeline = Timeline { start: fade.start, frame_count: 6, cues: [] }
  var plan = timeline.plan()
  plan.palettes.clear()' 'import retro/palette_fade/timelines { Timeline }'
expect_error 'error: private-field'

# A picture can be scaled, but not to a full brightness of 0.
write_program '  plan = fade.plan(progress => progress)
  _ = preview.svg_scaled(plan, 63)
  _ = preview.svg_scaled(plan, 0) catch e { Console.print("{e}") }' \
  'import retro/palette_fade/preview'
run "a scaled picture"
expect_line '^the full brightness is 0,'
