#!/bin/sh
# Runs README.md's examples in a new project.
set -eu

. test/support/project.sh
add_package

# Runs the example with this name, which has to begin by printing the next listing in README.md.
expect_listing() {
  example "$1" > src/main.stet
  run "the README's $1"
  awk -v opening='```stet example='"$1" '
    $0 == opening { is_after = 1 }
    is_after && /^    frame / { inside = 1 }
    inside && /^$/ { exit }
    inside { print substr($0, 5) }' "$package/README.md" > shown.txt
  [ -s shown.txt ] && sed '/^$/,$d' printed.txt | cmp -s - shown.txt ||
    fail "the README shows other output for its $1" printed.txt
}

expect_listing fade
expect_listing flash
expect_listing levels

# The table gives each frame its own step.
cat > src/main.stet <<END
import retro/palette_fade { Fade }

fn main() {
  fade = Fade { start: [], target: [], frame_count: 6, entries: [] }
$(example table | sed 's/^/  /')
  Console.print("{plan.frames.map(frame => frame.requested)}")
}
END
run "the README's table"
expect_printed "[0, 2000, 9000, 30000, 52000, 62000, 65536]"

# So does a cue's table, and a project that has one still passes its own proofs.
cat > src/main.stet <<END
import retro/palette_fade { Color, Fraction, one }
import retro/palette_fade/preview
import retro/palette_fade/timelines { Cue, Timeline }

$(example flicker)

fn main() {
  cues = [flicker([Color.rgb(0x646464)])]
  plan = Timeline { start: [Color.rgb(0)], frame_count: 4, cues }.plan()
  Console.print(preview.timeline_listing(plan))
}
END
run "the README's flicker"
expect_line '^ *2  0 held  *#323232$'
expect_line '^ *3  0 capped  #646464$'
stet prove > proved.txt 2>&1 || fail "a project with a cue isn't proved" proved.txt
