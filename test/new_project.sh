#!/bin/sh
# Adds the package to a new project, and uses it as a user would.
set -eu

. test/support/project.sh

# `stet prove` passes even if a module lacks its `must not panic`, and only `stet add` tells.
add_package
if grep -qi 'unproved\|not proved\|panic' added.txt; then
  fail "adding it reported something that isn't proved" added.txt
fi

# Runs one of the README's examples, which has to begin by printing one of its listings. It's given
# their numbers, and the listing's count of lines.
expect_listing() {
  example "$1" > src/main.stet
  stet run > printed.txt 2> errors.txt || fail "the README's example $1 doesn't run" errors.txt
  awk -v n="$2" '/^    frame / { inside = ++seen == n } /^$/ { inside = 0 } inside' \
    "$package/README.md" | sed 's/^    //' > shown.txt
  head -n "$3" printed.txt | cmp -s - shown.txt || fail "the README shows other output" printed.txt
}

expect_listing 1 1 6  # The single fade.
expect_listing 3 2 8  # The flash.
expect_listing 5 3 6  # The levels.

# A program from before there were levels may name every field, compare plans and pass `plan` by
# its name.
cat > src/main.stet <<'END'
import retro/palette_fade { Fade, Plan }
import retro/palette_fade/curves
import retro/palette_fade/timelines { Timeline }

fn main() {
  asked = Fade { start: [], target: [], frame_count: 6, entries: [] }
  plan = asked.plan(curves.linear)
  Plan { fade, frames } = plan
  Fade { start, target: _, frame_count, entries: _ } = fade
  timeline = Timeline { start, frame_count, cues: [] }
  Timeline { start: _, frame_count: _, cues: _ } = timeline
  palettes = [timeline].map(Timeline.plan)[0].palettes
  Console.print("{frames.size} {palettes.size} {plan == asked.plan(curves.linear)}")
}
END
stet run > printed.txt 2> errors.txt || fail "an older program doesn't run" errors.txt
[ "$(cat printed.txt)" = "7 7 true" ] || fail "an older program has changed" printed.txt

# Its fourth example gives a cue a table. A project that has one still passes its own proofs.
cat > src/main.stet <<END
import retro/palette_fade { Color, Fraction, one }
import retro/palette_fade/preview
import retro/palette_fade/timelines { Cue, Timeline }

$(example 4)

fn main() {
  cues = [flicker([Color.rgb(0x646464)])]
  plan = Timeline { start: [Color.rgb(0)], frame_count: 4, cues }.plan()
  Console.print(preview.timeline_listing(plan))
}
END
stet run > printed.txt 2> errors.txt || fail "the README's cue doesn't run" errors.txt
grep -q '^ *2  0 held  *#323232$' printed.txt && grep -q '^ *3  0 capped  #646464$' printed.txt ||
  fail "the README's cue picks the wrong steps" printed.txt
stet prove > proved.txt 2>&1 || fail "a project with a cue isn't proved" proved.txt

# Writes a program that runs these lines on a fade of 6 frames, with any further imports.
write_program() {
  cat > src/main.stet <<END
import retro/palette_fade { Fade }${2:-}

fn main() {
  fade = Fade { start: [], target: [], frame_count: 6, entries: [] }
$1
}
END
}

# Its second one gives each frame its own step.
write_program "$(example 2 | sed 's/^/  /')
  Console.print(\"{plan.frames.map(frame => frame.requested)}\")"
stet run > printed.txt 2> errors.txt || fail "the README's table doesn't run" errors.txt
[ "$(cat printed.txt)" = "[0, 2000, 9000, 30000, 52000, 62000, 65536]" ] ||
  fail "the README's table picks the wrong steps" printed.txt

# A user can scale a picture, and is told why a full brightness is refused.
write_program '  plan = fade.plan(progress => progress)
  _ = preview.svg_scaled(plan, 63)
  _ = preview.svg_scaled(plan, 0) catch e { Console.print("{e}") }' '
import retro/palette_fade/preview'
stet run > printed.txt 2> errors.txt || fail "a scaled picture doesn't run" errors.txt
grep -q '^the full brightness is 0,' printed.txt || fail "the reason isn't given" printed.txt

expect_refused() {
  write_program "$2" "${3:-}"
  if stet check > checked.txt 2>&1; then fail "this misuse was accepted:" src/main.stet; fi
  grep -q "error: $1" checked.txt || fail "a misuse was refused for another reason" checked.txt
}

# A curve can't change anything, and nobody can change a plan once it's made.
expect_refused capture-edited "  var calls = 0
  _ = fade.plan(progress => { calls += 1; progress })
  Console.print(\"{calls}\")"
expect_refused private-field "  var plan = fade.plan(progress => progress)
  plan.frames.clear()"
expect_refused private-field "  timeline = Timeline { start: fade.start, frame_count: 6, cues: [] }
  var plan = timeline.plan()
  plan.palettes.clear()" '
import retro/palette_fade/timelines { Timeline }'

# Writes a program that's handed a setting of some type, and gives it as the levels in this call.
write_levels_program() {
  cat > src/main.stet <<END
import retro/palette_fade { Color, Fade }
import retro/palette_fade/curves
import retro/palette_fade/timelines { Cue, Timeline }

fn fade_out(setting: $1) -> List<u8> {
  start = [Color.rgb(0xffffff)]
  target = [Color.rgb(0)]
  $2
}

fn main() { Console.print("{fade_out($3).map(Int)}") }
END
}

as_fade='fade = Fade { start, target, frame_count: 5, entries: [0] }
  fade.plan(curves.linear, setting).frames.map(frame => frame.palette[0].red)'
as_timeline='cue = Cue { begin: 0, frame_count: 5, target, entries: [0], curve: curves.linear }
  Timeline { start, frame_count: 5, cues: [cue] }.plan(setting).palettes.map(row => row[0].red)'

# Lists of bytes are levels, and text isn't.
for call in "$as_fade" "$as_timeline"; do
  for type in 'List<u8>' '[u8]' '[u8; 4]'; do
    write_levels_program "$type" "$call" '[0, 85, 170, 255]'
    stet run > printed.txt 2> errors.txt || fail "levels in a $type don't run" errors.txt
    expect_printed "[255, 170, 170, 85, 85, 0]"
  done

  for type in Text Str; do
    write_levels_program "$type" "$call" '"0, 85, 170, 255"'
    if stet check > checked.txt 2>&1; then fail "text was accepted as levels:" src/main.stet; fi
    grep -q '^src/main.stet:9:.*error: type-mismatch' checked.txt ||
      fail "text was refused for another reason" checked.txt
  done
done
