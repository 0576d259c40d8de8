#!/bin/sh
# Any list of bytes compiles as the levels, and text doesn't.
set -eu

. test/support/project.sh
add_package

# Writes a program that's handed a setting of some type, and gives it as the levels in this call.
write_levels_program() {
  cat > src/main.stet <<END
import retro/palette_fade { Color, Fade }
import retro/palette_fade/curves
import retro/palette_fade/timelines { Cue, Timeline }

fn fade_out(setting: $1) -> List<u8> {
  start = [Color.rgb(0xffffff)]
  target = [Color.rgb(0)]
  $2
}

fn main() { Console.print("{fade_out($3).map(Int)}") }
END
}

as_fade='fade = Fade { start, target, frame_count: 5, entries: [0] }
  fade.plan(curves.linear, setting).frames.map(frame => frame.palette[0].red)'
as_timeline='cue = Cue { begin: 0, frame_count: 5, target, entries: [0], curve: curves.linear }
  Timeline { start, frame_count: 5, cues: [cue] }.plan(setting).palettes.map(row => row[0].red)'

for call in "$as_fade" "$as_timeline"; do
  for type in 'List<u8>' '[u8]' '[u8; 4]'; do
    write_levels_program "$type" "$call" '[0, 85, 170, 255]'
    run "a program with its levels in a $type"
    expect_printed "[255, 170, 170, 85, 85, 0]"
  done

  for type in Text Str; do
    write_levels_program "$type" "$call" '"0, 85, 170, 255"'
    expect_error '^src/main.stet:9:.*error: type-mismatch'
  done
done
