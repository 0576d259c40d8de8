#!/bin/sh
# Releases games that must not panic. A release proves that again of the package's code, from the
# game's side, so it can fail even though the package's own proofs pass.
set -eu

. test/support/project.sh
add_package

{ printf 'must not panic\n\n'; example flash; } > src/main.stet
release "the README's flash"

cat > src/main.stet <<'END'
must not panic

import retro/palette_fade/timelines { Timeline }

fn main() {
  plan = Timeline { start: [], frame_count: 1, cues: [] }.plan()
  Console.print("{plan.palettes.size}")
}
END
release "a timeline with no cues"
expect_printed 2

cat > src/main.stet <<'END'
must not panic

import retro/palette_fade { Color, Fade }
import retro/palette_fade/curves
import retro/palette_fade/preview
import retro/palette_fade/timelines { Cue, Timeline }

const levels: List<u8> = [0, 85, 170, 255]

fn main() {
  start = [Color.rgb(0x204060), Color.rgb(0x808080)]
  white = List.filled(2, Color.rgb(0xffffff))
  flash = Timeline {
    start,
    frame_count: 6,
    cues: [
      Cue { begin: 0, frame_count: 2, target: white, entries: [0], curve: curves.linear },
      Cue { begin: 2, frame_count: 4, target: start, entries: [0], curve: curves.ease_out },
    ],
  }

  for plan in [flash.plan(), flash.plan(levels)] {
    Console.print(preview.timeline_listing(plan))
    Console.print(preview.timeline_svg(plan))
    Console.print(preview.timeline_svg_scaled(plan, 63))
  }

  fade = Fade { start, target: white, frame_count: 4, entries: [0] }
  for plan in [fade.plan(curves.linear), fade.plan(curves.linear, levels)] {
    Console.print(preview.listing(plan))
    Console.print(preview.svg(plan))
    Console.print(preview.svg_scaled(plan, 63))
  }
}
END
release "a game with both kinds of fade"
[ "$(grep -c '^frame \|^<svg ' printed.txt)" = 12 ] || fail "a preview is missing" printed.txt
