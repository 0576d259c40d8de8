#!/bin/sh
# Nothing in the package stops the release of a game that must not panic. This game calls every
# function that it can, with any arguments and with curves of its own.
set -eu

. test/support/project.sh
add_package

cat > src/main.stet <<'END'
must not panic

import retro/palette_fade { Color, Fade, Fraction, Rgb, one }
import retro/palette_fade/curves
import retro/palette_fade/preview
import retro/palette_fade/timelines { Cue, Timeline }

type Steps = List<Int> where 1 <= it.size <= 65_537

fn lookup(progress: Fraction, steps: Steps) -> Int { steps[progress * (steps.size - 1) / one] }

fn show_fade(fade: Fade, steps: Steps, levels: List<u8>, full: Int) {
  fade.check() catch problem { Console.print("{problem}") }
  plan = fade.plan(progress => lookup(progress, steps), levels)
  Console.print(preview.listing(plan))
  Console.print(preview.svg(plan))
  Console.print(preview.svg_scaled(plan, full) catch problem { "{problem}" })
}

fn show_timeline(timeline: Timeline, levels: List<u8>, full: Int) {
  timeline.check() catch problem { Console.print("{problem}") }
  plan = timeline.plan(levels)
  Console.print(preview.timeline_listing(plan))
  Console.print(preview.timeline_svg(plan))
  Console.print(preview.timeline_svg_scaled(plan, full) catch problem { "{problem}" })
}

fn mix(from: Rgb, to: Rgb, fraction: Fraction) -> Color {
  Color.rgb(from).toward(Color.rgb(to), fraction)
}

fn main() {
  start = [mix(0x204060, 0xffffff, one / 2)]
  target = [Color.rgb(0)]
  steps: Steps = [0, -5, 70_000, 65_536]
  cues = [
    Cue { begin: 0, frame_count: 3, target, entries: [0], curve: lookup(_, steps) },
    Cue { begin: 3, frame_count: 3, target: start, entries: [0], curve: curves.linear },
    Cue { begin: 6, frame_count: 3, target, entries: [0], curve: curves.ease_in },
    Cue { begin: 9, frame_count: 3, target: start, entries: [0], curve: curves.ease_out },
    Cue { begin: 12, frame_count: 3, target, entries: [0], curve: curves.ease_in_out },
  ]

  show_fade(Fade { start, target, frame_count: 3, entries: [0] }, steps, [0, 255], 63)
  show_timeline(Timeline { start, frame_count: 15, cues }, [0, 255], 63)
}
END

# A function that's added to a public module, to one of its parts or to Color has to be called too.
public=$(grep -l '^pub module\|^part of' "$package"/*.stet)
names=$(sed -n 's/^pub \(inline \)\{0,1\}fn \([A-Za-z]*\.\)\{0,1\}\([a-z_0-9]*\).*/\3/p' \
  $public "$package/color.stet")
for name in $names; do
  grep -q "\.$name\b" src/main.stet || fail "this game doesn't call $name" src/main.stet
done

release "a game that calls every function"

# A game's own curve can still stop its release.
sed 's/^type Steps = .*/type Steps = List<Int>/' src/main.stet > risky.txt
mv risky.txt src/main.stet
if stet prove > proved.txt 2>&1; then fail "a curve that may panic was accepted" proved.txt; fi
grep -q '^src/main.stet:10:.*unproved' proved.txt || fail "the curve wasn't blamed" proved.txt
