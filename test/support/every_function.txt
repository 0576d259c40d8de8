must not panic

import retro/palette_fade { Color, Fade, Fraction, Rgb, one }
import retro/palette_fade/curves
import retro/palette_fade/preview
import retro/palette_fade/timelines { Cue, Timeline }

type Steps = List<Int> where 1 <= it.size <= 65_537

fn lookup(progress: Fraction, steps: Steps) -> Int { steps[progress * (steps.size - 1) / one] }

fn show_fade(fade: Fade, steps: Steps, levels: List<u8>, full: Int) {
  fade.check() catch problem { Console.print("{problem}") }
  plan = fade.plan(progress => lookup(progress, steps), levels)
  Console.print(preview.listing(plan))
  Console.print(preview.svg(plan))
  Console.print(preview.svg_scaled(plan, full) catch problem { "{problem}" })
}

fn show_timeline(timeline: Timeline, levels: List<u8>, full: Int) {
  timeline.check() catch problem { Console.print("{problem}") }
  plan = timeline.plan(levels)
  Console.print(preview.timeline_listing(plan))
  Console.print(preview.timeline_svg(plan))
  Console.print(preview.timeline_svg_scaled(plan, full) catch problem { "{problem}" })
}

fn mix(from: Rgb, to: Rgb, fraction: Fraction) -> Color {
  Color.rgb(from).toward(Color.rgb(to), fraction)
}

fn main() {
  start = [mix(0x204060, 0xffffff, one / 2)]
  target = [Color.rgb(0)]
  steps: Steps = [0, -5, 70_000, 65_536]
  cues = [
    Cue { begin: 0, frame_count: 3, target, entries: [0], curve: lookup(_, steps) },
    Cue { begin: 3, frame_count: 3, target: start, entries: [0], curve: curves.linear },
    Cue { begin: 6, frame_count: 3, target, entries: [0], curve: curves.ease_in },
    Cue { begin: 9, frame_count: 3, target: start, entries: [0], curve: curves.ease_out },
    Cue { begin: 12, frame_count: 3, target, entries: [0], curve: curves.ease_in_out },
  ]

  show_fade(Fade { start, target, frame_count: 3, entries: [0] }, steps, [0, 255], 63)
  show_timeline(Timeline { start, frame_count: 15, cues }, [0, 255], 63)
}
