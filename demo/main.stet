// Previews some effects on a small scene's palette. Name one to list its frames, and add --svg to
// draw them instead.
import palette_fade { Color, Fade, Fraction, Plan, one }
import palette_fade/curves
import palette_fade/preview
import palette_fade/timelines { Cue, Timeline }

type Effect = blackout | flash | dusk | bounce | scene

// Entries 0 and 1 are the score's black and white, which stay readable during a fade.
const scenery: List<Int> = [2, 3, 4, 5, 6, 7]
const day = [0x000000, 0xffffff, 0x5fb4f0, 0xffe95c, 0x3fa34d, 0x1d5c35, 0x8a5a32, 0x2a6fc9]
const night = [0x000000, 0xffffff, 0x1b1440, 0xe8503a, 0x16383a, 0x0a1c24, 0x33202c, 0x5a2a5e]

fn fade_to(target: [Color], frame_count: Int) -> Fade {
  Fade { start: day.map(Color.rgb), target, frame_count, entries: scenery }
}

fn solid(color: Color) -> List<Color> { List.filled(day.size, color) }

// A curve that's looked up in a table. It winds up below 0, falls back and overshoots.
fn bounce(progress: Fraction) -> Int {
  percents = [0, -10, 15, 45, 70, 55, 65, 90, 115, 105, 100]
  percents[progress * (percents.size - 1) / one] * one / 100
}

// Fades the day out, waits in the dark for 4 frames, and fades the night in.
fn scene_change() -> Timeline {
  fade_out = Cue {
    begin: 0,
    frame_count: 8,
    target: solid(Color.rgb(0x000000)),
    entries: scenery,
    curve: curves.ease_in,
  }

  fade_in = Cue {
    begin: 12,
    frame_count: 8,
    target: night.map(Color.rgb),
    entries: scenery,
    curve: curves.ease_out,
  }

  Timeline { start: day.map(Color.rgb), frame_count: 20, cues: [fade_out, fade_in] }
}

fn show_fade(plan: Plan, is_picture: Bool) -> Text {
  if is_picture { preview.svg(plan) } else { preview.listing(plan) }
}

fn show(effect: Effect, is_picture: Bool) -> Text {
  match effect {
    :blackout => show_fade(fade_to(solid(Color.rgb(0x000000)), 16).plan(curves.linear), is_picture)
    :flash => show_fade(fade_to(solid(Color.rgb(0xffffff)), 6).plan(curves.ease_out), is_picture)
    :dusk => show_fade(fade_to(night.map(Color.rgb), 24).plan(curves.ease_in_out), is_picture)
    :bounce => show_fade(fade_to(night.map(Color.rgb), 10).plan(bounce), is_picture)
    :scene => {
      plan = scene_change().plan()
      if is_picture { preview.timeline_svg(plan) } else { preview.timeline_listing(plan) }
    }
  }
}

fn usage() -> u8 {
  Log.line("usage: demo blackout|flash|dusk|bounce|scene [--svg]")
  2
}

fn main() -> u8 {
  (name, is_picture) = match Env.args() {
    [name] => (name, false)
    [name, "--svg"] => (name, true)
    else => return usage()
  }

  shown = show(Effect.from_name(name) else return usage(), is_picture)
  Console.print(shown.trim_end())
  0
}
