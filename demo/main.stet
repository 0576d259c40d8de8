// Previews some fades of a small scene's palette. Name a fade to list its frames, and add --svg to
// draw them instead.
import palette_fade { Color, Fade, Fraction, Plan, one }
import palette_fade/curves
import palette_fade/preview

type Effect = blackout | flash | dusk | bounce

// Entries 0 and 1 are the score's black and white, which stay readable during a fade.
const scenery: List<Int> = [2, 3, 4, 5, 6, 7]
const day = [0x000000, 0xffffff, 0x5fb4f0, 0xffe95c, 0x3fa34d, 0x1d5c35, 0x8a5a32, 0x2a6fc9]
const night = [0x000000, 0xffffff, 0x1b1440, 0xe8503a, 0x16383a, 0x0a1c24, 0x33202c, 0x5a2a5e]

fn fade_to(target: [Color], frame_count: Int) -> Fade {
  Fade { start: day.map(Color.rgb), target, frame_count, entries: scenery }
}

fn solid(color: Color) -> List<Color> { List.filled(day.size, color) }

// A curve that's looked up in a table. It winds up below 0, falls back and overshoots.
fn bounce(progress: Fraction) -> Int {
  percents = [0, -10, 15, 45, 70, 55, 65, 90, 115, 105, 100]
  percents[progress * (percents.size - 1) / one] * one / 100
}

fn plan_for(effect: Effect) -> Plan {
  match effect {
    :blackout => fade_to(solid(Color.rgb(0x000000)), 16).plan(curves.linear)
    :flash => fade_to(solid(Color.rgb(0xffffff)), 6).plan(curves.ease_out)
    :dusk => fade_to(night.map(Color.rgb), 24).plan(curves.ease_in_out)
    :bounce => fade_to(night.map(Color.rgb), 10).plan(bounce)
  }
}

fn usage() -> u8 {
  Log.line("usage: demo blackout|flash|dusk|bounce [--svg]")
  2
}

fn main() -> u8 {
  (name, is_picture) = match Env.args() {
    [name] => (name, false)
    [name, "--svg"] => (name, true)
    else => return usage()
  }

  plan = plan_for(Effect.from_name(name) else return usage())
  shown = if is_picture { preview.svg(plan) } else { preview.listing(plan) }
  Console.print(shown.trim_end())
  0
}
