// Plans the largest fades that the limits allow, and checks every value in them.
import palette_fade { Color, Fade }
import ./support/samples { eight_levels, sawtooth }

fn is_between(value: u8, a: u8, b: u8) -> Bool { min(a, b) <= value <= max(a, b) }

fn main() {
  check_fade(256, 390_624, [])   // The most colors.
  check_fade(99, 1_000_000, [])  // The most frames.

  // Most of the starts and the targets aren't among these levels.
  check_fade(256, 390_624, eight_levels)
}

fn check_fade(palette_size: Size, frame_count: Int, levels: [u8]) {
  fade = Fade {
    start: List.filled_by(palette_size, entry => Color.rgb(entry * 0x010001)),
    target: List.filled_by(palette_size, entry => Color.rgb(0xff00ff - entry * 0x00ff01)),
    frame_count,
    entries: List.filled_by(palette_size - 1, at => at + 1),
  }

  frames = fade.plan(sawtooth, levels).frames
  if frames[0].palette != fade.start { panic("frame zero isn't the start") }
  if frames[frame_count].palette[1..] != fade.target[1..] { panic("the fade didn't land") }
  for number in 1..=frame_count {
    if frames[number].palette[0] != fade.start[0] { panic("entry 0 changed on frame {number}") }
    for entry, target in fade.target {
      before = frames[number - 1].palette[entry]
      now = frames[number].palette[entry]
      is_on_the_way = is_between(now.red, before.red, target.red)
        and is_between(now.green, before.green, target.green)
        and is_between(now.blue, before.blue, target.blue)
      if not is_on_the_way { panic("entry {entry} strayed on frame {number}") }
    }
  }
}
