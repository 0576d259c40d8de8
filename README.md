# palette_fade
Plans fades for indexed-color palettes: to black, to a flash of white, or from one scene's colors to another's. You give it two palettes, a frame count, the entries that take part and a curve. It works out every frame in fixed point, so your game only copies the colors in.

Add it to your project, where DIR is this folder:

    stet add DIR retro/palette_fade

Then plan a fade:

```stet
import retro/palette_fade { Color, Fade }
import retro/palette_fade/curves
import retro/palette_fade/preview

fn main() {
  fade = Fade {
    start: [Color.rgb(0xffffff), Color.rgb(0x5fb4f0), Color.rgb(0xff8000)],
    target: List.filled(3, Color.rgb(0x000000)),
    frame_count: 4,
    entries: [1, 2],  // Entry 0 stays white.
  }

  plan = fade.plan(curves.ease_in)
  Console.print(preview.listing(plan))

  // A game would copy one of these to the screen on each tick.
  for frame in plan.frames { Console.print("{frame.palette}") }
}
```

Its output begins with the preview:

    frame    curve     used  note  [1]      [2]
        0        -  0.00000        #5fb4f0  #ff8000
        1  0.06250  0.06250        #59a9e1  #ef7800
        2  0.25000  0.25000        #4787b4  #bf6000
        3  0.56250  0.56250        #2a4f69  #703800
        4        -  1.00000        #000000  #000000

A fade with a `frame_count` of N has frames 0 to N. Those two are the start and the target, so the curve isn't asked about them, and its column has a dash. A `Color` has `red`, `green` and `blue` bytes, and smaller ranges, such as VGA's 0 to 63, can be planned as they are. `preview.svg_scaled` draws those at their real brightness.

`plan` fails with a `Problem` for the first of these that applies. `fade.check()` tests the same things without planning.

| Problem | When |
|-|-|
| `:sizes_differ(start, target)` | The palettes differ in size |
| `:bad_frame_count(count)` | The frame count is outside 1 to 1,000,000 (`max_frame_count`) |
| `:no_such_entry(entry)` | An entry isn't in the palettes |
| `:too_large(count, limit)` | The plan would hold more than 100,000,000 colors (`max_color_count`), counted as (frame count + 1) × the palette's size, whichever entries fade |

The whole plan is kept in memory, at three bytes for each of the palette's colors on each frame, plus 50 bytes or more for the frame. The largest plan's frames need 300 to 480 MB, depending on the palette's size, and about 350 MB for a palette of 256. A plan also keeps a copy of its `Fade`, which only matters with millions of colors or entries: with 50 million of each, over one frame, the whole plan needs about 1 GB.

## Curves
A curve takes the progress through the fade, from 0 to `one` (65,536), and returns how far the colors should have moved, on the same scale. `curves` has `linear`, `ease_in`, `ease_out` and `ease_in_out`. Any function or closure that changes nothing will do, such as a lookup in your own table:

```stet
steps = [0, 2_000, 9_000, 30_000, 52_000, 62_000, 65_536]  // For frames 0 to 6.
plan = fade.plan(progress => steps[progress * 6 / palette_fade.one])
```

Frame n of N has a progress of n × 65,536 / N, rounded up, but never more than 65,535. So in a fade of up to 65,536 frames, this lookup in a table with a value for each frame gives frame n the value at step n. Frames 0 and N are the start and the target, whatever the table has for them.

A curve may return any Int. While it's below 0 or below its earlier peak, the fade is *held* where it is. Above `one`, it's *capped* at the target.

## Previews
| Call | What it returns |
|-|-|
| `preview.listing(plan)` | A table of the fading entries on each frame, which notes where the curve was held or capped |
| `preview.svg(plan)` | A picture of the whole palette, with a row for each frame, where 255 is full brightness |
| `preview.svg_scaled(plan, 63)` | The same picture, where the value that you give is full brightness |

`svg_scaled` fails with `BadFullBrightness` unless that value is from 1 to 255. It draws a channel as value × 255 / full, to the nearest whole number with a half going up, and a value above full as 255. The plan and the listing keep your own values.

A preview needs far more memory than its plan. For the largest plan of 256 colors, that's about 5 GB for the listing if they all fade, and 13 GB for the picture.

demo/main.stet shows the listing and the picture, for fades named `blackout`, `flash`, `dusk` and `bounce`, and for `scene`, a timeline that fades out, waits and fades in:

    stet build demo/main.stet -o tmp/demo
    tmp/demo bounce
    tmp/demo dusk --svg > tmp/dusk.svg

## What's proved
Whatever the curve returns:
- On frame zero, every entry is its start color.
- On the final frame, every entry in the fade is exactly its target.
- From one frame to the next, no channel moves away from its target or passes it.
- Entries that aren't in the fade keep their start colors on every frame.
- The curve is called once for each frame between the first and the final one, in order, with that frame's progress, and never for a fade that's refused.
- That progress is as given above, and is never 0 or `one`. In a fade of up to 65,536 frames, the plain lookup finds each of those frames' own step.
- Each of those frames uses the curve's answer, held or capped as above, and each fading channel is the nearest whole value to that point, with a tie going toward the target.
- A fade is refused only for the reasons above, and always for those. That goes for both `check` and `plan`. The `Problem` has the right numbers, and if there are several, it's the first in that table, with the first bad entry in your list.
- No plan is over either limit. `check` allocates no memory, and no frame is worked out for a fade that's refused.
- Planning, the four curves and the previews can't panic, and planning always ends.
- Planning blends no more colors than the plan holds, however often an entry is listed. The rest of its speed is only tested.

It's also proved that `Color.rgb` takes a number apart into the right bytes, and that the word which the listing picks for a frame is "held" or "capped" exactly when the curve was corrected that way, by however little. Putting that word in the table is only tested.

For a picture, it's proved that a full brightness is refused exactly when it's outside 1 to 255, and that a channel is scaled as described above, which changes nothing at 255. Putting the scaled channels in the picture is only tested.

The proofs stop at your curve, which may itself panic or never return, and at memory, which a plan within the limits, or its preview, can still run out of. They cover a curve that reads a port as well as one that doesn't (see proved.stet).

These are only tested:
- That the largest plans can be made, in a built program. Their memory was measured by hand.
- The four curves' shapes, and that they never turn back, at every progress.
- How a color, a `Problem` and a `BadFullBrightness` are printed.
- What the previews show, by reading them back for generated plans and for a palette of 256, and that the listing prints no two numbers alike.
- The examples above, the demo, and that `stet add` reports nothing unproved.

One thing is checked as your program runs: passing `Color.rgb` a number outside 0 to 0xffffff, or passing a `Fraction` outside 0 to `one`, panics in your code.
