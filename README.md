# palette_fade
Plans fades for indexed-color palettes: to black, to a flash of white, or from one scene's colors to another's. You give it two palettes, a frame count, the entries that take part and a curve. It works out every frame in fixed point, so your game only copies the colors in. Several fades can be planned together, on a [timeline](#timelines), and either kind can keep to a machine's own [levels](#levels).

Add it to your project, where DIR is this folder:

    stet add DIR retro/palette_fade

Then plan a fade:

```stet example=fade
import retro/palette_fade { Color, Fade }
import retro/palette_fade/curves
import retro/palette_fade/preview

fn main() {
  fade = Fade {
    start: [Color.rgb(0xffffff), Color.rgb(0x5fb4f0), Color.rgb(0xff8000)],
    target: List.filled(3, Color.rgb(0x000000)),
    frame_count: 4,
    entries: [1, 2],  // Entry 0 stays white.
  }

  plan = fade.plan(curves.ease_in)
  Console.print(preview.listing(plan))

  // A game would copy one of these to the screen on each tick.
  for frame in plan.frames { Console.print("{frame.palette}") }
}
```

Its output begins with the preview:

    frame    curve     used  note  [1]      [2]
        0        -  0.00000        #5fb4f0  #ff8000
        1  0.06250  0.06250        #59a9e1  #ef7800
        2  0.25000  0.25000        #4787b4  #bf6000
        3  0.56250  0.56250        #2a4f69  #703800
        4        -  1.00000        #000000  #000000

A fade with a `frame_count` of N has frames 0 to N. Those two are the start and the target, so the curve isn't asked about them, and its column has a dash. A `Color` has `red`, `green` and `blue` bytes, and smaller ranges, such as VGA's 0 to 63, can be planned as they are. `preview.svg_scaled` draws those at their real brightness.

`plan` fails with a `Problem` for the first of these that applies. `fade.check()` tests the same things without planning.

| Problem | When |
|-|-|
| `:sizes_differ(start, target)` | The palettes differ in size |
| `:bad_frame_count(count)` | The frame count is outside 1 to 1,000,000 (`max_frame_count`) |
| `:no_such_entry(entry)` | An entry isn't in the palettes |
| `:too_large(count, limit)` | The plan would hold more than 100,000,000 colors (`max_color_count`), counted as (frame count + 1) × the palette's size, whichever entries fade |

The whole plan is kept in memory, at three bytes for each of the palette's colors on each frame, plus 50 bytes or more for the frame. The largest plan's frames need 300 to 480 MB, depending on the palette's size, and about 350 MB for a palette of 256. A plan also keeps a copy of its `Fade`, which only matters with millions of colors or entries: with 50 million of each, over one frame, the whole plan needs about 1 GB.

## Curves
A curve takes the progress through the fade, from 0 to `one` (65,536), and returns how far the colors should have moved, on the same scale. `curves` has `linear`, `ease_in`, `ease_out` and `ease_in_out`. Any function or closure that changes nothing will do, such as a lookup in your own table:

```stet example=table
steps = [0, 2_000, 9_000, 30_000, 52_000, 62_000, 65_536]  // For frames 0 to 6.
plan = fade.plan(progress => steps[progress * 6 / palette_fade.one])
```

Frame n of N has a progress of n × 65,536 / N, rounded up, but never more than 65,535. So in a fade of up to 65,536 frames, this lookup in a table with a value for each frame gives frame n the value at step n. Frames 0 and N are the start and the target, whatever the table has for them.

A curve may return any Int. While it's below 0 or below its earlier peak, the fade is *held* where it is. Above `one`, it's *capped* at the target.

## Timelines
A timeline has a start palette, a frame count and a list of cues. Each cue is a fade, which starts from the colors that its entries have on its beginning frame. Here's a flash, to white and back:

```stet example=flash
import retro/palette_fade { Color }
import retro/palette_fade/curves
import retro/palette_fade/preview
import retro/palette_fade/timelines { Cue, Timeline }

fn main() {
  start = [Color.rgb(0x204060), Color.rgb(0x808080)]
  white = List.filled(2, Color.rgb(0xffffff))
  flash = Timeline {
    start,
    frame_count: 6,
    cues: [
      Cue { begin: 0, frame_count: 2, target: white, entries: [0], curve: curves.linear },
      Cue { begin: 2, frame_count: 4, target: start, entries: [0], curve: curves.ease_out },
    ],
  }

  plan = flash.plan()
  Console.print(preview.timeline_listing(plan))

  // A game would copy one of these to the screen on each tick.
  for palette in plan.palettes { Console.print("{palette}") }
}
```

Its output begins with the preview:

    frame  note  [0]
        0        #204060
        1        #90a0b0
        2        #ffffff
        3        #9dabb9
        4        #587088
        5        #2e4c6a
        6        #204060

A cue runs from frame `begin` to frame `begin + frame_count`, and an entry keeps its color while no cue moves it. Cues are numbered from 0 as they're listed, and needn't be in order of time. They may run at once on different entries. Two that share an entry may meet, as these do on frame 2, but they clash if they overlap by more. A cue with no entries changes nothing, and its curve isn't asked.

A cue keeps its curve, so that has to be a named function which uses no ports, and can't be a closure. To give it a table of your own, write `_` for the progress:

```stet example=flicker
fn lookup(progress: Fraction, steps: [Int]) -> Int { steps[progress * (steps.size - 1) / one] }

fn flicker(target: [Color]) -> Cue {
  steps = [0, 32_768, 16_384, 70_000, 65_536]  // For the cue's frames 0 to 4.
  Cue { begin: 0, frame_count: 4, target, entries: [0], curve: lookup(_, steps) }
}
```

`plan` fails with a `TimelineProblem` for the first of these that applies. `timeline.check()` tests the same things without planning.

| TimelineProblem | When |
|-|-|
| `:bad_frame_count(count)` | The timeline's frame count is outside 1 to 1,000,000 |
| `:bad_cue(number, problem)` | This is the first cue that has one of the problems below |
| `:too_large(count, limit)` | The plan would hold more than 100,000,000 colors, counted as for a single fade |
| `:clash(cue, earlier, entry)` | This is the first cue that clashes with one listed before it, the first of those that it clashes with, and the lowest entry that the two share |

| CueProblem | When |
|-|-|
| `:sizes_differ(start, target)` | Its target's size isn't the start palette's |
| `:bad_frame_count(count)` | Its frame count is outside 1 to 1,000,000 |
| `:outside_timeline(begin, end, final)` | It begins before frame 0, or ends after the final frame |
| `:no_such_entry(entry)` | It lists an entry that isn't in the palette |

A ten-minute show, with 36,000 frames, 256 entries and 2,000 cues, is planned in 0.1 to 0.3 s. A plan needs about as much memory as a single fade's, plus a copy of its `Timeline`, and five bytes for each frame of each cue that has entries. So the largest plans take from 330 MB and 0.7 s, with one cue, to 860 MB and 3 s, with a cue for each entry throughout. The extreme of 50 million colors in one cue adds about 1.3 GB to its timeline. The memory for `check` grows with the palette and the cues, and not with the frames.

## Levels
Old machines show only a few levels in each channel. Give those to `plan`, after the curve:

```stet example=levels
import retro/palette_fade { Color, Fade }
import retro/palette_fade/curves
import retro/palette_fade/preview

const levels: List<u8> = [0, 52, 87, 116, 144, 172, 206, 255]

fn main() {
  fade = Fade {
    start: [Color.rgb(0xffffff), Color.rgb(0x34ce90)],
    target: List.filled(2, Color.rgb(0x000000)),
    frame_count: 4,
    entries: [0, 1],
  }

  plan = fade.plan(curves.linear, levels)
  Console.print(preview.listing(plan))
}
```

The plan and its previews then have the colors that the player will see:

    frame    curve     used  note  [0]      [1]
        0        -  0.00000        #ffffff  #34ce90
        1  0.25000  0.25000        #cecece  #349074
        2  0.50000  0.50000        #747474  #007457
        3  0.75000  0.75000        #343434  #003434
        4        -  1.00000        #000000  #000000

For a timeline, write `timeline.plan(levels)`, and they go for all of its cues.

One list serves red, green and blue. It may be in any order, and have repeats. With no list, or an empty one, every value from 0 to 255 is a level. While the fade is between 0 and 1.0, a fading channel takes the level that's nearest to the exact point that it has reached, and of two, the one nearer its target. Curves are asked, held and capped as they are without levels.

The levels are bytes, in a List, an array or a slice. A `Text` or a `Str` doesn't compile, so turn a setting such as "0, 85, 170, 255" into numbers first. Don't add `.bytes` to it, as the compiler suggests and `stet check --fix` does, since its character codes then become the levels. That also happens where text can't be told from bytes: with a quoted literal, in the call or in a `const` that has no type, and with text that has been through a `[u8]` parameter of your own. So declare such a parameter as `List<u8>`.

**Your own colors aren't rounded,** so make the start and the targets from your levels. One that isn't a level isn't refused, either. Any frame that used 0 shows the start exactly, and any that used 1.0 shows the target, so a fade with a delay waits, and a game can stop copying at 1.0. In between, the channel stays at its start while the nearest level is behind that, and takes its target once the nearest level is past that. So with the levels 0, 85, 170 and 255, a channel goes from 100 to 240 over 7 frames as 100, 100, 170, 170, 170, 170, 240, 240. Entries that aren't fading keep their colors too.

The ten-minute show is planned in 0.1 to 0.3 s with levels as well. Each plan first makes a table of them, which takes about 0.2 ms if there are 256.

## Previews
| Call | What it returns |
|-|-|
| `preview.listing(plan)` | A table of the fading entries on each frame, which notes where the curve was held or capped |
| `preview.svg(plan)` | A picture of the whole palette, with a row for each frame, where 255 is full brightness |
| `preview.svg_scaled(plan, 63)` | The same picture, where the value that you give is full brightness |
| `preview.timeline_listing(plan)` | A table of the entries that any cue lists, which notes the cues that were held or capped on each frame, as in "0 capped, 1 held" |
| `preview.timeline_svg(plan)`, `preview.timeline_svg_scaled(plan, 63)` | The same pictures, of a timeline |

A scaled picture fails with `BadFullBrightness` unless that value is from 1 to 255. It draws a channel as value × 255 / full, to the nearest whole number with a half going up, and a value above full as 255. The plan and the listing keep your own values.

A preview needs far more memory than its plan, and has no limit of its own. For the largest plan of 256 colors, that's about 5 GB for the listing if they all fade, and 13 GB for the picture. A timeline's cost the same, apart from the notes: with 256 cues that are nearly always held, its listing needs 9 GB. For the ten-minute show, the listing needs 500 to 850 MB and the picture 1.1 GB, and they take 1 to 3 s each.

demo/main.stet shows the listing and the picture, for fades named `blackout`, `flash`, `dusk` and `bounce`, and for `scene`, a timeline that fades out, waits and fades in:

    stet build demo/main.stet -o tmp/demo
    tmp/demo bounce
    tmp/demo dusk --svg > tmp/dusk.svg

## What's proved
For a single fade, whatever the curve returns and whatever the levels are:
- On frame zero, every entry is its start color.
- On the final frame, every entry in the fade is exactly its target.
- On any frame that used 0, every entry is its start color, and on any that used 1.0, every entry in the fade is its target.
- From one frame to the next, no channel moves away from its target or passes it. Two frames that used the same fraction have the same colors.
- Entries that aren't in the fade keep their start colors on every frame.
- The curve is called once for each frame between the first and the final one, in order, with that frame's progress, and never for a fade that's refused.
- That progress is the one given under [Curves](#curves), and is never 0 or `one`. In a fade of up to 65,536 frames, the table lookup shown there finds each of those frames' own step.
- On each of those frames, the fade has reached the point that the curve asked for, after holding or capping. With no levels, each fading channel is the nearest whole value to that point, with a tie going toward the target.
- A fade is refused only for the reasons above, and always for those. That goes for both `check` and `plan`. The `Problem` has the right numbers, and if there are several, it's the first in that table, with the first bad entry in your list.
- No plan is over either limit. `check` allocates no memory, and no frame is worked out for a fade that's refused.
- Planning, the four curves and the previews can't panic, and planning always ends.
- Planning blends no more colors than the plan holds, however often an entry is listed. The rest of its speed is only tested.

For a timeline, whatever the curves return and whatever the levels are:
- Frame 0 is the start palette, and there's a whole palette for each frame up to the final one.
- Each cue's entries are exactly its target on its last frame, and during the cue none of their channels turns back or passes that target.
- On any frame where a cue used 0, its entries have the colors of its beginning frame, and on any where it used 1.0, they're its target.
- An entry changes only during a cue that lists it.
- A cue's entries take exactly the colors of the single fade that starts from its beginning frame and has the same levels, whatever other cues there are. The cue is held and capped on the same frames as that fade. Putting that in the listing's notes is only tested.
- A cue's curve is asked once for each frame between its first and its last, in order, with the same progress as a single fade's. It's never asked if the cue has no entries, or by `check`, or for a timeline that's refused. The proof counts the calls of one helper that asks the curve. That nothing else asks it is only tested.
- A timeline is refused only for the reasons above, and always for those, by both `check` and `plan`. The reason is the first in those tables, with the right numbers, and no frame is worked out.
- Checking, planning and the previews can't panic, and planning always ends.

With levels, for both a single fade and a cue:
- On each frame that used more than 0 and less than 1.0, each fading channel is the level that's nearest to its exact point, with a tie going toward the target. If that level is behind the start or past the target, the channel is at that end.
- If an entry's start and its targets are made of levels, so is its color on every frame.
- The order of the levels, and any repeats, make no difference to a plan's colors. That's proved for curves whose answer depends only on the progress.

It's also proved that `Color.rgb` takes a number apart into the right bytes. And a single fade's note for a frame is "held" or "capped" exactly when the curve was corrected that way, by however little. Putting the note in the listing is only tested.

For a picture, it's proved that a full brightness is refused exactly when it's outside 1 to 255, and that a channel is scaled as described above, which changes nothing at 255. Putting the scaled channels in the picture is only tested.

The proofs stop at your curve, which may itself panic or never return, and at memory, which a plan within the limits, or its preview, can still run out of. They cover a single fade's curve that reads a port, as well as one that doesn't (see proved.stet).

Your own proofs can rely on a single fade's nearest values where you call `plan`. A function that's just handed a `Plan` can prove that a frame which used 0 shows the start, and that one which used 1.0 shows the target. But in between, it can't prove that the plan has the nearest whole values, since it may have had levels. So a program from before levels that relied on that is no longer released.

In the same way, a function that's just handed a `TimelinePlan` doesn't know what its cues' curves answered. If a proof needs that, give the function `proved require plan.follows_its_curves()`, which holds of every plan that `plan` returns.

A program that adds a published version, and marks it `trusted` in package.stet, can assume these without proving them again:
- Nothing in the package panics, unless your curve does or memory runs out.
- A single fade's colors, whatever the curve and the levels: frame zero is the start, the final frame is exactly the target, no channel turns back or passes its target, and the other entries never change. Those are rules 1 and 2 in NOTES.md. So too for the frames that used 0 or 1.0, and for the nearest values.
- Of any `TimelinePlan`, that frame 0 is the start, that each cue lands without turning back, and that an entry changes only during a cue that lists it.
- When a fade is refused, when `check` refuses a timeline, and with which reason.

The claims of `Timeline.plan` itself are set aside, since some are about cues' curves, which could be any that an importer has. They're still proved here, and your release proves them again for your curves if it relies on them. The claims in proved.stet are set aside too, such as how often a single fade's curve is asked, that planning ends, and that a cue matches its single fade.

These are only tested:
- That the largest plans can be made, in a built program. Their memory was measured by hand.
- That a list of all 256 levels gives the same colors as none, and that repeated levels add no work to each frame.
- That a `Text` or a `Str` doesn't compile as levels.
- That programs written before there were levels still compile, and that three whose proofs rely on a `Plan` are still released.
- A timeline's speed, with levels and without, including that repeated entries and cues with none add no work to each frame. The memory that checking one takes was measured by hand.
- The four curves' shapes, and that they never turn back, at every progress.
- How a color, a `Problem`, a `TimelineProblem` and a `BadFullBrightness` are printed.
- What the previews show, by reading them back for generated plans and for a palette of 256, and that the listing prints no two numbers alike.
- That a game with `must not panic` is released, whichever of the package's functions it calls. A curve of its own that may panic still stops that.
- That publishing warns of nothing, and that a game which trusts the result can assume rules 1 and 2 for a single fade. That's slow/publish.sh, which is run by hand.
- The examples above, the demo, and that `stet add` reports nothing unproved.

One thing is checked as your program runs: passing `Color.rgb` a number outside 0 to 0xffffff, or passing a `Fraction` outside 0 to `one`, panics in your code.
