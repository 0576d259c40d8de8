# palette_fade
This package plans fades for games and demos that use indexed-color palettes: to black, to a flash of white, or from one scene's colors to another's. It works out every frame ahead of time, in fixed point, so your game only has to copy the colors in. Whatever curve you give it, each color lands exactly on its target, and never turns back or overshoots.

You can also plan several fades together on a [timeline](#timelines), keep to a machine's own [levels](#levels), and [preview](#previews) a plan before you ship it.

## Planning a fade
Add the package to your project, where DIR is this folder:

    stet add DIR retro/palette_fade

Then give it two palettes, a frame count, the entries that take part and a curve:

```stet example=fade
import retro/palette_fade { Color, Fade }
import retro/palette_fade/curves
import retro/palette_fade/preview

fn main() {
  fade = Fade {
    start: [Color.rgb(0xffffff), Color.rgb(0x5fb4f0), Color.rgb(0xff8000)],
    target: List.filled(3, Color.rgb(0x000000)),
    frame_count: 4,
    entries: [1, 2],  // Entry 0 stays white.
  }

  plan = fade.plan(curves.ease_in)
  Console.print(preview.listing(plan))

  // A game would copy one of these to the screen on each tick.
  for frame in plan.frames { Console.print("{frame.palette}") }
}
```

Its output begins with the preview:

    frame    curve     used  note  [1]      [2]
        0        -  0.00000        #5fb4f0  #ff8000
        1  0.06250  0.06250        #59a9e1  #ef7800
        2  0.25000  0.25000        #4787b4  #bf6000
        3  0.56250  0.56250        #2a4f69  #703800
        4        -  1.00000        #000000  #000000

A fade with a `frame_count` of N has frames 0 to N. Those two are the start and the target, so the curve isn't asked about them, and its column has a dash. The next column has the fraction of the fade that the frame used.

A `Color` has `red`, `green` and `blue` bytes, and smaller ranges, such as VGA's 0 to 63, can be planned as they are. Your program panics if it passes `Color.rgb` a number outside 0 to 0xffffff, or passes a `Fraction` outside 0 to `one`.

## Curves
A curve takes the progress through the fade, from 0 to `one` (65,536), and returns how far the colors should have moved, on the same scale. `curves` has `linear`, `ease_in`, `ease_out` and `ease_in_out`. Any function or closure that changes nothing will do, such as a lookup in your own table:

```stet example=table
steps = [0, 2_000, 9_000, 30_000, 52_000, 62_000, 65_536]  // For frames 0 to 6.
plan = fade.plan(progress => steps[progress * 6 / palette_fade.one])
```

Frame n of N has a progress of n × 65,536 / N, rounded up, but never more than 65,535. So in a fade of up to 65,536 frames, this lookup in a table with a value for each frame gives frame n the value at step n. Frames 0 and N are the start and the target, whatever the table has for them.

A curve may return any Int. While it's below 0 or below its earlier peak, the fade is *held* where it is. Above `one`, it's *capped* at the target.

## Timelines
A timeline has a start palette, a frame count and a list of cues. Each cue is a fade, which starts from the colors that its entries have on its beginning frame. Here's a flash, to white and back:

```stet example=flash
import retro/palette_fade { Color }
import retro/palette_fade/curves
import retro/palette_fade/preview
import retro/palette_fade/timelines { Cue, Timeline }

fn main() {
  start = [Color.rgb(0x204060), Color.rgb(0x808080)]
  white = List.filled(2, Color.rgb(0xffffff))
  flash = Timeline {
    start,
    frame_count: 6,
    cues: [
      Cue { begin: 0, frame_count: 2, target: white, entries: [0], curve: curves.linear },
      Cue { begin: 2, frame_count: 4, target: start, entries: [0], curve: curves.ease_out },
    ],
  }

  plan = flash.plan()
  Console.print(preview.timeline_listing(plan))

  // A game would copy one of these to the screen on each tick.
  for palette in plan.palettes { Console.print("{palette}") }
}
```

Its output begins with the preview:

    frame  note  [0]
        0        #204060
        1        #90a0b0
        2        #ffffff
        3        #9dabb9
        4        #587088
        5        #2e4c6a
        6        #204060

A cue runs from frame `begin` to frame `begin + frame_count`, and an entry keeps its color while no cue moves it. Cues are numbered from 0 as they're listed, and needn't be in order of time. They may run at once on different entries. Two that share an entry may meet, as these do on frame 2, but they clash if they overlap by more. A cue with no entries changes nothing, and its curve isn't asked.

A cue keeps its curve, so that has to be a named function which uses no ports, and can't be a closure. To give it a table of your own, write `_` for the progress:

```stet example=flicker
fn lookup(progress: Fraction, steps: [Int]) -> Int { steps[progress * (steps.size - 1) / one] }

fn flicker(target: [Color]) -> Cue {
  steps = [0, 32_768, 16_384, 70_000, 65_536]  // For the cue's frames 0 to 4.
  Cue { begin: 0, frame_count: 4, target, entries: [0], curve: lookup(_, steps) }
}
```

Each cue keeps its own copy of its table, and the plan copies it again. So put a large table in a `const`, and read it from a named curve, as [Time and memory](#time-and-memory) explains.

## Levels
Old machines show only a few levels in each channel. Give those to `plan`, after the curve:

```stet example=levels
import retro/palette_fade { Color, Fade }
import retro/palette_fade/curves
import retro/palette_fade/preview

const levels: List<u8> = [0, 52, 87, 116, 144, 172, 206, 255]

fn main() {
  fade = Fade {
    start: [Color.rgb(0xffffff), Color.rgb(0x34ce90)],
    target: List.filled(2, Color.rgb(0x000000)),
    frame_count: 4,
    entries: [0, 1],
  }

  plan = fade.plan(curves.linear, levels)
  Console.print(preview.listing(plan))
}
```

The plan and its previews then have the colors that the player will see:

    frame    curve     used  note  [0]      [1]
        0        -  0.00000        #ffffff  #34ce90
        1  0.25000  0.25000        #cecece  #349074
        2  0.50000  0.50000        #747474  #007457
        3  0.75000  0.75000        #343434  #003434
        4        -  1.00000        #000000  #000000

For a timeline, write `timeline.plan(levels)`, and they go for all of its cues.

One list serves red, green and blue. It may be in any order, and have repeats. With no list, or an empty one, every value from 0 to 255 is a level. While the fade is between 0 and 1.0, a fading channel takes the level that's nearest to the exact point that it has reached, and of two, the one nearer its target. Curves are asked, held and capped as they are without levels.

**Your own colors aren't rounded,** so make the start and the targets from your levels. One that isn't a level isn't refused, either. Any frame that used 0 shows the start exactly, and any that used 1.0 shows the target, so a fade with a delay waits, and a game can stop copying at 1.0. In between, the channel stays at its start while the nearest level is behind that, and takes its target once the nearest level is past that. So with the levels 0, 85, 170 and 255, a channel goes from 100 to 240 over 7 frames as 100, 100, 170, 170, 170, 170, 240, 240. Entries that aren't fading keep their colors too.

**The levels are bytes, and not text.** A List, an array or a slice will do. A `Text` or a `Str` doesn't compile, so turn a setting such as "0, 85, 170, 255" into numbers first. Don't add `.bytes` to it, as the compiler suggests and `stet check --fix` does, since its character codes then become the levels. That also happens with a quoted literal, in the call or in a `const` that has no type, and with text that has been through a `[u8]` parameter of your own. So declare such a parameter as `List<u8>`.

## Previews
A listing shows a plan as text, and a picture shows it as an SVG file.

| Call | What it returns |
|-|-|
| `preview.listing(plan)` | A table of the fading entries on each frame, which notes where the curve was held or capped |
| `preview.svg(plan)` | A picture of the whole palette, with a row for each frame, where 255 is full brightness |
| `preview.svg_scaled(plan, 63)` | The same picture, where the value that you give is full brightness, such as 63 for VGA |
| `preview.timeline_listing(plan)` | A table of the entries that any cue lists, which notes the cues that were held or capped on each frame, as in "0 capped, 1 held" |
| `preview.timeline_svg(plan)`, `preview.timeline_svg_scaled(plan, 63)` | The same pictures, of a timeline |

A scaled picture fails with `BadFullBrightness` unless that value is from 1 to 255. It draws a channel as value × 255 / full, to the nearest whole number with a half going up, and a value above full as 255. The plan and the listing keep your own values.

A preview has no limit of its own, and needs [far more memory](#time-and-memory) than its plan.

demo/main.stet shows the listing and the picture, for fades named `blackout`, `flash`, `dusk` and `bounce`, and for `scene`, a timeline that fades out, waits and fades in:

    stet build demo/main.stet -o tmp/demo
    tmp/demo bounce
    tmp/demo dusk --svg > tmp/dusk.svg

## Limits and refusals
A plan may have up to 1,000,000 frames after frame 0 (`max_frame_count`), and hold up to 100,000,000 colors (`max_color_count`). Those are counted as (frame count + 1) × the palette's size, whichever entries fade.

A single fade's `plan` fails with a `Problem` for the first of these that applies. `fade.check()` tests the same things without planning.

| Problem | When |
|-|-|
| `:sizes_differ(start, target)` | The palettes differ in size |
| `:bad_frame_count(count)` | The frame count is outside 1 to 1,000,000 |
| `:no_such_entry(entry)` | An entry isn't in the palettes |
| `:too_large(count, limit)` | The plan would hold more than 100,000,000 colors |

A timeline's `plan` fails with a `TimelineProblem` for the first of these that applies. `timeline.check()` tests the same things without planning.

| TimelineProblem | When |
|-|-|
| `:bad_frame_count(count)` | The timeline's frame count is outside 1 to 1,000,000 |
| `:bad_cue(number, problem)` | This is the first cue that has one of the problems below |
| `:too_large(count, limit)` | The plan would hold more than 100,000,000 colors |
| `:clash(cue, earlier, entry)` | This is the first cue that clashes with one listed before it, the first of those that it clashes with, and the lowest entry that the two share |

| CueProblem | When |
|-|-|
| `:sizes_differ(start, target)` | Its target's size isn't the start palette's |
| `:bad_frame_count(count)` | Its frame count is outside 1 to 1,000,000 |
| `:outside_timeline(begin, end, final)` | It begins before frame 0, or ends after the final frame |
| `:no_such_entry(entry)` | It lists an entry that isn't in the palette |

## What's proved, and what's only tested
These are proved for single fades and for cues, whatever the curves return and whatever the levels are:
- Frame 0 is the start palette, and each fade lands exactly on its target. On the way, no channel turns back or passes that target.
- An entry changes only during a fade that lists it.
- Each frame goes as far as its curve asked, after holding or capping, and has the colors that [Levels](#levels) describes. So a fade whose start and target are made of levels never leaves them.
- A cue gives its entries exactly the colors that a single fade would, whatever other cues there are.
- The order of the levels, and any repeats, make no difference, if the curve's answer depends only on the progress.
- A single fade's curve is asked once for each frame in between, in order, with the progress given under [Curves](#curves). So is the curve of a cue that has entries, though it's only tested that no other code asks that one.
- `check` and `plan` refuse exactly what the tables above say, with the first reason that applies.
- Checking, planning, the four curves and the previews can't panic, and planning always ends.

The proofs stop at your own curve, which may panic or never return, and at memory, which a plan within the limits, or its preview, can still run out of.

These are only tested:
- The previews show what was planned, and colors and problems are printed rightly. Only a picture's scaling, and the choice between "held" and "capped", are proved.
- The four curves have their proper shapes, and never turn back.
- Planning is fast, and the largest plans can be made. The figures for memory below were measured by hand.
- Text doesn't compile as levels, and a list of all 256 gives the same colors as none.
- A game with `must not panic` can be released, unless its own curve may panic, and programs from before there were levels still work, with the two exceptions [below](#relying-on-the-package-in-your-own-proofs).
- This page's examples and the demo run as shown, and adding or publishing the package reports nothing unproved.

## Finer points
### Time and memory
The whole plan is kept in memory, at three bytes for each of the palette's colors on each frame, plus 50 bytes or more for the frame. The largest plan's frames need 300 to 480 MB, depending on the palette's size. A plan also keeps a copy of its `Fade`, which only matters with millions of colors or entries: with 50 million of each, the whole plan needs about 1 GB.

A timeline's plan needs five bytes more for each frame of each cue that has entries. So the largest take from 330 MB and 0.7 s, with one cue, to 860 MB and 3 s, with a cue for each entry throughout. **The cues themselves come on top of that, and can need far more,** since the plan copies each one's table, entries and target. A ten-minute show, with 36,000 frames, 256 entries and 2,000 cues, takes 2 GB if each cue is given a table of 65,537 steps, and 46 MB if a named curve reads that table from a `const`. One cue of 50 million colors adds about 1.3 GB.

Without such copies of a table, that show is planned in 0.1 to 0.3 s, with levels or without. Preparing 256 levels adds about 0.2 ms to a plan. The memory for a timeline's `check` grows with the palette and the cues, and not with the frames.

For the ten-minute show, the listing needs 500 to 850 MB and the picture 1.1 GB, and they take 1 to 3 s each. For the largest plan of 256 colors, the listing needs about 5 GB if they all fade, or 9 GB with 256 cues that are nearly always held, and the picture needs 13 GB.

### Relying on the package in your own proofs
Your proofs can rely on the claims of `plan` where you call it. A function that's just handed a plan knows less, in two ways:
- It can prove that a `Plan` shows the start on a frame that used 0, and the target on one that used 1.0. In between, it can't prove that the plan has the nearest whole values, since it may have had levels. A program from before levels that relied on that is no longer released.
- It doesn't know what a `TimelinePlan`'s curves answered, unless you give it `proved require plan.follows_its_curves()`. That holds of every plan that `plan` returns.

A program that adds a published version, and marks it `trusted` in package.stet, can assume these without proving them again:
- Nothing in the package panics, unless your curve does or memory runs out.
- Every plan starts at its start, lands without turning back or overshooting, and changes an entry only during a fade that lists it. Those are rules 1 and 2 in NOTES.md.
- A single fade has the colors that [Levels](#levels) describes.
- A single fade is refused, and `check` refuses a timeline, just as the tables say.

The claims of `Timeline.plan` itself are set aside, since some are about cues' curves, which could be any that an importer has. Your release proves them again for your curves if it relies on them. The claims that proved.stet lists are set aside too, such as how often a single fade's curve is asked, that planning ends, and that a cue matches its single fade. All of them are still proved here.

### Changing the package
NOTES.md has the rules that must always hold, and the top of proved.stet is a guide to the proofs. `stet prove --list-claims` lists every claim, including smaller ones that this page leaves out. If you change a claim, run slow/publish.sh by hand, to test that publishing still warns of nothing.
