# Notes

## Open questions about the spec
- **Does the frame count include frame zero?** We take it that it doesn't. A fade over N frames has frames 0 to N, so it lasts N ticks and a count of 1 is a cut. A count of 0 is refused, since frame zero would have to be both the start and the target.
- **What does an entry that isn't in the fade show on the final frame?** The spec says both that every entry lands on its target and that such an entry keeps its start value. We take it that it keeps its start value, and that its target is ignored.
- **What happens when a curve turns back, as a bounce does?** Channels may only move toward their targets, so the fade holds still until the curve passes its earlier peak. One early spike therefore finishes the fade early: the usual elastic curve reaches the target on frame 3 of 30.
- **Should progress be rounded up?** It's rounded down. So with a table that has a value for each frame of 6, the plain lookup `steps[progress * 6 / one]` picks steps 0, 1, 3, 3 and 4, where 1 to 5 were meant, and a linear fade from 0 to 255 over 10 frames shows 25 for 25.5. README.md gives a lookup that works. Rounding up would mend both of these, but would change some values in existing fades.
- **Should there be a practical limit on a plan's size?** There's none. `check` accepts 4,294,967,295 frames, which is -1 in 32 bits, and `plan` then stops the program for lack of memory. It also starts on 100 million frames of 256 colors, which need some 80 GB. A limit would turn those into a `Problem`, but the spec gives no number.
- **Should the picture know a palette's range?** It takes 255 as full brightness, so VGA's white of 63 is drawn as dark gray. `preview.svg` could take the largest value as an argument.
- **Should the listing point out a curve that doesn't get there?** It doesn't. A curve that stops halfway, or is on a scale of 256, jumps to the target on the final frame with no note. To note that, the curve would have to be asked about the final frame too.

## Rules that must always hold
1. On frame zero, every entry is its start color.
2. On the final frame, every entry in the fade is exactly its target color, whatever the curve returns.
3. No channel ever moves away from its target or passes it, whatever the curve returns.
4. An entry that isn't in the fade keeps its start color on every frame.
5. A well-behaved curve is followed: each channel is as far along as the curve says, to the nearest whole value. A channel that falls exactly between two values takes the one nearer its target.
6. A fade that makes sense is always planned, if it fits in memory, and one that doesn't is refused with the reason. If it has several problems, the palettes' sizes are reported first, then the frame count, and then the first bad entry.
7. The curve is called once for each frame between the first and the final one, in order. It isn't called for those two, or for a fade that's refused.
8. Nothing in the package panics, unless memory runs out, so adding it to a project reports no unproved guard.
9. Listing an entry more than once adds no work to each frame.
10. The listing shows only answers that the curve gave.

## Other rules
- Frame n's progress is `n * one / frame_count`, rounded down.
- Channels are blended as they're stored, with no gamma correction.
- Entries may be listed in any order, or more than once. The list may be empty, and so may the palettes.
- The listing says "capped" for any answer above `one`, even if it's below an earlier peak. An answer of exactly `one` has no note.
- The listing rounds its numbers to five places, so no two fixed-point values look the same.
