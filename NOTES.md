# Notes

## Open questions about the spec
- **Should a preview have a limit of its own?** It has none, since the limits that were given are for plans. The largest plan of 256 colors needs about 350 MB, but its listing needs about 5 GB and its picture 13 GB, so a preview can still stop a program for lack of memory.

## Rules that must always hold
1. On frame zero, every entry is its start color.
2. On the final frame, every entry in the fade is exactly its target color, whatever the curve returns.
3. No channel ever moves away from its target or passes it, whatever the curve returns.
4. An entry that isn't in the fade keeps its start color on every frame.
5. A well-behaved curve is followed: each channel is as far along as the curve says, to the nearest whole value. A channel that falls exactly between two values takes the one nearer its target.
6. A fade that makes sense and is within both limits is always planned, and any other is refused with the reason. The frame count is from 1 to 1,000,000, and a plan holds at most 100,000,000 colors, counted as (frame count + 1) × the palette's size. Of several problems, the palettes' sizes are reported first, then the frame count, then the first bad entry, and then the plan's size. The check and planning refuse the same fades, without using the plan's memory.
7. The curve is called once for each frame between the first and the final one, in order. It isn't called for those two, or for a fade that's refused.
8. Nothing in the package panics, unless memory runs out, so adding it to a project reports no unproved guard.
9. Listing an entry more than once adds no work to each frame.
10. The listing shows only answers that the curve gave.
11. In a fade of up to 65,536 frames, the plain lookup in a table with a value for each frame, `steps[progress * frame_count / one]`, gives frame n the value at step n. Rules 1 to 3 come first, so frames 0 and N are the start and the target whatever the table has for them.

## Other rules
- A frame count of N gives frames 0 to N, so a count of 1 is a cut. A count of 0 is refused.
- An entry outside the fade keeps its start color on the final frame too, and its target is ignored.
- A curve that turns back holds the fade at its peak, until it passes that peak again.
- The curve isn't asked about the final frame. So the listing has no note for a curve that stops short, and its numbers show the jump.
- Frame n of N has a progress of n × 65,536 / N, rounded up, but never more than 65,535, since 1.0 belongs to the final frame.
- Channels are blended as they're stored, with no gamma correction.
- Entries may be listed in any order, or more than once. The list may be empty, and so may the palettes.
- The listing says "capped" for any answer above `one`, even if it's below an earlier peak. An answer of exactly `one` has no note.
- The listing rounds its numbers to five places, so no two fixed-point values look the same.
- The picture can be told which channel value means full brightness, from 1 to 255, and any other is refused. If it isn't told, that's 255. A channel is drawn as value × 255 / full, to the nearest whole number with a half going up, and as 255 if it's above full. The plan and the listing keep the author's own values.
