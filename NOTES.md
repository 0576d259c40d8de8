# Notes

## Rules that must always hold
A *fade* here is a single fade or a cue on a timeline, unless a rule says which.

1. Whatever the curves return, frame 0 is the start palette, each fade's entries are exactly its target on its last frame, and on the way no channel turns back or passes that target.
2. An entry changes only during a fade that lists it.
3. A cue's entries take exactly the colors that a single fade with the same levels would give them, from their colors on the cue's beginning frame, whatever other cues there are.
4. A fade goes as far as its curve says, after holding or capping. On a frame that used 0, each fading channel is its start, and on one that used 1.0, it's its target, whether or not those are levels. On any other frame, it takes the level that's nearest to its exact point, and of two, the one nearer its target. But if that level is behind its start, it stays at its start, and if it's past its target, it takes its target. With no list of levels, or an empty one, every whole value is a level.
5. The order of the levels, and any repeats, make no difference to a plan's colors. Any list of bytes compiles as the levels, and a text value doesn't.
6. A fade's curve is asked once for each frame between its first and its last, in order. It's never asked about those two, or by a check, or for anything that's refused, or for a cue with no entries.
7. In a fade of up to 65,536 frames, the plain lookup in a table with a value for each frame, `steps[progress * frame_count / one]`, gives frame n the value at step n. Rule 1 comes first, so the first and last frames ignore the table.
8. A single fade or a timeline that makes sense and is within both limits is always planned. A frame count is from 1 to 1,000,000, and a plan holds at most 100,000,000 colors, counted as (frame count + 1) × the palette's size. Any other is refused with the first reason that applies in README.md's tables, and of several bad entries, the first that's listed. The check and planning refuse the same ones, without using the plan's memory.
9. Listing an entry more than once adds no work to each frame.
10. The listing shows only answers that the curve gave.
11. Nothing in the package panics, unless memory runs out, so adding it to a project reports no unproved guard, and nothing in it stops the release of a game that must not panic.
12. Programs that give no levels compile and behave as they did before there were any. So `Fade`, `Timeline` and `Plan` have no field for them, which would break a pattern that names every field. The owner accepts two exceptions:
    - Between 0 and 1.0, a program can't prove that just any plan has the nearest whole values, since it may have had levels.
    - A function that's just handed a `TimelinePlan` has to require `follows_its_curves` to reason from its cues' curves.
13. Publishing warns of no unproved guard, and of no claim that importers can't assume. They can assume at least rules 1 and 2 for a single fade, and that nothing in the package panics. A claim is set aside for them only with its reason, and only if it's still proved here.

## Other rules
- Channels are blended as they're stored, with no gamma correction.
- Entries may be listed in any order, or more than once. The list may be empty, and so may the palettes.
- A cue with no entries is refused for its target, its count or its frames as any other is.
- There's no limit on the number of cues. A timeline of 36,000 frames, 256 entries and 2,000 cues has to be planned within about a second, with levels or without.
- The listing says "capped" for any answer above `one`, even if it's below an earlier peak. An answer of exactly `one` has no note, and nor has a curve that stops short, whose jump only shows in the numbers.
- The listing rounds its numbers to five places, so no two fixed-point values look the same.
- A listing's columns are in order of entry, and a timeline's note names its cues in order of number.
