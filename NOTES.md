# Notes

## Open questions about the spec
- Is a second exception to rule 18 acceptable? A function that's just handed a `TimelinePlan` can't prove anything from what a cue's curve answers, as it could before levels. That took a claim on the type which called the curve, and such a claim breaks rule 8 for importers. It can still be proved where `plan` is called, or with `proved require plan.follows_its_curves()`.

## Rules that must always hold
Rules 1 to 7 are for a single fade, 8 to 11 for a cue as well, 12 to 15 for a timeline, 16 to 18 for levels in either, and 19 for the package.

1. On frame zero, every entry is its start color.
2. On the final frame, every entry in the fade is exactly its target color, whatever the curve returns.
3. No channel ever moves away from its target or passes it, whatever the curve returns.
4. An entry that isn't in the fade keeps its start color on every frame.
5. A well-behaved curve is followed: each channel is as far along as the curve says, to the nearest whole value, or as in rule 16 if there are levels. A channel that falls exactly between two values takes the one nearer its target.
6. A fade that makes sense and is within both limits is always planned, and any other is refused with the reason. The frame count is from 1 to 1,000,000, and a plan holds at most 100,000,000 colors, counted as (frame count + 1) × the palette's size. Of several problems, the palettes' sizes are reported first, then the frame count, then the first bad entry, and then the plan's size. The check and planning refuse the same fades, without using the plan's memory.
7. The curve is called once for each frame between the first and the final one, in order. It isn't called for those two, or for a fade that's refused.
8. Nothing in the package panics, unless memory runs out, so adding it to a project reports no unproved guard, and nothing in it stops the release of a game that must not panic.
9. Listing an entry more than once adds no work to each frame.
10. The listing shows only answers that the curve gave.
11. In a fade of up to 65,536 frames, the plain lookup in a table with a value for each frame, `steps[progress * frame_count / one]`, gives frame n the value at step n. Rules 1 to 3 come first, so frames 0 and N are the start and the target whatever the table has for them.
12. Whatever the curves return, frame 0 is the start palette, each cue lands exactly on its target on its last frame, and during a cue no channel of its entries turns back or passes that target.
13. An entry changes only during a cue that lists it. It then takes exactly the colors that a single fade with the same levels would give it, from its color on the cue's beginning frame, whatever other cues there are.
14. A valid timeline is always planned, and any other is refused with the reason. The check and planning refuse the same timelines, without asking a curve or using the plan's memory. The reason is the first of these:
    - The timeline's frame count is outside 1 to 1,000,000.
    - A cue is bad. It's the first such cue, with its first problem: its target's size, its count, its being outside the timeline, and then its first bad entry.
    - The plan would hold more than 100,000,000 colors, counted as in rule 6.
    - Two cues share an entry, and overlap by more than the frame where they meet. It's the first cue that clashes with one listed before it, the first of those, and the lowest entry that they share.
15. A cue's curve is asked as in rule 7, unless the cue has no entries. Then it's never asked.
16. On a frame that used 0, each fading channel is its start, and on one that used 1.0, it's its target, whether or not those are levels. On any other frame, it takes the level that's nearest to the exact point that it has reached. Of two, it takes the one nearer its target. But if that level is behind its start, it stays at its start, and if it's past its target, it takes its target.
17. A text value doesn't compile as the levels, and any list of bytes does. The order of the levels, and any repeats, make no difference to a plan's colors. With no list, or an empty one, every value is a level.
18. Programs that give no levels compile and behave as they did before there were any. So `Fade`, `Timeline` and `Plan` have no field for them, which would break a pattern that names every field. The owner accepts one exception: between 0 and 1.0, a program can't prove that just any plan has the nearest whole values, since it may have had levels.
19. Publishing warns of no unproved guard, and of no claim that importers can't assume. They can assume at least rules 1 to 4, and that nothing in the package panics. A claim is set aside for them only with its reason, and only if it's still proved here.

## Other rules
- A frame count of N gives frames 0 to N, so a count of 1 is a cut. A count of 0 is refused.
- An entry outside the fade keeps its start color on the final frame too, and its target is ignored.
- A curve that turns back holds the fade at its peak, until it passes that peak again.
- The curve isn't asked about the final frame. So the listing has no note for a curve that stops short, and its numbers show the jump.
- Frame n of N has a progress of n × 65,536 / N, rounded up, but never more than 65,535, since 1.0 belongs to the final frame.
- A start or a target that isn't a level is neither refused nor rounded, so a plan may have such values, though only ones that the author gave.
- Levels don't change an entry that isn't fading, or a channel whose start is its target.
- Channels are blended as they're stored, with no gamma correction.
- Entries may be listed in any order, or more than once. The list may be empty, and so may the palettes.
- The listing says "capped" for any answer above `one`, even if it's below an earlier peak. An answer of exactly `one` has no note.
- The listing rounds its numbers to five places, so no two fixed-point values look the same.
- The picture can be told which channel value means full brightness, from 1 to 255, and any other is refused. If it isn't told, that's 255. A channel is drawn as value × 255 / full, to the nearest whole number with a half going up, and as 255 if it's above full. The plan and the listing keep the author's own values.
- No preview has a limit of its own, since previews aren't shipped.
- A cue with no entries never clashes, but is refused for its target, its count or its frames as any other is.
- A timeline's listing has a column for each entry that any cue lists, in order. Its note names each cue that's held or capped on that frame, in order of number.
- A timeline of 36,000 frames, 256 entries and 2,000 cues is planned within about a second, with levels or without. There's no limit on the number of cues.
- A cue's curve is a named function, with any table of its own. Unlike a single fade's, it can't be a closure or read a port.
