# Reviews

## 2027-01-07, a second look after levels (aedcc13)
One more bug, which also stops a release. No wrong color, refusal or preview was found, and no panic. The bug in the review below is still open.

### Bug: a program with `must not panic` can't be released if it plans a timeline
Add the package to a new project, and run `stet release` on this:

```stet
must not panic

import retro/palette_fade/timelines { Timeline }

fn main() {
  plan = Timeline { start: [], frame_count: 1, cues: [] }.plan()
  Console.print("{plan.palettes.size}")
}
```

- **The right answer:** it's released. Rule 8 in NOTES.md says that nothing in the package panics, so that a project which adds it is told of no unproved guard. README.md calls it proved that checking, planning and previewing a timeline can't panic. This program has no cue, so no curve of its own is to blame.
- **What happened:** `release: FAILED at src/main.stet:6:59 (unproved)`, since "`plan` may panic". It "reaches an unproved guard at deps/retro.palette_fade/entry_lists.stet:10, and 21 other places that may panic". `stet prove` says NOT READY. `stet add` reports nothing, and `stet build` works and prints 2.
- README.md's flash example fails the same way with that first line, at both `plan` and `timeline_listing`. Running `stet prove deps` first doesn't help. The user has to settle for `must only panic explicitly`, which is released.
- Single fades are released with that line, with levels or without, and so is `Timeline.check`. But in a program that also planned and listed a timeline, a single fade's `listing` was refused too.
- It isn't new with levels: the package at aed4429 fails too.

### For the owner to decide
- **A published version's claims can't be assumed by its users.** `stet publish DIR palette_fade 1.0` passes, but takes over five minutes, where `stet prove` takes under half a minute. It warns that 122 lines aren't proved for every importer, including the single fade's exact landing, and that five guards in preview.stet and timelines.stet are unproved. So programs have to prove again what they rely on. README.md only describes adding a folder.
- **Text is accepted as a list of levels,** and its character codes become the levels, with no warning. With `"0, 85, 170, 255"`, as a settings file might give it, white goes to black over 5 frames as 255, 56, 56, 56, 50, 0. With the list, it's 255, 170, 170, 85, 85, 0.
- **A user's record that holds a `Color` or a `Fade` can't be given `is Json`.** The compiler asks for a line on `Color`, and refuses that line in the user's module. So an author who saves planned frames as JSON has to copy them to a type of their own. `is Bytes` compiles.

### What was tried
The review below compared the arithmetic with a model, so this one didn't. Apart from the demo and publishing, it was all from new projects that added the package.
- The largest plans' previews, with levels: both listings and both kinds of picture, up to 6.2 GB of text, through a pipe. Each had the right number of lines, but its colors weren't compared. They took 13 to 27 s, and 5 to 13 GB, as README.md says. Also a million entries over one frame, an empty palette over a million frames, 500,000 cues that are each held, and 4,096 cues at once.
- A web page that uses the package, under `stet test`. It gave the same answers as a native program for curves at Int's extremes, a cue that ends past them, and a checksum of the ten-minute show with levels. It wasn't timed in a browser.
- The ten-minute show under `stet run` and `stet build --dev`, which plan it in about 0.2 s.
- A curve that itself plans a timeline, in a fade and in a cue. A timeline with levels planned in a `const`, by 200 tasks with different levels, and again from its plan's own copy. Changing a timeline after planning it.
- Users' own claims, before and after levels: that a cue lands, and that a frame at 1.0 is the target where `plan` is called. Both are released.
- The demo's five pictures, which parse as XML, two of its listings, and bad arguments.

## 2027-01-07, after levels (f77106b)
One bug, which stops a release. No wrong color, refusal or preview was found, and no panic.

### Bug: a program that gives no levels may no longer be released
This program gives no levels, and has a claim about a `Plan` that it's handed:

```stet
import retro/palette_fade { Color, Fade, Plan, one }
import retro/palette_fade/curves

// A game stops copying once a frame has reached 1.0.
fn color_on(plan: Plan, number: Size, entry: Int) -> Color {
  require number < plan.frames.size and plan.fade.entries.has(entry)
  claim if plan.frames[number].fraction == one { result == plan.fade.target[entry] }

  plan.frames[number].palette[entry]
}

fn main() {
  fade = Fade { start: [Color.rgb(0x646464)], target: [Color.rgb(0)], frame_count: 4, entries: [0] }
  Console.print("{color_on(fade.plan(curves.linear), 1, 0)}")
}
```

- **The right answer:** `stet release` passes, as it does with the package from before levels (aed4429). The ticket's first "must hold", and rule 18 in NOTES.md, say that programs which give no levels compile and behave as they did.
- **What happened:** `release: FAILED: the claim at src/main.stet:7 is false`, and nothing is released. `stet build` still works, and prints #4b4b4b as before.
- A program with no claim is hit too. One with `must not panic`, which panics if a frame of a given `Plan` has a fraction of 0 and isn't the start color, passed `stet prove` before, and now has an unproved guard.
- The same fact is still proved inside the function that calls `plan`. The last closing note mentioned this change, but README.md and NOTES.md didn't. If the owner accepts it, rule 18 needs the exception.

### For the owner to decide
- **A start or a target that isn't a level gives frames that the machine can't show,** with no warning from `plan`, `check` or the listing. This is the open question in NOTES.md. With the levels 0, 85, 170 and 255, gray 100 goes to 240 over 7 frames as 100, 100, 170, 170, 170, 170, 240, 240. Gray 100 goes to 120 over 4 as 100, 100, 100, 100, 120, with no level on any frame.
- **Such a fade can also disagree with its listing.** With those levels, gray 140 going to 255 is at 170 on frames that used 0.00000. Gray 0 going to 100 is at 85 on frames that are "capped" and used 1.00000. NOTES.md allows both, but README.md's Curves section says "held where it is" and "capped at the target".
- **A timeline's plan can need much more than README.md's 860 MB.** With 99 entries, and a million one-frame cues that each list them all, the program peaked at 4.1 GB, timeline included. The ten-minute show peaked at 2 GB when each of its 2,000 cues was given the same table of 65,537 steps, against 47 MB with 19 steps. README.md does say that a plan keeps a copy of its timeline.

### What was tried
All of it was from new projects that added the package.
- 40,000 generated fades and timelines, against a model in Python, comparing every byte of the listings, the pictures and the refusals. None differed. They had uneven, repeated, single and all 256 levels, ends on and midway between levels, curves at and beside ties and at Int's extremes, empty palettes, cues that meet or clash, and bad counts, entries and brightnesses.
- Programs with no levels, against the package before and after the ticket: `plan` stored, passed by name, partly applied, called with a label, given a curve that reads the clock, and run in a `const`. Only the bug above differed. Building or editing a `Plan` from outside, and a level of 256, don't compile.
- Times. The ten-minute show took 0.1 to 0.4 s with 0, 8, 256 or a million listed levels, and 1 s with the large tables above. The largest plans took 1.6 to 3.4 s, or 6 s with 4,096 cues at once. A clash after a million cues was found in 1.4 s. The previews of the largest plans weren't made.
- The plain table lookup past 65,536 frames, where nothing is promised. It's off by at most 1 step at 100,000 frames, and 15 at a million, which wouldn't be seen.
- A slip, in a copy: making `Timeline.check` call each cue's curve directly. All 130 claims were still proved, and 11 tests failed.
