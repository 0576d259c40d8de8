import ./curves
import ./helpers {
  Answer, as_timeline, four_levels, gray_fade, grays, linear_cue, lookup, table_cue,
}
import ./palette_fade { Fade }

fn never_asked(_progress: Fraction) -> Int { panic("the curve was asked") }

// A cue for a palette of four, whose curve mustn't be asked.
fn silent_cue(begin: Int, frame_count: Int, entries: [Int]) -> Cue {
  Cue { begin, frame_count, target: grays([9, 9, 9, 9]), entries, curve: never_asked }
}

fn ten_frames(cues: [Cue]) -> Timeline {
  Timeline { start: grays([0, 0, 0, 0]), frame_count: 10, cues }
}

fn colors_of(plan: TimelinePlan, entry: Int) -> List<Color> {
  plan.palettes.map(palette => palette[entry])
}

type Entry = Int where 0 <= it < 4
type Begin = Int where 0 <= it < 10
type Length = Int where 1 <= it <= 4
type Span { begin: Begin, length: Length, entries: List<Entry> }

fn Span.cue(self) -> Cue {
  silent_cue(@begin, min(@length, 10 - @begin), @entries.map(entry => Int(entry)))
}

// A plain version, which looks for a frame on which two cues would both move an entry.
fn model_clash(cues: [Cue]) -> TimelineProblem? {
  for later, cue in cues {
    for earlier, other in cues[..later] {
      for entry in 0..4 {
        for frame in 1..=10 {
          if moves(cue, entry, frame) and moves(other, entry, frame) {
            return :clash(later, earlier, entry)
          }
        }
      }
    }
  }

  none
}

fn moves(cue: Cue, entry: Int, frame: Int) -> Bool {
  cue.entries.has(entry) and cue.begin < frame <= cue.begin + cue.frame_count
}

// ## Cues in turn, and at once

test "a flash goes to white and back" {
  start = [0x204060, 0x808080].map(Color.rgb)
  up = linear_cue(0, 2, [0], grays([255, 255]))
  down = Cue { ..linear_cue(2, 4, [0], start), curve: curves.ease_out }
  plan = Timeline { start, frame_count: 6, cues: [up, down] }.plan()
  expect colors_of(plan, 0)
    == [0x204060, 0x90a0b0, 0xffffff, 0x9dabb9, 0x587088, 0x2e4c6a, 0x204060].map(Color.rgb)
  expect colors_of(plan, 1) == List.filled(7, Color.rgb(0x808080))
}

test "a scene change waits between its cues, which are listed out of order" {
  cues = [linear_cue(5, 3, [0], grays([90])), linear_cue(1, 2, [0], grays([0]))]
  plan = Timeline { start: grays([200]), frame_count: 9, cues }.plan()
  expect colors_of(plan, 0) == grays([200, 200, 100, 0, 0, 0, 30, 60, 90, 90])
}

test "two cues run at once on different entries" {
  first = linear_cue(0, 4, [0], grays([0, 0, 0]))
  second = Cue { ..linear_cue(2, 4, [1, 1], grays([160, 160, 160])), curve: curves.ease_in }
  plan = Timeline { start: grays([100, 0, 7]), frame_count: 6, cues: [first, second] }.plan()
  expect colors_of(plan, 0) == grays([100, 75, 50, 25, 0, 0, 0])
  expect colors_of(plan, 1) == grays([0, 0, 0, 10, 40, 90, 160])
  expect colors_of(plan, 2) == grays([7, 7, 7, 7, 7, 7, 7])
}

test "three cues that meet are planned" {
  plan = ten_frames([
    linear_cue(0, 4, [0], grays([40, 40, 40, 40])),
    linear_cue(6, 4, [3, 2, 1], grays([0, 0, 0, 0])),
    linear_cue(4, 2, [0, 1, 2, 3], grays([80, 80, 80, 80])),
  ]).plan()

  expect colors_of(plan, 0) == grays([0, 10, 20, 30, 40, 60, 80, 80, 80, 80, 80])
  expect colors_of(plan, 3) == grays([0, 0, 0, 0, 0, 40, 80, 60, 40, 20, 0])
}

// ## Which entries move

test "nothing moves without cues, or in a cue with no entries, whose curve isn't asked" {
  start = grays([1, 2, 3, 4])
  expect Timeline { start, frame_count: 3, cues: [] }.plan().palettes == List.filled(4, start)
  expect Timeline { start, frame_count: 3, cues: [silent_cue(0, 3, [])] }.plan().palettes
    == List.filled(4, start)
  expect Timeline { start: [], frame_count: 3, cues: [] }.plan().palettes.size == 4
}

// If each repeat or each empty cue is looked at on each frame, this runs past the limit on a test's
// steps.
test "repeated entries, and cues with no entries, add no work to each frame" {
  cue = linear_cue(0, 50_000, [0, 1, 2], grays([255, 128, 64, 32]))
  pixels = List.filled_by(640 * 480, pixel => pixel % 3)
  cues = List.filled(50_000, silent_cue(0, 50_000, [])) + [Cue { ..cue, entries: pixels }]
  timeline = Timeline { ..ten_frames([cue]), frame_count: 50_000 }
  expect Timeline { ..timeline, cues }.plan().palettes == timeline.plan().palettes
}

// ## A cue's curve

test "each cue's curve is held and capped by itself" {
  cues = [
    table_cue(0, [0], grays([100, 100]), [0, 32768, 16384, 70000, 65536]),
    table_cue(1, [1], grays([200, 200]), [0, -5, -5, 49152, 65536]),
    table_cue(4, [0], grays([0, 0]), [0, 16384, 65536]),
  ]

  plan = Timeline { start: grays([0, 0]), frame_count: 6, cues }.plan()
  expect colors_of(plan, 0) == grays([0, 50, 50, 100, 100, 75, 0])
  expect colors_of(plan, 1) == grays([0, 0, 0, 0, 150, 200, 200])
}

test "the plain lookup in a cue's table takes each of its steps in turn" {
  cue = table_cue(2, [0], grays([60]), [0, 10923, 21845, 32768, 43691, 54613, 65536])
  plan = Timeline { start: grays([0]), frame_count: 8, cues: [cue] }.plan()
  expect colors_of(plan, 0) == grays([0, 0, 0, 10, 20, 30, 40, 50, 60])
  expect plan.runs[0].corrections.all(correction => correction == :obeyed)
}

test "a cue over one frame is a cut, and doesn't ask its curve" {
  plan = ten_frames([silent_cue(9, 1, [2])]).plan()
  expect plan.palettes[9] == grays([0, 0, 0, 0]) and plan.palettes[10] == grays([0, 0, 9, 0])
}

// ## Levels

test "a timeline's levels go for all of its cues" {
  start = [Color.rgb(0x0055aa)]
  up = linear_cue(0, 2, [0], grays([255]))
  down = Cue { ..linear_cue(2, 4, [0], start), curve: curves.ease_out }
  plan = Timeline { start, frame_count: 7, cues: [up, down] }.plan(four_levels)
  expect colors_of(plan, 0)
    == [0x0055aa, 0xaaaaff, 0xffffff, 0xaaaaff, 0x5555aa, 0x0055aa, 0x0055aa, 0x0055aa].map(
      Color.rgb
    )
}

test "a cue lands on a target that isn't a level, and the next one starts from there" {
  cues = [linear_cue(1, 3, [0], grays([180, 0])), linear_cue(5, 3, [0], grays([30, 0]))]
  plan = Timeline { start: grays([7, 7]), frame_count: 9, cues }.plan(four_levels)
  expect colors_of(plan, 0) == grays([7, 7, 85, 85, 180, 180, 170, 85, 30, 30])
  expect colors_of(plan, 1) == List.filled(10, Color.rgb(0x070707))
}

test "a long cue keeps to its levels until its last frame" {
  plan = as_timeline(gray_fade(0, 100, 100_000)).plan(four_levels)
  expect colors_of(plan, 0)[99_998..] == grays([85, 85, 100])
}

test "no list of levels, an empty one and a full one give the same colors" {
  timeline = Timeline {
    start: grays([100]),
    frame_count: 4,
    cues: [linear_cue(0, 4, [0], grays([0]))],
  }

  plan = each(timeline.plan(), timeline.plan([]), timeline.plan(List.filled_by(256, at => u8(at))))
  expect colors_of(plan, 0) == grays([100, 75, 50, 25, 0])
}

// ## A plain model

type Draft { span: Span, target: [Color; 4], answers: [Answer; 5] }

fn Draft.cue(self) -> Cue {
  steps = @answers.map(Answer.value)
  Cue { ..@span.cue(), target: @target, curve: lookup(_, steps) }
}

// Does what an author would do by hand: plans each cue as a single fade, and copies it in.
fn merged_by_hand(timeline: Timeline, levels: [u8]) -> List<List<Color>> {
  var palettes = List.filled(timeline.frame_count + 1, timeline.start)
  for cue in timeline.cues.sorted_by(cue => cue.begin) {
    fade = Fade {
      start: palettes[cue.begin],
      target: cue.target,
      frame_count: cue.frame_count,
      entries: cue.entries,
    }

    frames = fade.plan(progress => cue.curve(progress), levels).frames
    for frame in cue.begin..=timeline.frame_count {
      shown = frames[min(frame - cue.begin, cue.frame_count)].palette
      for entry in cue.entries { palettes[frame][entry] = shown[entry] }
    }
  }

  palettes
}

test "a plan agrees with single fades that are merged by hand" (
  start: [Color; 4],
  drafts: List<Draft>,
  levels: List<u8>,
) {
  var timeline = Timeline { start, frame_count: 10, cues: [] }
  for draft in drafts {
    if model_clash(timeline.cues + [draft.cue()]) is none { timeline.cues.push(draft.cue()) }
  }

  expect timeline.plan().palettes == merged_by_hand(timeline, [])
  expect timeline.plan(levels).palettes == merged_by_hand(timeline, levels)
  expect timeline.plan(levels.reversed() + levels).palettes == timeline.plan(levels).palettes
}

// ## Refusals

// Returns why the check refuses a timeline, and expects planning to give the same reason.
fn refusal(timeline: Timeline) -> TimelineProblem? {
  timeline.check() catch problem {
    expect timeline.plan() fails TimelineProblem(reason) and reason == problem
    return problem
  }

  none
}

test "a timeline's frame count is from 1 to a million, and is reported before a bad cue" {
  Timeline { ..ten_frames([]), frame_count: each(1, 1_000_000) }.check()
  frame_count = each(0, -1, 1_000_001, Int.min_value(), Int.max_value())
  timeline = Timeline { ..ten_frames([silent_cue(-1, 0, [9])]), frame_count }
  expect refusal(timeline) == :bad_frame_count(frame_count)
}

test "a cue that begins before frame 0, or ends after the final frame, is outside the timeline" {
  ten_frames([Cue { ..silent_cue(0, 10, [0]), curve: curves.linear }]).check()
  begin = each(-1, 9, Int.min_value(), Int.max_value())
  expect refusal(ten_frames([silent_cue(begin, 2, [0])]))
    == :bad_cue(0, :outside_timeline(begin, i128(begin) + 2, 10))
}

test "a cue's target is reported first, then its count, then its frames, and then an entry" {
  cue = silent_cue(-1, 0, [9])
  expect refusal(ten_frames([Cue { ..cue, target: [] }])) == :bad_cue(0, :sizes_differ(4, 0))
  expect refusal(ten_frames([cue])) == :bad_cue(0, :bad_frame_count(0))
  expect refusal(ten_frames([silent_cue(-1, 1_000_001, [9])]))
    == :bad_cue(0, :bad_frame_count(1_000_001))
  expect refusal(ten_frames([silent_cue(-1, 2, [9])])) == :bad_cue(0, :outside_timeline(-1, 1, 10))
  expect refusal(ten_frames([silent_cue(0, 2, [0, 7, -1])])) == :bad_cue(0, :no_such_entry(7))
}

test "the first bad cue is reported, even if it has no entries" {
  cues = [silent_cue(0, 2, [0]), silent_cue(9, 2, []), silent_cue(0, 0, [1])]
  expect refusal(ten_frames(cues)) == :bad_cue(1, :outside_timeline(9, 11, 10))
}

test "a plan of more than 100 million colors is refused, after a bad cue and before a clash" {
  start = List.filled(256, Color.rgb(0))
  Timeline { start, frame_count: 390_624, cues: [] }.check()
  Timeline { start: start[..100], frame_count: 999_999, cues: [] }.check()

  cue = Cue { ..silent_cue(0, 2, [0]), target: start }
  timeline = Timeline { start, frame_count: 390_625, cues: [cue, cue] }
  expect refusal(timeline) == :too_large(100_000_256, 100_000_000)
  expect refusal(Timeline { ..timeline, cues: [cue, Cue { ..cue, entries: [256] }] })
    == :bad_cue(1, :no_such_entry(256))
}

test "cues that share an entry may meet, but not overlap" {
  var cues: List<Cue> = [
    silent_cue(0, 4, [0]),
    silent_cue(6, 4, [3, 2, 1]),
    silent_cue(4, 2, [0, 1, 2, 3]),
  ]
  ten_frames(cues).check()

  cues.push(silent_cue(3, 4, [3, 2]))
  expect refusal(ten_frames(cues)) == :clash(3, 1, 2)
  expect refusal(Timeline { ..ten_frames(cues), frame_count: 9 })
    == :bad_cue(1, :outside_timeline(6, 10, 9))
}

test "the clash that's reported is the first as listed, and not the first in time" {
  cues = [
    silent_cue(7, 3, [1]),
    silent_cue(0, 5, [0]),
    silent_cue(8, 1, [1]),
    silent_cue(0, 1, [0]),
  ]
  expect refusal(ten_frames(cues)) == :clash(2, 0, 1)
}

test "a cue doesn't clash with itself, or with one that has no entries" {
  ten_frames([silent_cue(0, 5, [1, 1]), silent_cue(0, 5, []), silent_cue(0, 5, [])]).check()
}

test "the check finds the same clash as a plain model" (spans: List<Span>) {
  cues = spans.map(span => span.cue())
  expect refusal(ten_frames(cues)) == model_clash(cues)
}

test "a problem says what to change" {
  expect "{TimelineProblem.clash(3, 1, 2)}" == "cue 3 clashes with cue 1 on entry 2"
  expect "{TimelineProblem.bad_frame_count(0)}"
    == "the frame count is 0, but has to be from 1 to 1000000"
  expect "{TimelineProblem.too_large(100_000_256, 100_000_000)}"
    == "the plan would hold 100000256 colors, but the limit is 100000000"
  expect "{TimelineProblem.bad_cue(2, :sizes_differ(4, 3))}"
    == "cue 2: the start palette's size is 4, but the target's is 3"
  expect "{TimelineProblem.bad_cue(2, :bad_frame_count(-1))}"
    == "cue 2: the frame count is -1, but has to be from 1 to 1000000"
  expect "{TimelineProblem.bad_cue(0, :outside_timeline(-1, 1, 10))}"
    == "cue 0: it begins on frame -1, before the timeline's frame 0"
  expect "{TimelineProblem.bad_cue(1, :outside_timeline(6, 10, 9))}"
    == "cue 1: it runs from frame 6 to 10, past the timeline's final frame, 9"
  expect "{TimelineProblem.bad_cue(0, :no_such_entry(7))}" == "cue 0: the palettes have no entry 7"
}
