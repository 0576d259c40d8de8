import ./curves

fn grays(levels: [u8]) -> List<Color> {
  levels.map(level => Color { red: level, green: level, blue: level })
}

fn never_asked(_progress: Fraction) -> Int { panic("the curve was asked") }

// A cue for a palette of four, whose curve mustn't be asked.
fn silent_cue(begin: Int, frame_count: Int, entries: [Int]) -> Cue {
  Cue { begin, frame_count, target: grays([9, 9, 9, 9]), entries, curve: never_asked }
}

fn ten_frames(cues: [Cue]) -> Timeline {
  Timeline { start: grays([0, 0, 0, 0]), frame_count: 10, cues }
}

fn refusal(timeline: Timeline) -> TimelineProblem? {
  timeline.check() catch problem { return problem }
  none
}

test "a timeline's frame count is from 1 to a million, and is reported before a bad cue" {
  Timeline { ..ten_frames([]), frame_count: each(1, 1_000_000) }.check()
  frame_count = each(0, -1, 1_000_001, Int.min_value(), Int.max_value())
  timeline = Timeline { ..ten_frames([silent_cue(-1, 0, [9])]), frame_count }
  expect refusal(timeline) == :bad_frame_count(frame_count)
}

test "a cue that begins before frame 0, or ends after the final frame, is outside the timeline" {
  ten_frames([Cue { ..silent_cue(0, 10, [0]), curve: curves.linear }]).check()
  begin = each(-1, 9, Int.min_value(), Int.max_value())
  expect refusal(ten_frames([silent_cue(begin, 2, [0])]))
    == :bad_cue(0, :outside_timeline(begin, i128(begin) + 2, 10))
}

test "a cue's target is reported first, then its count, then its frames, and then an entry" {
  cue = silent_cue(-1, 0, [9])
  expect refusal(ten_frames([Cue { ..cue, target: [] }])) == :bad_cue(0, :sizes_differ(4, 0))
  expect refusal(ten_frames([cue])) == :bad_cue(0, :bad_frame_count(0))
  expect refusal(ten_frames([silent_cue(-1, 1_000_001, [9])]))
    == :bad_cue(0, :bad_frame_count(1_000_001))
  expect refusal(ten_frames([silent_cue(-1, 2, [9])])) == :bad_cue(0, :outside_timeline(-1, 1, 10))
  expect refusal(ten_frames([silent_cue(0, 2, [0, 7, -1])])) == :bad_cue(0, :no_such_entry(7))
}

test "the first bad cue is reported, even if it has no entries" {
  cues = [silent_cue(0, 2, [0]), silent_cue(9, 2, []), silent_cue(0, 0, [1])]
  expect refusal(ten_frames(cues)) == :bad_cue(1, :outside_timeline(9, 11, 10))
}

test "a plan of more than 100 million colors is refused, after a bad cue and before a clash" {
  start = List.filled(256, Color.rgb(0))
  Timeline { start, frame_count: 390_624, cues: [] }.check()
  Timeline { start: start[..100], frame_count: 999_999, cues: [] }.check()

  cue = Cue { ..silent_cue(0, 2, [0]), target: start }
  timeline = Timeline { start, frame_count: 390_625, cues: [cue, cue] }
  expect refusal(timeline) == :too_large(100_000_256, 100_000_000)
  expect refusal(Timeline { ..timeline, cues: [cue, Cue { ..cue, entries: [256] }] })
    == :bad_cue(1, :no_such_entry(256))
}

test "cues that share an entry may meet, but not overlap" {
  var cues: List<Cue> = [
    silent_cue(0, 4, [0]),
    silent_cue(6, 4, [3, 2, 1]),
    silent_cue(4, 2, [0, 1, 2, 3]),
  ]
  ten_frames(cues).check()

  cues.push(silent_cue(3, 4, [3, 2]))
  expect refusal(ten_frames(cues)) == :clash(3, 1, 2)
  expect refusal(Timeline { ..ten_frames(cues), frame_count: 9 })
    == :bad_cue(1, :outside_timeline(6, 10, 9))
}

test "the clash that's reported is the first as listed, and not the first in time" {
  cues = [
    silent_cue(7, 3, [1]),
    silent_cue(0, 5, [0]),
    silent_cue(8, 1, [1]),
    silent_cue(0, 1, [0]),
  ]
  expect refusal(ten_frames(cues)) == :clash(2, 0, 1)
}

test "a cue doesn't clash with itself, or with one that has no entries" {
  ten_frames([silent_cue(0, 5, [1, 1]), silent_cue(0, 5, []), silent_cue(0, 5, [])]).check()
}

type Entry = Int where 0 <= it < 4
type Begin = Int where 0 <= it < 10
type Length = Int where 1 <= it <= 4
type Span { begin: Begin, length: Length, entries: List<Entry> }

fn Span.cue(self) -> Cue {
  silent_cue(@begin, min(@length, 10 - @begin), @entries.map(entry => Int(entry)))
}

// A plain version, which looks for a frame on which two cues would both move an entry.
fn model_clash(cues: [Cue]) -> TimelineProblem? {
  for later, cue in cues {
    for earlier, other in cues[..later] {
      for entry in 0..4 {
        for frame in 1..=10 {
          if moves(cue, entry, frame) and moves(other, entry, frame) {
            return :clash(later, earlier, entry)
          }
        }
      }
    }
  }

  none
}

fn moves(cue: Cue, entry: Int, frame: Int) -> Bool {
  cue.entries.has(entry) and cue.begin < frame <= cue.begin + cue.frame_count
}

test "the check finds the same clash as a plain model" (spans: List<Span>) {
  cues = spans.map(span => span.cue())
  expect refusal(ten_frames(cues)) == model_clash(cues)
}

test "a problem says what to change" {
  expect "{TimelineProblem.clash(3, 1, 2)}" == "cue 3 clashes with cue 1 on entry 2"
  expect "{TimelineProblem.bad_frame_count(0)}"
    == "the frame count is 0, but has to be from 1 to 1000000"
  expect "{TimelineProblem.too_large(100_000_256, 100_000_000)}"
    == "the plan would hold 100000256 colors, but the limit is 100000000"
  expect "{TimelineProblem.bad_cue(2, :sizes_differ(4, 3))}"
    == "cue 2: the start palette's size is 4, but the target's is 3"
  expect "{TimelineProblem.bad_cue(2, :bad_frame_count(-1))}"
    == "cue 2: the frame count is -1, but has to be from 1 to 1000000"
  expect "{TimelineProblem.bad_cue(0, :outside_timeline(-1, 1, 10))}"
    == "cue 0: it begins on frame -1, before the timeline's frame 0"
  expect "{TimelineProblem.bad_cue(1, :outside_timeline(6, 10, 9))}"
    == "cue 1: it runs from frame 6 to 10, past the timeline's final frame, 9"
  expect "{TimelineProblem.bad_cue(0, :no_such_entry(7))}" == "cue 0: the palettes have no entry 7"
}
