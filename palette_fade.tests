import ./helpers { Answer, eight_levels, four_levels, gray_fade, grays, in_turn, lookup }

const black = Color.rgb(0x000000)
const white = Color.rgb(0xffffff)

fn black_to_white(frame_count: Int) -> Fade {
  Fade { start: [black], target: [white], frame_count, entries: [0] }
}

fn reds(plan: Plan) -> List<u8> { plan.frames.map(frame => frame.palette[0].red) }

fn expect_grays(plan: Plan, values: [u8]) {
  expect reds(plan) == values
  expect plan.frames.map(frame => frame.palette[0].green) == values
  expect plan.frames.map(frame => frame.palette[0].blue) == values
}

// ## Landing, holding and capping

test "a curve that never gets there still lands" {
  stuck = each(0, -1, Int.min_value())
  expect reds(black_to_white(3).plan(_ => stuck)) == [0, 0, 0, 255]
}

test "a curve that's past the end still starts at the start, and doesn't overshoot" {
  beyond = each(one, one + 1, Int.max_value())
  expect reds(black_to_white(3).plan(_ => beyond)) == [0, 255, 255, 255]
}

test "the fade holds still until a curve that turned back passes its peak" {
  plan =
    black_to_white(5).plan(progress => in_turn(progress, [one / 2, one / 4, -one, one * 3 / 4]))
  expect reds(plan) == [0, 128, 128, 128, 191, 255]
  expect plan.frames.map(frame => frame.requested) == [0, 32768, 16384, -65536, 49152, 65536]
  expect plan.frames.map(frame => frame.fraction) == [0, 32768, 32768, 32768, 49152, 65536]
}

test "a fade with more frames than there are fractions still lands" {
  shown = reds(black_to_white(3 * one).plan(progress => progress))
  expect shown.size == 3 * one + 1 and shown.is_sorted()
  expect shown[0] == 0 and shown[3 * one / 2] == 128 and shown[3 * one] == 255
}

// ## Which entries move

test "only the listed entries move, in whatever order and however often they're listed" {
  fade = Fade {
    start: [black, black, white],
    target: [white, white, black],
    frame_count: 2,
    entries: [2, 0, 2],
  }

  expect fade.plan(progress => progress).frames.map(frame => frame.palette) == [
    [black, black, white],
    [Color.rgb(0x808080), black, Color.rgb(0x7f7f7f)],
    [white, black, black],
  ]
}

test "a fade with no entries, or no colors, has all its frames" {
  expect reds(Fade { ..black_to_white(2), entries: [] }.plan(progress => progress)) == [0, 0, 0]
  empty = Fade { start: [], target: [], frame_count: 2, entries: [] }
  expect empty.plan(progress => progress).frames.map(frame => frame.palette.size) == [0, 0, 0]
}

// If each repeat is worked out on each frame, this runs past the limit on a test's steps.
test "a picture's pixels can be the entries, with no more work on each frame" {
  start = List.filled_by(256, entry => Color.rgb(entry * 0x010101))
  pixels = List.filled_by(1920 * 1080, pixel => pixel % 200)
  fade = Fade { start, target: start.reversed(), frame_count: 3_600, entries: pixels }
  once_each = Fade { ..fade, entries: pixels[..200] }
  expect fade.plan(progress => progress).frames == once_each.plan(progress => progress).frames
}

// ## When the curve is asked, and with what progress

// A curve that reads a port, and so can give a new answer each time that it's asked.
port Dial {
  read_at(progress: Int) readonly -> Int
}

test "the curve is asked once for each frame in between, in order" {
  for answer in [one / 2, 0, one * 3 / 4] { Dial.read_at.answer_next(answer) }
  expect reds(black_to_white(4).plan(progress => Dial.read_at(progress))) == [0, 128, 128, 191, 255]
  expect Dial.read_at.calls.map(call => call.args.progress) == [16384, 32768, 49152]
}

test "levels change neither what's asked of the curve nor what's used" {
  for answer in [one / 2, 0, 2 * one] { Dial.read_at.answer_next(answer) }
  frames = black_to_white(4).plan(progress => Dial.read_at(progress), four_levels).frames
  expect Dial.read_at.calls.map(call => call.args.progress) == [16384, 32768, 49152]
  expect frames.map(frame => frame.requested) == [0, one / 2, 0, 2 * one, one]
  expect frames.map(frame => frame.fraction) == [0, one / 2, one / 2, one, one]
}

test "a fade over one frame is a cut, and doesn't ask the curve" {
  expect reds(black_to_white(1).plan(_ => panic("the curve was called"))) == [0, 255]
}

test "a fade that's refused doesn't ask the curve" {
  fade = Fade { ..black_to_white(4), entries: [1] }
  expect fade.plan(_ => panic("the curve was called")) fails :no_such_entry(1)
}

test "progress is rounded up, but stops short of one" {
  asked = black_to_white(6).plan(progress => progress).frames.map(frame => frame.requested)
  expect asked[1..6] == [10923, 21846, 32768, 43691, 54614]

  frames = black_to_white(100_000).plan(progress => progress).frames
  expect [1, 99_998, 99_999].map(number => frames[number].requested) == [1, 65_535, 65_535]
}

test "the plain lookup in a table takes each of its steps in turn" {
  steps = [0, 10923, 21845, 32768, 43691, 54613, 65536]
  fade = Fade { ..black_to_white(6), target: [Color.rgb(0x3c3c3c)] }
  expect_grays(fade.plan(progress => steps[progress * 6 / one]), [0, 10, 20, 30, 40, 50, 60])
}

type TableFrames = Int where 1 <= it <= 65_536

test "the plain lookup finds each frame's own step, in a table of any size" (count: TableFrames) {
  steps = List.filled_by(count + 1, at => at)
  frames = black_to_white(count).plan(progress => steps[progress * count / one]).frames
  for number in 1..count { expect frames[number].requested == number }
}

// ## The nearest value or level

test "a steady curve takes even steps" {
  expect reds(black_to_white(5).plan(progress => progress)) == [0, 51, 102, 153, 204, 255]
}

test "a steady curve's ties go toward the target, up or down" {
  up = black_to_white(10)
  down = Fade { ..up, start: [white], target: [black] }
  expect_grays(up.plan(progress => progress), [0, 26, 51, 77, 102, 128, 153, 179, 204, 230, 255])
  expect_grays(down.plan(progress => progress), [255, 229, 204, 178, 153, 127, 102, 76, 51, 25, 0])
}

test "one list of levels serves each channel of the entries that fade" {
  fade = Fade {
    start: [Color.rgb(0xff55aa), Color.rgb(0x555555)],
    target: [Color.rgb(0x00ffaa), black],
    frame_count: 5,
    entries: [0],
  }

  frames = fade.plan(progress => progress, four_levels).frames
  expect frames.map(frame => frame.palette[0])
    == [0xff55aa, 0xaa55aa, 0xaaaaaa, 0x55aaaa, 0x55ffaa, 0x00ffaa].map(Color.rgb)
  expect frames.all(frame => frame.palette[1] == Color.rgb(0x555555))
}

test "of two levels that are equally near, a channel takes the one nearer its target" {
  levels: List<u8> = [0, 100, 200]
  expect_grays(gray_fade(0, 200, 4).plan(progress => progress, levels), [0, 100, 100, 200, 200])
  expect_grays(gray_fade(200, 0, 4).plan(progress => progress, levels), [200, 100, 100, 0, 0])
}

test "a point that's just short of a tie isn't rounded up to it" {
  expect_grays(gray_fade(0, 52, 2).plan(_ => 32_767, eight_levels), [0, 0, 52])
  expect_grays(gray_fade(0, 52, 2).plan(_ => 32_768, eight_levels), [0, 52, 52])
}

test "a start and a target that aren't levels are kept, and no level outside them is taken" {
  expect_grays(gray_fade(100, 240, 7).plan(progress => progress, four_levels), [
    100, 100, 170, 170, 170, 170, 240, 240,
  ])

  expect_grays(gray_fade(160, 90, 3).plan(progress => progress, four_levels), [160, 160, 90, 90])
  expect_grays(gray_fade(100, 100, 2).plan(progress => progress, four_levels), [100, 100, 100])
}

test "a single level is taken only if it's on the way" {
  expect_grays(gray_fade(0, 255, 4).plan(progress => progress, [128]), [0, 128, 128, 128, 255])
  expect_grays(gray_fade(200, 255, 4).plan(progress => progress, [128]), [200, 200, 200, 200, 255])
  expect_grays(gray_fade(0, 100, 4).plan(progress => progress, [128]), [0, 100, 100, 100, 100])
}

// ## Frames that used 0 or 1.0

test "a fade that's held at 0 stays at its start, though a level is on the way" {
  steps = [0, -5, 0, 32768, 65536]
  plan = gray_fade(140, 255, 4).plan(progress => lookup(progress, steps), four_levels)
  expect_grays(plan, [140, 140, 140, 170, 255])
}

test "a fade that's capped is at its target, though a level is on the way" {
  steps = [0, 32768, 70000, 65536, 65536]
  plan = gray_fade(0, 100, 4).plan(progress => lookup(progress, steps), four_levels)
  expect_grays(plan, [0, 85, 100, 100, 100])
}

test "a target that's midway between two levels is shown at 1.0" {
  expect_grays(gray_fade(0, 150, 2).plan(_ => 65_536, [0, 100, 200]), [0, 150, 150])
}

test "only the frames that used 0 or 1.0 give up a level that's on the way" {
  fade = gray_fade(80, 180, 3)
  expect_grays(fade.plan(_ => -1, four_levels), [80, 80, 80, 180])
  expect_grays(fade.plan(_ => 1, four_levels), [80, 85, 85, 180])
  expect_grays(fade.plan(_ => one - 1, four_levels), [80, 170, 170, 180])
  expect_grays(fade.plan(_ => one + 1, four_levels), [80, 180, 180, 180])
}

test "a fade that's just past 0, or just short of 1.0, takes the nearest level" {
  expect_grays(gray_fade(140, 255, 2).plan(_ => 1, four_levels), [140, 170, 255])
  expect_grays(gray_fade(0, 100, 2).plan(_ => 65_535, four_levels), [0, 85, 100])
}

test "a long fade keeps to its levels until its final frame" {
  frames = gray_fade(0, 100, 100_000).plan(progress => progress, four_levels).frames
  expect frames[99_998..].map(frame => frame.palette[0]) == grays([85, 85, 100])
}

// ## How the levels are listed

test "no list of levels, an empty one and a full one give the same plan" {
  fade = gray_fade(100, 0, 4)
  plan = fade.plan(progress => progress)
  expect_grays(plan, [100, 75, 50, 25, 0])
  expect fade.plan(progress => progress, []) == plan
  expect fade.plan(progress => progress, List.filled_by(256, value => u8(value))) == plan
}

test "levels may be uneven, in any order and repeated" {
  shuffled: List<u8> = [255, 0, 144, 52, 52, 206, 87, 172, 116, 0]
  plan = gray_fade(255, 0, 8).plan(progress => progress, each(eight_levels, shuffled))
  expect_grays(plan, [255, 206, 206, 172, 116, 87, 52, 52, 0])
}

// If the list is searched on each frame, this runs past the limit on a test's steps.
test "repeated levels add no work to each frame" {
  pixels = List.filled_by(1920 * 1080, pixel => eight_levels[pixel % 8])
  fade = black_to_white(50_000)
  expect fade.plan(progress => progress, pixels) == fade.plan(progress => progress, eight_levels)
}

// ## Plain models

// A plain version of one channel's fade, in floats, which are exact at these sizes. It rounds first
// and then keeps the best value so far, where the real code keeps the best fraction.
fn model_channel(start: u8, target: u8, answers: [Int]) -> List<u8> {
  distance = (F64(target) - F64(start)).abs()
  var steps: List<u8> = [start], furthest = 0.0
  for answer in answers {
    furthest = max(furthest, min((distance * F64(answer) / 65536.0).round(), distance))
    value = if target > start { F64(start) + furthest } else { F64(start) - furthest }
    steps.push(u8(value.to_int() else panic("a channel is a small number")))
  }

  steps + [target]
}

type Entry { start: Color, target: Color, takes_part: Bool }

test "a plan agrees with a plain model, for any curve" (entries: List<Entry>, curve: List<Answer>) {
  answers = curve.map(Answer.value)
  fade = Fade {
    start: entries.map(entry => entry.start),
    target: entries.map(entry => entry.target),
    frame_count: answers.size + 1,
    entries: List.filled_by(entries.size, at => at).filter(at => entries[at].takes_part),
  }

  plan = fade.plan(progress => in_turn(progress, answers))
  for at, entry in entries {
    end = if entry.takes_part { entry.target } else { entry.start }
    shown = plan.frames.map(frame => frame.palette[at])
    expect shown.map(each => each.red) == model_channel(entry.start.red, end.red, answers)
    expect shown.map(each => each.green) == model_channel(entry.start.green, end.green, answers)
    expect shown.map(each => each.blue) == model_channel(entry.start.blue, end.blue, answers)
  }
}

// A plain version of one channel's fade through levels, which ranks them all on each frame. The
// middle one of the start, the best level and the target is the one that stays on the way.
fn model_with_levels(start: u8, target: u8, answers: [Int], levels: [u8]) -> List<u8> {
  var steps: List<u8> = [start], peak = 0
  for answer in answers {
    peak = max(peak, min(answer, 65_536))
    if peak == 0 or peak == 65_536 {
      steps.push(if peak == 0 { start } else { target })
      continue
    }

    point = F64(start) + (F64(target) - F64(start)) * F64(peak) / 65536.0
    ranked = levels.sorted_by(level => ((F64(level) - point).abs(), (Int(level) - target).abs()))
    steps.push([start, ranked[0], target].sorted()[1])
  }

  steps + [target]
}

test "a plan with levels agrees with a plain model, for any curve" (
  start: Color,
  target: Color,
  curve: List<Answer>,
  first: u8,
  others: List<u8>,
) {
  answers = curve.map(Answer.value)
  levels = others + [first]
  fade = Fade {
    start: [start, start],
    target: [target, target],
    frame_count: answers.size + 1,
    entries: [0],
  }

  frames = fade.plan(progress => in_turn(progress, answers), levels).frames
  shown = frames.map(frame => frame.palette[0])
  expect shown.map(each => each.red) == model_with_levels(start.red, target.red, answers, levels)
  expect shown.map(each => each.green)
    == model_with_levels(start.green, target.green, answers, levels)
  expect shown.map(each => each.blue) == model_with_levels(start.blue, target.blue, answers, levels)
  expect frames.all(frame => frame.palette[1] == start)
  expect fade.plan(progress => in_turn(progress, answers), levels.reversed() + levels).frames
    == frames
}

// ## Refusals

test "palettes of different sizes are refused" {
  expect Fade { ..black_to_white(4), target: [white, white] }.check() fails :sizes_differ(1, 2)
  expect Fade { ..black_to_white(4), target: [] }.check() fails :sizes_differ(1, 0)
}

test "a fade has at least one frame after frame zero, and few enough to count" {
  black_to_white(each(1, max_frame_count)).check()
  count = each(0, -1, Int.min_value(), max_frame_count + 1, Int.max_value())
  expect black_to_white(count).check() fails Problem.bad_frame_count(refused) and refused == count
}

test "a count above a million is refused" {
  count = each(1_000_001, 4_294_967_295)
  fade = black_to_white(count)
  expect fade.check() fails Problem.bad_frame_count(refused) and refused == count
  expect fade.plan(_ => panic("the curve was called")) fails Problem.bad_frame_count(_)
}

test "a count of a million is planned" {
  expect black_to_white(1_000_000).plan(progress => progress).frames.size == 1_000_001
}

test "an entry outside the palette is refused" {
  expect Fade { ..black_to_white(4), entries: [0, 1] }.check() fails :no_such_entry(1)
  expect Fade { ..black_to_white(4), entries: [-1, 0] }.check() fails :no_such_entry(-1)
}

test "of several bad entries, the first that's listed is reported, and not the lowest or highest" {
  fade = Fade { ..black_to_white(4), entries: [0, 5, -1, 9, 7] }
  expect fade.check() fails :no_such_entry(5)
  expect fade.plan(progress => progress) fails :no_such_entry(5)
}

fn first_entry_of(size: Size, frame_count: Int) -> Fade {
  Fade {
    start: List.filled(size, black),
    target: List.filled(size, white),
    frame_count,
    entries: [0],
  }
}

test "a plan of more than 100 million colors is refused, however few of them fade" {
  first_entry_of(256, 390_624).check()
  fade = first_entry_of(256, 390_625)
  expect fade.check() fails :too_large(100_000_256, 100_000_000)
  expect fade.plan(_ => panic("the curve was called")) fails :too_large(100_000_256, 100_000_000)
  expect Fade { ..fade, entries: [] }.check() fails :too_large(100_000_256, 100_000_000)
}

test "a plan of exactly 100 million colors passes the check, and one with a frame more doesn't" {
  first_entry_of(100, 999_999).check()
  expect first_entry_of(100, 1_000_000).check() fails Problem(problem)
    and "{problem}" == "the plan would hold 100000100 colors, but the limit is 100000000"
}

test "of several problems, the sizes are reported first, then the frame count, then an entry" {
  var fade = Fade { start: [black], target: [white, white], frame_count: 0, entries: [5] }
  expect fade.check() fails :sizes_differ(1, 2)
  expect fade.plan(progress => progress) fails :sizes_differ(1, 2)

  fade.target = [white]
  expect fade.check() fails :bad_frame_count(0)
  expect fade.plan(progress => progress) fails :bad_frame_count(0)

  fade.frame_count = 4
  expect fade.check() fails :no_such_entry(5)
  expect fade.plan(progress => progress) fails :no_such_entry(5)
}

test "a plan's size is reported after every other problem" {
  fade = first_entry_of(256, 390_625)
  expect Fade { ..fade, target: [white] }.check() fails :sizes_differ(256, 1)
  expect Fade { ..fade, frame_count: 1_000_001 }.check() fails :bad_frame_count(1_000_001)
  expect Fade { ..fade, entries: [0, 256] }.check() fails :no_such_entry(256)
}

test "a problem says what to change" {
  expect "{Problem.sizes_differ(16, 4)}" == "the start palette's size is 16, but the target's is 4"
  expect "{Problem.no_such_entry(256)}" == "the palettes have no entry 256"
  expect "{Problem.bad_frame_count(0)}" == "the frame count is 0, but has to be from 1 to 1000000"
  expect "{Problem.too_large(100_000_256, 100_000_000)}"
    == "the plan would hold 100000256 colors, but the limit is 100000000"
}
