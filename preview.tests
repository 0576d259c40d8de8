import ./curves
import ./helpers {
  Answer, as_timeline, eight_levels, four_levels, gray, gray_fade, grays, in_turn, linear_cue,
  lookup, table_cue,
}
import ./palette_fade { Color, Fade }
import ./timelines { Cue, Timeline }

// A plan whose curve gives these answers in turn, on the frames between the first and the final
// one.
fn plan_with(start: [Color], target: [Color], entries: [Int], answers: [Int]) -> Plan {
  fade = Fade { start, target, entries, frame_count: answers.size + 1 }
  fade.plan(progress => in_turn(progress, answers))
}

// Its curve dips below zero, turns back and then overshoots.
fn unruly_plan() -> Plan {
  fade = Fade {
    start: [Color.rgb(0x000000), Color.rgb(0x123456), Color.rgb(0xff8000)],
    target: [Color.rgb(0xffffff), Color.rgb(0xffffff), Color.rgb(0x008040)],
    frame_count: 5,
    entries: [2, 0, 2],
  }

  answers = [-one / 4, one / 2, one / 4, one * 3 / 2]
  fade.plan(progress => in_turn(progress, answers))
}

// Two cues run at once, and entry 2 is in neither.
fn two_at_once() -> TimelinePlan {
  first = Cue { begin: 0, frame_count: 4, target: [gray(0); 3], entries: [0], curve: curves.linear }
  second = Cue {
    begin: 2,
    frame_count: 4,
    target: [gray(160); 3],
    entries: [1, 1],
    curve: curves.ease_in,
  }

  Timeline { start: [gray(100), gray(0), gray(7)], frame_count: 6, cues: [first, second] }.plan()
}

fn fills(picture: Str) -> List<Text> {
  picture.split('\'').filter(part => part.starts_with("#")).map(part => Text(part))
}

fn hex_of(color: Color) -> Text {
  var out = "#"
  for channel in [color.red, color.green, color.blue] {
    out.push("0123456789abcdef"[channel / 16])
    out.push("0123456789abcdef"[channel % 16])
  }

  out
}

// ## A listing's rows and columns

test "a listing has each fading entry once, and notes where the curve was corrected" {
  expect listing(unruly_plan()).lines() == [
    "frame     curve     used  note    [0]      [2]",
    "    0         -  0.00000          #000000  #ff8000",
    "    1  -0.25000  0.00000  held    #000000  #ff8000",
    "    2   0.50000  0.50000          #808080  #7f8020",
    "    3   0.25000  0.50000  held    #808080  #7f8020",
    "    4   1.50000  1.00000  capped  #ffffff  #008040",
    "    5         -  1.00000          #ffffff  #008040",
  ]
}

test "a listing doesn't say that a curve which runs backward starts at 0 and ends at 1" {
  fade = Fade { start: [], target: [], frame_count: 4, entries: [] }
  rows = listing(fade.plan(progress => one - progress)).lines()
  expect rows[1].words().get(1) == "-" and rows[5].words().get(1) == "-"
}

test "a listing copes with no entries, and with a curve's wildest answers" {
  fade = Fade { start: [], target: [], frame_count: 3, entries: [] }
  plan = fade.plan(progress => if progress < one / 2 { Int.min_value() } else { Int.max_value() })
  expect listing(plan).lines() == [
    "frame                   curve     used  note",
    "    0                       -  0.00000",
    "    1  -140737488355328.00000  0.00000  held",
    "    2   140737488355327.99998  1.00000  capped",
    "    3                       -  1.00000",
  ]
}

test "a timeline's listing has each entry that a cue lists, and no other" {
  expect timeline_listing(two_at_once()).lines() == [
    "frame  note  [0]      [1]",
    "    0        #646464  #000000",
    "    1        #4b4b4b  #000000",
    "    2        #323232  #000000",
    "    3        #191919  #0a0a0a",
    "    4        #000000  #282828",
    "    5        #000000  #5a5a5a",
    "    6        #000000  #a0a0a0",
  ]
}

// ## A listing's numbers

// The usual ease-in-back gives -8 on frame 1 of 120, and the usual elastic 65,522 on 29 of 30.
test "a row that has a note shows two different numbers" {
  rows = listing(plan_with([], [], [], [-8, one, 65_522])).lines()
  [_, answer, used, "held"] = rows[each(2, 4)].words().list() else panic("the row isn't held")
  expect answer.to_float() != used.to_float()
}

test "a huge answer is listed to the last place" {
  rows = listing(plan_with([], [], [], [(1 << 62) + 500])).lines()
  expect rows[2].contains(" 70368744177664.00763 ")
}

// Whether a cell is a fixed-point number rounded at its last place, and is nearer to that number
// than to any other, so that no two look the same.
fn is_written(cell: Str, fixed_point: Int) -> Bool {
  (whole, places) = cell.cut('.')
  digits = places else return false
  scaled = i128.parse("{whole}{digits}") catch _ { return false }
  scale = Int(10).pow(digits.size)
  error = (scaled * 65_536 - i128(fixed_point) * scale).abs()
  2 * error <= 65_536 and 2 * error < scale and cell.starts_with("-") == (fixed_point < 0)
}

test "every number from -1 to 1 can be told from its neighbors" {
  for fixed_point in -one..=one { expect is_written(decimal(fixed_point), fixed_point) }
}

// ## A listing's notes

test "the smallest correction is noted, and shows in the numbers" {
  answers = [-1, 0, 1, one / 2, one / 2 - 1, one / 2, one + 1, one, one - 1, 2 * one, one + 1]
  expect listing(plan_with([], [], [], answers)).lines() == [
    "frame     curve     used  note",
    "    0         -  0.00000",
    "    1  -0.00002  0.00000  held",
    "    2   0.00000  0.00000",
    "    3   0.00002  0.00002",
    "    4   0.50000  0.50000",
    "    5   0.49998  0.50000  held",
    "    6   0.50000  0.50000",
    "    7   1.00002  1.00000  capped",
    "    8   1.00000  1.00000",
    "    9   0.99998  1.00000  held",
    "   10   2.00000  1.00000  capped",
    "   11   1.00002  1.00000  capped",
    "   12         -  1.00000",
  ]
}

test "a timeline's listing notes each cue that's held or capped" {
  cues = [
    table_cue(0, [0], [gray(100); 2], [0, 32768, 16384, 70000, 65536]),
    table_cue(1, [1], [gray(200); 2], [0, -5, -5, 49152, 65536]),
    table_cue(4, [0], [gray(0); 2], [0, 16384, 65536]),
  ]

  expect timeline_listing(Timeline { start: [gray(0); 2], frame_count: 6, cues }.plan()).lines()
    == [
      "frame  note              [0]      [1]",
      "    0                    #000000  #000000",
      "    1                    #323232  #000000",
      "    2  0 held, 1 held    #323232  #000000",
      "    3  0 capped, 1 held  #646464  #000000",
      "    4                    #646464  #969696",
      "    5                    #4b4b4b  #c8c8c8",
      "    6                    #000000  #c8c8c8",
    ]
}

test "a timeline's note has cue 2 before cue 10" {
  var cues = List.filled_by(11, number => linear_cue(0, 2, [number], [gray(200); 11]))
  cues[2].curve = lookup(_, [70_000])
  cues[10].curve = lookup(_, [-1])
  plan = Timeline { start: [gray(0); 11], frame_count: 2, cues }.plan()
  expect timeline_listing(plan).lines()[2].starts_with("    1  2 capped, 10 held  #")
  expect plan.palettes[1] == grays([100, 100, 200, 100, 100, 100, 100, 100, 100, 100, 0])
}

test "a timeline's listing has no note for a cue with no entries, and copes with no cues" {
  cues: List<Cue> = if each(true, false) { [table_cue(0, [], [gray(9)], [0, -1, one])] } else { [] }
  plan = Timeline { start: [gray(0)], frame_count: 2, cues }.plan()
  expect timeline_listing(plan).lines() == ["frame  note", "    0", "    1", "    2"]
}

type Begin = Int where 0 <= it <= 4
type Draft { begin: Begin, has_entry: Bool, answers: [Answer; 5] }

// Each cue has an entry of its own, so none clash. A later cue has a lower entry, and may begin at
// any time, so neither of those orders can pass for the order of their numbers.
test "a timeline's listing has the notes of its cues' single fades, in order of number" (
  drafts: List<Draft>,
) {
  start = List.filled(drafts.size, gray(0))
  target = List.filled_by(drafts.size, at => gray(u8(255 - at % 256)))
  var cues = List<Cue>(), notes = List.filled(9, List<Text>())
  for number, draft in drafts {
    steps = draft.answers.map(Answer.value)
    entries: List<Int> = if draft.has_entry { [drafts.size - 1 - number] } else { [] }
    cues.push(table_cue(draft.begin, entries, target, steps))
    for step, frame in plan_with([], [], [], steps[1..4]).frames {
      if draft.has_entry and note(frame) != "" {
        notes[draft.begin + step].push("{number} {note(frame)}")
      }
    }
  }

  plan = Timeline { start, frame_count: 8, cues }.plan()
  listed = cues.flat_map(cue => cue.entries).sorted()
  rows = timeline_listing(plan).lines().map(line => line.words().list().join(" "))
  expect rows.size == 10 and rows[0] == "frame note" + listed.map(at => " [{at}]").join("")
  for number, palette in plan.palettes {
    opening = "{number} {notes[number].join(", ")}"
    expect rows[1 + number]
      == opening.trim_end() + listed.map(at => " {hex_of(palette[at])}").join("")
  }
}

// ## Pictures

test "a picture has a square for every entry on every frame" {
  fade = Fade {
    start: [Color.rgb(0x000000), Color.rgb(0x123456)],
    target: [Color.rgb(0xff0080), Color.rgb(0xffffff)],
    frame_count: 2,
    entries: [0],
  }

  expect svg(fade.plan(progress => progress)).lines() == [
    "<svg xmlns='http://www.w3.org/2000/svg' shape-rendering='crispEdges' width='32' height='48' viewBox='0 0 2 3'>",
    "<rect x='0' y='0' width='1' height='1' fill='#000000'/>",
    "<rect x='1' y='0' width='1' height='1' fill='#123456'/>",
    "<rect x='0' y='1' width='1' height='1' fill='#800040'/>",
    "<rect x='1' y='1' width='1' height='1' fill='#123456'/>",
    "<rect x='0' y='2' width='1' height='1' fill='#ff0080'/>",
    "<rect x='1' y='2' width='1' height='1' fill='#123456'/>",
    "</svg>",
  ]
}

test "a timeline's picture has every entry on every frame, even one that no cue lists" {
  rows: [[u8; 3]; 7] = [
    [100, 0, 7],
    [75, 0, 7],
    [50, 0, 7],
    [25, 10, 7],
    [0, 40, 7],
    [0, 90, 7],
    [0, 160, 7],
  ]
  expect fills(timeline_svg(two_at_once()))
    == rows.flat_map(row => row.map(value => hex_of(gray(value))))
}

test "a timeline of one cue is drawn just as that single fade is" (
  colors: List<(Color, Color)>,
  full: FullBrightness,
) {
  start = colors.map(pair => pair.0)
  target = colors.map(pair => pair.1)
  entries = List.filled_by(colors.size / 2, at => at * 2)
  single = Fade { start, target, frame_count: 3, entries }.plan(curves.ease_in)
  cue = Cue { begin: 0, frame_count: 3, target, entries, curve: curves.ease_in }
  plan = Timeline { start, frame_count: 3, cues: [cue] }.plan()
  expect timeline_svg(plan) == svg(single)
  expect timeline_svg_scaled(plan, full) == svg_scaled(single, full)
}

test "an empty palette is drawn in two lines, for a single fade and for a timeline" {
  single = Fade { start: [], target: [], frame_count: 2, entries: [] }.plan(curves.linear)
  plan = Timeline { start: [], frame_count: 2, cues: [] }.plan()
  expect svg(single).lines() == [
    "<svg xmlns='http://www.w3.org/2000/svg' shape-rendering='crispEdges' width='0' height='48' viewBox='0 0 0 3'>",
    "</svg>",
  ]
  expect timeline_svg(plan) == svg(single)
  expect timeline_svg_scaled(plan, 0) fails BadFullBrightness { value: 0 }
}

test "a plain picture can be asked for by its function's name" {
  expect [unruly_plan()].map(svg) == [svg_scaled(unruly_plan(), 255)]
}

// ## Full brightness

test "a VGA palette is drawn at its real brightness, and listed with its own values" {
  start = Color { red: 63, green: 32, blue: 0 }
  target = Color { red: 21, green: 42, blue: 64 }
  plan = plan_with([start], [target], [0], [])
  expect fills(svg_scaled(plan, 63)) == ["#ff8200", "#55aaff"]
  expect fills(svg_scaled(plan, 255)) == ["#3f2000", "#152a40"]
  expect fills(svg(plan)) == ["#3f2000", "#152a40"]
  expect listing(plan).words().filter(word => word.starts_with("#")) == ["#3f2000", "#152a40"]
}

test "a channel that's scaled to a half goes up" {
  color = Color { red: 0, green: 1, blue: 2 }
  expect fills(svg_scaled(plan_with([color], [color], [], []), 2)) == ["#0080ff", "#0080ff"]
}

test "a full brightness outside 1 to 255 is refused, even with nothing to draw" {
  full = each(0, 256, -1, 256 + 63, Int.min_value(), Int.max_value())
  expect svg_scaled(plan_with([], [], [], []), full) fails BadFullBrightness { value }
    and value == full
}

test "a timeline's picture refuses a full brightness outside 1 to 255" {
  full = each(0, 256, -1, Int.min_value(), Int.max_value())
  expect timeline_svg_scaled(two_at_once(), full) fails BadFullBrightness { value }
    and value == full
}

expect "{BadFullBrightness { value: 256 }}"
  == "the full brightness is 256, but has to be from 1 to 255"

// ## Levels

test "the previews show a bad curve's own numbers, and the colors with their levels" {
  fade = gray_fade(0, 206, 4)
  steps = [0, 32768, 16384, 70000, 65536]
  plan = fade.plan(progress => lookup(progress, steps), eight_levels)
  expect listing(plan).lines() == [
    "frame    curve     used  note    [0]",
    "    0        -  0.00000          #000000",
    "    1  0.50000  0.50000          #747474",
    "    2  0.25000  0.50000  held    #747474",
    "    3  1.06812  1.00000  capped  #cecece",
    "    4        -  1.00000          #cecece",
  ]
  expect fills(svg(plan)) == ["#000000", "#747474", "#747474", "#cecece", "#cecece"]
}

test "a timeline's previews show the colors with their levels, and the same notes" {
  cues = [table_cue(0, [0], [gray(206)], [0, 32768, 16384, 70000, 65536])]
  timeline = Timeline { start: [gray(0)], frame_count: 4, cues }
  plan = timeline.plan(eight_levels)
  expect timeline_listing(plan).lines() == [
    "frame  note      [0]",
    "    0            #000000",
    "    1            #747474",
    "    2  0 held    #747474",
    "    3  0 capped  #cecece",
    "    4            #cecece",
  ]
  expect fills(timeline_svg(plan)) == ["#000000", "#747474", "#747474", "#cecece", "#cecece"]
}

test "a listing has the start where it used 0, and the target where it used 1.0, levels or not" {
  waiting = gray_fade(140, 255, 4)
  held = waiting.plan(progress => lookup(progress, [0, -5, 0, 32768, 65536]), four_levels)
  expect listing(held).lines() == [
    "frame     curve     used  note  [0]",
    "    0         -  0.00000        #8c8c8c",
    "    1  -0.00008  0.00000  held  #8c8c8c",
    "    2   0.00000  0.00000        #8c8c8c",
    "    3   0.50000  0.50000        #aaaaaa",
    "    4         -  1.00000        #ffffff",
  ]

  early = gray_fade(0, 100, 4)
  capped = early.plan(progress => lookup(progress, [0, 32768, 70000, 65536, 65536]), four_levels)
  expect listing(capped).lines() == [
    "frame    curve     used  note    [0]",
    "    0        -  0.00000          #000000",
    "    1  0.50000  0.50000          #555555",
    "    2  1.06812  1.00000  capped  #646464",
    "    3  1.00000  1.00000          #646464",
    "    4        -  1.00000          #646464",
  ]
}

test "a cue that's held at 0 is at its start, and one that's capped is at its target" {
  cues = [
    table_cue(0, [0], [gray(255)], [0, -5, 0, 32768, 65536]),
    table_cue(4, [0], [gray(150)], [0, 32768, 70000, 65536, 65536]),
  ]

  plan = Timeline { start: [gray(140)], frame_count: 8, cues }.plan(four_levels)
  expect timeline_listing(plan).lines() == [
    "frame  note      [0]",
    "    0            #8c8c8c",
    "    1  0 held    #8c8c8c",
    "    2            #8c8c8c",
    "    3            #aaaaaa",
    "    4            #ffffff",
    "    5            #aaaaaa",
    "    6  1 capped  #969696",
    "    7            #969696",
    "    8            #969696",
  ]
}

test "levels up to 63 are drawn at their real brightness, for a single fade and for a timeline" {
  levels: List<u8> = [0, 21, 42, 63]
  fade = gray_fade(63, 0, 4)
  single = fade.plan(curves.linear, levels)
  expect single.frames.map(frame => frame.palette[0]) == grays([63, 42, 21, 21, 0])
  expect fills(svg_scaled(single, 63)) == ["#ffffff", "#aaaaaa", "#555555", "#555555", "#000000"]
  expect timeline_svg_scaled(as_timeline(fade).plan(levels), 63) == svg_scaled(single, 63)
}

// ## Reading the previews back

// Reads the listing back, cell by cell. The curve's column is compared with the answers that the
// curve gave, and has no number on a frame that it wasn't asked about.
fn expect_listed(plan: Plan, answers: [Int]) {
  fading = List.filled_by(plan.fade.start.size, at => at).filter(at => plan.fade.entries.has(at))
  rows = listing(plan).lines().map(line => line.words().map(word => Text(word)))
  expect rows.size == 1 + plan.frames.size
  expect rows[0].join(" ") == "frame curve used note" + fading.map(at => " [{at}]").join("")
  for number, frame in plan.frames {
    var rest = fading.map(at => hex_of(frame.palette[at]))
    if frame.requested > 65_536 {
      rest.insert(0, "capped")
    } else if frame.requested != frame.fraction {
      rest.insert(0, "held")
    }

    row = rows[1 + number]
    expect row[0] == "{number}" and row[3..] == rest
    expect is_written(row[2], frame.fraction)
    match answers.get(number - 1) {
      some(answer) => expect is_written(row[1], answer)
      none => expect row[1] == "-"
    }
  }
}

// A plain version of the picture's scaling, in floats, where a half is exact.
fn model_fill(color: Color, full: Int) -> Text {
  scaled = [color.red, color.green, color.blue].map(value => {
    u8((F64(value) * 255.0 / F64(full)).round().to_int_clamped(0, 255))
  })

  hex_of(Color { red: scaled[0], green: scaled[1], blue: scaled[2] })
}

fn expect_drawn(picture: Str, plan: Plan, full: Int) {
  columns = plan.fade.start.size
  rows = plan.fade.frame_count + 1
  lines = picture.lines()
  expect lines.size == columns * rows + 2 and lines.last() == "</svg>"
  expect lines[0].contains(" width='{columns * 16}' height='{rows * 16}'")
  expect lines[0].ends_with(" viewBox='0 0 {columns} {rows}'>")
  for at in 0..columns * rows {
    (x, y) = (at % columns, at / columns)
    fill = model_fill(plan.frames[y].palette[x], full)
    expect lines[1 + at] == "<rect x='{x}' y='{y}' width='1' height='1' fill='{fill}'/>"
  }
}

test "both previews show what was planned" (
  colors: List<(Color, Color)>,
  picks: List<u8>,
  curve: List<Answer>,
  full: FullBrightness,
) {
  entries: List<Int> = if colors.is_empty() { [] } else { picks.map(pick => pick % colors.size) }
  answers = curve.map(Answer.value)
  plan = plan_with(colors.map(pair => pair.0), colors.map(pair => pair.1), entries, answers)
  expect_listed(plan, answers)
  expect_drawn(svg(plan), plan, 255)
  expect_drawn(svg_scaled(plan, full), plan, full)
}

test "every value of each channel is drawn rightly, at every full brightness" {
  colors =
    List.filled_by(256, at => Color { red: u8(at), green: u8(255 - at), blue: u8((at + 85) % 256) })
  plan = plan_with(colors, colors, [], [])
  for full in 1..=255 { expect_drawn(svg_scaled(plan, full), plan, full) }
}

test "neither preview leaves out any of a full palette, or of a long fade" {
  (size, frame_count) = each((256, 30), (3, 1_200))
  start = List.filled_by(size, at => Color.rgb(at * 0x010001))
  entries = List.filled_by(size - 1, at => size - 1 - at)
  answers = List.filled_by(frame_count - 1, at => (at + 1) * one / frame_count)
  plan = plan_with(start, start.reversed(), entries, answers)
  expect_listed(plan, answers)
  expect_drawn(svg(plan), plan, 255)
}
