// Shows a plan to its author, before it's shipped.

pub module

must not panic

import unicode
import ./corrections { Correction }
import ./number_lists
import ./palette_fade { Color, Frame, Plan, one }
import ./timelines { TimelinePlan }

// Lists the plan with a row for each frame, and a column for each entry that's in the fade. A row
// also has what the curve returned and what was used, with a note where those differ. The curve
// isn't asked about the first or the final frame, so those have a dash in its column.
pub fn listing(plan: Plan) -> Text {
  entries = plan.fade.fading_entries()
  heading: List<Text> = ["frame", "curve", "used", "note"]
  var rows: List<List<Text>> = [heading + entries.map(entry => "[{entry}]")]
  for number, frame in plan.frames {
    answer = if 0 < number < plan.fade.frame_count { decimal(frame.requested) } else { "-" }
    cells: List<Text> = ["{number}", answer, decimal(frame.fraction), note(frame)]
    rows.push(cells + entries.map(entry => "{frame.palette[entry]}"))
  }

  unicode.format_table(rows, [:right, :right, :right])
}

// Five places are the fewest that tell any two fixed-point numbers apart. They never round up to a
// whole number, since the largest part of one is 0.99998.
fn decimal(fixed_point: Int) -> Text {
  sign = if fixed_point < 0 { "-" } else { "" }
  whole = (fixed_point / one).abs()
  places = ((fixed_point % one).abs() * 100_000 + one / 2) / one
  "{sign}{whole}.{places.zero_pad(5)}"
}

// Says how the curve was corrected on this frame, or is empty if it wasn't.
fn note(frame: Frame) -> Str {
  claim (result == "") == (frame.requested == frame.fraction)
  claim (result == "held") == (frame.requested < frame.fraction)
  claim (result == "capped") == (frame.requested > frame.fraction)

  Correction.between(frame.requested, frame.fraction).note
}

// Lists a timeline's plan with a row for each frame, and a column for each entry that any cue
// lists. A row's note names the cues that were held or capped on that frame.
pub fn timeline_listing(plan: TimelinePlan) -> Text {
  listed = plan.runs.flat_map(run => run.entries)
  entries = number_lists.once_each(listed, plan.timeline.start.size)
  notes = timeline_notes(plan)
  heading: List<Text> = ["frame", "note"]
  var rows: List<List<Text>> = [heading + entries.map(entry => "[{entry}]")]
  for number, palette in plan.palettes {
    cells: List<Text> = ["{number}", notes[number]]
    rows.push(cells + entries.map(entry => "{palette[entry]}"))
  }

  unicode.format_table(rows, [:right])
}

// Returns each frame's note, such as "0 capped, 1 held".
fn timeline_notes(plan: TimelinePlan) -> List<Text> {
  claim result.size == plan.palettes.size

  var notes = List.filled(plan.palettes.size, Text(""))
  for number, cue in plan.timeline.cues {
    for step, correction in plan.runs[number].corrections {
      if correction == :obeyed { continue }
      edit text = notes[cue.begin + step]
      if not text.is_empty() { text.add(", ") }
      text.add("{number} {correction.note}")
    }
  }

  notes
}

// The side of one color's square in a picture, in pixels.
const swatch_size = 16

// Draws the plan as an SVG file, with a row for each frame and a column for every entry of the
// palette. Frame zero is at the top, and a channel of 255 is full brightness.
pub fn svg(plan: Plan) -> Text { draw(plan.frames, frame => frame.palette, 255) }

// The channel value that means full brightness.
type FullBrightness = Int where 1 <= it <= 255

pub data BadFullBrightness { value: Int }

pub BadFullBrightness is Shown {
  fn text(self) -> Text {
    "the full brightness is {@value}, but has to be from 1 to 255"
  }
}

// Draws the same picture for a palette with a smaller range, such as VGA's, where 63 is full
// brightness. It's apart from `svg` so that callers of that have no failure to handle.
pub fn svg_scaled(plan: Plan, full_brightness: Int) -> Text fails BadFullBrightness {
  claim succeeds == (1 <= full_brightness <= 255)

  draw(plan.frames, frame => frame.palette, checked_brightness(full_brightness))
}

// Draws a timeline's plan as `svg` draws a single fade's.
pub fn timeline_svg(plan: TimelinePlan) -> Text { draw(plan.palettes, palette => palette, 255) }

// Draws a timeline's plan as `svg_scaled` draws a single fade's.
pub fn timeline_svg_scaled(plan: TimelinePlan, full_brightness: Int) -> Text
    fails BadFullBrightness {
  claim succeeds == (1 <= full_brightness <= 255)

  draw(plan.palettes, palette => palette, checked_brightness(full_brightness))
}

fn checked_brightness(value: Int) -> FullBrightness fails BadFullBrightness {
  FullBrightness.of(value) else fail BadFullBrightness { value }
}

// Draws either kind of plan, with a row for each frame. It borrows their palettes, since a plan may
// be too large to copy.
fn draw<Row>(rows: [Row], palette_of: fn(Row) -> [Color], full: FullBrightness) -> Text {
  proved require rows.size > 0

  var out = opening_tag(palette_of(rows[0]).size, rows.size)
  for number, row in rows { add_row(edit out, number, palette_of(row), full) }
  out + "</svg>\n"
}

fn opening_tag(columns: Size, rows: Size) -> Text {
  var out = "<svg xmlns='http://www.w3.org/2000/svg' shape-rendering='crispEdges'"
  out.add(" width='{columns * swatch_size}' height='{rows * swatch_size}'")
  out + " viewBox='0 0 {columns} {rows}'>\n"
}

fn add_row(edit out: Text, number: Int, palette: [Color], full: FullBrightness) {
  for entry, color in palette {
    fill = Color {
      red: scale(color.red, full),
      green: scale(color.green, full),
      blue: scale(color.blue, full),
    }

    out.add("<rect x='{entry}' y='{number}' width='1' height='1' fill='{fill}'/>\n")
  }
}

// Returns how bright a channel is drawn, from 0 to 255.
fn scale(value: u8, full: FullBrightness) -> u8 {
  // It's the nearest whole number to value × 255 / full, and a half goes up.
  claim if value <= full { -full < 2 * (result * full - value * 255) <= full }
  claim if value >= full { result == 255 }
  claim if full == 255 { result == value }

  if value > full { return 255 }
  u8((Int(value) * 255 + full / 2) / full)
}
