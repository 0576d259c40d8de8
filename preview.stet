// Shows a plan to its author, before it's shipped.

pub module

import unicode
import ./palette_fade { Frame, Plan, one }

// Lists the plan with a row for each frame, and a column for each entry that's in the fade. A row
// also has what the curve returned and what was used, with a note where those differ.
pub fn listing(plan: Plan) -> Text {
  var entries = plan.fade.entries.sorted()
  entries.dedup()

  heading: List<Text> = ["frame", "curve", "used", "note"]
  var rows: List<List<Text>> = [heading + entries.map(entry => "[{entry}]")]
  for number, frame in plan.frames {
    cells: List<Text> = ["{number}", decimal(frame.requested), decimal(frame.fraction), note(frame)]
    rows.push(cells + entries.map(entry => "{frame.palette[entry]}"))
  }

  unicode.format_table(rows, [:right, :right, :right])
}

fn decimal(fixed_point: Int) -> Text { (F64(fixed_point) / F64(one)).to_fixed(3) }

// Says how the curve was corrected on this frame, or is empty if it wasn't.
fn note(frame: Frame) -> Str {
  if frame.requested < frame.fraction { return "held" }
  if frame.requested > frame.fraction { "capped" } else { "" }
}
