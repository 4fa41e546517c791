// The lower half of the workshop and of the plan: the table of strokes, and a line of advice.
import extra/tui { Frame, Style }
import ./chart { faint }
import ./stroke { Stroke }

// This leaves room below the chart for three rows and a gap.
pub const top = chart.height + 4

const advice_row = top + Stroke.all.size + 1

pub fn draw(edit frame: Frame, advice: Str) {
  for index, offered in Stroke.all {
    row = top + index
    frame.put(0, row, "{offered.key}", Style { color: :green, bold: true })
    frame.put(2, row, offered.title, Style {})
    for ring, units in offered.wear {
      if units == 0 {
        chart.draw_cell(edit frame, row, ring, "·", faint)
      } else {
        chart.draw_cell(edit frame, row, ring, "-{units}", Style {})
      }
    }
  }

  frame.put(0, advice_row, advice, Style { italic: true })
}
