// Draws bars and rows of figures, with each ring in the same column all the way down the screen.
import extra/tui { Frame, Style }
import ./shape { Rings, ring_count }

const label_width = 19
const ring_width = 5
pub const width = label_width + ring_count * ring_width

// Where there's room for something beside the chart.
pub const side_column = width + 2

const bar_rows = 7
pub const height = bar_rows + 1

const eighths: [Str; 9] = [" ", "▁", "▂", "▃", "▄", "▅", "▆", "▇", "█"]

pub const faint = Style { dim: true }

fn ring_column(ring: Int) -> Int { label_width + ring * ring_width }

// The chart zooms in as the mirror improves. Its bottom row is kept for the glass that's below the
// lowest ring, so that a perfect mirror doesn't vanish.
fn units_per_row(heights: Rings) -> Int {
  var units = 2
  while heights.any(top => top > units * (bar_rows - 1)) { units *= 2 }
  units
}

// Draws a slice through the mirror. The lowest of `heights` has to be 0.
pub fn draw_bars(edit frame: Frame, heights: Rings, styles: [Style; ring_count]) {
  scale = units_per_row(heights)
  for level in 0..bar_rows {
    row = bar_rows - 1 - level
    frame.put(label_width - 1, row, "│", faint)
    if level % 2 == 0 {
      frame.put(label_width - 5, row, "{level * scale}".pad_start(3) + " ┤", faint)
    }

    for ring, units in heights {
      filled = ((units - (level - 1) * scale) * 8).ceil_div(scale).clamp(0, 8)
      frame.put(ring_column(ring), row, eighths[filled].repeat(ring_width), styles[ring])
    }
  }

  frame.put(label_width - 1, bar_rows, "└ center " + "─".repeat(21) + " edge ", faint)
}

pub fn draw_cell(edit frame: Frame, row: Int, ring: Int, text: Str, style: Style) {
  frame.put(ring_column(ring), row, text.pad_start(3), style)
}

pub fn draw_figures(edit frame: Frame, row: Int, label: Str, figures: Rings, style: Style) {
  frame.put(0, row, label, style)
  for ring, figure in figures { draw_cell(edit frame, row, ring, "{figure}", style) }
}
