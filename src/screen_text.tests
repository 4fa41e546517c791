// Helpers that read figures, pictures and dialogs off the text of a screen of 80 by 24.
import extra/tui { Frame, Style }
import ./chart
import ./dots
import ./ronchi
import ./shape { Rings, ring_count }

// Returns what the row with this label has in the rings' columns.
pub fn figures(screen: Str, label: Str) -> Text {
  line =
    screen.lines().first_where(line => line.trim().starts_with(label)) else return "no such row"
  line.trim().trim_prefix(label).words().list().first_items(7).join(" ")
}

pub fn heights(screen: Str, label: Str) -> Rings {
  words = figures(screen, label).words().list()
  shape.by_ring(ring => words[ring].to_int() else panic("{label} has no figures"))
}

pub fn largest(screen: Str, label: Str) -> Int {
  heights(screen, label).max() else panic("no rings")
}

pub const bars_area = dots.Area { column: 15, row: 2, columns: 40, rows: 8 }
pub const bands_area = dots.Area { column: 57, row: 2, columns: 22, rows: 11 }

pub fn crop(screen: Str, area: dots.Area) -> List<Text> {
  lines = screen.lines()
  List.filled_by(area.rows, row => {
    cells = (lines.get(area.row + row) else "").pad_end(80).char_list()
    cells[area.column..area.column + area.columns].map(cell => "{cell}").join("")
  })
}

// Returns a screen that has nothing but what `draw` puts below the heading and inside the margin.
pub fn screen_with(draw: fn(edit Frame)) -> Text {
  var canvas = Frame.new((78, 21)), whole = Frame.new((80, 24))
  draw(edit canvas)
  whole.put_frame(1, 2, canvas)
  whole.text()
}

pub fn expect_bars_and_bands(screen: Str, shown: Rings) {
  expected = screen_with((edit frame) => {
    chart.draw_bars(edit frame, shown, [Style {}; ring_count])
    ronchi.draw(edit frame, chart.side_column, shown, Style {})
  })

  expect crop(screen, bars_area) == crop(expected, bars_area)
  expect crop(screen, bands_area) == crop(expected, bands_area)
}

// Returns the rows inside a dialog's border that aren't blank.
pub fn dialog_on(screen: Str, title: Str) -> List<Text> {
  rows = crop(screen, dots.Area { column: 15, row: 0, columns: 50, rows: 24 })
  top = rows.find_where(row => row.contains(title)) else panic("it isn't open")
  rows[top + 1..]
    .filter_map(row => row.strip_prefix("│")?.strip_suffix("│"))
    .map(row => Text(row.trim()))
    .filter(row => not row.is_empty())
}
