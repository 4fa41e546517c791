// Draws pictures in Braille characters, which need no color. A cell holds two dots by four, and
// those are about square.
import extra/tui { Frame, Style }

const blank_braille = 0x2800

// The bit for each dot of a cell, by its row and column.
const dot_bits: [[u32; 2]; 4] = [[0x01, 0x08], [0x02, 0x10], [0x04, 0x20], [0x40, 0x80]]

// A Bayer matrix, which turns shades into even patterns of dots.
const thresholds: [[Int; 4]; 4] = [[0, 8, 2, 10], [12, 4, 14, 6], [3, 11, 1, 9], [15, 7, 13, 5]]

pub data Area { column: Int, row: Int, columns: Size, rows: Size }

// `brightness` gives 0 to 1 for a point (x, y). The middle of the area is (0, 0), and y runs from
// -1 at its top to 1 at its bottom.
pub fn draw(edit frame: Frame, area: Area, style: Style, brightness: fn(F64, F64) -> F64) {
  half_width = F64(area.columns)
  half_height = F64(area.rows * 2)
  for row in 0..area.rows {
    var line = ""
    for column in 0..area.columns {
      var bits: u32 = 0
      for down in 0..4 {
        for across in 0..2 {
          (x, y) = (column * 2 + across, row * 4 + down)
          shade = brightness(
            (F64(x) + 0.5 - half_width) / half_height,
            (F64(y) + 0.5 - half_height) / half_height,
          )
          if shade * 16.0 > F64(thresholds[down][x % 4]) + 0.5 { bits |= dot_bits[down][across] }
        }
      }

      line.push_char(cell(bits))
    }

    frame.put(area.column, area.row + row, line, style)
  }
}

// Some fonts draw the empty Braille cell as hollow dots.
fn cell(bits: u32) -> Char {
  if bits == 0 {
    ' '
  } else {
    Char.of(blank_braille + bits) else panic("a cell has eight dots")
  }
}
