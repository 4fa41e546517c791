// What the player is told about the moves, played and penciled. It's written from what they already
// know, so it gives nothing away.
import extra/tui { Frame, Style }
import ./chart { faint }
import ./game { Move, evening_count, turn_count, turns_per_evening }
import ./shape { Rings }

const first_hour = 7

pub const pencil = Style { color: :magenta }

// Draws a turn's hour, and its move if it has one. A penciled move is in parentheses.
fn draw_turn(
  edit frame: Frame,
  column: Int,
  row: Int,
  turn: Size,
  played: [Move],
  penciled: [Move],
) {
  frame.put(column, row, "{first_hour + turn % turns_per_evening} pm".pad_start(5), faint)
  if turn < played.size {
    frame.put(column + 7, row, title(played[turn]), Style {})
  } else if turn < played.size + penciled.size {
    frame.put(column + 6, row, "({title(penciled[turn - played.size])})", pencil)
  }
}

fn title(move: Move) -> Str {
  match move {
    :polish(chosen) => chosen.title
    :rest => "Let it cool"
  }
}

// Lists this evening's turns, so that the strokes since the last cold test can be counted.
pub fn draw(edit frame: Frame, column: Int, top: Int, played: [Move], penciled: [Move]) {
  frame.put(column, top, "Tonight's notes", Style { underline: true })
  first_turn = played.size / turns_per_evening * turns_per_evening
  for hour in 0..turns_per_evening {
    draw_turn(edit frame, column, top + 1 + hour, first_turn + hour, played, penciled)
  }

  your_row = top + 1 + played.size % turns_per_evening
  yours = Style { color: :green }
  if penciled.is_empty() {
    frame.put(column + 7, your_row, "your move", yours)
  } else {
    // A penciled move has that place, so an arrow points to it, with a key below the notes.
    key_row = top + 1 + turns_per_evening
    frame.put(column - 2, your_row, ">", yours)
    frame.put(column - 2, key_row, "> your move  (penciled)", faint)
  }
}

// Lists all the turns, for the plan. `is_gamble` has one item for each move that's played or
// penciled.
pub fn draw_evenings(
  edit frame: Frame,
  column: Int,
  played: [Move],
  penciled: [Move],
  is_gamble: [Bool],
) {
  rows_per_evening = turns_per_evening + 2
  for evening in 0..evening_count {
    top = evening * rows_per_evening
    frame.put(column, top, "Evening {evening + 1}", Style { underline: true })
    for hour in 0..turns_per_evening {
      row = top + 1 + hour
      turn = evening * turns_per_evening + hour
      draw_turn(edit frame, column, row, turn, played, penciled)
      if turn >= is_gamble.size {
        frame.put(column + 7, row, "free", faint)
      } else if is_gamble[turn] {
        frame.put(column + 22, row, "*", Style { color: :yellow, bold: true })
      }
    }
  }

  frame.put(column, evening_count * rows_per_evening, "(penciled)  * a gamble", faint)
}

pub fn advice(used: Size, is_cold: Bool, readings: Rings) -> Str {
  if used == 0 {
    return "Pick a stroke, 1 to 7, to wear the high rings down to the lowest."
  }

  if is_cold and readings.all(reading => reading == 0) {
    return "Dead level, and cold. Put the lap down!"
  }

  if used == turn_count - 1 {
    return "The last turn. One more stroke, or leave well enough alone?"
  }

  if used % turns_per_evening == 0 { return "It cooled overnight. Just one more session..." }
  if used % turns_per_evening == turns_per_evening - 1 {
    return "The last turn tonight. Whatever you do, the mirror will be cold by tomorrow."
  }

  if is_cold {
    return "Cold again. The next stroke will take off just what it says."
  }

  "Warm rings read high beside cooler ones. A stroke now may cut light or deep."
}
