// What the player is told about the turns so far. It's written from what they already know, so it
// gives nothing away.
import extra/tui { Frame, Style }
import ./chart { faint }
import ./game { turn_count, turns_per_evening }
import ./shape { Rings }
import ./stroke { Stroke }

const first_hour = 7

// Lists this evening's turns, so that the strokes since the last cold test can be counted.
pub fn draw(edit frame: Frame, column: Int, top: Int, turns: [Stroke?]) {
  frame.put(column, top, "Tonight's notes", Style { underline: true })
  first_turn = turns.size / turns_per_evening * turns_per_evening
  for hour in 0..turns_per_evening {
    row = top + 1 + hour
    turn = first_turn + hour
    frame.put(column, row, "{first_hour + hour} pm".pad_start(5), faint)
    if turn == turns.size {
      frame.put(column + 7, row, "your move", Style { color: :green })
    } else if turn < turns.size {
      frame.put(column + 7, row, turns[turn]?.title else "Let it cool", Style {})
    }
  }
}

pub fn advice(used: Size, is_cold: Bool, readings: Rings) -> Str {
  if used == 0 {
    return "Pick a stroke, 1 to 7, to wear the high rings down to the lowest."
  }

  if is_cold and readings.all(reading => reading == 0) {
    return "Dead level, and cold. Put the lap down!"
  }

  if used == turn_count - 1 {
    return "The last turn. One more stroke, or leave well enough alone?"
  }

  if used % turns_per_evening == 0 { return "It cooled overnight. Just one more session..." }
  if used % turns_per_evening == turns_per_evening - 1 {
    return "The last turn tonight. Whatever you do, the mirror will be cold by tomorrow."
  }

  if is_cold {
    return "Cold again. The next stroke will take off just what it says."
  }

  "Warm rings read high beside cooler ones. A stroke now may cut light or deep."
}
