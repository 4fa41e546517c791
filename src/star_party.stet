// The screen at the end: the true profile, its score, and the view through the telescope.
import extra/tui { Frame, Style }
import ./chart { faint }
import ./dots
import ./game { Outcome }
import ./ronchi
import ./saturn
import ./shape { Score, ring_count }

const eyepiece = dots.Area { column: 0, row: chart.height + 3, columns: 40, rows: 10 }

table verdict(score: Score) -> [Str; 2] {
  100     => ["A perfect curve. The club's oldest", "member looks twice, and says nothing."]
  93..=99 => ["Razor sharp. The line for your", "telescope goes around the field."]
  85..=92 => ["There's the Cassini Division!", "People ask who made the mirror."]
  70..=84 => ["A little soft, but a child says", "\"wow\", and that will do."]
  45..=69 => ["Saturn has ears, as it did for", "Galileo. You blame the air."]
  else    => ["\"Is it the smudge?\" It's the smudge.", "There's always next year."]
}

pub fn draw(edit frame: Frame, outcome: Outcome) {
  // All three pictures are of the mirror as it ended up.
  claim chart.draw_bars called and ronchi.draw called and saturn.draw called
  claim before chart.draw_bars(_, heights, _) { heights == outcome.profile }
  claim before ronchi.draw(_, _, heights, _) { heights == outcome.profile }
  claim before saturn.draw(_, _, score) { score == outcome.score }

  glass = Style { color: :cyan }
  frame.put(0, 0, "TRUE PROFILE", Style { ..glass, bold: true })
  chart.draw_bars(edit frame, outcome.profile, [glass; ring_count])
  chart.draw_figures(edit frame, chart.height, "True height", outcome.profile, Style { bold: true })
  chart.draw_figures(edit frame, chart.height + 1, "At the start", outcome.starting_profile, faint)
  draw_peak_to_valley(edit frame, chart.height + 2, outcome)
  ronchi.draw(edit frame, chart.side_column, outcome.profile, glass)
  saturn.draw(edit frame, eyepiece, outcome.score)
  draw_score(edit frame, eyepiece.columns + 1, eyepiece.row + 2, outcome)
}

// This line is too long to go beside the eyepiece, so it ends above the score, at the chart's edge.
fn draw_peak_to_valley(edit frame: Frame, row: Int, outcome: Outcome) {
  at_end = shape.peak_to_valley(outcome.profile)
  at_start = shape.peak_to_valley(outcome.starting_profile)
  line = "Peak to valley {at_end}, from {at_start} at the start."
  frame.put(chart.width - line.size, row, line, Style { bold: true })
}

fn draw_score(edit frame: Frame, column: Int, top: Int, outcome: Outcome) {
  frame.put(column, top, "Score {outcome.score} of 100", Style { color: :green, bold: true })
  frame.put(column, top + 1, "It began at {outcome.starting_score}.", faint)
  for index, line in verdict(outcome.score) { frame.put(column, top + 3 + index, line, Style {}) }

  deep = outcome.grips.count(grip => grip is :deep)
  light = outcome.grips.count(grip => grip is :light)
  strokes = outcome.grips.size.with_noun("stroke", "strokes")
  frame.put(column, top + 6, "{strokes}: {deep} cut deep, {light} cut light", faint)
}
