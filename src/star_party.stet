// The screen at the end: the true profile and its score.
import extra/tui { Frame, Style }
import ./chart { faint }
import ./game { Outcome }
import ./ronchi
import ./shape { ring_count }

pub fn draw(edit frame: Frame, outcome: Outcome) {
  frame.put(0, 0, "TRUE PROFILE", Style { color: :cyan, bold: true })
  chart.draw_bars(edit frame, 0, outcome.profile, [Style { color: :cyan }; ring_count])
  chart.draw_figures(edit frame, chart.height, "True height", outcome.profile, Style { bold: true })
  chart.draw_figures(edit frame, chart.height + 1, "At the start", outcome.starting_profile, faint)
  ronchi.draw(edit frame, chart.side_column, outcome.profile, Style { color: :cyan })
  frame.put(0, chart.height + 3, "Score {outcome.score} of 100", Style { bold: true })
}
