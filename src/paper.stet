// The plan's screen. It has no bands, no heat and a color of its own, so that it can't be mistaken
// for a test.
import extra/tui { Frame, Style }
import ./chart { faint }
import ./game { Game, Move }
import ./menu
import ./notebook { pencil }
import ./shape { ring_count }
import ./sums { Sums }

// This is a column left of the workshop's notes, to leave room for the gambles' marks.
const turns_column = chart.side_column - 1

pub fn draw(edit frame: Frame, current: Game, penciled: [Move]) {
  claim chart.draw_bars called
  claim before chart.draw_bars(_, heights, _) {
    heights == sums.work_out(current.played, current.last_cold, penciled).would_leave
  }

  worked = sums.work_out(current.played, current.last_cold, penciled)
  frame.put(0, 0, "ON PAPER", Style { ..pencil, bold: true })
  frame.put(0, 1, "not a test", faint)
  chart.draw_bars(edit frame, worked.would_leave, [pencil; ring_count])
  chart.draw_figures(edit frame, chart.height, "Would leave", worked.would_leave, Style {
    bold: true,
  })

  chart.draw_figures(edit frame, chart.height + 1, "By my count", worked.count, Style {})
  frame.put(0, chart.height + 2, peak_to_valley_line(worked), Style { bold: true })
  notebook.draw_evenings(edit frame, turns_column, current.played, penciled, worked.is_gamble)
  menu.draw(edit frame, "Pencil in a stroke with 1 to 7. Nothing on paper touches the mirror.")
}

fn peak_to_valley_line(worked: Sums) -> Text {
  as_listed = "Peak to valley {worked.peak_to_valley}"
  range = worked.range else return as_listed
  "{as_listed}, or {range.least} to {range.greatest} as the gambles fall"
}

// The paper knows no more than the player does. Nothing calls this, since it's only here to be
// proved.
pub fn knows_no_more(a: Game, b: Game, penciled: [Move], background: Frame) -> ProofOnly<Bool> {
  proved require a.played == b.played and a.last_cold == b.last_cold

  claim result

  var first = copy background, second = copy background
  draw(edit first, a, penciled)
  draw(edit second, b, penciled)
  proof_only(identical(first, second))
}
