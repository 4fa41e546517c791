// The screen between turns: the latest test, and the strokes to choose from.
import extra/tui { Frame, Style }
import ./chart { faint }
import ./game { Game, Warmth }
import ./notebook
import ./ronchi
import ./shape
import ./stroke { Stroke }

const strokes_row = chart.height + 4

// The marks say the same as the colors, for terminals and eyes that can't tell those apart.
table warmth_look(warmth: Warmth) -> (Str, Style) {
  :cold => ("·", Style { color: :cyan })
  :warm => ("~", Style { color: :yellow })
  :hot  => ("~~~", Style { color: :red })
}

pub fn draw(edit frame: Frame, current: Game) {
  // Both pictures are of the latest test, so a warm one misleads in them too.
  claim chart.draw_bars called and ronchi.draw called
  claim before chart.draw_bars(_, _, heights, _) { heights == current.readings() }
  claim before ronchi.draw(_, _, heights, _) { heights == current.readings() }

  draw_test(edit frame, current)
  draw_strokes(edit frame, strokes_row)
  notebook.draw(edit frame, chart.side_column, strokes_row + 2, current)
  advice = notebook.advice(current.turns.size, current.is_cold(), current.readings())
  frame.put(0, strokes_row + Stroke.all.size + 1, advice, Style { italic: true })
}

fn draw_test(edit frame: Frame, current: Game) {
  warmth = current.warmth()
  looks = shape.by_ring(ring => warmth_look(warmth[ring]))
  chart.draw_bars(edit frame, 0, current.readings(), shape.by_ring(ring => looks[ring].1))
  ronchi.draw(edit frame, chart.side_column, current.readings(), Style {
    color: if current.is_cold() { :cyan } else { :yellow },
  })

  if current.is_cold() {
    frame.put(0, 0, "COLD TEST", Style { color: :cyan, bold: true })
    frame.put(0, 1, "reads true", faint)
  } else {
    frame.put(0, 0, "WARM TEST", Style { color: :yellow, bold: true })
    frame.put(0, 1, "misleading", faint)
    chart.draw_figures(
      edit frame,
      chart.height + 2,
      "Last cold test",
      current.last_cold_readings,
      faint,
    )
  }

  chart.draw_figures(edit frame, chart.height, "Reading", current.readings(), Style { bold: true })
  frame.put(0, chart.height + 1, "Heat", Style {})
  for ring, (mark, style) in looks {
    chart.draw_cell(edit frame, chart.height + 1, ring, mark, style)
  }
}

fn draw_strokes(edit frame: Frame, top: Int) {
  for index, offered in Stroke.all {
    row = top + index
    frame.put(0, row, "{offered.key}", Style { color: :green, bold: true })
    frame.put(2, row, offered.title, Style {})
    for ring, units in offered.wear {
      if units == 0 {
        chart.draw_cell(edit frame, row, ring, "·", faint)
      } else {
        chart.draw_cell(edit frame, row, ring, "-{units}", Style {})
      }
    }
  }
}

// The workshop shows no more than a test would. Nothing calls this, since it's only here to be
// proved.
pub fn keeps_secret(a: Game, b: Game, background: Frame) -> ProofOnly<Bool> {
  claim result

  var first = copy background, second = copy background
  draw(edit first, a)
  draw(edit second, b)
  proof_only(
    if not a.is_finished and not b.is_finished and game.look_alike(a, b) {
      identical(first, second)
    }
  )
}
