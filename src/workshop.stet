// The screen between turns: the latest test, and the strokes to choose from.
import extra/tui { Frame, Style }
import ./chart { faint }
import ./game { Game, Move, Warmth }
import ./menu
import ./notebook
import ./ronchi
import ./shape { Rings, ring_count }

// The marks say the same as the colors, for terminals and eyes that can't tell those apart.
table warmth_look(warmth: Warmth) -> (Str, Style) {
  :cold => ("·", Style { color: :cyan })
  :warm => ("~", Style { color: :yellow })
  :hot  => ("~~~", Style { color: :red })
}

pub fn draw(edit frame: Frame, current: Game, penciled: [Move]) {
  // Both pictures are of the latest test, so a warm one misleads in them too.
  claim chart.draw_bars called and ronchi.draw called
  claim before chart.draw_bars(_, heights, _) { heights == current.readings() }
  claim before ronchi.draw(_, _, heights, _) { heights == current.readings() }

  // The helpers get what the player knows and not the game, which keeps `keeps_secret` easy to
  // prove.
  draw_test(
    edit frame,
    current.readings(),
    current.warmth(),
    current.is_cold(),
    current.last_cold.readings,
  )
  notebook.draw(edit frame, chart.side_column, menu.top + 2, current.played, penciled)
  advice = notebook.advice(current.played.size, current.is_cold(), current.readings())
  menu.draw(edit frame, advice)
}

fn draw_test(
  edit frame: Frame,
  readings: Rings,
  warmth: [Warmth; ring_count],
  is_cold: Bool,
  last_cold_readings: Rings,
) {
  looks = shape.by_ring(ring => warmth_look(warmth[ring]))
  chart.draw_bars(edit frame, readings, shape.by_ring(ring => looks[ring].1))
  ronchi.draw(edit frame, chart.side_column, readings, Style {
    color: if is_cold { :cyan } else { :yellow },
  })

  if is_cold {
    frame.put(0, 0, "COLD TEST", Style { color: :cyan, bold: true })
    frame.put(0, 1, "reads true", faint)
  } else {
    frame.put(0, 0, "WARM TEST", Style { color: :yellow, bold: true })
    frame.put(0, 1, "misleading", faint)
    chart.draw_figures(edit frame, chart.height + 2, "Last cold test", last_cold_readings, faint)
  }

  chart.draw_figures(edit frame, chart.height, "Reading", readings, Style { bold: true })
  frame.put(0, chart.height + 1, "Heat", Style {})
  for ring, (mark, style) in looks {
    chart.draw_cell(edit frame, chart.height + 1, ring, mark, style)
  }
}

// The workshop shows no more than a test would. Nothing calls this, since it's only here to be
// proved.
pub fn keeps_secret(a: Game, b: Game, penciled: [Move], background: Frame) -> ProofOnly<Bool> {
  proved require not a.is_finished and not b.is_finished and game.look_alike(a, b)

  claim result

  // These steps keep the proof short, so that it survives an edit to the drawing.
  prove a.is_cold() == b.is_cold() and identical(a.warmth(), b.warmth())
  prove identical(a.readings(), b.readings())

  var first = copy background, second = copy background
  draw(edit first, a, penciled)
  draw(edit second, b, penciled)
  proof_only(identical(first, second))
}
