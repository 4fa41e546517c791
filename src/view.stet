// Which screen is showing, and what each key does.
import extra/term_ui as ui
import extra/tui { Style }
import ./chart { faint }
import ./game { Game }
import ./star_party
import ./stroke { Stroke }
import ./workshop

pub data App { game: Game }

// This runs again after every key, so the state only changes inside `if ui.is_pressed(…)`.
pub fn show(edit app: App) {
  ui.column(padding: (1, 0), () => {
    heading(app.game)
    ui.label("")
    if app.game.outcome() is some(outcome) {
      ui.canvas((edit frame) => star_party.draw(edit frame, outcome))
    } else {
      ui.canvas((edit frame) => workshop.draw(edit frame, app.game))
      workshop_keys(edit app)
    }

    ui.key_help()
  })

  if ui.is_pressed(:char('q'), help: "quit") { ui.quit() }
}

fn heading(current: Game) {
  ui.row(gap: 2, () => {
    ui.label("One More Polishing Session", style: Style { bold: true })
    ui.label("mirror {current.number}", style: faint)
    ui.spacer()
    ui.label(if current.is_finished { "The star party" } else { time_left(current.turns.size) })
  })
}

fn time_left(turns_used: Size) -> Text {
  evening = turns_used / game.turns_per_evening + 1
  turns_left = game.turn_count - turns_used
  "Evening {evening} of {game.evening_count}, {turns_left.with_noun("turn", "turns")} left"
}

fn workshop_keys(edit app: App) {
  for offered in Stroke.all {
    if ui.is_pressed(:char(offered.key)) { app.game.play(:polish(offered)) }
  }

  if ui.is_pressed(:char('c'), help: "let it cool") { app.game.play(:cool) }
  if ui.is_pressed(:char('f'), help: "finish") { app.game.play(:finish) }
}
