// The top line of every screen: the mirror's number, and the time that's left.
import extra/term_ui as ui
import extra/tui { Style }
import ./chart { faint }
import ./game { Game }

pub fn show(current: Game) {
  ui.row(gap: 2, () => {
    ui.label("One More Polishing Session", style: Style { bold: true })
    ui.label("mirror {current.number}", style: faint)
    ui.spacer()
    ui.label(if current.is_finished { "The star party" } else { time_left(current.played.size) })
  })
}

fn time_left(turns_used: Size) -> Text {
  evening = turns_used / game.turns_per_evening + 1
  "Evening {evening} of {game.evening_count}, {turns_left(turns_used)}"
}

pub fn turns_left(turns_used: Size) -> Text {
  "{(game.turn_count - turns_used).with_noun("turn", "turns")} left"
}
