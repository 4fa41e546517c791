// The key that quits, and its dialog. q is just below 1 and 2, so it asks first if there's anything
// to lose.
import extra/term_ui as ui
import ./state { App }

// While a dialog is open, term_ui ignores the keys that are asked for outside it. So the view calls
// this for the screens, and each dialog in which q should work has to call it again.
pub fn offer_key(edit app: App) {
  claim if not app.game.is_finished and app.game.played.size + app.penciled.size > 0 {
    ui.quit never called
  }

  claim state.is_same_but_for_dialog(app, old app)

  if ui.is_pressed(:char('q'), help: "quit") {
    if app.has_work_to_lose() { app.dialog = :confirm_quit } else { ui.quit() }
  }
}

pub fn dialog(edit app: App) {
  // Asking is free: the game, the plan and the screen to go back to are just as they were.
  claim state.is_same_but_for_dialog(app, old app)

  ui.dialog("quit", "Quit this game?", gap: 1, () => {
    ui.text("Nothing is saved.")
    if ui.is_pressed(:char('y'), help: "quit") { ui.quit() }
    if ui.is_pressed(:char('n'), help: "keep playing") or ui.is_pressed(:escape) {
      app.dialog = none
    }

    ui.key_help()
  })
}
