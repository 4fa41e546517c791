// Which screen is showing, and what each key does there. A dialog reads its own keys.
import extra/term_ui as ui
import ./finishing
import ./heading
import ./help
import ./paper
import ./quitting
import ./star_party
import ./state { App }
import ./stroke { Stroke }
import ./workshop

const min_columns = 80
const min_rows = 24

// This runs again after every key, so the state only changes inside `if ui.is_pressed(…)`.
pub fn show(edit app: App) {
  ui.with_size((columns, rows) => {
    if columns < min_columns or rows < min_rows {
      ui.text("Please make the terminal at least {min_columns} by {min_rows}, or press q to quit.")
      if ui.is_pressed(:char('q')) { ui.quit() }
    } else {
      ui.row(() => {
        ui.spacer()
        ui.column(width: :fixed(min_columns), () => {
          ui.spacer()
          ui.column(height: :fixed(min_rows), padding: (1, 0), () => screen(edit app))
          ui.spacer()
        })

        ui.spacer()
      })

      quitting.offer_key(edit app)
    }
  })
}

fn screen(edit app: App) {
  // Planning is free: whatever key is pressed on paper, the game is just as it was.
  claim if (old app).is_planning
      and (old app).dialog != :confirm_finish
      and not (old app).game.is_finished {
    identical(app.game, (old app).game)
  }

  heading.show(app.game)
  ui.label("")
  if app.game.outcome() is some(outcome) {
    ui.canvas((edit frame) => star_party.draw(edit frame, outcome))
    star_party_keys(edit app)
  } else if app.is_planning {
    ui.canvas((edit frame) => paper.draw(edit frame, app.game, app.penciled))
    paper_keys(edit app)
  } else {
    ui.canvas((edit frame) => workshop.draw(edit frame, app.game, app.penciled))
    workshop_keys(edit app)
  }

  match app.dialog {
    none => ui.key_help()
    some(:help) => help.dialog(edit app, min_columns)
    some(:confirm_finish) => finishing.dialog(edit app)
    some(:confirm_quit) => quitting.dialog(edit app)
  }
}

fn workshop_keys(edit app: App) {
  for offered in Stroke.all {
    if ui.is_pressed(:char(offered.key)) { app.take_turn(:polish(offered)) }
  }

  if ui.is_pressed(:char('c'), help: "let it cool") { app.take_turn(:rest) }
  if ui.is_pressed(:char('p'), help: "plan") { app.is_planning = true }
  if app.penciled.first() is some(next) and ui.is_pressed(:enter, help: "play as penciled") {
    app.take_turn(next)
  }

  if ui.is_pressed(:char('f'), help: "finish") { app.dialog = :confirm_finish }
  if ui.is_pressed(:char('?'), help: "how to play") { app.dialog = :help }
}

fn paper_keys(edit app: App) {
  for offered in Stroke.all {
    if ui.is_pressed(:char(offered.key)) { app.pencil(:polish(offered)) }
  }

  if ui.is_pressed(:char('c'), help: "pencil a rest") { app.pencil(:rest) }

  // Some terminals send Backspace as Ctrl-H.
  if ui.is_pressed(:backspace, help: "rub out") or ui.is_pressed(:char('h'), mods: :ctrl) {
    app.rub_out_last()
  }

  if ui.is_pressed(:char('x'), help: "rub out all") { app.rub_out_all() }
  if ui.is_pressed(:escape, help: "back") or ui.is_pressed(:char('p'), help: "back") {
    app.is_planning = false
  }
}

fn star_party_keys(edit app: App) {
  if ui.is_pressed(:char('n'), help: "next mirror") { app = App(app.game.number +% 1) }
  if ui.is_pressed(:char('r'), help: "retry this one") { app = App(app.game.number) }
}
