// Which screen is showing, and what each key does.
import extra/term_ui as ui
import extra/tui { Style }
import ./chart { faint }
import ./game { Game, Move }
import ./paper
import ./shape
import ./star_party
import ./state { App }
import ./stroke { Stroke }
import ./workshop

const min_columns = 80
const min_rows = 24

const help_paragraphs = [
  "The chart is a slice through your mirror, from its center to its edge. It shows how far each ring stands above the ideal curve, counting from the lowest. Get them all level before the star party.",
  "Each stroke takes off the glass that its row shows. Glass never goes back on, so the only cure for a low ring is to bring down all the others. That costs nothing but time, since only the shape is scored.",
  "Polishing warms the glass. A warm ring swells, so it reads high beside the cooler ones. Readings count from the lowest ring, so if that one swells, the other figures can be too low.",
  "A stroke on a warm mirror may take off half more than its row shows, or half less. Cooling takes a turn, but the nights are free: each evening starts with a cold test, whatever you did last.",
  "p opens the plan, where you pencil in moves for free and see what they would leave. Enter then plays them here. Peak to valley is how far the highest ring stands above the lowest. A stroke that could find the mirror warm is marked * as a gamble, and then the peak to valley has a range.",
]

// This runs again after every key, so the state only changes inside `if ui.is_pressed(…)`.
pub fn show(edit app: App) {
  ui.with_size((columns, rows) => {
    if columns < min_columns or rows < min_rows {
      ui.text("Please make the terminal at least {min_columns} by {min_rows}, or press q to quit.")
      if ui.is_pressed(:char('q')) { ui.quit() }
    } else {
      ui.row(() => {
        ui.spacer()
        ui.column(width: :fixed(min_columns), () => {
          ui.spacer()
          ui.column(height: :fixed(min_rows), padding: (1, 0), () => screen(edit app))
          ui.spacer()
        })

        ui.spacer()
      })

      quit_key(edit app)
    }
  })
}

// q is just below 1 and 2, so it asks first if there's anything to lose.
fn quit_key(edit app: App) {
  claim if not app.game.is_finished and app.game.played.size + app.penciled.size > 0 {
    ui.quit never called
  }

  claim state.is_same_but_for_dialog(app, old app)

  if ui.is_pressed(:char('q'), help: "quit") {
    if app.has_work_to_lose() { app.dialog = :confirm_quit } else { ui.quit() }
  }
}

fn screen(edit app: App) {
  // Planning is free: whatever key is pressed on paper, the game is just as it was.
  claim if (old app).is_planning
      and (old app).dialog != :confirm_finish
      and not (old app).game.is_finished {
    identical(app.game, (old app).game)
  }

  heading(app.game)
  ui.label("")
  if app.game.outcome() is some(outcome) {
    ui.canvas((edit frame) => star_party.draw(edit frame, outcome))
    star_party_keys(edit app)
  } else if app.is_planning {
    ui.canvas((edit frame) => paper.draw(edit frame, app.game, app.penciled))
    paper_keys(edit app)
  } else {
    ui.canvas((edit frame) => workshop.draw(edit frame, app.game, app.penciled))
    workshop_keys(edit app)
  }

  match app.dialog {
    none => ui.key_help()
    some(:help) => help_dialog(edit app)
    some(:confirm_finish) => finish_dialog(edit app)
    some(:confirm_quit) => quit_dialog(edit app)
  }
}

fn heading(current: Game) {
  ui.row(gap: 2, () => {
    ui.label("One More Polishing Session", style: Style { bold: true })
    ui.label("mirror {current.number}", style: faint)
    ui.spacer()
    ui.label(if current.is_finished { "The star party" } else { time_left(current.played.size) })
  })
}

fn time_left(turns_used: Size) -> Text {
  evening = turns_used / game.turns_per_evening + 1
  "Evening {evening} of {game.evening_count}, {turns_left(turns_used)}"
}

fn turns_left(turns_used: Size) -> Text {
  "{(game.turn_count - turns_used).with_noun("turn", "turns")} left"
}

fn workshop_keys(edit app: App) {
  for offered in Stroke.all {
    if ui.is_pressed(:char(offered.key)) { app.take_turn(:polish(offered)) }
  }

  if ui.is_pressed(:char('c'), help: "let it cool") { app.take_turn(:rest) }
  if ui.is_pressed(:char('p'), help: "plan") { app.is_planning = true }
  if app.penciled.first() is some(next) and ui.is_pressed(:enter, help: "play as penciled") {
    app.take_turn(next)
  }

  if ui.is_pressed(:char('f'), help: "finish") { app.dialog = :confirm_finish }
  if ui.is_pressed(:char('?'), help: "how to play") { app.dialog = :help }
}

fn paper_keys(edit app: App) {
  for offered in Stroke.all {
    if ui.is_pressed(:char(offered.key)) { app.pencil(:polish(offered)) }
  }

  if ui.is_pressed(:char('c'), help: "pencil a rest") { app.pencil(:rest) }

  // Some terminals send Backspace as Ctrl-H.
  if ui.is_pressed(:backspace, help: "rub out") or ui.is_pressed(:char('h'), mods: :ctrl) {
    app.rub_out_last()
  }

  if ui.is_pressed(:char('x'), help: "rub out all") { app.rub_out_all() }
  if ui.is_pressed(:escape, help: "back") or ui.is_pressed(:char('p'), help: "back") {
    app.is_planning = false
  }
}

fn star_party_keys(edit app: App) {
  if ui.is_pressed(:char('n'), help: "next mirror") { app = App(app.game.number +% 1) }
  if ui.is_pressed(:char('r'), help: "retry this one") { app = App(app.game.number) }
}

fn help_dialog(edit app: App) {
  ui.dialog("help", "How to play", width: :fixed(min_columns), gap: 1, () => {
    for paragraph in help_paragraphs { ui.text(paragraph) }
    if ui.is_pressed(:escape, help: "back") or ui.is_pressed(:char('?')) { app.dialog = none }
    quit_key(edit app)
    ui.key_help()
  })
}

fn quit_dialog(edit app: App) {
  // Asking is free: the game, the plan and the screen to go back to are just as they were.
  claim state.is_same_but_for_dialog(app, old app)

  ui.dialog("quit", "Quit this game?", gap: 1, () => {
    ui.text("Nothing is saved.")
    if ui.is_pressed(:char('y'), help: "quit") { ui.quit() }
    if ui.is_pressed(:char('n'), help: "keep playing") or ui.is_pressed(:escape) {
      app.dialog = none
    }

    ui.key_help()
  })
}

// The key that finishes is next to the one that cools, and can't be taken back.
fn finish_dialog(edit app: App) {
  // Asking is free: unless the player finishes, the game and the plan are just as they were.
  claim app.game.is_finished or identical(app.game, (old app).game)
  claim app.penciled == (old app).penciled

  ui.dialog("finish", "Declare the mirror finished?", gap: 1, () => {
    ui.text(
      if app.game.is_cold() {
        "It's cold, so what you see is what you'll get."
      } else {
        "It's still warm, so it isn't quite the shape that the test shows."
      }
    )

    ui.text(settling_for(app.game, app.penciled))
    if ui.is_pressed(:char('y'), help: "finish") {
      app.finish()
      app.dialog = none
    }

    if ui.is_pressed(:char('n'), help: "one more session") or ui.is_pressed(:escape) {
      app.dialog = none
    }

    quit_key(edit app)
    ui.key_help()
  })
}

// What the player would be left with, and would give up, by finishing now.
fn settling_for(current: Game, penciled: [Move]) -> Text {
  figure = if known_peak_to_valley(current) is some(units) { "{units}" } else { "unknown" }
  var lines = "Peak to valley {figure}, with {turns_left(current.played.size)}."
  if not penciled.is_empty() {
    lines.add("\n{penciled.size.with_noun("penciled move", "penciled moves")} won't be played.")
  }

  lines
}

// A warm mirror has no figure to give, since only a cold test reads true. Its test's could be
// contradicted by the star party, and its true one is more than a test would show.
fn known_peak_to_valley(current: Game) -> Int? {
  claim (result is not none) == current.is_cold()
  claim if result is some(units) { units == shape.spread(game.true_mirror(current).surface) }

  if current.is_cold() { shape.peak_to_valley(current.readings()) } else { none }
}

// The star party bears out any figure that the dialog gave. Nothing calls this or the next
// function, since they're only here to be proved.
pub fn is_borne_out(take current: Game) -> ProofOnly<Bool> {
  claim result

  told = known_peak_to_valley(current)
  current.finish()
  outcome = current.outcome() else return proof_only(false)
  proof_only(if told is some(units) { units == shape.spread(outcome.profile) } else { true })
}

// The dialog says no more than a test would.
pub fn tells_no_more(a: Game, b: Game, penciled: [Move]) -> ProofOnly<Bool> {
  proved require game.look_alike(a, b)

  claim result

  (first, second) = (settling_for(a, penciled), settling_for(b, penciled))
  proof_only(first == second)
}
