// The dialog that asks before the mirror is declared finished, and says what that would settle for.
import extra/term_ui as ui
import ./game { Game, Move }
import ./heading
import ./quitting
import ./shape
import ./state { App }

// The key that finishes is next to the one that cools, and can't be taken back.
pub fn dialog(edit app: App) {
  // Asking is free: unless the player finishes, the game and the plan are just as they were.
  claim app.game.is_finished or identical(app.game, (old app).game)
  claim app.penciled == (old app).penciled

  ui.dialog("finish", "Declare the mirror finished?", gap: 1, () => {
    ui.text(
      if app.game.is_cold() {
        "It's cold, so what you see is what you'll get."
      } else {
        "It's still warm, so it isn't quite the shape that the test shows."
      }
    )

    ui.text(settling_for(app.game, app.penciled))
    if ui.is_pressed(:char('y'), help: "finish") {
      app.finish()
      app.dialog = none
    }

    if ui.is_pressed(:char('n'), help: "one more session") or ui.is_pressed(:escape) {
      app.dialog = none
    }

    quitting.offer_key(edit app)
    ui.key_help()
  })
}

// What the player would be left with, and would give up, by finishing now.
fn settling_for(current: Game, penciled: [Move]) -> Text {
  figure = if known_peak_to_valley(current) is some(units) { "{units}" } else { "unknown" }
  var lines = "Peak to valley {figure}, with {heading.turns_left(current.played.size)}."
  if not penciled.is_empty() {
    lines.add("\n{penciled.size.with_noun("penciled move", "penciled moves")} won't be played.")
  }

  lines
}

// A warm mirror has no figure to give, since only a cold test reads true. Its test's could be
// contradicted by the star party, and its true one is more than a test would show.
fn known_peak_to_valley(current: Game) -> Int? {
  claim (result is not none) == current.is_cold()
  claim if result is some(units) { units == shape.spread(game.true_mirror(current).surface) }

  if current.is_cold() { shape.peak_to_valley(current.readings()) } else { none }
}

// The star party bears out any figure that the dialog gave. Nothing calls this or the next
// function, since they're only here to be proved.
pub fn is_borne_out(take current: Game) -> ProofOnly<Bool> {
  claim result

  told = known_peak_to_valley(current)
  current.finish()
  outcome = current.outcome() else return proof_only(false)
  proof_only(if told is some(units) { units == shape.spread(outcome.profile) } else { true })
}

// The dialog says no more than a test would.
pub fn tells_no_more(a: Game, b: Game, penciled: [Move]) -> ProofOnly<Bool> {
  proved require game.look_alike(a, b)

  claim result

  (first, second) = (settling_for(a, penciled), settling_for(b, penciled))
  proof_only(first == second)
}
