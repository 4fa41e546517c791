// Helpers that play the game by its keys, with no terminal. Among those keys, \x1b is Escape, \r is
// Enter, and \x7f and \x08 are Backspace.
import extra/term_ui as ui
import extra/tui { Frame, Style }
import ./game { Game, MirrorNumber, MoveKey }
import ./state { App, resume }
import ./view

pub type Run { pub readonly app: App, pub readonly frame: Frame, session: ui.Session }

// Shows `app` on a terminal of this size, and presses these keys.
pub fn run(keys: Str, take app: App, size: (Int, Int) = (80, 24)) -> Run {
  var started = Run { app, frame: Frame.new(size), session: ui.Session.new(size) }
  started.press(keys)
  started
}

// The keys are sent one at a time, since Escape and another key together would be Alt and that key.
pub fn Run.press(edit self, keys: Str) {
  for key in keys.chars { @session.send_keys("{key}") }
  @render()
}

pub fn Run.resize(edit self, size: (Int, Int)) {
  @session.resize(size)
  @render()
}

fn Run.render(edit self) {
  @frame = @session.render((edit provider) => with ui.View = edit provider { view.show(edit @app) })
}

pub fn Run.screen(self) -> Text { @frame.text() }

pub fn Run.has_quit(self) -> Bool { @session.has_quit() }

// Returns the text on the screen after these keys are pressed in a new game.
pub fn screen_after(keys: Str, number: MirrorNumber = 1) -> Text { run(keys, App(number)).screen() }

// Numbers of one length leave the heading's layout the same.
pub type FourDigits = MirrorNumber where 1000 <= it <= 9999

// Returns all the text and styles on the screen after these keys, but for the mirror's number.
pub fn appearance(keys: Str, current: Game) -> List<List<(Text, Style)>> {
  rows = run(keys, resume(current)).frame.runs()
  rows.map(
    row => row.map(span => (span.text.replace("mirror {current.number}", "mirror"), span.style))
  )
}

// The keys for a run of moves that's too short to finish the game.
pub type MoveKeys = List<MoveKey> where it.size < game.turn_count

pub fn keys_for(moves: MoveKeys) -> Text { moves.map(key => "{key.char}").join("") }

// Picks one of `keys` for each generated choice.
pub fn pick_keys(keys: Str, choices: [u8]) -> Text {
  offered = keys.char_list()
  choices.map(choice => "{offered[choice % offered.size]}").join("")
}
