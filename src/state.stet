// All that the program keeps from one key to the next, and the rules for penciled moves.
import ./game { Game, MirrorNumber, Move }

pub type Dialog = help | confirm_finish | confirm_quit

pub type App {
  pub readonly game: Game,
  // The moves for this turn and those after it, with no gaps.
  pub readonly penciled: List<Move> = [],
  pub is_planning: Bool = false,
  pub dialog: Dialog? = none,
}

pub fn App.new(number: MirrorNumber) -> App { App { game: Game(number) } }

pub fn App.pencil(edit self, move: Move) {
  claim if (old @game).played.size + (old @penciled).size < 12 {
    @penciled == old @penciled + [move]
  } else {
    @penciled == old @penciled
  }

  if @game.played.size + @penciled.size < game.turn_count { @penciled.push(move) }
}

pub fn App.rub_out_last(edit self) { _ = @penciled.pop() }

pub fn App.rub_out_all(edit self) { @penciled.clear() }

// Whatever is played uses up the turn's penciled move, so that the others stay at their hours.
pub fn App.take_turn(edit self, move: Move) {
  claim if not (old @game).is_finished {
    @game.played == (old @game).played + [move]
      and @penciled == (old @penciled)[min(1, (old @penciled).size)..]
  }

  @game.play(move)
  if not @penciled.is_empty() { _ = @penciled.remove(0) }
}

pub fn App.finish(edit self) { @game.finish() }

pub fn App.has_work_to_lose(self) -> Bool {
  not @game.is_finished and not (@game.played.is_empty() and @penciled.is_empty())
}

pub spec fn is_same_but_for_dialog(a: App, b: App) -> Bool {
  identical(a, App { ..b, dialog: a.dialog })
}
