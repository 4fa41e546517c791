// polish [--mirror N]
//
// Runs the game on the terminal until the player quits.
import cli
import io
import screen_io { ScreenIo }
import terminal
import extra/term_ui as ui
import ./alt_keys
import ./game { MirrorNumber }
import ./state { App }
import ./view

// One More Polishing Session: finish a telescope mirror before the star party.
data Options {
  mirror: MirrorNumber?,  // play this mirror, and not a random one
}

Options is cli.Cli { mirror as "--mirror N" }

// A random mirror gets a number that's short enough to tell a friend.
const max_random_mirror = 9999

// How long the program has to finish after a signal such as SIGTERM.
const time_to_stop = 5s

// Takes over the terminal, runs the view until it ends, and then puts the terminal back.
fn run_on_screen(edit app: App) -> ui.Ending {
  (ending, received) = terminal.full_screen(time_to_stop, screen => with ScreenIo = screen.io() {
    with ScreenIo = alt_keys.Filter {} {
      ui.run(
        edit app,
        ui.Options { uses_mouse: false },
        (edit draft, edit provider) => with ui.View = edit provider { view.show(edit draft) },
      )
    }
  })

  // If a signal stopped the program, it exits by that signal once main has returned.
  if received is some(signal) { Signals.exit_with_signal(signal) }
  ending
}

fn main() -> u8 {
  options = cli.read<Options>("polish") catch e { return cli.report(e) }
  number = options.mirror else MirrorNumber(1 + Random.below(max_random_mirror))
  var app = App(number)
  ending = run_on_screen(edit app) catch e {
    return io.report(1, "polish: can't use the terminal: {e}")
  }

  match ending {
    :quit => 0
    :interrupted => 130  // as a shell reports Ctrl-C
  }
}
