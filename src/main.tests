// These tests run the real main on a fake terminal. Time is simulated, so waiting takes no time.
import sockets { FakeSignals }
import system { FakeEnv, FakeLog, FakeStdin, FakeStdout }
import unix { FakeTerminal }
import extra/tui
import ./screen_text { figures }

with Env = FakeEnv.new(),
  Log = FakeLog.new(),
  Signals = FakeSignals.new(),
  Stdin = FakeStdin { input: [], stays_open: true },
  Stdout, Console = FakeStdout.new(),
  Terminal = FakeTerminal.new()

test "q and y quit, and the terminal is put back" {
  // If a key were lost, the program would rightly keep running.
  run_as_written()
  Stdin.after(1s, "3")
  Stdin.after(2s, "q")
  Stdin.after(3s, "y")
  expect main() == 0 and Terminal.mode is :normal
  expect Stdout.out.contains("WARM")
}

test "Ctrl-C isn't a success" {
  run_as_written()
  Stdin.after(1s, "\x03")
  expect main() == 130
}

test "the terminal is put back after SIGTERM" {
  run_as_written()  // If the signal were lost, the program would rightly keep running.
  Signals.after(1s, :term)
  _ = main()
  expect Terminal.mode is :normal and Signals.exit_signal == :term
}

test "it says so if there's no terminal" {
  Terminal.attached = false
  expect main() == 1 and Log.lines.any(line => line.contains("can't use the terminal"))
}

test "a mirror can be chosen by its number" {
  run_as_written()
  Env.arguments = ["--mirror", "4294967295"]
  Stdin.after(1s, "q")
  expect main() == 0 and Stdout.out.contains("mirror 4294967295")
}

test "a random mirror is numbered 1 to 9999" {
  run_as_written()
  (draw, number) = each((0, 1), (9998, 9999))
  Random.below.answer_next(draw)
  Stdin.after(1s, "q")
  expect main() == 0 and Stdout.out.contains("mirror {number}\x1b")
  expect Random.below.calls[0].args.n == 9999
}

test "a mirror number that's out of range is refused" {
  run_as_written()
  Env.arguments = ["--mirror", each("-1", "4294967296", "big")]
  expect main() == 2
}

data Exit { code: u8, last_screen: Text }

// Runs main on mirror 1 with these keys, and then Ctrl-C. Each key's bytes arrive together, and
// there's a pause between one key and the next.
fn ctrl_c_after(keys: [Text], pause: Duration = 1s) -> Exit {
  Env.arguments = ["--mirror", "1"]
  Stdout.out = []
  for index, key in keys { Stdin.after(pause * (index + 1), key) }
  Stdin.after(pause * keys.size + 2s, "\x03")
  code = main()

  // The game's screen goes when the terminal is put back.
  var pane = tui.Pane.new(80, 24, 0)
  _ = pane.push(Stdout.out.cut_bytes("\x1b[?1049l").0)
  Exit { code, last_screen: pane.frame(0).text() }
}

// Returns what the terminal shows after these keys, none of which may end the program.
fn terminal_after(keys: [Text], pause: Duration = 1s) -> Text {
  exit = ctrl_c_after(keys, pause)
  expect exit.code == 130 and Stdin.scheduled.is_empty()
  exit.last_screen
}

fn plain(keys: Str) -> List<Text> { keys.char_list().map(key => "{key}") }

fn with_alt(keys: Str) -> List<Text> { keys.char_list().map(key => "\x1b{key}") }

test "keys with Alt leave the plan as it was" {
  run_as_written()
  plan = terminal_after(plain("p14"))
  expect plan.contains("12 turns left") and figures(plan, "Would leave") == "4 10 9 9 12 7 0"
  expect plan.contains("(Center rub)") and plan.contains("(Chordal stroke)")

  strays = with_alt("3cx\r\x7fq")
  for count in 1..=strays.size {
    expect terminal_after(plain("p14") + strays[..count]) == plan
  }
}

// These end in p, q and x. If they were read as typing, they'd close the plan, ask about quitting
// and rub it all out.
test "the keypad's 0, 1 and 8 with Alt leave the plan as it was" {
  run_as_written()
  plan = terminal_after(plain("p14"))
  strays = plain("pqx").map(letter => "\x1b\x1bO{letter}")
  for count in 1..=strays.size {
    expect terminal_after(plain("p14") + strays[..count]) == plan
  }
}

test "keys with Alt leave the workshop and its dialogs as they were, and Escape alone works" {
  run_as_written()
  var keys = with_alt("3f")
  expect terminal_after(keys) == terminal_after([])

  keys += plain("?") + with_alt("3")
  expect terminal_after(keys).contains("How to play")

  keys += plain("?f") + with_alt("3y")
  expect terminal_after(keys).contains("Peak to valley 16, with 12 turns left.")

  played = terminal_after(keys + plain("\x1b3"))
  expect figures(played, "Reading") == "8 13 9 9 17 10 0" and played.contains("11 turns left")
}

// Keys of several bytes: a letter, Up, Delete, F1, F5, and the keypad's Enter, 3 and middle key.
const long_keys: List<Text> = [
  "é", "\x1b[A", "\x1b[3~", "\x1bOP", "\x1b[15~", "\x1bOM", "\x1bOs", "\x1bOu", "\x1b[E", "\x1b[G",
]

test "no key with Alt changes any screen, or ends the program" {
  run_as_written()
  before = plain(each("", "1p4p", "1p42", "1?", "1f", "1fy", "1q", "p1q"))
  screen = terminal_after(before)
  keys = List.filled_by(128, byte => "{Char(u8(byte))}") + long_keys
  expect keys.filter(key => terminal_after(before + ["\x1b{key}"]) != screen) == []
}

test "Escape counts as Alt if the next key comes within 50 ms, and by itself if not" {
  run_as_written()
  expect terminal_after(plain("p\x1b3"), pause: 45ms) == terminal_after(plain("p"))
  expect terminal_after(plain("p\x1b3"), pause: 55ms) == terminal_after(plain("3"))
  expect terminal_after(plain("p\x1b\x1b"), pause: each(30ms, 1s)) == terminal_after([])
}

test "Ctrl-C exits with 130 while q is asking" {
  run_as_written()
  exit = ctrl_c_after(plain("1fq\x1bq"))
  expect exit.last_screen.contains("Quit this game?")
  expect exit.code == 130 and Stdin.scheduled.is_empty()
}
