// Types into the built program, PROGRAM, on a terminal of its own, and checks what it draws.
import exec
import net
import settings
import tasks
import extra/tui

// Plays the program's output on `screen`, which is a terminal emulator, until that shows `text`.
fn wait_for(terminal: net.Conn, edit screen: tui.Pane, text: Str) {
  while not screen.frame(0).text().contains(text) {
    output = tasks.limit_waits(10s, () => terminal.next()) catch _ { none }
    _ = screen.push(output else panic("it didn't show {text}, but {screen.frame(0).text()}"))
  }
}

fn main() {
  program = settings.program("PROGRAM") else panic("PROGRAM isn't set")
  options = exec.Start {
    input: :terminal,
    output: :terminal,
    rows: 24,
    columns: 80,
    input_permit: exec.any_input(),
  }

  :started(child) = exec.start(program, options) else panic("it didn't start")
  terminal = Exec.stream(child, :input) else panic("it has no terminal")
  var screen = tui.Pane.new(80, 24, 0)
  wait_for(terminal, edit screen, "COLD TEST")

  // Nine gambles are the most that a plan can have. The last is listed beside the rim pass.
  terminal.add("p666666666666".bytes)
  wait_for(terminal, edit screen, "-4   10 pm (Long W)        *")
  terminal.add("pf".bytes)
  wait_for(terminal, edit screen, ", with 12 turns left.")
  wait_for(terminal, edit screen, "12 penciled moves won't be played.")

  // This has a slip onto q, then Alt-Escape and Alt-5, and a Backspace that's sent as Ctrl-H.
  terminal.add("q".bytes)
  wait_for(terminal, edit screen, "Quit this game?")
  terminal.add("npx\x1b\x1b\x1b54\x083".bytes)
  wait_for(terminal, edit screen, "7 pm (Wide circles)")
  terminal.add("p".bytes)
  wait_for(terminal, edit screen, "play as penciled")
  terminal.add("\r".bytes)
  wait_for(terminal, edit screen, "WARM TEST")
  terminal.add("c".repeat(11).bytes)
  wait_for(terminal, edit screen, "TRUE PROFILE")
  wait_for(terminal, edit screen, " at the start.")
  terminal.add("q".bytes)

  // Read to the end, since it can't end while the terminal's buffer is full.
  while tasks.limit_waits(10s, () => terminal.next()) is not none {}
  if not exec.wait_for_end(child) is :exited(0) { panic("it didn't end cleanly") }
}
