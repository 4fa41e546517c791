// A Session runs the view with no terminal.

// Returns the text on the screen after these keys are typed, in a game with mirror 1.
fn screen_after(keys: Str) -> Text {
  var app = App { game: Game(1) }, session = ui.Session.new((80, 24))
  session.send_keys(keys)
  frame = session.render((edit provider) => with ui.View = edit provider { show(edit app) })
  frame.text()
}

// Returns what the row with this label has in the rings' columns.
fn figures(screen: Str, label: Str) -> Text {
  line =
    screen.lines().first_where(line => line.trim().starts_with(label)) else return "no such row"
  line.trim().trim_prefix(label).words().list().first_items(7).join(" ")
}

test "the first screen has a cold test, the strokes and the time" {
  screen = screen_after("")
  expect screen.contains("COLD TEST") and screen.contains("Evening 1 of 3, 12 turns left")
  expect figures(screen, "Reading") == "8 12 9 10 16 9 0"
  expect figures(screen, "3 Wide circles") == "· · -2 -4 -1 · ·"
}

test "a stroke leaves a warm test, with the last cold one below it" {
  screen = screen_after("3")
  expect screen.contains("WARM TEST") and screen.contains("11 turns left")
  expect figures(screen, "Reading") == "8 13 9 9 17 10 0"
  expect figures(screen, "Heat") == "· ~ ~ ~ ~ ~ ·"
  expect figures(screen, "Last cold test") == "8 12 9 10 16 9 0"
}

test "cooling shows that a stroke took off just what its row said" {
  offered = each(Stroke.all)
  before =
    figures(screen_after(""), "Reading").words().map(word => word.to_int() else panic("no reading"))
  wear = figures(screen_after(""), "{offered.key} {offered.title}")
    .replace("·", "0")
    .words()
    .map(word => word.to_int() else panic("no wear"))
  left = List.filled_by(7, ring => before[ring] + wear[ring])
  lowest = left.min() else panic("no rings")
  expect figures(screen_after("{offered.key}c"), "Reading")
    == left.map(units => "{units - lowest}").join(" ")
}

test "finishing shows the true profile and its score, and no key polishes after that" {
  screen = screen_after("3f")
  expect figures(screen, "True height") == "8 12 7 6 15 9 0"
  expect figures(screen, "At the start") == "8 12 9 10 16 9 0"
  expect screen.contains("Score 29 of 100")
  expect screen_after("3f1234567cf") == screen
}

test "the evenings run out" {
  expect screen_after("cccc").contains("Evening 2 of 3, 8 turns left")
  expect screen_after("c".repeat(11)).contains("Evening 3 of 3, 1 turn left")
  expect not screen_after("c".repeat(11)).contains("Score")
  expect screen_after("c".repeat(12)).contains("Score")
}

test "with two warm strokes that go well, a mirror can be made perfect in time" {
  expect screen_after("14c24c3c24c7").contains("Score 100 of 100")
}
