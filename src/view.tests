// A Session runs the view with no terminal.

fn render(edit session: ui.Session, edit app: App) -> Text {
  session.render((edit provider) => with ui.View = edit provider { show(edit app) }).text()
}

// Returns the text on the screen after these keys are typed, in a game with mirror 1.
fn screen_after(keys: Str) -> Text {
  var app = App(1), session = ui.Session.new((80, 24))
  session.send_keys(keys, uses_alt: false)
  render(edit session, edit app)
}

// Returns what the row with this label has in the rings' columns.
fn figures(screen: Str, label: Str) -> Text {
  line =
    screen.lines().first_where(line => line.trim().starts_with(label)) else return "no such row"
  line.trim().trim_prefix(label).words().list().first_items(7).join(" ")
}

test "the first screen has a cold test, the strokes and the time" {
  screen = screen_after("")
  expect screen.contains("COLD TEST") and screen.contains("Evening 1 of 3, 12 turns left")
  expect figures(screen, "Reading") == "8 12 9 10 16 9 0"
  expect figures(screen, "3 Wide circles") == "· · -2 -4 -1 · ·"
}

test "a stroke leaves a warm test, with the last cold one below it" {
  screen = screen_after("3")
  expect screen.contains("WARM TEST") and screen.contains("11 turns left")
  expect figures(screen, "Reading") == "8 13 9 9 17 10 0"
  expect figures(screen, "Heat") == "· ~ ~ ~ ~ ~ ·"
  expect figures(screen, "Last cold test") == "8 12 9 10 16 9 0"
}

test "the last cold test moves on after a rest, but only if that left the mirror cold" {
  expect figures(screen_after("3c"), "Reading") == "8 12 7 6 15 9 0"
  expect figures(screen_after("3c1"), "Last cold test") == "8 12 7 6 15 9 0"
  expect figures(screen_after("11c"), "Last cold test") == "8 12 9 10 16 9 0"
}

test "a ring is marked ~ up to a swelling of 3, and ~~~ from 4" {
  expect figures(screen_after("1"), "Heat") == "~ ~ ~ · · · ·"       // 3 2 1 0 0 0 0
  expect figures(screen_after("11"), "Heat") == "~~~ ~~~ ~ · · · ·"  // 6 4 2 0 0 0 0
}

test "cooling shows that a stroke took off just what its row said" {
  offered = each(Stroke.all)
  before =
    figures(screen_after(""), "Reading").words().map(word => word.to_int() else panic("no reading"))
  wear = figures(screen_after(""), "{offered.key} {offered.title}")
    .replace("·", "0")
    .words()
    .map(word => word.to_int() else panic("no wear"))
  left = List.filled_by(7, ring => before[ring] + wear[ring])
  lowest = left.min() else panic("no rings")
  expect figures(screen_after("{offered.key}c"), "Reading")
    == left.map(units => "{units - lowest}").join(" ")
}

test "finishing shows the true profile and its score, and no key polishes after that" {
  screen = screen_after("3fy")
  expect figures(screen, "True height") == "8 12 7 6 15 9 0"
  expect figures(screen, "At the start") == "8 12 9 10 16 9 0"
  expect screen.contains("Score 29 of 100")
  expect screen_after("3fy1234567cfy") == screen
}

test "the evenings run out" {
  expect screen_after("cccc").contains("Evening 2 of 3, 8 turns left")
  expect screen_after("c".repeat(11)).contains("Evening 3 of 3, 1 turn left")
  expect not screen_after("c".repeat(11)).contains("Score")
  expect screen_after("c".repeat(12)).contains("Score")
}

test "with two warm strokes that go well, a mirror can be made perfect in time" {
  expect screen_after("14c24c3c24c7").contains("Score 100 of 100")
}

test "finishing asks first, and a dialog costs no turn and hides the strokes' keys" {
  expect screen_after("f").contains("It's cold") and screen_after("3f").contains("still warm")
  expect screen_after("?").contains("a slice through your mirror")
  expect screen_after(each("3f1cn", "3f\x1b", "3?1cfy?", "3?\x1b")) == screen_after("3")
}

test "q quits from every screen" {
  var app = App(1), session = ui.Session.new(each((80, 24), (20, 5)))
  session.send_keys(each("q", "?q", "fq", "fyq"))
  _ = render(edit session, edit app)
  expect session.has_quit()
}

test "after the star party there's the same mirror again, or the next one" {
  expect screen_after("3fyr") == screen_after("")
  expect screen_after("3fyn").contains("mirror 2")
    and screen_after("3fyn").contains("12 turns left")
  expect screen_after("3rn") == screen_after("3")
}

test "a terminal that's too small says so, and no turn is played unseen" {
  var app = App(1), session = ui.Session.new(each((79, 24), (80, 23)))
  session.send_keys("3c")
  expect render(edit session, edit app).contains("at least 80 by 24")
  session.resize((80, 24))
  expect render(edit session, edit app) == screen_after("")
}

test "whatever keys are pressed, the score shows just when the game is over" (
  number: MirrorNumber,
  choices: List<u8>,
) {
  var app = App(number), session = ui.Session.new((80, 24))
  keys = "1234567cfyn?r".char_list()
  for choice in choices.first_items(40) {
    session.send_keys("{keys[choice % keys.size]}")
    expect render(edit session, edit app).contains("Score") == app.game.is_finished
  }
}

test "a screen of any size can be drawn" (columns: u8, rows: u8) {
  var app = App(1), session = ui.Session.new((Int(columns), Int(rows)))
  session.send_keys("3?")
  expect render(edit session, edit app).contains("How to play") == (columns >= 80 and rows >= 24)
}

test "the star party tells how the warm strokes went" {
  screen = screen_after("7".repeat(12))
  expect screen.contains("12 strokes: 4 cut deep, 2 cut light") and screen.contains("the smudge")
}
