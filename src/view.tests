import extra/tui { Frame }
import ./dots
import ./player { FourDigits, Turns, appearance, keys_for, pick_keys, run, screen_after }
import ./screen_text { bars_area, crop, dialog_on, figures, heights, largest, screen_with }
import ./shape { ring_count }
import ./sums

// Returns the app for a game that's under way, with nothing penciled.
pub fn resume(current: Game) -> App { App { game: current } }

const cold_screen: Str = embed "screens/cold.txt"
const warm_screen: Str = embed "screens/warm.txt"
const paper_screen: Str = embed "screens/paper.txt"
const star_party_screen: Str = embed "screens/star_party.txt"

// A change that adds anything to a screen has to add it to these files, where a reviewer sees it.
test "each screen shows this, and nothing more" {
  expect screen_after("").lines() == cold_screen.lines()
  expect screen_after("11").lines() == warm_screen.lines()
  expect screen_after("14c224p3c7").lines() == paper_screen.lines()
  expect screen_after("14c24c3fy").lines() == star_party_screen.lines()
}

test "the evenings run out" {
  expect screen_after("cccc").contains("Evening 2 of 3, 8 turns left")
  expect screen_after("c".repeat(11)).contains("Evening 3 of 3, 1 turn left")
  expect not screen_after("c".repeat(11)).contains("Score")
  expect screen_after("c".repeat(12)).contains("Score")
}

test "finishing asks first, and a dialog costs no turn and hides the strokes' keys" {
  expect screen_after("f").contains("It's cold") and screen_after("3f").contains("still warm")
  expect screen_after("?").contains("a slice through your mirror")
  expect screen_after(each("3f1cn", "3f\x1b", "3?1cfy?", "3?\x1b")) == screen_after("3")
}

// Returns the paragraphs inside the help's border, each as one line.
fn help_on(screen: Str) -> List<Text> {
  rows = screen.lines().filter_map(line => line.strip_prefix("│")?.strip_suffix("│"))
  text = rows.map(row => row.trim()).join("\n")
  text.split_text("\n\n").map(paragraph => paragraph.replace("\n", " "))
}

test "all of the help shows at 80 by 24, with its keys" {
  expect help_on(screen_after("?")) == [
    "The chart is a slice through your mirror, from its center to its edge. It shows how far each ring stands above the ideal curve, counting from the lowest. Get them all level before the star party.",
    "Each stroke takes off the glass that its row shows. Glass never goes back on, so the only cure for a low ring is to bring down all the others. That costs nothing but time, since only the shape is scored.",
    "Polishing warms the glass. A warm ring swells, so it reads high beside the cooler ones. Readings count from the lowest ring, so if that one swells, the other figures can be too low.",
    "A stroke on a warm mirror may take off half more than its row shows, or half less. Cooling takes a turn, but the nights are free: each evening starts with a cold test, whatever you did last.",
    "p opens the plan, where you pencil in moves for free and see what they would leave. Enter then plays them here. Peak to valley is how far the highest ring stands above the lowest. A stroke that could find the mirror warm is marked * as a gamble, and then the peak to valley has a range.",
    "escape back  q quit",
  ]
  expect screen_after("?\x1b").contains("12 turns left")
}

test "a terminal that's too small says so, and no turn is played unseen" {
  var playing = run("3c", App(1), each((79, 24), (80, 23)))
  expect playing.screen().contains("at least 80 by 24")
  playing.resize((80, 24))
  expect playing.screen() == screen_after("")
}

test "whatever keys are pressed, the score shows just when the game is over" (
  number: MirrorNumber,
  choices: List<u8>,
) {
  var playing = run("", App(number))
  for key in pick_keys("1234567cfyn?rpx\r\x7f", choices.first_items(40)).chars {
    playing.press("{key}")
    expect playing.screen().contains("Score") == playing.app.game.is_finished
  }
}

test "a screen of any size can be drawn" (columns: u8, rows: u8) {
  screen = run("3?", App(1), (Int(columns), Int(rows))).screen()
  expect screen.contains("How to play") == (columns >= 80 and rows >= 24)
}

test "a larger terminal has the same screen in its middle, and nothing else" {
  var expected = Frame.new((100, 30))
  expected.put_frame(10, 3, run("14", App(1)).frame)
  expect run("14", App(1), (100, 30)).screen() == expected.text()
}

// The ways in which a screen may call something high or low. A warm ring's figure can err either
// way, so the only sure thing is how it compares with a cooler ring's, which `Game.readings`
// claims.
const fair_phrases = [
  "high beside cooler",
  "high beside the cooler",
  // This promises nothing.
  "can be too low",
  // These are about the glass, and not about a test's error.
  "the high rings",
  "a low ring",
]

// Returns each other place where the screen calls something high or low, with the words before it.
fn unfair_promises(screen: Str) -> List<Text> {
  letters = screen.lower_ascii().char_list().map(c => if c is 'a'..='z' { "{c}" } else { " " })
  var prose = letters.join("").words().list().join(" ")
  for phrase in fair_phrases { prose = prose.replace(phrase, "") }

  words = prose.words().list()
  var found = List<Text>()
  for index, word in words {
    if word is "high" | "higher" | "low" | "lower" {
      found.push(words[..index + 1].last_items(5).join(" "))
    }
  }

  found
}

test "no screen or dialog promises which way a figure errs, except beside a cooler ring's" (
  number: MirrorNumber,
  turns: Turns,
) {
  for used in 0..=turns.size {
    screens = ["", "?", "f", "fy", "p11", "p11p"].map(
      keys => screen_after(keys_for(turns[..used]) + keys, number)
    )
    expect screens.flat_map(screen => unfair_promises(screen)) == []
  }
}

const readme: Str = embed "../README.md"

test "README.md's guide shows real screens, and promises no more than a screen may" {
  guide = readme.cut_text("## What's proved").0
  expect guide.contains("```text\n{screen_after("14").trim_end()}\n```")
  expect guide.contains("```text\n{screen_after("14c224p3c7").trim_end()}\n```")
  expect unfair_promises(guide) == []
}

test "until the end, no screen or dialog tells apart two mirrors that test alike" (
  number: FourDigits,
  other_number: FourDigits,
  turns: Turns,
) {
  for count in 0..=turns.size {
    current = game.after_turns(number, turns[..count])
    for keys in ["", "f", "?", "p1cp"] {
      expect appearance(keys, current) == appearance(keys, game.disguised(current, other_number))
    }
  }
}

// The test above would pass a score that's only shown on a cold mirror, which has nothing to hide.
test "the heading has the mirror's number and the time, and nothing more" (
  number: MirrorNumber,
  turns: Turns,
) {
  for used in 0..=turns.size {
    top_line = screen_after(keys_for(turns[..used]), number).lines()[0].words().list().join(" ")
    left = if used == 11 { "1 turn" } else { "{12 - used} turns" }
    expect top_line
      == "One More Polishing Session mirror {number} Evening {used / 4 + 1} of 3, {left} left"
  }
}

test "two warm mirrors can look the same, and yet end with different profiles" {
  current = game.after_turns(1000, [:long_w, :short])
  other = game.disguised(current, 2000)
  expect appearance("", current) == appearance("", other)
  expect heights(run("fy", resume(current)).screen(), "True height")
    != heights(run("fy", resume(other)).screen(), "True height")
}

// Returns the plan's two rows of figures, and all that it says of the peak to valley.
fn sums_on(screen: Str) -> List<Text> {
  left_side = crop(screen, dots.Area { column: 0, row: 0, columns: 55, rows: 24 })
  peak = left_side.first_where(line => line.contains("Peak to valley")) else return []
  [figures(screen, "By my count"), figures(screen, "Would leave"), peak.trim()]
}

test "an empty plan shows the last cold test, and other keys leave it alone" {
  screen = screen_after("p")
  expect screen.contains("ON PAPER") and not screen.contains("TEST")
  expect sums_on(screen) == ["8 12 9 10 16 9 0", "8 12 9 10 16 9 0", "Peak to valley 16"]
  expect screen_after("p" + each("\x7f", "x", "f", "fy", "\r", "?", "n", "r", "8")) == screen
  expect screen_after("p\x7fxf\r" + each("\x1b", "p", "\x1b\r")) == screen_after("")
}

const perfect_plan = "p14c24c3c24c7"

test "a full plan takes no more moves, and Backspace rubs out its last" {
  screen = screen_after(perfect_plan)
  expect sums_on(screen)
    == ["8 12 9 10 16 9 0", "0 0 0 0 0 0 0", "Peak to valley 0, or 0 to 4 as the gambles fall"]
  expect screen_after(perfect_plan + each("5", "c")) == screen
  expect sums_on(screen_after(perfect_plan + "5\x7f"))
    == ["8 12 9 10 16 9 0", "2 2 3 3 3 3 0", "Peak to valley 3, or 3 to 7 as the gambles fall"]
}

test "played turns aren't free to pencil in" {
  expect run("14cp" + "7".repeat(12), App(1)).app.penciled.size == 9
}

test "the count ignores a warm test, and played turns can't be rubbed out" {
  expect figures(screen_after("14"), "Reading") == "6 11 10 10 14 8 0"
  screen = screen_after("14p")
  expect sums_on(screen)
    == ["4 10 9 9 12 7 0", "4 10 9 9 12 7 0", "Peak to valley 12, or 10 to 14 as the gambles fall"]
  expect screen_after("14p" + each("\x7f", "x", "33x", "3\x7f\x7f")) == screen
}

test "the range is given whenever there's a gamble, even if its ends are equal" {
  expect sums_on(screen_after("p14c3"))[1..]
    == ["4 10 7 5 11 7 0", "Peak to valley 11, or 10 to 13 as the gambles fall"]
  expect sums_on(screen_after("p14c3x12c34"))[1..]
    == ["3 6 5 5 11 7 0", "Peak to valley 11, or 11 to 11 as the gambles fall"]
}

test "the range lets a stroke cut light or deep only in the ways that leave it a warm mirror" {
  (keys, line, marked) = each(
    ("p11c1", "Peak to valley 20, or 18 to 24 as the gambles fall", "[2, 4]"),
    ("p11c1x64c4", "Peak to valley 8, or 8 to 8 as the gambles fall", "[2, 4]"),
    ("p11c1x64c4x14", "Peak to valley 12, or 10 to 14 as the gambles fall", "[2]"),
  )
  screen = screen_after(keys)
  expect sums_on(screen)[2] == line and "{gambles_on(screen)}" == marked
}

test "the range follows played moves as it does penciled ones" {
  expect sums_on(screen_after("17pc4"))
    == ["2 8 6 7 13 6 0", "2 8 6 6 9 4 0", "Peak to valley 9, or 7 to 10 as the gambles fall"]
}

test "another move uses up the turn's penciled one, and the rest are kept" {
  expect screen_after("p14c\x1b2").contains("11 turns left")
  expect sums_on(screen_after("p14c\x1b2p"))
    == ["7 8 7 10 16 9 0", "7 8 7 9 12 7 0", "Peak to valley 12, or 10 to 14 as the gambles fall"]
  expect screen_after("p14c\x1bcp") == screen_after("cp4c")
}

test "a rest that leaves the mirror warm settles no gamble, and the night does" {
  expect screen_after("66c", 2).contains("WARM TEST")
  expect sums_on(screen_after("66cp", 2))
    == ["10 8 1 2 9 6 0", "10 8 1 2 9 6 0", "Peak to valley 10, or 9 to 12 as the gambles fall"]
  expect sums_on(screen_after("66cppcp", 2))
    == ["12 10 3 3 10 6 0", "12 10 3 3 10 6 0", "Peak to valley 12"]
}

const nine_gambles = "p666666666666"

test "the chart holds a plan that digs a deep hole, and the mirror is none the worse" {
  screen = screen_after(nine_gambles)
  expect sums_on(screen)[1..]
    == ["0 16 13 26 44 49 52", "Peak to valley 52, or 35 to 70 as the gambles fall"]
  expect crop(screen, bars_area)[0].trim() == "96 ┤"

  party = screen_after(nine_gambles + "\x1bfy")
  expect figures(party, "True height") == "8 12 9 10 16 9 0"
  expect screen_after(nine_gambles + "\x1bfy" + each("p", "\r")) == party
}

test "a retry or a new mirror starts with nothing penciled" {
  expect screen_after(nine_gambles + "\x1bfyp\rrp") == screen_after("p")
  expect screen_after(nine_gambles + "\x1bfynp") == screen_after("p", 2)
}

test "nothing done on paper changes the game" (
  number: MirrorNumber,
  turns: Turns,
  choices: List<u8>,
) {
  scribbles = pick_keys("1234567cx\x7f\rfynr?", choices.first_items(40))
  planned = run(keys_for(turns) + "p{scribbles}\x1b", App(number)).app.game

  // Playing on to the end shows the true shape, and the luck.
  for rest in ["", "fy", "7".repeat(12)] {
    expect run(rest, resume(planned)).screen() == screen_after(keys_for(turns) + rest, number)
  }
}

test "a terminal that's too small takes no keys on paper either" {
  var playing = run("p1", App(1))
  playing.resize((79, 24))
  playing.press("3cxp")
  playing.resize((80, 24))
  expect playing.screen() == screen_after("p1")
}

// Returns the plan's twelve turns, each as its hour, its move and any mark.
fn turns_on(screen: Str) -> List<Text> {
  crop(screen, dots.Area { column: 56, row: 2, columns: 24, rows: 18 })
    .filter(line => line.contains(" pm"))
    .map(line => line.replace("*", " *").words().list().join(" "))
}

// Returns the turns that are marked as gambles, numbered from 1.
fn gambles_on(screen: Str) -> List<Int> {
  var marked = List<Int>()
  for turn, line in turns_on(screen) {
    if line.ends_with("*") { marked.push(turn + 1) }
  }

  marked
}

test "the plan marks the gambles, played or penciled" {
  expect gambles_on(screen_after("p")) == []
  expect gambles_on(screen_after(perfect_plan)) == [2, 10]
  expect gambles_on(screen_after("14p")) == [2]
  expect gambles_on(screen_after("p14c3")) == [2]
  expect gambles_on(screen_after("p14c3x12c34")) == [2, 4]
  expect gambles_on(screen_after("p14c\x1b2p")) == [2]
  expect gambles_on(screen_after("66cp", 2)) == [2]
  expect gambles_on(screen_after("66cppcp", 2)) == []
  expect gambles_on(screen_after(nine_gambles)) == [2, 3, 4, 6, 7, 8, 10, 11, 12]
}

test "the plan's turns, figures and chart are those of the game and its sums" (
  number: MirrorNumber,
  turns: Turns,
  wanted: Turns,
) {
  current = game.after_turns(number, turns)
  penciled = wanted.first_items(12 - turns.size)
  worked = sums.work_out(turns, current.last_cold_turn, current.last_cold_readings, penciled)
  screen = screen_after(keys_for(turns) + "p" + keys_for(wanted), number)

  var moves = turns.map(turn => Text(turn?.title else "Let it cool"))
  moves.append(penciled.map(turn => "({turn?.title else "Let it cool"})"))
  moves.grow_to(12, "free")
  for turn, marked in worked.gambles {
    if marked is not none { moves[turn].add(" *") }
  }

  expect turns_on(screen) == List.filled_by(12, turn => "{7 + turn % 4} pm {moves[turn]}")
  expect heights(screen, "By my count") == worked.count
  expect heights(screen, "Would leave") == worked.would_leave

  var peak = "Peak to valley {worked.peak_to_valley}"
  if worked.range is some(range) {
    peak.add(", or {range.least} to {range.greatest} as the gambles fall")
  }

  expect sums_on(screen)[2] == peak

  bars = screen_with((edit frame) => {
    chart.draw_bars(edit frame, 0, worked.would_leave, [Style {}; ring_count])
  })

  expect crop(screen, bars_area) == crop(bars, bars_area)
}

test "the plan doesn't tell apart two games that differ in all that it may not use" (
  number: FourDigits,
  other_number: FourDigits,
  turns: Turns,
  penciled: Turns,
) {
  for count in 0..=turns.size {
    current = game.after_turns(number, turns[..count])
    keys = "p" + keys_for(penciled)
    expect appearance(keys, current) == appearance(keys, game.reheated(current, other_number))
  }
}

test "Enter does nothing on paper, and nor do p and Enter in a dialog" {
  expect screen_after("p14\r") == screen_after("p14")

  dialog = "p14p" + each("?", "f")
  key = each("p", "\r")
  expect screen_after(dialog + key) == screen_after(dialog)
  expect screen_after(dialog + key + "\x1b") == screen_after("p14p")
}

test "Backspace rubs out on a terminal that sends it as Ctrl-H" {
  expect sums_on(screen_after("p14\x08"))[1..] == ["4 10 9 10 16 9 0", "Peak to valley 16"]
  expect screen_after("p14\x08\x7f") == screen_after("p")
  expect screen_after("p14\x08\x7f\x08") == screen_after("p")
}

test "both kinds of Backspace act alike, on every screen" (
  number: MirrorNumber,
  turns: Turns,
  wanted: Turns,
) {
  for place in ["", "p", "p?", "pf", "pfy"] {
    keys = "{keys_for(turns)}p{keys_for(wanted)}{place}"
    expect screen_after(keys + "\x08", number) == screen_after(keys + "\x7f", number)
    expect run(keys + "\x08", App(number)).app.penciled
      == run(keys + "\x7f", App(number)).app.penciled
  }
}

const finish_title = "Declare the mirror finished?"
const cold_sentence = "It's cold, so what you see is what you'll get."
const finishing_keys = "y finish  n one more session  q quit"

test "the dialog gives a cold mirror's peak to valley, and the turns left" {
  (number, keys, line) = each(
    (1, "f", "Peak to valley 16, with 12 turns left."),
    (1, "1cp4c\x1bf\x1b\r\rf", "Peak to valley 12, with 8 turns left."),
    (1, "6c6c6cf", "Peak to valley 17, with 6 turns left."),
    (2, "66ccf", "Peak to valley 12, with 8 turns left."),
  )
  expect dialog_on(screen_after(keys, MirrorNumber(number)), finish_title)
    == [cold_sentence, line, finishing_keys]
  expect screen_after("fn") == screen_after("")
  expect figures(screen_after("6c6c6cfy"), "True height") == "0 7 4 8 17 13 7"
}

test "the dialog counts the penciled moves, and leaves them out of its figure" {
  (keys, peak, unplayed) = each(
    ("1cp4c", "Peak to valley 16, with 10 turns left.", "2 penciled moves won't be played."),
    (
      "pcccccccccccc",
      "Peak to valley 16, with 12 turns left.",
      "12 penciled moves won't be played.",
    ),
    ("14c24c3c24cp7", "Peak to valley 3, with 1 turn left.", "1 penciled move won't be played."),
  )
  expect dialog_on(screen_after(keys + "\x1bf"), finish_title)
    == [cold_sentence, peak, unplayed, finishing_keys]
}

test "a plan is kept if I back out, and isn't played if I finish" {
  rests = turns_on(screen_after("pcccccccccccc\x1bfnp"))
  expect rests.count(line => line.ends_with("(Let it cool)")) == 12
  expect figures(screen_after("14c24c3c24cp7\x1bfy"), "True height") == "2 2 3 3 3 3 0"
}

test "the dialog gives no figure for a warm mirror, whose test would be wrong" {
  expect largest(screen_after("14"), "Reading") == 14
  expect largest(screen_after("14fy"), "True height") == 12
  expect screen_after("14f").contains("Peak to valley unknown, with 10 turns left.")
  expect dialog_on(screen_after("14pc3\x1bf"), finish_title) == [
    "It's still warm, so it isn't quite the shape",
    "that the test shows.",
    "Peak to valley unknown, with 10 turns left.",
    "2 penciled moves won't be played.",
    finishing_keys,
  ]

  // It's the same if no stroke was a gamble, and after a rest that leaves some heat.
  expect screen_after("1f").contains("Peak to valley unknown, with 11 turns left.")
  expect screen_after("66cf", 2).contains("Peak to valley unknown, with 9 turns left.")
}

test "the dialog agrees with the heading, the plan and the star party" (
  number: MirrorNumber,
  turns: Turns,
  wanted: Turns,
) {
  for used in 0..=turns.size {
    keys = "{keys_for(turns[..used])}p{keys_for(wanted)}\x1b"
    before = screen_after(keys, number)
    peak = largest(screen_after(keys + "fy", number), "True height")
    figure = if before.contains("COLD TEST") { "{peak}" } else { "unknown" }
    left = before.lines()[0].cut_text(" of 3, ").1 else panic("the heading has no turns")
    var expected: List<Text> = ["Peak to valley {figure}, with {left.trim()}."]

    unplayed = min(wanted.size, 12 - used)
    if unplayed == 1 { expected.push("1 penciled move won't be played.") }
    if unplayed > 1 { expected.push("{unplayed} penciled moves won't be played.") }
    expected.push(finishing_keys)

    sentence_rows = if before.contains("COLD TEST") { 1 } else { 2 }
    expect dialog_on(screen_after(keys + "f", number), finish_title)[sentence_rows..] == expected
  }
}

test "asking is free, whatever keys are pressed before I back out" (
  number: MirrorNumber,
  turns: Turns,
  wanted: Turns,
  choices: List<u8>,
) {
  fumbles = pick_keys("1234567cpx\x7f\rfr?", choices.first_items(20))
  setup = "{keys_for(turns)}p{keys_for(wanted)}\x1b"

  // Playing on to the end shows the true shape, and the luck.
  for back in ["n", "\x1b"] {
    for rest in ["", "p", "7".repeat(12)] {
      expect screen_after("{setup}f{fumbles}{back}{rest}", number)
        == screen_after(setup + rest, number)
    }
  }
}

const quit_title = "Quit this game?"

test "q asks before it loses a game, and n goes back to the plan" {
  asking = screen_after("14cp24q")
  expect not run("14cp24q3x\rq", App(1)).has_quit()
  expect dialog_on(asking, quit_title) == ["Nothing is saved.", "y quit  n keep playing"]
  expect screen_after("14cp24q" + each("3", "3x", "3x\r", "3x\rq")) == asking

  plan = screen_after("14cp24q3x\rqn")
  expect plan == screen_after("14cp24")
  expect plan.contains("9 turns left") and figures(plan, "Would leave") == "3 6 7 8 8 5 0"
  expect run("14cp24q3x\rqnqy", App(1)).has_quit()
}

test "with nothing to lose, q exits at once from any screen, on a terminal of any size" {
  keys = each("q", "?q", "fq", "fyq", "pq", "p1xq", "1fyq", "p1pfyq", "1fyrq")
  expect run(keys, App(1), each((80, 24), (20, 5))).has_quit()
}

test "q asks in place of any dialog that's open" {
  expect screen_after("p1q").contains(quit_title) and screen_after("1q").contains(quit_title)

  keys = each("1?q", "1fq")
  expect screen_after(keys) == screen_after("1q")
  expect screen_after(keys + "\x1b") == screen_after("1")
}

test "the quitting dialog waits unanswered while the terminal is too small" {
  var playing = run("14q", App(1))
  playing.resize((60, 20))
  for key in ["", "y", "n", "\x1b"] {
    playing.press(key)
    expect playing.screen().contains("at least 80 by 24") and not playing.has_quit()
  }

  playing.resize((80, 24))
  expect playing.screen().contains(quit_title)
  playing.press("n")
  expect playing.screen() == screen_after("14")
}

test "whatever keys are pressed, a game or a plan is only lost by y when I'm asked" (
  number: MirrorNumber,
  choices: List<u8>,
) {
  var app = App(number)
  keys = "1234567cfyn?rpxq\r\x7f\x1b"
  for pressed in pick_keys(keys, choices.first_items(30)).chars {
    app = run("{pressed}", app).app
    is_asking = run("", app).screen().contains(quit_title)
    would_lose = not app.game.is_finished and app.game.turns.size + app.penciled.size > 0
    exits = keys.char_list().map(key => "{key}").filter(key => run(key, app).has_quit()).join("")
    expect exits == if is_asking { "y" } else if would_lose { "" } else { "q" }
    expect run("q", app).screen().contains(quit_title) == would_lose

    // A terminal that's too small couldn't show the question.
    expect run("q", app, (79, 24)).has_quit() and not run("y", app, (79, 24)).has_quit()
  }
}

test "being asked about quitting is free, whatever keys are pressed before I back out" (
  number: MirrorNumber,
  turns: Turns,
  wanted: Turns,
  choices: List<u8>,
) {
  fumbles = pick_keys("1234567cpx\x7f\x08\rfr?q", choices.first_items(20))
  on_paper = "{keys_for(turns)}p{keys_for(wanted)}1"
  for setup in [on_paper, on_paper + "p"] {
    before = run(setup, App(number)).app
    for back in ["n", "\x1b"] {
      expect not run("q{fumbles}{back}", before).has_quit()
      after = run("q{fumbles}{back}", before).app

      // Playing on to the end shows the true shape, and the luck.
      for rest in ["", "p", "\x1b" + "7".repeat(12)] {
        expect run(rest, after).screen() == run(rest, before).screen()
      }
    }
  }
}
