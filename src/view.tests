import extra/tui { Frame }
import ./player { FourDigits, Turns, appearance, keys_for, pick_keys, run, screen_after }
import ./screen_text { dialog_on, figures, heights, largest }

// Returns the app for a game that's under way, with nothing penciled.
pub fn resume(current: Game) -> App { App { game: current } }

const cold_screen: Str = embed "screens/cold.txt"
const warm_screen: Str = embed "screens/warm.txt"
const paper_screen: Str = embed "screens/paper.txt"
const star_party_screen: Str = embed "screens/star_party.txt"

// A change that adds anything to a screen has to add it to these files, where a reviewer sees it.
test "each screen shows this, and nothing more" {
  expect screen_after("").lines() == cold_screen.lines()
  expect screen_after("11").lines() == warm_screen.lines()
  expect screen_after("14c224p3c7").lines() == paper_screen.lines()
  expect screen_after("14c24c3fy").lines() == star_party_screen.lines()
}

test "the evenings run out" {
  expect screen_after("cccc").contains("Evening 2 of 3, 8 turns left")
  expect screen_after("c".repeat(11)).contains("Evening 3 of 3, 1 turn left")
  expect not screen_after("c".repeat(11)).contains("Score")
  expect screen_after("c".repeat(12)).contains("Score")
}

test "finishing asks first, and a dialog costs no turn and hides the strokes' keys" {
  expect screen_after("f").contains("It's cold") and screen_after("3f").contains("still warm")
  expect screen_after("?").contains("a slice through your mirror")
  expect screen_after(each("3f1cn", "3f\x1b", "3?1cfy?", "3?\x1b")) == screen_after("3")
}

// Returns the paragraphs inside the help's border, each as one line.
fn help_on(screen: Str) -> List<Text> {
  rows = screen.lines().filter_map(line => line.strip_prefix("│")?.strip_suffix("│"))
  text = rows.map(row => row.trim()).join("\n")
  text.split_text("\n\n").map(paragraph => paragraph.replace("\n", " "))
}

test "all of the help shows at 80 by 24, with its keys" {
  expect help_on(screen_after("?")) == [
    "The chart is a slice through your mirror, from its center to its edge. It shows how far each ring stands above the ideal curve, counting from the lowest. Get them all level before the star party.",
    "Each stroke takes off the glass that its row shows. Glass never goes back on, so the only cure for a low ring is to bring down all the others. That costs nothing but time, since only the shape is scored.",
    "Polishing warms the glass. A warm ring swells, so it reads high beside the cooler ones. Readings count from the lowest ring, so if that one swells, the other figures can be too low.",
    "A stroke on a warm mirror may take off half more than its row shows, or half less. Cooling takes a turn, but the nights are free: each evening starts with a cold test, whatever you did last.",
    "p opens the plan, where you pencil in moves for free and see what they would leave. Enter then plays them here. Peak to valley is how far the highest ring stands above the lowest. A stroke that could find the mirror warm is marked * as a gamble, and then the peak to valley has a range.",
    "escape back  q quit",
  ]
  expect screen_after("?\x1b").contains("12 turns left")
}

test "a terminal that's too small says so, and no turn is played unseen" {
  var playing = run("3c", App(1), each((79, 24), (80, 23)))
  expect playing.screen().contains("at least 80 by 24")
  playing.resize((80, 24))
  expect playing.screen() == screen_after("")
}

test "whatever keys are pressed, the score shows just when the game is over" (
  number: MirrorNumber,
  choices: List<u8>,
) {
  var playing = run("", App(number))
  for key in pick_keys("1234567cfyn?rpx\r\x7f", choices.first_items(40)).chars {
    playing.press("{key}")
    expect playing.screen().contains("Score") == playing.app.game.is_finished
  }
}

test "a screen of any size can be drawn" (columns: u8, rows: u8) {
  screen = run("3?", App(1), (Int(columns), Int(rows))).screen()
  expect screen.contains("How to play") == (columns >= 80 and rows >= 24)
}

test "a larger terminal has the same screen in its middle, and nothing else" {
  var expected = Frame.new((100, 30))
  expected.put_frame(10, 3, run("14", App(1)).frame)
  expect run("14", App(1), (100, 30)).screen() == expected.text()
}

// The ways in which a screen may call something high or low. A warm ring's figure can err either
// way, so the only sure thing is how it compares with a cooler ring's, which `Game.readings`
// claims.
const fair_phrases = [
  "high beside cooler",
  "high beside the cooler",
  // This promises nothing.
  "can be too low",
  // These are about the glass, and not about a test's error.
  "the high rings",
  "a low ring",
]

// Returns each other place where the screen calls something high or low, with the words before it.
fn unfair_promises(screen: Str) -> List<Text> {
  letters = screen.lower_ascii().char_list().map(c => if c is 'a'..='z' { "{c}" } else { " " })
  var prose = letters.join("").words().list().join(" ")
  for phrase in fair_phrases { prose = prose.replace(phrase, "") }

  words = prose.words().list()
  var found = List<Text>()
  for index, word in words {
    if word is "high" | "higher" | "low" | "lower" {
      found.push(words[..index + 1].last_items(5).join(" "))
    }
  }

  found
}

test "no screen or dialog promises which way a figure errs, except beside a cooler ring's" (
  number: MirrorNumber,
  turns: Turns,
) {
  for used in 0..=turns.size {
    screens = ["", "?", "f", "fy", "p11", "p11p"].map(
      keys => screen_after(keys_for(turns[..used]) + keys, number)
    )
    expect screens.flat_map(screen => unfair_promises(screen)) == []
  }
}

const readme: Str = embed "../README.md"

test "README.md's guide shows real screens, and promises no more than a screen may" {
  guide = readme.cut_text("## What's proved").0
  expect guide.contains("```text\n{screen_after("14").trim_end()}\n```")
  expect guide.contains("```text\n{screen_after("14c224p3c7").trim_end()}\n```")
  expect unfair_promises(guide) == []
}

test "until the end, no screen or dialog tells apart two mirrors that test alike" (
  number: FourDigits,
  other_number: FourDigits,
  turns: Turns,
) {
  for count in 0..=turns.size {
    current = game.after_turns(number, turns[..count])
    for keys in ["", "f", "?", "p1cp"] {
      expect appearance(keys, current) == appearance(keys, game.disguised(current, other_number))
    }
  }
}

// The test above would pass a score that's only shown on a cold mirror, which has nothing to hide.
test "the heading has the mirror's number and the time, and nothing more" (
  number: MirrorNumber,
  turns: Turns,
) {
  for used in 0..=turns.size {
    top_line = screen_after(keys_for(turns[..used]), number).lines()[0].words().list().join(" ")
    left = if used == 11 { "1 turn" } else { "{12 - used} turns" }
    expect top_line
      == "One More Polishing Session mirror {number} Evening {used / 4 + 1} of 3, {left} left"
  }
}

test "two warm mirrors can look the same, and yet end with different profiles" {
  current = game.after_turns(1000, [:long_w, :short])
  other = game.disguised(current, 2000)
  expect appearance("", current) == appearance("", other)
  expect heights(run("fy", resume(current)).screen(), "True height")
    != heights(run("fy", resume(other)).screen(), "True height")
}

test "a terminal that's too small takes no keys on paper either" {
  var playing = run("p1", App(1))
  playing.resize((79, 24))
  playing.press("3cxp")
  playing.resize((80, 24))
  expect playing.screen() == screen_after("p1")
}

test "Enter does nothing on paper, and nor do p and Enter in a dialog" {
  expect screen_after("p14\r") == screen_after("p14")

  dialog = "p14p" + each("?", "f")
  key = each("p", "\r")
  expect screen_after(dialog + key) == screen_after(dialog)
  expect screen_after(dialog + key + "\x1b") == screen_after("p14p")
}

const finish_title = "Declare the mirror finished?"
const cold_sentence = "It's cold, so what you see is what you'll get."
const finishing_keys = "y finish  n one more session  q quit"

test "the dialog gives a cold mirror's peak to valley, and the turns left" {
  (number, keys, line) = each(
    (1, "f", "Peak to valley 16, with 12 turns left."),
    (1, "1cp4c\x1bf\x1b\r\rf", "Peak to valley 12, with 8 turns left."),
    (1, "6c6c6cf", "Peak to valley 17, with 6 turns left."),
    (2, "66ccf", "Peak to valley 12, with 8 turns left."),
  )
  expect dialog_on(screen_after(keys, MirrorNumber(number)), finish_title)
    == [cold_sentence, line, finishing_keys]
  expect screen_after("fn") == screen_after("")
  expect figures(screen_after("6c6c6cfy"), "True height") == "0 7 4 8 17 13 7"
}

test "the dialog counts the penciled moves, and leaves them out of its figure" {
  (keys, peak, unplayed) = each(
    ("1cp4c", "Peak to valley 16, with 10 turns left.", "2 penciled moves won't be played."),
    (
      "pcccccccccccc",
      "Peak to valley 16, with 12 turns left.",
      "12 penciled moves won't be played.",
    ),
    ("14c24c3c24cp7", "Peak to valley 3, with 1 turn left.", "1 penciled move won't be played."),
  )
  expect dialog_on(screen_after(keys + "\x1bf"), finish_title)
    == [cold_sentence, peak, unplayed, finishing_keys]
}

test "a plan is kept if I back out, and isn't played if I finish" {
  rests = paper.turns_on(screen_after("pcccccccccccc\x1bfnp"))
  expect rests.count(line => line.ends_with("(Let it cool)")) == 12
  expect figures(screen_after("14c24c3c24cp7\x1bfy"), "True height") == "2 2 3 3 3 3 0"
}

test "the dialog gives no figure for a warm mirror, whose test would be wrong" {
  expect largest(screen_after("14"), "Reading") == 14
  expect largest(screen_after("14fy"), "True height") == 12
  expect screen_after("14f").contains("Peak to valley unknown, with 10 turns left.")
  expect dialog_on(screen_after("14pc3\x1bf"), finish_title) == [
    "It's still warm, so it isn't quite the shape",
    "that the test shows.",
    "Peak to valley unknown, with 10 turns left.",
    "2 penciled moves won't be played.",
    finishing_keys,
  ]

  // It's the same if no stroke was a gamble, and after a rest that leaves some heat.
  expect screen_after("1f").contains("Peak to valley unknown, with 11 turns left.")
  expect screen_after("66cf", 2).contains("Peak to valley unknown, with 9 turns left.")
}

test "the dialog agrees with the heading, the plan and the star party" (
  number: MirrorNumber,
  turns: Turns,
  wanted: Turns,
) {
  for used in 0..=turns.size {
    keys = "{keys_for(turns[..used])}p{keys_for(wanted)}\x1b"
    before = screen_after(keys, number)
    peak = largest(screen_after(keys + "fy", number), "True height")
    figure = if before.contains("COLD TEST") { "{peak}" } else { "unknown" }
    left = before.lines()[0].cut_text(" of 3, ").1 else panic("the heading has no turns")
    var expected: List<Text> = ["Peak to valley {figure}, with {left.trim()}."]

    unplayed = min(wanted.size, 12 - used)
    if unplayed == 1 { expected.push("1 penciled move won't be played.") }
    if unplayed > 1 { expected.push("{unplayed} penciled moves won't be played.") }
    expected.push(finishing_keys)

    sentence_rows = if before.contains("COLD TEST") { 1 } else { 2 }
    expect dialog_on(screen_after(keys + "f", number), finish_title)[sentence_rows..] == expected
  }
}

test "asking is free, whatever keys are pressed before I back out" (
  number: MirrorNumber,
  turns: Turns,
  wanted: Turns,
  choices: List<u8>,
) {
  fumbles = pick_keys("1234567cpx\x7f\rfr?", choices.first_items(20))
  setup = "{keys_for(turns)}p{keys_for(wanted)}\x1b"

  // Playing on to the end shows the true shape, and the luck.
  for back in ["n", "\x1b"] {
    for rest in ["", "p", "7".repeat(12)] {
      expect screen_after("{setup}f{fumbles}{back}{rest}", number)
        == screen_after(setup + rest, number)
    }
  }
}

const quit_title = "Quit this game?"

test "q asks before it loses a game, and n goes back to the plan" {
  asking = screen_after("14cp24q")
  expect not run("14cp24q3x\rq", App(1)).has_quit()
  expect dialog_on(asking, quit_title) == ["Nothing is saved.", "y quit  n keep playing"]
  expect screen_after("14cp24q" + each("3", "3x", "3x\r", "3x\rq")) == asking

  plan = screen_after("14cp24q3x\rqn")
  expect plan == screen_after("14cp24")
  expect plan.contains("9 turns left") and figures(plan, "Would leave") == "3 6 7 8 8 5 0"
  expect run("14cp24q3x\rqnqy", App(1)).has_quit()
}

test "with nothing to lose, q exits at once from any screen, on a terminal of any size" {
  keys = each("q", "?q", "fq", "fyq", "pq", "p1xq", "1fyq", "p1pfyq", "1fyrq")
  expect run(keys, App(1), each((80, 24), (20, 5))).has_quit()
}

test "q asks in place of any dialog that's open" {
  expect screen_after("p1q").contains(quit_title) and screen_after("1q").contains(quit_title)

  keys = each("1?q", "1fq")
  expect screen_after(keys) == screen_after("1q")
  expect screen_after(keys + "\x1b") == screen_after("1")
}

test "the quitting dialog waits unanswered while the terminal is too small" {
  var playing = run("14q", App(1))
  playing.resize((60, 20))
  for key in ["", "y", "n", "\x1b"] {
    playing.press(key)
    expect playing.screen().contains("at least 80 by 24") and not playing.has_quit()
  }

  playing.resize((80, 24))
  expect playing.screen().contains(quit_title)
  playing.press("n")
  expect playing.screen() == screen_after("14")
}

test "whatever keys are pressed, a game or a plan is only lost by y when I'm asked" (
  number: MirrorNumber,
  choices: List<u8>,
) {
  var app = App(number)
  keys = "1234567cfyn?rpxq\r\x7f\x1b"
  for pressed in pick_keys(keys, choices.first_items(30)).chars {
    app = run("{pressed}", app).app
    is_asking = run("", app).screen().contains(quit_title)
    would_lose = not app.game.is_finished and app.game.turns.size + app.penciled.size > 0
    exits = keys.char_list().map(key => "{key}").filter(key => run(key, app).has_quit()).join("")
    expect exits == if is_asking { "y" } else if would_lose { "" } else { "q" }
    expect run("q", app).screen().contains(quit_title) == would_lose

    // A terminal that's too small couldn't show the question.
    expect run("q", app, (79, 24)).has_quit() and not run("y", app, (79, 24)).has_quit()
  }
}

test "being asked about quitting is free, whatever keys are pressed before I back out" (
  number: MirrorNumber,
  turns: Turns,
  wanted: Turns,
  choices: List<u8>,
) {
  fumbles = pick_keys("1234567cpx\x7f\x08\rfr?q", choices.first_items(20))
  on_paper = "{keys_for(turns)}p{keys_for(wanted)}1"
  for setup in [on_paper, on_paper + "p"] {
    before = run(setup, App(number)).app
    for back in ["n", "\x1b"] {
      expect not run("q{fumbles}{back}", before).has_quit()
      after = run("q{fumbles}{back}", before).app

      // Playing on to the end shows the true shape, and the luck.
      for rest in ["", "p", "\x1b" + "7".repeat(12)] {
        expect run(rest, after).screen() == run(rest, before).screen()
      }
    }
  }
}
