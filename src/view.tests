// Tests that span the screens. Each screen and dialog has its own file for the rest.
import extra/tui { Frame }
import ./game { MirrorNumber }
import ./player { FourDigits, MoveKeys, appearance, keys_for, pick_keys, run, screen_after }
import ./screen_text { figures, heights }
import ./state { resume }

const cold_screen: Str = embed "screens/cold.txt"
const warm_screen: Str = embed "screens/warm.txt"
const paper_screen: Str = embed "screens/paper.txt"
const star_party_screen: Str = embed "screens/star_party.txt"

// A change that adds anything to a screen has to add it to these files, where a reviewer sees it.
test "each screen shows this, and nothing more" {
  expect screen_after("").lines() == cold_screen.lines()
  expect screen_after("11").lines() == warm_screen.lines()
  expect screen_after("14c224p3c7").lines() == paper_screen.lines()
  expect screen_after("14c24c3fy").lines() == star_party_screen.lines()
}

test "the finishing dialog and the help cost no turn, and hold back the workshop's keys" {
  expect screen_after("f").contains("It's cold") and screen_after("3f").contains("still warm")
  expect screen_after("?").contains("a slice through your mirror")
  expect screen_after(each("3f1cn", "3f\x1b", "3?1cfy?", "3?\x1b")) == screen_after("3")
}

test "Enter does nothing on paper, and nor do p and Enter in the finishing dialog or the help" {
  expect screen_after("p14\r") == screen_after("p14")

  dialog = "p14p" + each("?", "f")
  key = each("p", "\r")
  expect screen_after(dialog + key) == screen_after(dialog)
  expect screen_after(dialog + key + "\x1b") == screen_after("p14p")
}

// The terminal's size.

test "a screen of any size can be drawn" (columns: u8, rows: u8) {
  screen = run("3?", App(1), (Int(columns), Int(rows))).screen()
  expect screen.contains("How to play") == (columns >= 80 and rows >= 24)
}

test "a larger terminal has the same screen in its middle, and nothing else" {
  var expected = Frame.new((100, 30))
  expected.put_frame(10, 3, run("14", App(1)).frame)
  expect run("14", App(1), (100, 30)).screen() == expected.text()
}

test "a terminal that's too small says so, and no turn is played unseen" {
  var playing = run("3c", App(1), each((79, 24), (80, 23)))
  expect playing.screen().contains("at least 80 by 24")
  playing.resize((80, 24))
  expect playing.screen() == screen_after("")
}

test "a terminal that's too small takes no keys on paper either" {
  var playing = run("p1", App(1))
  playing.resize((79, 24))
  playing.press("3cxp")
  playing.resize((80, 24))
  expect playing.screen() == screen_after("p1")
}

// What stays hidden until the end.

test "whatever keys are pressed, the score shows just when the game is over" (
  number: MirrorNumber,
  choices: List<u8>,
) {
  var playing = run("", App(number))
  for key in pick_keys("1234567cfyn?rpx\r\x7f", choices.first_items(40)).chars {
    playing.press("{key}")
    expect playing.screen().contains("Score") == playing.app.game.is_finished
  }
}

test "until the end, no screen or dialog tells apart two mirrors that test alike" (
  number: FourDigits,
  other_number: FourDigits,
  played: MoveKeys,
) {
  for count in 0..=played.size {
    current = game.after(number, game.moves_for(played[..count]))
    for keys in ["", "f", "?", "p1cp"] {
      expect appearance(keys, current) == appearance(keys, game.disguised(current, other_number))
    }
  }
}

test "two warm mirrors can look the same, and yet end with different profiles" {
  current = game.after(1000, [:polish(:long_w), :polish(:short)])
  other = game.disguised(current, 2000)
  expect appearance("", current) == appearance("", other)
  expect heights(run("fy", resume(current)).screen(), "True height")
    != heights(run("fy", resume(other)).screen(), "True height")
}

// What the words may promise.

// The ways in which a screen may call something high or low. A warm ring's figure can err either
// way, so the only sure thing is how it compares with a cooler ring's, which `Game.readings`
// claims.
const fair_phrases = [
  "high beside cooler",
  "high beside the cooler",
  // This promises nothing.
  "can be too low",
  // These are about the glass, and not about a test's error.
  "the high rings",
  "a low ring",
]

// Returns each other place where the screen calls something high or low, with the words before it.
fn unfair_promises(screen: Str) -> List<Text> {
  letters = screen.lower_ascii().char_list().map(c => if c is 'a'..='z' { "{c}" } else { " " })
  var prose = letters.join("").words().list().join(" ")
  for phrase in fair_phrases { prose = prose.replace(phrase, "") }

  words = prose.words().list()
  var found = List<Text>()
  for index, word in words {
    if word is "high" | "higher" | "low" | "lower" {
      found.push(words[..index + 1].last_items(5).join(" "))
    }
  }

  found
}

test "no screen or dialog promises which way a figure errs, except beside a cooler ring's" (
  number: MirrorNumber,
  played: MoveKeys,
) {
  for used in 0..=played.size {
    screens = ["", "?", "f", "fy", "p11", "p11p"].map(
      keys => screen_after(keys_for(played[..used]) + keys, number)
    )
    expect screens.flat_map(screen => unfair_promises(screen)) == []
  }
}

const readme: Str = embed "../README.md"

test "README.md's guide shows real screens, and promises no more than a screen may" {
  guide = readme.cut_text("## What's proved").0
  expect guide.contains("```text\n{screen_after("14").trim_end()}\n```")
  expect guide.contains("```text\n{screen_after("14c224p3c7").trim_end()}\n```")
  expect unfair_promises(guide) == []
}

test "README.md's short game runs as shown" {
  expect readme.contains("The first test reads {figures(screen_after(""), "Reading")}.")

  var playing = run("", App(1))
  for row in readme.lines().filter(line => line.starts_with("| `")) {
    [_, keys, _, shown, _] = row.split('`').list() else panic("a row has its keys and some text")
    playing.press(keys.replace(" ", ""))
    expect playing.screen().words().list().join(" ").contains(shown)
  }

  expect figures(playing.screen(), "True height") == "0 0 0 0 0 0 1"
}
