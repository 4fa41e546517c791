import ./game { MirrorNumber }
import ./paper
import ./player { MoveKeys, keys_for, pick_keys, screen_after }
import ./screen_text { dialog_on, figures, largest }

const finish_title = "Declare the mirror finished?"
const cold_sentence = "It's cold, so what you see is what you'll get."
const finishing_keys = "y finish  n one more session  q quit"

test "the finishing dialog gives a cold mirror's peak to valley, and the turns left" {
  (number, keys, line) = each(
    (1, "f", "Peak to valley 16, with 12 turns left."),
    (1, "1cp4c\x1bf\x1b\r\rf", "Peak to valley 12, with 8 turns left."),
    (1, "6c6c6cf", "Peak to valley 17, with 6 turns left."),
    (2, "66ccf", "Peak to valley 12, with 8 turns left."),
  )
  expect dialog_on(screen_after(keys, MirrorNumber(number)), finish_title)
    == [cold_sentence, line, finishing_keys]
  expect screen_after("fn") == screen_after("")
  expect figures(screen_after("6c6c6cfy"), "True height") == "0 7 4 8 17 13 7"
}

test "the finishing dialog counts the penciled moves, and leaves them out of its figure" {
  (keys, peak, unplayed) = each(
    ("1cp4c", "Peak to valley 16, with 10 turns left.", "2 penciled moves won't be played."),
    (
      "pcccccccccccc",
      "Peak to valley 16, with 12 turns left.",
      "12 penciled moves won't be played.",
    ),
    ("14c24c3c24cp7", "Peak to valley 3, with 1 turn left.", "1 penciled move won't be played."),
  )
  expect dialog_on(screen_after(keys + "\x1bf"), finish_title)
    == [cold_sentence, peak, unplayed, finishing_keys]
}

test "the finishing dialog gives no figure for a warm mirror, whose test would be wrong" {
  expect largest(screen_after("14"), "Reading") == 14
  expect largest(screen_after("14fy"), "True height") == 12
  expect screen_after("14f").contains("Peak to valley unknown, with 10 turns left.")
  expect dialog_on(screen_after("14pc3\x1bf"), finish_title) == [
    "It's still warm, so it isn't quite the shape",
    "that the test shows.",
    "Peak to valley unknown, with 10 turns left.",
    "2 penciled moves won't be played.",
    finishing_keys,
  ]

  // It's the same if no stroke was a gamble, and after a rest that leaves some heat.
  expect screen_after("1f").contains("Peak to valley unknown, with 11 turns left.")
  expect screen_after("66cf", 2).contains("Peak to valley unknown, with 9 turns left.")
}

test "the finishing dialog agrees with the heading, the plan and the star party" (
  number: MirrorNumber,
  played: MoveKeys,
  wanted: MoveKeys,
) {
  for used in 0..=played.size {
    keys = "{keys_for(played[..used])}p{keys_for(wanted)}\x1b"
    before = screen_after(keys, number)
    peak = largest(screen_after(keys + "fy", number), "True height")
    figure = if before.contains("COLD TEST") { "{peak}" } else { "unknown" }
    left = before.lines()[0].cut_text(" of 3, ").1 else panic("the heading has no turns")
    var expected: List<Text> = ["Peak to valley {figure}, with {left.trim()}."]

    unplayed = min(wanted.size, 12 - used)
    if unplayed == 1 { expected.push("1 penciled move won't be played.") }
    if unplayed > 1 { expected.push("{unplayed} penciled moves won't be played.") }
    expected.push(finishing_keys)

    sentence_rows = if before.contains("COLD TEST") { 1 } else { 2 }
    expect dialog_on(screen_after(keys + "f", number), finish_title)[sentence_rows..] == expected
  }
}

test "a plan is kept if I back out, and isn't played if I finish" {
  rests = paper.turns_on(screen_after("pcccccccccccc\x1bfnp"))
  expect rests.count(line => line.ends_with("(Let it cool)")) == 12
  expect figures(screen_after("14c24c3c24cp7\x1bfy"), "True height") == "2 2 3 3 3 3 0"
}

test "being asked about finishing is free, whatever keys are pressed before I back out" (
  number: MirrorNumber,
  played: MoveKeys,
  wanted: MoveKeys,
  choices: List<u8>,
) {
  fumbles = pick_keys("1234567cpx\x7f\rfr?", choices.first_items(20))
  setup = "{keys_for(played)}p{keys_for(wanted)}\x1b"

  // Playing on to the end shows the true shape, and the luck.
  for back in ["n", "\x1b"] {
    for rest in ["", "p", "7".repeat(12)] {
      expect screen_after("{setup}f{fumbles}{back}{rest}", number)
        == screen_after(setup + rest, number)
    }
  }
}
