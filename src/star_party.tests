import ./game { MirrorNumber }
import ./player { MoveKeys, keys_for, screen_after }
import ./screen_text {
  bands_area, crop, expect_bars_and_bands, figures, heights, largest, screen_with,
}

test "every verdict fits beside the eyepiece" {
  expect verdict(each(0..=100)).all(line => line.size <= 37)
}

test "only a score of 100 is called perfect" {
  score = each(0..=100)
  expect verdict(score)[0].contains("perfect") == (score == 100)
}

test "the verdict is on the final score, and not the first" {
  screen = screen_after("14c24c3c24c7")
  expect screen.contains("A perfect curve") and screen.contains("It began at 28.")
}

test "the verdict follows the score, and changes between 44 and 45" {
  (keys, score, words) = each(
    ("3c4c7fy", 44, "There's always next year."),
    ("7c7fy", 45, "Saturn has ears, as it did for"),
    ("2c4c4c6fy", 70, "A little soft, but a child says"),
    ("14c2432c47fy", 85, "There's the Cassini Division!"),
    ("14c24c3c247fy", 98, "Razor sharp. The line for your"),
  )
  party = screen_after(keys)
  expect party.contains("Score {score} of 100") and party.contains(words)
}

test "finishing shows the true profile and its score, and no key polishes after that" {
  screen = screen_after("3fy")
  expect figures(screen, "True height") == "8 12 7 6 15 9 0"
  expect figures(screen, "At the start") == "8 12 9 10 16 9 0"
  expect screen.contains("Score 29 of 100")
  expect screen_after("3fy1234567cfy") == screen
}

test "the true heights are what the strokes left" {
  expect figures(screen_after("3c4c7fy"), "True height") == "6 10 4 2 8 4 0"
  expect figures(screen_after("7c7fy"), "True height") == "4 8 3 4 10 3 0"
  expect figures(screen_after("14c24c3c247fy"), "True height") == "0 0 0 0 0 0 1"
}

test "with two warm strokes that go well, a mirror can be made perfect in time" {
  expect screen_after("14c24c3c24c7").contains("Score 100 of 100")
}

const eyepiece_area = dots.Area { column: 1, row: 13, columns: 40, rows: 10 }

test "the star party's pictures and scores are those of its two rows of figures" (
  number: MirrorNumber,
  played: MoveKeys,
) {
  screen = screen_after(keys_for(played) + "fy", number)
  profile = heights(screen, "True height")
  start = heights(screen_after("", number), "Reading")
  expect heights(screen, "At the start") == start
  expect screen.contains("Score {shape.score(profile)} of 100")
  expect screen.contains("It began at {shape.score(start)}.")
  expect_bars_and_bands(screen, profile)

  sky = screen_with((edit frame) => {
    saturn.draw(edit frame, dots.Area { ..eyepiece_area, column: 0, row: 11 }, shape.score(profile))
  })

  expect crop(screen, eyepiece_area) == crop(sky, eyepiece_area)
}

test "a mirror with a low hill in its center doesn't show a perfect one's bands" {
  (flawed, perfect) = (screen_after("cc472c431245"), screen_after("14c24c3c24c7"))
  expect figures(flawed, "True height") == "2 2 1 0 0 0 0"
  expect crop(flawed, bands_area) != crop(perfect, bands_area)
}

test "the star party gives the peak to valley, whether it got better, got worse or stayed" {
  (number, keys, score, line) = each(
    (1, "fy", 28, "Peak to valley 16, from 16 at the start."),
    (1, "14c24c3c24cp7\x1bfy", 88, "Peak to valley 3, from 16 at the start."),
    (1, "14c24c3c24c7", 100, "Peak to valley 0, from 16 at the start."),
    (1, "6c6c6cfy", 23, "Peak to valley 17, from 16 at the start."),
    (2, "66ccfy", 32, "Peak to valley 12, from 20 at the start."),
  )
  party = screen_after(keys, MirrorNumber(number))
  expect party.contains(line) and party.contains("Score {score} of 100")
}

test "the star party's peaks to valley are the largest figures of its two rows" (
  number: MirrorNumber,
  played: MoveKeys,
) {
  for ending in ["fy", "5".repeat(12)] {
    party = screen_after(keys_for(played) + ending, number)
    (at_end, at_start) = (largest(party, "True height"), largest(party, "At the start"))
    expect party.contains(" Peak to valley {at_end}, from {at_start} at the start. ")
  }
}

test "the star party tells how the warm strokes went" {
  screen = screen_after("7".repeat(12))
  expect screen.contains("12 strokes: 4 cut deep, 2 cut light") and screen.contains("the smudge")
}

test "the strokes are counted, even if there's one or none" {
  expect screen_after("fy").contains(" 0 strokes: 0 cut deep, 0 cut light")
  expect screen_after("3fy").contains(" 1 stroke: 0 cut deep, 0 cut light")
  expect screen_after("14c2432c47fy").contains(" 8 strokes: 3 cut deep, 0 cut light")
}

test "after the star party there's the same mirror again, or the next one" {
  expect screen_after("3fyr") == screen_after("")
  expect screen_after("3fyn").contains("mirror 2")
    and screen_after("3fyn").contains("12 turns left")
  expect screen_after("3rn") == screen_after("3")
  expect screen_after("fyn", 4_294_967_295) == screen_after("", 0)
}

test "the next mirror is the next number, even if that deals the same shape" {
  (first, next) = (screen_after("", 806), screen_after("fyn", 806))
  expect figures(first, "Reading") == "17 20 11 7 4 3 0"
  expect next.contains("mirror 807") and figures(next, "Reading") == "17 20 11 7 4 3 0"
}
