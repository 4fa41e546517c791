import ./game { MirrorNumber }
import ./player { MoveKeys, keys_for, screen_after }

test "the evenings run out" {
  expect screen_after("cccc").contains("Evening 2 of 3, 8 turns left")
  expect screen_after("c".repeat(11)).contains("Evening 3 of 3, 1 turn left")
  expect not screen_after("c".repeat(11)).contains("Score")
  expect screen_after("c".repeat(12)).contains("Score")
}

// view.tests compares mirrors that test alike. That would miss a score that's only shown on a cold
// mirror, which has nothing to hide.
test "the heading has the mirror's number and the time, and nothing more" (
  number: MirrorNumber,
  played: MoveKeys,
) {
  for used in 0..=played.size {
    top_line = screen_after(keys_for(played[..used]), number).lines()[0].words().list().join(" ")
    left = if used == 11 { "1 turn" } else { "{12 - used} turns" }
    expect top_line
      == "One More Polishing Session mirror {number} Evening {used / 4 + 1} of 3, {left} left"
  }
}
