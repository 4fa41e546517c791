import ./dots
import ./game { MirrorNumber }
import ./player { FourDigits, MoveKeys, appearance, keys_for, pick_keys, run, screen_after }
import ./screen_text { bars_area, crop, figures, heights, screen_with }
import ./state { App, resume }

const perfect_plan = "p14c24c3c24c7"
const nine_gambles = "p666666666666"

// Returns the plan's two rows of figures, and all that it says of the peak to valley.
fn sums_on(screen: Str) -> List<Text> {
  left_side = crop(screen, dots.Area { column: 0, row: 0, columns: 55, rows: 24 })
  peak = left_side.first_where(line => line.contains("Peak to valley")) else return []
  [figures(screen, "By my count"), figures(screen, "Would leave"), peak.trim()]
}

// Returns the plan's twelve turns, each as its hour, its move and any mark.
pub fn turns_on(screen: Str) -> List<Text> {
  crop(screen, dots.Area { column: 56, row: 2, columns: 24, rows: 18 })
    .filter(line => line.contains(" pm"))
    .map(line => line.replace("*", " *").words().list().join(" "))
}

// Returns the turns that are marked as gambles, numbered from 1.
fn gambles_on(screen: Str) -> List<Int> {
  var marked = List<Int>()
  for turn, line in turns_on(screen) {
    if line.ends_with("*") { marked.push(turn + 1) }
  }

  marked
}

test "an empty plan shows the last cold test, and other keys leave it alone" {
  screen = screen_after("p")
  expect screen.contains("ON PAPER") and not screen.contains("TEST")
  expect sums_on(screen) == ["8 12 9 10 16 9 0", "8 12 9 10 16 9 0", "Peak to valley 16"]
  expect screen_after("p" + each("\x7f", "x", "f", "fy", "\r", "?", "n", "r", "8")) == screen
  expect screen_after("p\x7fxf\r" + each("\x1b", "p", "\x1b\r")) == screen_after("")
}

test "the count ignores a warm test, and played turns can't be rubbed out" {
  expect figures(screen_after("14"), "Reading") == "6 11 10 10 14 8 0"
  screen = screen_after("14p")
  expect sums_on(screen)
    == ["4 10 9 9 12 7 0", "4 10 9 9 12 7 0", "Peak to valley 12, or 10 to 14 as the gambles fall"]
  expect screen_after("14p" + each("\x7f", "x", "33x", "3\x7f\x7f")) == screen
}

test "the plan marks the gambles, played or penciled" {
  expect gambles_on(screen_after("p")) == []
  expect gambles_on(screen_after(perfect_plan)) == [2, 10]
  expect gambles_on(screen_after("14p")) == [2]
  expect gambles_on(screen_after("p14c3")) == [2]
  expect gambles_on(screen_after("p14c3x12c34")) == [2, 4]
  expect gambles_on(screen_after("p14c\x1b2p")) == [2]
  expect gambles_on(screen_after("66cp", 2)) == [2]
  expect gambles_on(screen_after("66cppcp", 2)) == []
  expect gambles_on(screen_after(nine_gambles)) == [2, 3, 4, 6, 7, 8, 10, 11, 12]
}

test "a rest that leaves the mirror warm settles no gamble, and the night does" {
  expect screen_after("66c", 2).contains("WARM TEST")
  expect sums_on(screen_after("66cp", 2))
    == ["10 8 1 2 9 6 0", "10 8 1 2 9 6 0", "Peak to valley 10, or 9 to 12 as the gambles fall"]
  expect sums_on(screen_after("66cppcp", 2))
    == ["12 10 3 3 10 6 0", "12 10 3 3 10 6 0", "Peak to valley 12"]
}

test "the range is given whenever there's a gamble, even if its ends are equal" {
  expect sums_on(screen_after("p14c3"))[1..]
    == ["4 10 7 5 11 7 0", "Peak to valley 11, or 10 to 13 as the gambles fall"]
  expect sums_on(screen_after("p14c3x12c34"))[1..]
    == ["3 6 5 5 11 7 0", "Peak to valley 11, or 11 to 11 as the gambles fall"]
}

test "the range lets a stroke cut light or deep only in the ways that leave it a warm mirror" {
  (keys, line, marked) = each(
    ("p11c1", "Peak to valley 20, or 18 to 24 as the gambles fall", "[2, 4]"),
    ("p11c1x64c4", "Peak to valley 8, or 8 to 8 as the gambles fall", "[2, 4]"),
    ("p11c1x64c4x14", "Peak to valley 12, or 10 to 14 as the gambles fall", "[2]"),
  )
  screen = screen_after(keys)
  expect sums_on(screen)[2] == line and "{gambles_on(screen)}" == marked
}

test "the range follows played moves as it does penciled ones" {
  expect sums_on(screen_after("17pc4"))
    == ["2 8 6 7 13 6 0", "2 8 6 6 9 4 0", "Peak to valley 9, or 7 to 10 as the gambles fall"]
}

test "the chart holds a plan that digs a deep hole, and the mirror is none the worse" {
  screen = screen_after(nine_gambles)
  expect sums_on(screen)[1..]
    == ["0 16 13 26 44 49 52", "Peak to valley 52, or 35 to 70 as the gambles fall"]
  expect crop(screen, bars_area)[0].trim() == "96 ┤"

  party = screen_after(nine_gambles + "\x1bfy")
  expect figures(party, "True height") == "8 12 9 10 16 9 0"
  expect screen_after(nine_gambles + "\x1bfy" + each("p", "\r")) == party
}

fn title_of(move: Move) -> Str {
  if move is :polish(chosen) { chosen.title } else { "Let it cool" }
}

test "the plan's turns, figures and chart are those of the game and its sums" (
  number: MirrorNumber,
  played: MoveKeys,
  wanted: MoveKeys,
) {
  current = game.after(number, game.moves_for(played))
  penciled = game.moves_for(wanted.first_items(12 - played.size))
  worked = sums.work_out(current.played, current.last_cold, penciled)
  screen = screen_after(keys_for(played) + "p" + keys_for(wanted), number)

  var moves = current.played.map(move => Text(title_of(move)))
  moves.append(penciled.map(move => "({title_of(move)})"))
  moves.grow_to(12, "free")
  for turn, marked in worked.is_gamble {
    if marked { moves[turn].add(" *") }
  }

  expect turns_on(screen) == List.filled_by(12, turn => "{7 + turn % 4} pm {moves[turn]}")
  expect heights(screen, "By my count") == worked.count
  expect heights(screen, "Would leave") == worked.would_leave

  var peak = "Peak to valley {worked.peak_to_valley}"
  if worked.range is some(range) {
    peak.add(", or {range.least} to {range.greatest} as the gambles fall")
  }

  expect sums_on(screen)[2] == peak

  bars = screen_with((edit frame) => {
    chart.draw_bars(edit frame, worked.would_leave, [Style {}; ring_count])
  })

  expect crop(screen, bars_area) == crop(bars, bars_area)
}

test "the plan doesn't tell apart two games that differ in all that it may not use" (
  number: FourDigits,
  other_number: FourDigits,
  played: MoveKeys,
  penciled: MoveKeys,
) {
  for count in 0..=played.size {
    current = game.after(number, game.moves_for(played[..count]))
    keys = "p" + keys_for(penciled)
    expect appearance(keys, current) == appearance(keys, game.reheated(current, other_number))
  }
}

// The tests below are of penciling and rubbing out.

test "a full plan takes no more moves, and Backspace rubs out its last" {
  screen = screen_after(perfect_plan)
  expect sums_on(screen)
    == ["8 12 9 10 16 9 0", "0 0 0 0 0 0 0", "Peak to valley 0, or 0 to 4 as the gambles fall"]
  expect screen_after(perfect_plan + each("5", "c")) == screen
  expect sums_on(screen_after(perfect_plan + "5\x7f"))
    == ["8 12 9 10 16 9 0", "2 2 3 3 3 3 0", "Peak to valley 3, or 3 to 7 as the gambles fall"]
}

test "played turns aren't free to pencil in" {
  expect run("14cp" + "7".repeat(12), App(1)).app.penciled.size == 9
}

test "another move uses up the turn's penciled one, and the rest are kept" {
  expect screen_after("p14c\x1b2").contains("11 turns left")
  expect sums_on(screen_after("p14c\x1b2p"))
    == ["7 8 7 10 16 9 0", "7 8 7 9 12 7 0", "Peak to valley 12, or 10 to 14 as the gambles fall"]
  expect screen_after("p14c\x1bcp") == screen_after("cp4c")
}

test "a retry or a new mirror starts with nothing penciled" {
  expect screen_after(nine_gambles + "\x1bfyp\rrp") == screen_after("p")
  expect screen_after(nine_gambles + "\x1bfynp") == screen_after("p", 2)
}

test "Backspace rubs out on a terminal that sends it as Ctrl-H" {
  expect sums_on(screen_after("p14\x08"))[1..] == ["4 10 9 10 16 9 0", "Peak to valley 16"]
  expect screen_after("p14\x08\x7f") == screen_after("p")
  expect screen_after("p14\x08\x7f\x08") == screen_after("p")
}

test "both kinds of Backspace act alike, on every screen" (
  number: MirrorNumber,
  played: MoveKeys,
  wanted: MoveKeys,
) {
  for place in ["", "p", "p?", "pf", "pfy"] {
    keys = "{keys_for(played)}p{keys_for(wanted)}{place}"
    expect screen_after(keys + "\x08", number) == screen_after(keys + "\x7f", number)
    expect run(keys + "\x08", App(number)).app.penciled
      == run(keys + "\x7f", App(number)).app.penciled
  }
}

test "nothing done on paper changes the game" (
  number: MirrorNumber,
  played: MoveKeys,
  choices: List<u8>,
) {
  scribbles = pick_keys("1234567cx\x7f\rfynr?", choices.first_items(40))
  planned = run(keys_for(played) + "p{scribbles}\x1b", App(number)).app.game

  // Playing on to the end shows the true shape, and the luck.
  for rest in ["", "fy", "7".repeat(12)] {
    expect run(rest, resume(planned)).screen() == screen_after(keys_for(played) + rest, number)
  }
}
