import ./dots
import ./game { MirrorNumber }
import ./player { MoveKeys, keys_for, run, screen_after }
import ./screen_text { crop, expect_bars_and_bands, figures, heights }
import ./state { App, resume }
import ./stroke { Stroke }

fn advice_on(screen: Str) -> Text { screen.lines()[22].trim() }

test "the first screen has a cold test, the strokes and the time" {
  screen = screen_after("")
  expect screen.contains("COLD TEST") and screen.contains("Evening 1 of 3, 12 turns left")
  expect figures(screen, "Reading") == "8 12 9 10 16 9 0"
  expect figures(screen, "3 Wide circles") == "· · -2 -4 -1 · ·"
}

test "a stroke leaves a warm test, with the last cold one below it" {
  screen = screen_after("3")
  expect screen.contains("WARM TEST") and screen.contains("11 turns left")
  expect figures(screen, "Reading") == "8 13 9 9 17 10 0"
  expect figures(screen, "Heat") == "· ~ ~ ~ ~ ~ ·"
  expect figures(screen, "Last cold test") == "8 12 9 10 16 9 0"
}

test "cooling shows that a stroke took off just what its row said" {
  offered = each(Stroke.all)
  before =
    figures(screen_after(""), "Reading").words().map(word => word.to_int() else panic("no reading"))
  wear = figures(screen_after(""), "{offered.key} {offered.title}")
    .replace("·", "0")
    .words()
    .map(word => word.to_int() else panic("no wear"))
  left = List.filled_by(7, ring => before[ring] + wear[ring])
  lowest = left.min() else panic("no rings")
  expect figures(screen_after("{offered.key}c"), "Reading")
    == left.map(units => "{units - lowest}").join(" ")
}

test "the last cold test moves on after a rest, but only if that left the mirror cold" {
  expect figures(screen_after("3c"), "Reading") == "8 12 7 6 15 9 0"
  expect figures(screen_after("3c1"), "Last cold test") == "8 12 7 6 15 9 0"
  expect figures(screen_after("11c"), "Last cold test") == "8 12 9 10 16 9 0"
}

test "the night cools an evening's last stroke before the next test" {
  screen = screen_after("ccc4")
  expect screen.contains("Evening 2 of 3, 8 turns left")
  expect screen.contains("COLD TEST") and figures(screen, "Reading") == "8 12 9 9 12 7 0"
}

test "strokes that warm the whole mirror still distort its test" {
  keys = each("135", "153", "315", "351", "513", "531")
  warm = screen_after(keys, 4)
  expect warm.contains("WARM TEST")
  expect heights(warm, "Reading") != heights(screen_after(keys + "fy", 4), "True height")
}

test "a ring is marked ~ up to a swelling of 3, and ~~~ from 4" {
  expect figures(screen_after("1"), "Heat") == "~ ~ ~ · · · ·"       // 3 2 1 0 0 0 0
  expect figures(screen_after("11"), "Heat") == "~~~ ~~~ ~ · · · ·"  // 6 4 2 0 0 0 0
}

test "the workshop's bars and bands show the latest test, warm or cold" (
  number: MirrorNumber,
  played: MoveKeys,
) {
  current = game.after(number, game.moves_for(played))
  screen = screen_after(keys_for(played), number)
  expect heights(screen, "Reading") == current.readings()
  expect screen.contains("WARM TEST") != current.is_cold()
  expect screen.contains("COLD TEST") == current.is_cold()
  expect current.is_cold() or heights(screen, "Last cold test") == current.last_cold.readings
  expect_bars_and_bands(screen, heights(screen, "Reading"))
}

test "each bar has the color of its ring's heat" {
  bottom_row = run("11", App(1)).frame.runs()[8]
  bars = bottom_row.filter(span => span.text.contains("█"))
  expect bars.map(span => (span.text.count("█") / 5, span.style.color))
    == [(2, :red), (1, :yellow), (4, :cyan)]
}

test "the bands are yellow while the mirror is warm" {
  (keys, color) = each(("", tui.Color.cyan), ("1", tui.Color.yellow))
  top_row = run(keys, App(1)).frame.runs()[2]
  expect top_row.first_where(span => span.text.contains("⣿"))?.style.color == color
}

test "the heat marks, the advice and the warning on finishing are the game's" (
  number: MirrorNumber,
  played: MoveKeys,
) {
  current = game.after(number, game.moves_for(played))
  screen = screen_after(keys_for(played), number)
  marks = current.warmth().map(warmth => match warmth {
    :cold => "·"
    :warm => "~"
    :hot => "~~~"
  })

  expect figures(screen, "Heat") == marks.join(" ")
  expect advice_on(screen) == notebook.advice(played.size, current.is_cold(), current.readings())

  asking = screen_after(keys_for(played) + "f", number)
  expect asking.contains("It's cold") == current.is_cold()
  expect asking.contains("still warm") != current.is_cold()
}

test "if the lowest ring swells, the other figures are too low, and the advice allows for that" {
  (warm, cooled) = (screen_after("5"), screen_after("5c"))
  expect warm.contains("WARM TEST") and figures(warm, "Reading") == "9 13 10 11 18 10 0"
  expect figures(warm, "Heat") == "· · · · ~ ~ ~"
  expect cooled.contains("COLD TEST") and figures(cooled, "Reading") == "12 16 13 14 20 11 0"
  expect advice_on(cooled) == "Cold again. The next stroke will take off just what it says."
  expect advice_on(warm)
    == "Warm rings read high beside cooler ones. A stroke now may cut light or deep."
}

test "before an evening's last turn, the advice is about the night, even on a warm mirror" {
  screen = screen_after("135", 4)
  expect screen.contains("WARM TEST") and figures(screen, "Reading") == "18 27 23 14 18 13 0"
  expect advice_on(screen)
    == "The last turn tonight. Whatever you do, the mirror will be cold by tomorrow."
}

test "the advice calls a mirror level only once a cold test has shown it" {
  app = resume(game.starting_with(Stroke.wide_circles.wear))
  expect not run("3", app).screen().contains("Dead level")
  expect run("3c", app).screen().contains("Dead level")
}

// The tests below are of penciled moves, as the workshop shows and plays them.

test "tonight's notes keep the penciled moves at their hours, after another is played" {
  notes = crop(screen_after("p14c\x1b2"), dots.Area { column: 55, row: 17, columns: 25, rows: 5 })
  expect notes.map(line => Text(line.trim_end())) == [
    "   7 pm  Tight circles",
    ">  8 pm (Chordal stroke)",
    "   9 pm (Let it cool)",
    "  10 pm",
    "> your move  (penciled)",
  ]
}

test "tonight's notes leave out tomorrow's penciled move until tomorrow" {
  tonight = screen_after("cccp12p")
  expect tonight.contains("> 10 pm (Center rub)") and not tonight.contains("(Tight circles)")

  tomorrow = screen_after("cccp12p\r")
  expect tomorrow.contains("Evening 2 of 3, 8 turns left") and tomorrow.contains("COLD TEST")
  expect figures(tomorrow, "Reading") == "4 10 9 10 16 9 0"
  expect tomorrow.contains(">  7 pm (Tight circles)")
  expect advice_on(tomorrow) == "It cooled overnight. Just one more session..."
}

test "the keys offer Enter just while it has a move to play" {
  expect screen_after("p1p").lines()[23].trim()
    == "c let it cool  p plan  enter play as penciled  f finish  ? how to play  q quit"
  expect screen_after(each("p1p\r", "p1p\r\r")) == screen_after("1")
  expect not screen_after(each("", "1", "p1xp")).lines()[23].contains("enter")
}

test "twelve presses of Enter play a whole plan" {
  party = screen_after("p14c24c3c24c75\x7f7\x1b" + "\r".repeat(12))
  expect party == screen_after("14c24c3c24c7") and party.contains("Score 100 of 100")
}

test "Enter plays each penciled move as its own key would" (number: MirrorNumber, moves: MoveKeys) {
  for used in 0..=moves.size {
    expect screen_after("p{keys_for(moves)}p" + "\r".repeat(used), number)
      == screen_after("{keys_for(moves[..used])}p{keys_for(moves[used..])}p", number)
  }

  expect screen_after("p{keys_for(moves)}p" + "\r".repeat(12) + "fy", number)
    == screen_after(keys_for(moves) + "fy", number)
}

test "Backspace and x rub nothing out in the workshop" {
  expect screen_after("p14p" + each("\x7f", "x")) == screen_after("p14p")
}
