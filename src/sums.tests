import ./game { Game, MirrorNumber }

// Reads moves as they're typed, where c is a rest.
fn typed(keys: Str) -> List<Stroke?> {
  keys.char_list().map(key => Stroke.all.first_where(offered => offered.key == key))
}

fn play_all(edit current: Game, moves: [Stroke?]) {
  for move in moves {
    current.play(if move is some(chosen) { :polish(chosen) } else { :cool })
  }
}

fn sums_of(current: Game, penciled: [Stroke?]) -> Sums {
  work_out(current.turns, current.last_cold_turn, current.last_cold_readings, penciled)
}

fn sums_after(played: Str, penciled: Str, number: MirrorNumber = 1) -> Sums {
  var current = Game(number)
  play_all(edit current, typed(played))
  sums_of(current, typed(penciled))
}

test "penciled strokes come off what the plan would leave, and not off the count" {
  sums = sums_after("", "14c3")
  expect sums.count == [8, 12, 9, 10, 16, 9, 0]
  expect sums.would_leave == [4, 10, 7, 5, 11, 7, 0] and sums.peak_to_valley == 11
}

test "played strokes come off the count as listed, until a cold test shows how they cut" {
  expect sums_after("66c", "", 2).count == [10, 8, 1, 2, 9, 6, 0]
  expect sums_after("66cc", "", 2).count == [12, 10, 3, 3, 10, 6, 0]
}

test "both rows count from the lowest ring" {
  sums = sums_after("5", "1111")
  expect sums.count == [12, 16, 13, 14, 20, 11, 0]
  expect sums.would_leave == [0, 12, 17, 18, 24, 15, 4] and sums.peak_to_valley == 24
}
