import ./game { Game, MirrorNumber, MoveKey }
import ./stroke { Grip, Stroke }

// Reads moves as they're typed, where c is a rest.
fn typed(keys: Str) -> List<Move> {
  keys.char_list()
    .map(char => MoveKey.all.first_where(key => key.char == char)?.move else panic("not a move"))
}

fn sums_of(current: Game, penciled: [Move]) -> Sums {
  work_out(current.played, current.last_cold, penciled)
}

fn sums_after(played: Str, penciled: Str, number: MirrorNumber = 1) -> Sums {
  sums_of(game.after(number, typed(played)), typed(penciled))
}

test "penciled strokes come off what the plan would leave, and not off the count" {
  sums = sums_after("", "14c3")
  expect sums.count == [8, 12, 9, 10, 16, 9, 0]
  expect sums.would_leave == [4, 10, 7, 5, 11, 7, 0] and sums.peak_to_valley == 11
}

test "played strokes come off the count as listed, until a cold test shows how they cut" {
  expect sums_after("66c", "", 2).count == [10, 8, 1, 2, 9, 6, 0]
  expect sums_after("66cc", "", 2).count == [12, 10, 3, 3, 10, 6, 0]
}

test "both rows count from the lowest ring" {
  sums = sums_after("5", "1111")
  expect sums.count == [12, 16, 13, 14, 20, 11, 0]
  expect sums.would_leave == [0, 12, 17, 18, 24, 15, 4] and sums.peak_to_valley == 24
}

// Returns the turns that are marked, numbered from 1.
fn Sums.marked(self) -> List<Int> {
  var turns = List<Int>()
  for turn, marked in @is_gamble {
    if marked { turns.push(turn + 1) }
  }

  turns
}

test "a stroke is a gamble after another, and after a rest that a deep cut would outlast" {
  expect sums_after("", "14c3").marked() == [2]
  expect sums_after("", "12c34").marked() == [2, 4]
  expect sums_after("", "1c2c").marked() == [] and sums_after("", "1c2c").range is none
}

test "a cold test clears the marks of the strokes before it, and those that they cast on others" {
  expect sums_after("12", "c3").marked() == [2, 4]
  expect sums_after("12c", "3", 1).marked() == []
}

test "a played stroke is marked as a penciled one is, whatever the heat turned out to be" {
  for number in 1..=30 {
    expect sums_after("14", "2", MirrorNumber(number)).marked() == [2, 3]
  }
}

// The model below follows "Planning on paper" in README.md, and tries every way that the strokes
// could cut.

fn model_marks(moves: [Move], cold_turn: Int) -> List<Int> {
  var marked = List<Int>(), ways: List<Mirror> = [Mirror([0; 7])]
  for turn in cold_turn..moves.size {
    if moves[turn] is :polish(chosen) {
      if ways.any(way => not way.is_cold()) { marked.push(turn + 1) }
      ways = ways.flat_map(way => Grip.all.map(grip => polished(way, chosen, grip)))
    } else {
      for edit way in ways { way.rest() }
    }

    if turn % 4 == 3 { ways = [Mirror([0; 7])] }
  }

  marked
}

fn polished(take glass: Mirror, chosen: Stroke, grip: Grip) -> Mirror {
  _ = glass.polish(chosen, grip)
  glass
}

// Returns the shape that the moves would leave if they all cut steadily.
fn model_as_listed(start: Rings, moves: [Move]) -> Rings {
  var heights = start
  for move in moves {
    :polish(chosen) = move else continue
    heights = shape.by_ring(ring => heights[ring] - chosen.cut(:steady)[ring])
  }

  shape.above_lowest(heights)
}

// Returns the peak to valley of each way that the moves could go.
fn model_peaks(cold: ColdTest, moves: [Move]) -> List<Int> {
  var ways: List<Mirror> = [Mirror(cold.readings)]
  for turn in cold.turn..moves.size {
    if moves[turn] is :polish(chosen) {
      ways = ways.flat_map(way => {
        grips = Grip.all.filter(grip => grip is :steady or not way.is_cold())
        grips.map(grip => polished(way, chosen, grip))
      })
    } else {
      for edit way in ways { way.rest() }
    }

    if turn % 4 == 3 { ways = ways.map(way => Mirror(way.surface)) }
  }

  ways.filter_map(way => shape.above_lowest(way.surface).max())
}

fn every_evening() -> List<List<Move>> {
  keys = "1234567c".char_list()
  List.filled_by(
    4096,
    code => typed([512, 64, 8, 1].map(place => "{keys[code / place % 8]}").join("")),
  )
}

test "in every evening that could be planned, just the strokes that could be warm are marked" {
  level = ColdTest { turn: 0, readings: [0; 7] }
  for moves in every_evening() {
    expect work_out([], level, moves).marked() == model_marks(moves, 0)
  }
}

type Plan = List<MoveKey> where it.size <= game.turn_count

test "the sums agree with the model, however much of a plan has been played" (
  number: MirrorNumber,
  plan: Plan,
) {
  moves = game.moves_for(plan)
  var cold = ColdTest { turn: 0, readings: Game(number).readings() }
  for used in 0..=moves.size {
    current = game.after(number, moves[..used])
    if current.is_cold() { cold = ColdTest { turn: used, readings: current.readings() } }

    sums = sums_of(current, moves[used..])
    expect sums.count == model_as_listed(cold.readings, moves[cold.turn..used])
    expect sums.would_leave == model_as_listed(cold.readings, moves[cold.turn..])
    expect sums.peak_to_valley == sums.would_leave.max()

    marked = model_marks(moves, cold.turn)
    peaks = model_peaks(cold, moves)
    expect sums.marked() == marked
    expect sums.range?.least == if marked.is_empty() { none } else { peaks.min() }
    expect sums.range?.greatest == if marked.is_empty() { none } else { peaks.max() }
  }
}

test "a plan that's played leaves what the paper said, whenever that was read" (
  number: MirrorNumber,
  plan: Plan,
) {
  moves = game.moves_for(plan)
  profile = game.final_outcome(game.after(number, moves)).profile
  for used in 0..=moves.size {
    sums = sums_of(game.after(number, moves[..used]), moves[used..])
    if sums.range is some(range) {
      expect range.least <= shape.peak_to_valley(profile) <= range.greatest
    } else {
      expect profile == sums.would_leave
    }
  }
}

// Plays the real game on from a cold test with every luck, and expects the plan's range to be that
// of the star parties.
fn expect_real_ends(sums: Sums, when_cold: Game, moves: [Move]) {
  var peaks = List<Int>()
  for played in game.after_any_luck(when_cold, moves) {
    peaks.push(game.final_outcome(played).profile.max() else panic("no rings"))
  }

  expect peaks.min() == (sums.range?.least else sums.peak_to_valley)
  expect peaks.max() == (sums.range?.greatest else sums.peak_to_valley)
}

test "some luck gives each end of the range, in every evening that could be planned" {
  start = Game(1)
  for moves in every_evening() { expect_real_ends(sums_of(start, moves), start, moves) }
}

test "some luck gives each end of the range, however much of a plan has been played" (
  number: MirrorNumber,
  plan: Plan,
) {
  moves = game.moves_for(plan)
  var when_cold = Game(number)
  for used in 0..=moves.size {
    current = game.after(number, moves[..used])
    if current.is_cold() { when_cold = current }
    expect_real_ends(sums_of(current, moves[used..]), when_cold, moves[when_cold.played.size..])
  }
}
