// The keys that make a move. Tests generate these, and not Moves, since every other Move would be a
// rest, and heat would seldom build up.
pub table MoveKey | char: Char | move: Move {
  one             | '1'        | :polish(:center_rub)
  two             | '2'        | :polish(:tight_circles)
  three           | '3'        | :polish(:wide_circles)
  four            | '4'        | :polish(:chordal)
  five            | '5'        | :polish(:rim_pass)
  six             | '6'        | :polish(:long_w)
  seven           | '7'        | :polish(:short)
  c               | 'c'        | :rest
}

pub fn moves_for(keys: [MoveKey]) -> List<Move> { keys.map(key => key.move) }

pub fn after(number: MirrorNumber, moves: [Move]) -> Game {
  var game = Game(number)
  for move in moves { game.play(move) }
  game
}

pub fn final_outcome(take game: Game) -> Outcome {
  game.finish()
  game.outcome() else panic("it isn't finished")
}

test "the twelfth turn ends the game" {
  var game = after(1, List.filled(11, Move.rest))
  expect game.outcome() is none
  game.play(:polish(:short))
  expect game.outcome() is not none
}

test "the mirror stays warm through an evening, and cools overnight" {
  var game = Game(1)
  first_readings = game.readings()
  for _ in 0..3 {
    game.play(:polish(:center_rub))
    expect not game.is_cold() and game.last_cold.readings == first_readings
  }

  expect game.warmth() == [:hot, :hot, :warm, :cold, :cold, :cold, :cold]
  game.play(:polish(:center_rub))
  expect game.is_cold() and game.last_cold.readings == shape.above_lowest(game.mirror.surface)
}

test "one rest doesn't clear the heat of two strokes in the same place" {
  var game = after(1, [:polish(:center_rub), :polish(:center_rub)])
  expect game.mirror.heat == [6, 4, 2, 0, 0, 0, 0]
  game.play(:rest)
  expect game.mirror.heat == [1, 0, 0, 0, 0, 0, 0] and not game.is_cold()
}

test "the last cold test is dated by the turns that had been used" {
  rub = Move.polish(:center_rub)
  expect after(1, [rub]).last_cold.turn == 0
  expect after(1, [rub, :rest, rub]).last_cold.turn == 2
  expect after(1, [rub, rub, :rest]).last_cold.turn == 0
  expect after(1, [rub, rub, rub, rub, rub]).last_cold.turn == 4
}

test "a warm mirror scores the same as it would once cooled" (
  number: MirrorNumber,
  chosen: Stroke,
) {
  expect final_outcome(after(number, [:polish(chosen)])).score
    == final_outcome(after(number, [:polish(chosen), :rest])).score
}

test "the outcome accounts for every unit of glass" (number: MirrorNumber, keys: List<MoveKey>) {
  moves = moves_for(keys)
  game = after(number, moves)
  revealed = final_outcome(game)
  var expected = Game(number).readings()
  expect revealed.starting_profile == expected and revealed.starting_score == shape.score(expected)
  expect game.played == moves.first_items(12)

  strokes =
    game.played.filter_map(move => if move is :polish(chosen) { some(chosen) } else { none })
  expect revealed.grips.size == strokes.size
  for index, chosen in strokes {
    for ring, units in chosen.cut(revealed.grips[index]) { expected[ring] -= units }
  }

  expect revealed.profile == shape.above_lowest(expected)
}

test "a mirror's number decides its luck, and every grip comes up" {
  moves = List.filled(12, Move.polish(:short))
  expect after(7, moves).grips == after(7, moves).grips
  expect after(7, moves).grips != after(8, moves).grips
  expect after(7, moves).grips.has(each(Grip.all))
}

test "a stroke on a warm mirror is as likely to cut light, steady or deep" {
  var counts = [0; 3]
  for number in 0..1000 {
    grips = after(MirrorNumber(number), List.filled(4, Move.polish(:short))).grips
    expect grips[0] == :steady
    for grip in grips[1..] { counts[Int(grip)] += 1 }
  }

  // A fair count is 1,000, with a standard deviation of 26.
  expect counts.all(count => 920 <= count <= 1080)
}

// The players below keep the game honest as a game: heat has to matter, and skill has to pay.

fn minus_wear(heights: Rings, chosen: Stroke) -> Rings {
  shape.by_ring(ring => heights[ring] - chosen.wear[ring])
}

fn best_move(heights: Rings) -> Move {
  best = Stroke.all.max_by(chosen => shape.score(minus_wear(heights, chosen))) else return :rest
  if shape.score(minus_wear(heights, best)) > shape.score(heights) { :polish(best) } else { :rest }
}

type Player = trusts_every_test | always_waits | keeps_count

fn average_score(player: Player) -> Int {
  var total = 0
  for number in 1..=100 {
    var game = Game(MirrorNumber(number)), believed = game.readings()
    while not game.is_finished {
      if game.is_cold() or player is :trusts_every_test { believed = game.readings() }
      move = if player is :always_waits and not game.is_cold() {
        Move.rest
      } else {
        best_move(believed)
      }

      if move is :polish(chosen) { believed = minus_wear(believed, chosen) }
      game.play(move)
    }

    total += final_outcome(game).score
  }

  total / 100
}

test "waiting beats trusting a warm test, and keeping count beats both" {
  expect average_score(:trusts_every_test) + 10 <= average_score(:always_waits)
  expect average_score(:always_waits) + 5 <= average_score(:keeps_count)
}

// Returns a new game with a mirror that wouldn't be dealt.
pub fn starting_with(surface: Rings) -> Game {
  Game {
    ..Game(1),
    mirror: Mirror(surface),
    starting_surface: surface,
    last_cold: ColdTest { turn: 0, readings: shape.above_lowest(surface) },
  }
}

// Returns a game that gives the same tests as `original` and feels the same to the hand. All that's
// hidden is dealt afresh: how much of each reading is heat, how much glass has gone, and the luck.
pub fn disguised(original: Game, number: MirrorNumber) -> Game {
  var luck = random.new(number)
  (surface, heat) = (original.mirror.surface, original.mirror.heat)
  var other_heat: [u8; ring_count] = [0; ring_count]
  for ring, swelling in heat {
    if swelling > 0 {
      other_heat[ring] = u8(if swelling <= 3 { luck.between(1, 3) } else { luck.between(4, 15) })
    }
  }

  depth = luck.between(-20, 20)
  other_surface = shape.by_ring(ring => surface[ring] + heat[ring] - other_heat[ring] - depth)
  var grips = List<Grip>()
  for _ in original.grips { grips.push(Grip.all[luck.below(3)]) }
  starting_surface = blank.surface(edit luck)
  Game {
    ..original,
    number,
    mirror: mirror.with_heat(other_surface, other_heat),
    starting_surface,
    grips,
    luck,
  }
}

// Returns a game with the same moves and last cold test as `original`. If the mirror is warm, its
// readings and heat marks differ too.
pub fn reheated(original: Game, number: MirrorNumber) -> Game {
  other = disguised(original, number)
  if original.is_cold() { return other }

  var luck = random.new(number)
  surface = blank.surface(edit luck)
  var heat: [u8; ring_count] = [0; ring_count]
  heat[luck.below(ring_count)] = u8(luck.between(1, 5))
  Game { ..other, mirror: mirror.with_heat(surface, heat) }
}

// Returns a game for each mirror that these moves could leave, whatever the luck.
pub fn after_any_luck(start: Game, moves: [Move]) -> List<Game> {
  lucks = Grip.all.map(grip => luck_for(grip))
  var games: List<Game> = [start]
  for move in moves {
    var next = Map<(Rings, Rings), Game>()
    for before in games {
      for luck in lucks {
        var game = Game { ..before, luck }
        game.play(move)
        next[(game.mirror.surface, game.mirror.heat)] = game
      }
    }

    games = next.values()
  }

  games
}

// Returns luck that gives the next stroke this grip, if the mirror is warm.
fn luck_for(grip: Grip) -> Rng {
  for seed in 0..100 {
    var game = Game { ..after(1, [:polish(:short)]), luck: random.new(MirrorNumber(seed)) }
    game.play(:polish(:short))
    if game.grips[1] == grip { return random.new(MirrorNumber(seed)) }
  }

  panic("no luck gives that grip")
}
