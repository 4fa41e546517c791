// The proof that the paper keeps its word. Nothing calls this module, since it's only here to be
// proved.
//
// It follows a real game a turn at a time, and shows that the mirror stays on track, which means
// that the plan's sums allow for all that has happened to it. There are three steps:
// 1. `starts_on_track`: a mirror is on track at the moment of a cold test.
// 2. `stays_on_track`: each move keeps it so, however the stroke cuts.
// 3. `ends_as_said`: a mirror that's on track after the last move is as the paper said.
import ./gamble
import ./game { ColdTest, Game, MirrorNumber, Move }
import ./mirror { Mirror }
import ./shape { Rings, ring_count }
import ./stroke { Grip }
import ./sums { Sums }
import ./ways

// Plays `played` on any mirror, reads the plan with `penciled` in it, and then plays those too.
pub fn keeps_its_word(number: MirrorNumber, played: [Move], penciled: [Move]) -> ProofOnly<Bool> {
  proved require played.size + penciled.size <= 12

  claim result

  // `when_read` keeps up with the game until the plan is read, and then stays behind.
  moves = played + penciled
  var current = Game(number), when_read = copy current
  for turn, move in moves {
    invariant current.played == moves[..turn]
    invariant turn == 12 or not current.is_finished
    invariant when_read.played == moves[..min(turn, played.size)]
    invariant if turn <= played.size { identical(when_read, current) }
    invariant is_on_track(game.true_mirror(current), moves, when_read.last_cold, turn)

    spec before = game.true_mirror(current)
    current.play(move)
    spec after = game.true_mirror(current)
    spec grip = if move is :rest or before.is_cold() {
      Grip.steady
    } else {
      game.latest_grip(current)
    }

    // The real game's move is one of the ways that the range allows for.
    prove ways.is_step(before, move, turn, grip, after) by { cases move }
    proof stays_on_track(before, after, moves, when_read.last_cold, turn, grip)
    if turn < played.size { when_read = current }
    if turn < played.size and current.is_cold() {
      proof starts_on_track(after, moves, current.last_cold)
    }
  }

  worked = sums.work_out(when_read.played, when_read.last_cold, penciled)
  proof ends_as_said(game.true_mirror(current), moves, when_read.last_cold, worked)
  proof_only(bears_out(game.true_mirror(current).surface, worked))
}

// Whether the mirror is as the paper said that it would be.
spec fn bears_out(heights: Rings, worked: Sums) -> Bool {
  if worked.range is some(range) {
    range.least <= shape.spread(heights) <= range.greatest
  } else {
    shape.is_same_shape(heights, worked.would_leave)
  }
}

// Whether sums that start from `cold` allow for this mirror, once `turn` of the moves are played.
// Its three parts are for the marks, "Would leave" and the range.
spec fn is_on_track(glass: Mirror, moves: [Move], cold: ColdTest, turn: Int) -> Bool {
  if not cold.turn <= turn <= moves.size { return false }

  gamble.is_within_limits(glass.heat, gamble.since_cold(moves, cold.turn, turn))
    and is_as_listed_if_sure(glass, moves, cold, turn)
    and is_foreseen(glass, moves, cold, turn)
}

// Whether the mirror has lost just the listed wear since `cold`, unless there's been a gamble.
spec fn is_as_listed_if_sure(glass: Mirror, moves: [Move], cold: ColdTest, turn: Int) -> Bool {
  if not cold.turn <= turn <= moves.size { return false }

  is_sure = every marked in gamble.marked(moves, cold.turn)[..turn] { not marked }
  not is_sure or every ring in 0..ring_count {
    glass.surface[ring] + sums.listed(moves[cold.turn..turn], ring) - cold.readings[ring]
      == glass.surface[0] + sums.listed(moves[cold.turn..turn], 0) - cold.readings[0]
  }
}

// Whether the mirror of the cold test could lead to each peak to valley that this one still can.
spec fn is_foreseen(glass: Mirror, moves: [Move], cold: ColdTest, turn: Int) -> Bool {
  every spread: Int {
    if ways.can_leave(glass, moves, turn, spread) {
      ways.can_leave(Mirror(cold.readings), moves, cold.turn, spread)
    }
  }
}

proof fn starts_on_track(glass: Mirror, moves: [Move], cold: ColdTest) {
  require cold.turn <= moves.size
  require glass.is_cold() and shape.is_same_shape(cold.readings, glass.surface)

  claim is_on_track(glass, moves, cold, cold.turn)

  ways.ignores_depth(Mirror(cold.readings), moves, cold.turn)
}

proof fn stays_on_track(
  before: Mirror,
  after: Mirror,
  moves: [Move],
  cold: ColdTest,
  turn: Int,
  grip: Grip,
) {
  require is_on_track(before, moves, cold, turn) and turn < moves.size
  require ways.is_step(before, moves[turn], turn, grip, after)

  claim is_on_track(after, moves, cold, turn + 1)

  // The heat stays within what the marks allow for.
  spec tonight = gamble.since_cold(moves, cold.turn, turn)
  prove tonight.size <= 3
  prove gamble.since_cold(moves, cold.turn, turn + 1)
    == if turn % 4 == 3 { [] } else { tonight + [moves[turn]] }
  prove gamble.is_within_limits(after.heat, gamble.since_cold(moves, cold.turn, turn + 1))

  // A stroke with no mark finds the mirror cold, and so takes off its listed wear.
  prove if not gamble.marked(moves, cold.turn)[turn] { grip is :steady }
  prove every ring in 0..ring_count {
    sums.listed(moves[cold.turn..turn + 1], ring)
      == sums.listed(moves[cold.turn..turn], ring) + sums.listed([moves[turn]], ring)
  }
}

proof fn ends_as_said(glass: Mirror, moves: [Move], cold: ColdTest, worked: Sums) {
  require is_on_track(glass, moves, cold, moves.size)
  require shape.spread(glass.surface) <= Int.max_value()

  // These are what `sums.work_out` claims.
  require sums.is_less_wear(worked.would_leave, cold.readings, moves[cold.turn..])
  require worked.is_gamble == gamble.marked(moves, cold.turn)
  require if worked.range is some(range) {
    ways.is_range_of(range, Mirror(cold.readings), moves, cold.turn)
  } else {
    every marked in worked.is_gamble { not marked }
  }

  claim bears_out(glass.surface, worked)

  prove ways.can_leave(glass, moves, moves.size, shape.spread(glass.surface))
}
