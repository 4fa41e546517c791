// The proof that the paper keeps its word. Nothing calls this module, since it's only here to be
// proved.
import ./gamble
import ./game { Game, MirrorNumber, Move }
import ./mirror { Mirror }
import ./shape { Rings, ring_count }
import ./stroke { Grip }
import ./sums { Sums }

// Whether the mirror is as the paper said that it would be.
spec fn bears_out(heights: Rings, worked: Sums) -> Bool {
  if worked.range is some(range) {
    range.least <= shape.spread(heights) <= range.greatest
  } else {
    shape.is_same_shape(heights, worked.would_leave)
  }
}

// Plays `played` on any mirror, reads the plan with `penciled` in it, and then plays those too.
pub fn keeps_its_word(number: MirrorNumber, played: [Move], penciled: [Move]) -> ProofOnly<Bool> {
  proved require played.size + penciled.size <= 12

  claim result

  moves = played + penciled
  var current = Game(number), when_read = copy current
  for turn, move in moves {
    invariant current.played == moves[..turn]
    invariant turn == 12 or not current.is_finished
    invariant when_read.played == moves[..min(turn, played.size)]
    invariant is_accounted_for(
      game.true_mirror(current),
      moves,
      when_read.last_cold_turn,
      when_read.last_cold_readings,
      turn,
    )
    invariant is_foreseen(
      game.true_mirror(current),
      moves,
      when_read.last_cold_turn,
      when_read.last_cold_readings,
      turn,
    )
    invariant if turn <= played.size { identical(when_read, current) }

    spec before = game.true_mirror(current)
    current.play(move)
    spec grip = if move is :rest or before.is_cold() {
      Grip.steady
    } else {
      game.latest_grip(current)
    }

    proof follows_turn(
      before,
      game.true_mirror(current),
      moves,
      when_read.last_cold_turn,
      when_read.last_cold_readings,
      turn,
      grip,
    )
    if turn < played.size { when_read = current }
    if turn < played.size and current.is_cold() {
      proof starts_afresh(game.true_mirror(current), moves, current.last_cold_readings, turn + 1)
    }
  }

  worked = sums.work_out(
    when_read.played, when_read.last_cold_turn, when_read.last_cold_readings, penciled,
  )
  proof ends_as_said(
    game.true_mirror(current),
    moves,
    when_read.last_cold_turn,
    when_read.last_cold_readings,
    worked,
  )
  proof_only(bears_out(game.true_mirror(current).surface, worked))
}

// Whether the paper allows for this mirror, once `turn` of the moves have been played.
spec fn is_accounted_for(
  glass: Mirror,
  moves: [Move],
  cold_turn: Int,
  cold_readings: Rings,
  turn: Int,
) -> Bool {
  if not 0 <= cold_turn <= turn <= moves.size { return false }

  is_sure = every marked in gamble.marked(moves, cold_turn)[..turn] { not marked }
  is_as_listed = every ring in 0..ring_count {
    glass.surface[ring] + sums.listed(moves[cold_turn..turn], ring) - cold_readings[ring]
      == glass.surface[0] + sums.listed(moves[cold_turn..turn], 0) - cold_readings[0]
  }

  gamble.is_within_limits(glass.heat, gamble.since_cold(moves, cold_turn, turn))
    and if is_sure { is_as_listed }
}

// Whether the last cold test could lead to each peak to valley that this mirror still can.
spec fn is_foreseen(
  glass: Mirror,
  moves: [Move],
  cold_turn: Int,
  cold_readings: Rings,
  turn: Int,
) -> Bool {
  every spread: Int {
    if gamble.can_leave(glass, moves, turn, spread) {
      gamble.can_leave(Mirror(cold_readings), moves, cold_turn, spread)
    }
  }
}

proof fn starts_afresh(glass: Mirror, moves: [Move], readings: Rings, turn: Int) {
  require 0 <= turn <= moves.size
    and glass.is_cold()
    and shape.is_same_shape(readings, glass.surface)

  claim is_accounted_for(glass, moves, turn, readings, turn)
  claim is_foreseen(glass, moves, turn, readings, turn)

  gamble.ignores_depth(Mirror(readings), moves, turn)
}

proof fn follows_turn(
  before: Mirror,
  after: Mirror,
  moves: [Move],
  cold_turn: Int,
  cold_readings: Rings,
  turn: Int,
  grip: Grip,
) {
  require is_accounted_for(before, moves, cold_turn, cold_readings, turn) and turn < moves.size
  require is_foreseen(before, moves, cold_turn, cold_readings, turn)
  require gamble.is_turn(before, moves[turn], turn, grip, after)

  claim is_accounted_for(after, moves, cold_turn, cold_readings, turn + 1)
  claim is_foreseen(after, moves, cold_turn, cold_readings, turn + 1)

  spec tonight = gamble.since_cold(moves, cold_turn, turn)
  prove tonight.size <= 3
  prove gamble.since_cold(moves, cold_turn, turn + 1)
    == if turn % 4 == 3 { [] } else { tonight + [moves[turn]] }
  prove gamble.is_within_limits(after.heat, gamble.since_cold(moves, cold_turn, turn + 1))
  prove if not gamble.marked(moves, cold_turn)[turn] { grip is :steady }
  prove every ring in 0..ring_count {
    sums.listed(moves[cold_turn..turn + 1], ring)
      == sums.listed(moves[cold_turn..turn], ring) + sums.listed([moves[turn]], ring)
  }
}

proof fn ends_as_said(
  glass: Mirror,
  moves: [Move],
  cold_turn: Int,
  cold_readings: Rings,
  worked: Sums,
) {
  require is_accounted_for(glass, moves, cold_turn, cold_readings, moves.size)
  require is_foreseen(glass, moves, cold_turn, cold_readings, moves.size)
  require shape.spread(glass.surface) <= Int.max_value()
  require sums.is_less_wear(worked.would_leave, cold_readings, moves[cold_turn..])
  require worked.is_gamble == gamble.marked(moves, cold_turn)
  require if worked.range is some(range) {
    gamble.is_range_of(range, Mirror(cold_readings), moves, cold_turn)
  } else {
    every marked in worked.is_gamble { not marked }
  }

  claim bears_out(glass.surface, worked)

  prove gamble.can_leave(glass, moves, moves.size, shape.spread(glass.surface))
}
