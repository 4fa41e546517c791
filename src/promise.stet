// The proof that the paper keeps its word. Nothing calls this module, since it's only here to be
// proved.
import ./gamble
import ./game { Game, MirrorNumber }
import ./mirror { Mirror }
import ./shape { Rings, ring_count }
import ./stroke { Grip, Stroke }
import ./sums { Sums }

// Whether the mirror is as the paper said that it would be.
spec fn bears_out(heights: Rings, worked: Sums) -> Bool {
  if worked.range is some(range) {
    range.least <= shape.spread(heights) <= range.greatest
  } else {
    shape.is_same_shape(heights, worked.would_leave)
  }
}

// Plays `played` on any mirror, reads the plan with `penciled` in it, and then plays those too.
pub fn keeps_its_word(
  number: MirrorNumber,
  played: [Stroke?],
  penciled: [Stroke?],
) -> ProofOnly<Bool> {
  proved require played.size + penciled.size <= 12

  claim result

  moves = played + penciled
  var current = Game(number), when_read = copy current
  spec var grips: [Grip] = []
  for turn, move in moves {
    invariant current.turns == moves[..turn] and grips.size == turn
    invariant turn == 12 or not current.is_finished
    invariant when_read.turns == moves[..min(turn, played.size)]
    invariant is_accounted_for(
      game.true_mirror(current),
      moves,
      when_read.last_cold_turn,
      when_read.last_cold_readings,
      grips,
    )
    invariant if turn <= played.size { identical(when_read, current) }

    spec before = game.true_mirror(current)
    current.play(game.move_for(move))
    spec grip = game.latest_grip(current)
    proof follows_turn(
      before,
      game.true_mirror(current),
      moves,
      when_read.last_cold_turn,
      when_read.last_cold_readings,
      grips,
      grip,
    )
    spec grips = grips + [grip]
    if turn < played.size { when_read = current }
    if turn < played.size and current.is_cold() {
      proof starts_afresh(game.true_mirror(current), moves, current.last_cold_readings, grips)
    }
  }

  worked =
    sums.work_out(when_read.turns, when_read.last_cold_turn, when_read.last_cold_readings, penciled)
  proof ends_as_said(
    game.true_mirror(current),
    moves,
    when_read.last_cold_turn,
    when_read.last_cold_readings,
    grips,
    worked,
  )
  proof_only(bears_out(game.true_mirror(current).surface, worked))
}

// A ring's height by the paper's sums, once a turn has been played for each of `grips`.
spec fn reckoned(
  moves: [Stroke?],
  cold_turn: Int,
  cold_readings: Rings,
  grips: [Grip],
  ring: Int,
) -> Int {
  if not 0 <= cold_turn <= grips.size <= moves.size { return 0 }
  (cold_readings.get(ring) else 0)
    - sums.listed(moves[cold_turn..grips.size], ring)
    - gamble.overcut(gamble.marked(moves, cold_turn)[..grips.size], grips, ring)
}

// Whether the paper allows for the mirror's heat, and its sums give the true shape.
spec fn is_accounted_for(
  glass: Mirror,
  moves: [Stroke?],
  cold_turn: Int,
  cold_readings: Rings,
  grips: [Grip],
) -> Bool {
  0 <= cold_turn <= grips.size <= moves.size
    and gamble.is_within_limits(glass.heat, gamble.since_cold(moves, cold_turn, grips.size))
    and every ring in 0..ring_count {
      glass.surface[ring] - glass.surface[0]
        == reckoned(moves, cold_turn, cold_readings, grips, ring)
          - reckoned(moves, cold_turn, cold_readings, grips, 0)
    }
}

proof fn starts_afresh(glass: Mirror, moves: [Stroke?], readings: Rings, grips: [Grip]) {
  require grips.size <= moves.size
    and glass.is_cold()
    and shape.is_same_shape(readings, glass.surface)

  claim is_accounted_for(glass, moves, grips.size, readings, grips)
}

proof fn follows_turn(
  before: Mirror,
  after: Mirror,
  moves: [Stroke?],
  cold_turn: Int,
  cold_readings: Rings,
  grips: [Grip],
  grip: Grip,
) {
  require is_accounted_for(before, moves, cold_turn, cold_readings, grips)
    and grips.size < moves.size
  require every ring in 0..ring_count {
    if moves[grips.size] is some(chosen) {
      after.surface[ring] == before.surface[ring] - chosen.cut(grip)[ring]
        and after.heat[ring] <= before.heat[ring] + stroke.heat_from(chosen.cut(grip))[ring]
        and if before.is_cold() { chosen.cut(grip)[ring] == chosen.wear[ring] }
    } else {
      after.surface[ring] == before.surface[ring] and after.heat[ring] <= before.heat[ring] / 6
    }
  }

  require if grips.size % 4 == 3 { after.is_cold() }

  claim is_accounted_for(after, moves, cold_turn, cold_readings, grips + [grip])

  spec turn = grips.size
  spec tonight = gamble.since_cold(moves, cold_turn, turn)
  prove tonight.size <= 3
  prove gamble.since_cold(moves, cold_turn, turn + 1)
    == if turn % 4 == 3 { [] } else { tonight + [moves[turn]] }
  prove gamble.is_within_limits(after.heat, gamble.since_cold(moves, cold_turn, turn + 1))
  prove every ring in 0..ring_count {
    reckoned(moves, cold_turn, cold_readings, grips + [grip], ring)
        - reckoned(moves, cold_turn, cold_readings, grips, ring)
      == after.surface[ring] - before.surface[ring]
  }
}

proof fn ends_as_said(
  glass: Mirror,
  moves: [Stroke?],
  cold_turn: Int,
  cold_readings: Rings,
  grips: [Grip],
  worked: Sums,
) {
  require is_accounted_for(glass, moves, cold_turn, cold_readings, grips)
    and grips.size == moves.size <= 12
  require sums.is_less_wear(worked.would_leave, cold_readings, moves[cold_turn..])
  require worked.gambles == gamble.marked(moves, cold_turn)
  require if worked.range is some(range) {
    gamble.is_range_of(range, worked.would_leave, worked.gambles)
  } else {
    every marked in worked.gambles { marked is none }
  }

  claim bears_out(glass.surface, worked)

  prove shape.spread(glass.surface) == gamble.spread_with(worked.would_leave, worked.gambles, grips)
}
