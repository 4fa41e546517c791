// Which strokes are gambles, and how far they could take the mirror from what's on paper.
import ./game { Move, turns_per_evening }
import ./mirror { Mirror }
import ./shape { Rings, ring_count }
import ./stroke { Grip, Stroke }

// The most that a ring can swell from a stroke on a cold mirror and the stroke after it.
pub spec fn heat_of_two(first: Stroke, second: Stroke, ring: Int) -> Int {
  (stroke.heat_from(first.wear).get(ring) else 0)
    + (stroke.heat_from(second.cut(:deep)).get(ring) else 0)
}

// Up to three moves can leave a cold mirror warm in two ways. They end with a stroke, or with one
// rest after two strokes whose heat could outlast it.
pub spec fn leaves_heat(moves: [Move]) -> Bool {
  if moves.size == 3
      and moves[0] is :polish(first)
      and moves[1] is :polish(second)
      and moves[2] is :rest {
    return any ring in 0..ring_count { heat_of_two(first, second, ring) >= 6 }
  }

  moves.size > 0 and moves[moves.size - 1] is :polish(_)
}

// Whether a cold mirror's heat, after these moves, is no more than `leaves_heat` allows for.
pub spec fn is_within_limits(heat: Rings, moves: [Move]) -> Bool {
  every ring in 0..ring_count {
    if moves.size > 3 {
      true
    } else if not leaves_heat(moves) {
      heat[ring] == 0
    } else if moves.size == 1 and moves[0] is :polish(first) {
      heat[ring] <= stroke.heat_from(first.wear)[ring]
    } else if moves.size == 2 and moves[0] is :polish(first) and moves[1] is :polish(second) {
      heat[ring] <= heat_of_two(first, second, ring)
    } else {
      moves.size == 3 or heat[ring] < 6
    }
  }
}

// Whether a cold mirror could be warm after these moves of one evening.
fn could_be_warm(moves: [Move]) -> Bool {
  claim if moves.size <= 3 { result == leaves_heat(moves) }

  // Deep cuts leave the most heat, so no other way needs trying.
  var hottest = Mirror([0; ring_count])
  for made, move in moves {
    invariant if made <= 3 { hottest.is_cold() != leaves_heat(moves[..made]) }
    invariant is_within_limits(hottest.heat, moves[..made])
    invariant if made == 1 and moves[0] is :polish(first) {
      hottest.heat == stroke.heat_from(first.wear)
    }

    invariant if made == 2 and moves[0] is :polish(first) and moves[1] is :polish(second) {
      (any ring in 0..ring_count { hottest.heat[ring] >= 6 })
        == (any ring in 0..ring_count { heat_of_two(first, second, ring) >= 6 })
    }

    if move is :polish(chosen) { _ = hottest.polish(chosen, :deep) } else { hottest.rest() }
  }

  not hottest.is_cold()
}

// The moves before this turn, since the last cold test or the start of its evening.
pub spec fn since_cold(moves: [Move], cold_turn: Int, turn: Int) -> [Move] {
  if 0 <= cold_turn <= turn <= moves.size { moves[max(cold_turn, turn / 4 * 4)..turn] } else { [] }
}

// For each turn, whether it has a stroke that could find the mirror warm.
pub spec fn marked(moves: [Move], cold_turn: Int) -> [Bool] {
  range_list(0, moves.size)
    .map(turn => moves[turn] is :polish(_) and leaves_heat(since_cold(moves, cold_turn, turn)))
}

// Returns whether each move is a gamble. `moves` begins at the game's first turn, and the last cold
// test was taken after `cold_turn` of them.
pub fn marks(moves: [Move], cold_turn: Size) -> List<Bool> {
  claim result == marked(moves, cold_turn)

  List.filled_by(moves.size, turn => {
    known_cold = max(cold_turn, turn - turn % turns_per_evening)
    moves[turn] is :polish(_) and turn > known_cold and could_be_warm(moves[known_cold..turn])
  })
}

pub data Range { least: Int, greatest: Int }

// Whether this turn's move, made with this grip, leaves a mirror with the shape and heat of
// `after`. A stroke may cut light or deep only if the mirror is warm for it.
pub spec fn is_turn(before: Mirror, move: Move, turn: Int, grip: Grip, after: Mirror) -> Bool {
  is_fair = grip is :steady or (move is :polish(_) and not before.is_cold())
  cut = if move is :polish(chosen) { chosen.cut(grip) } else { [0; ring_count] }
  has_shape = every ring in 0..ring_count {
    after.surface[ring] - after.surface[0]
      == before.surface[ring] - cut[ring] - (before.surface[0] - cut[0])
  }

  has_heat = if turn % 4 == 3 {
    after.is_cold()
  } else if move is :rest {
    every ring in 0..ring_count { after.heat[ring] == before.heat[ring] / 6 }
  } else {
    game.builds_up(before.heat, stroke.heat_from(cut), after.heat)
  }

  is_fair and has_shape and has_heat
}

// Whether the moves from this turn on can go some way that leaves this peak to valley.
pub spec fn can_leave(glass: Mirror, moves: [Move], turn: Int, spread: Int) -> Bool {
  if not 0 <= turn < moves.size { return shape.spread(glass.surface) == spread }
  any grip: Grip {
    any next: Mirror {
      is_turn(glass, moves[turn], turn, grip, next) and can_leave(next, moves, turn + 1, spread)
    }
  }
}

// Whether some way gives each end of this range, and no way goes beyond them.
pub spec fn is_range_of(found: Range, glass: Mirror, moves: [Move], turn: Int) -> Bool {
  can_leave(glass, moves, turn, found.least)
    and can_leave(glass, moves, turn, found.greatest)
    and every spread: Int {
      if can_leave(glass, moves, turn, spread) { found.least <= spread <= found.greatest }
    }
}

// The range of the peak to valley, over every way that the moves could go. `glass` is the mirror
// after `turn` of them. There are nine gambles at most, which can fall in 19,683 ways.
pub fn range(glass: Mirror, moves: [Move], turn: Size) -> Range {
  claim is_range_of(result, glass, moves, turn)

  if turn >= moves.size {
    spread = shape.peak_to_valley(glass.surface)
    return Range { least: spread, greatest: spread }
  }

  steady = range_with(glass, moves, turn, :steady)
  if moves[turn] is :rest or glass.is_cold() { return steady }

  light = range_with(glass, moves, turn, :light)
  deep = range_with(glass, moves, turn, :deep)
  Range {
    least: min(steady.least, min(light.least, deep.least)),
    greatest: max(steady.greatest, max(light.greatest, deep.greatest)),
  }
}

// The same, over just the ways in which this turn has this grip.
fn range_with(glass: Mirror, moves: [Move], turn: Size, grip: Grip) -> Range {
  proved require turn < moves.size
  proved require grip is :steady or (moves[turn] is :polish(_) and not glass.is_cold())

  claim can_leave(glass, moves, turn, result.least)
  claim can_leave(glass, moves, turn, result.greatest)
  claim every after: Mirror {
    every spread: Int {
      if is_turn(glass, moves[turn], turn, grip, after)
          and can_leave(after, moves, turn + 1, spread) {
        result.least <= spread <= result.greatest
      }
    }
  }

  var next = glass
  if moves[turn] is :polish(chosen) { _ = next.polish(chosen, grip) } else { next.rest() }
  if (turn + 1) % turns_per_evening == 0 { next.rest_overnight() }

  prove is_turn(glass, moves[turn], turn, grip, next)
  proof ignores_depth(next, moves, turn + 1)
  range(next, moves, turn + 1)
}

// What a mirror can come to depends on its shape and heat, and not on how much glass has gone.
pub proof fn ignores_depth(glass: Mirror, moves: [Move], turn: Int) {
  claim every other: Mirror {
    every spread: Int {
      if shape.is_same_shape(other.surface, glass.surface) and other.heat == glass.heat {
        if can_leave(other, moves, turn, spread) { can_leave(glass, moves, turn, spread) }
      }
    }
  }
}
