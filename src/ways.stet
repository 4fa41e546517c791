// The plan's range: the least and greatest peak to valley, over every way that the gambles could
// fall.
import ./game { Move, turns_per_evening }
import ./mirror { Mirror }
import ./shape { ring_count }
import ./stroke { Grip }

pub data Range { least: Int, greatest: Int }

// The range of the peak to valley, over every way that the moves could go. `glass` is the mirror
// after `turn` of them. There are nine gambles at most, which can fall in 19,683 ways.
pub fn range(glass: Mirror, moves: [Move], turn: Size) -> Range {
  claim is_range_of(result, glass, moves, turn)

  if turn >= moves.size {
    spread = shape.peak_to_valley(glass.surface)
    return Range { least: spread, greatest: spread }
  }

  steady = range_with(glass, moves, turn, :steady)
  if moves[turn] is :rest or glass.is_cold() { return steady }

  light = range_with(glass, moves, turn, :light)
  deep = range_with(glass, moves, turn, :deep)
  Range {
    least: min(steady.least, min(light.least, deep.least)),
    greatest: max(steady.greatest, max(light.greatest, deep.greatest)),
  }
}

// The same, over just the ways in which this turn has this grip.
fn range_with(glass: Mirror, moves: [Move], turn: Size, grip: Grip) -> Range {
  proved require turn < moves.size
  proved require grip is :steady or (moves[turn] is :polish(_) and not glass.is_cold())

  claim can_leave(glass, moves, turn, result.least)
  claim can_leave(glass, moves, turn, result.greatest)
  claim every after: Mirror {
    every spread: Int {
      if is_step(glass, moves[turn], turn, grip, after)
          and can_leave(after, moves, turn + 1, spread) {
        result.least <= spread <= result.greatest
      }
    }
  }

  var next = glass
  if moves[turn] is :polish(chosen) { _ = next.polish(chosen, grip) } else { next.rest() }
  if (turn + 1) % turns_per_evening == 0 { next.rest_overnight() }

  prove is_step(glass, moves[turn], turn, grip, next)
  proof ignores_depth(next, moves, turn + 1)
  range(next, moves, turn + 1)
}

// What follows is for proofs. It states the rules again, with its own numbers, so that one slip
// can't change both. An evening has 4 turns, and a rest divides the heat by 6.

// Whether some way gives each end of this range, and no way goes beyond them.
pub spec fn is_range_of(found: Range, glass: Mirror, moves: [Move], turn: Int) -> Bool {
  can_leave(glass, moves, turn, found.least)
    and can_leave(glass, moves, turn, found.greatest)
    and every spread: Int {
      if can_leave(glass, moves, turn, spread) { found.least <= spread <= found.greatest }
    }
}

// Whether the moves from this turn on can go some way that leaves this peak to valley.
pub spec fn can_leave(glass: Mirror, moves: [Move], turn: Int, spread: Int) -> Bool {
  if not 0 <= turn < moves.size { return shape.spread(glass.surface) == spread }
  any grip: Grip {
    any next: Mirror {
      is_step(glass, moves[turn], turn, grip, next) and can_leave(next, moves, turn + 1, spread)
    }
  }
}

// Whether this turn's move, made with this grip, leaves a mirror with the shape and heat of
// `after`. A stroke may cut light or deep only if the mirror is warm for it.
pub spec fn is_step(before: Mirror, move: Move, turn: Int, grip: Grip, after: Mirror) -> Bool {
  is_fair = grip is :steady or (move is :polish(_) and not before.is_cold())
  cut = if move is :polish(chosen) { chosen.cut(grip) } else { [0; ring_count] }
  has_shape = every ring in 0..ring_count {
    after.surface[ring] - after.surface[0]
      == before.surface[ring] - cut[ring] - (before.surface[0] - cut[0])
  }

  has_heat = if turn % 4 == 3 {
    after.is_cold()
  } else if move is :rest {
    every ring in 0..ring_count { after.heat[ring] == before.heat[ring] / 6 }
  } else {
    game.builds_up(before.heat, stroke.heat_from(cut), after.heat)
  }

  is_fair and has_shape and has_heat
}

// What a mirror can come to depends on its shape and heat, and not on how much glass has gone.
pub proof fn ignores_depth(glass: Mirror, moves: [Move], turn: Int) {
  claim every other: Mirror {
    every spread: Int {
      if shape.is_same_shape(other.surface, glass.surface) and other.heat == glass.heat {
        if can_leave(other, moves, turn, spread) { can_leave(glass, moves, turn, spread) }
      }
    }
  }
}
