// Which of the plan's strokes are marked as gambles, since they could find the mirror warm.
import ./game { Move, turns_per_evening }
import ./mirror { Mirror }
import ./shape { Rings, ring_count }
import ./stroke { Stroke }

// Returns whether each move is a gamble. `moves` begins at the game's first turn, and the last cold
// test was taken after `cold_turn` of them.
pub fn marks(moves: [Move], cold_turn: Size) -> List<Bool> {
  claim result == marked(moves, cold_turn)

  List.filled_by(moves.size, turn => {
    known_cold = max(cold_turn, turn - turn % turns_per_evening)
    moves[turn] is :polish(_) and turn > known_cold and could_be_warm(moves[known_cold..turn])
  })
}

// Whether a cold mirror could be warm after these moves of one evening.
fn could_be_warm(moves: [Move]) -> Bool {
  claim if moves.size <= 3 { result == leaves_heat(moves) }

  // Deep cuts leave the most heat, so no other way needs trying.
  var hottest = Mirror([0; ring_count])
  for made, move in moves {
    invariant if made <= 3 { hottest.is_cold() != leaves_heat(moves[..made]) }
    invariant is_within_limits(hottest.heat, moves[..made])
    invariant if made == 1 and moves[0] is :polish(first) {
      hottest.heat == stroke.heat_from(first.wear)
    }

    invariant if made == 2 and moves[0] is :polish(first) and moves[1] is :polish(second) {
      (any ring in 0..ring_count { hottest.heat[ring] >= cooling_factor })
        == (any ring in 0..ring_count { heat_of_two(first, second, ring) >= cooling_factor })
    }

    if move is :polish(chosen) { _ = hottest.polish(chosen, :deep) } else { hottest.rest() }
  }

  not hottest.is_cold()
}

// What follows is for proofs. It states the rule again, with its own numbers, so that one slip
// can't change both. An evening starts cold and has 4 turns, so at most three moves can have warmed
// the mirror before a stroke.

// A rest divides the heat by this, rounding down, so it's the least heat that outlasts one.
const cooling_factor = 6

// For each turn, whether it has a stroke that could find the mirror warm.
pub spec fn marked(moves: [Move], cold_turn: Int) -> [Bool] {
  range_list(0, moves.size)
    .map(turn => moves[turn] is :polish(_) and leaves_heat(since_cold(moves, cold_turn, turn)))
}

// The moves before this turn, since the last cold test or the start of its evening.
pub spec fn since_cold(moves: [Move], cold_turn: Int, turn: Int) -> [Move] {
  if 0 <= cold_turn <= turn <= moves.size { moves[max(cold_turn, turn / 4 * 4)..turn] } else { [] }
}

// Up to three moves can leave a cold mirror warm in two ways. They end with a stroke, or with one
// rest after two strokes whose heat could outlast it.
spec fn leaves_heat(moves: [Move]) -> Bool {
  if moves.size == 3
      and moves[0] is :polish(first)
      and moves[1] is :polish(second)
      and moves[2] is :rest {
    return any ring in 0..ring_count { heat_of_two(first, second, ring) >= cooling_factor }
  }

  moves.size > 0 and moves[moves.size - 1] is :polish(_)
}

// The most that a ring can swell from a stroke on a cold mirror and the stroke after it.
spec fn heat_of_two(first: Stroke, second: Stroke, ring: Int) -> Int {
  (stroke.heat_from(first.wear).get(ring) else 0)
    + (stroke.heat_from(second.cut(:deep)).get(ring) else 0)
}

// Whether a cold mirror's heat, after these moves, is no more than `leaves_heat` allows for. The
// proofs carry this from one move to the next, so each branch keeps what a later rest will need.
pub spec fn is_within_limits(heat: Rings, moves: [Move]) -> Bool {
  every ring in 0..ring_count {
    if moves.size > 3 {
      // The night comes next, so no stroke meets this heat.
      true
    } else if not leaves_heat(moves) {
      // The next stroke has no mark, so the mirror has to be cold.
      heat[ring] == 0
    } else if moves.size == 1 and moves[0] is :polish(first) {
      // The first stroke cuts steadily, and one rest would cool it.
      heat[ring] <= stroke.heat_from(first.wear)[ring]
    } else if moves.size == 2 and moves[0] is :polish(first) and moves[1] is :polish(second) {
      // The second may have cut deep, and this decides whether one rest would be enough.
      heat[ring] <= heat_of_two(first, second, ring)
    } else {
      // After three moves, there's no time to rest before the last stroke, so any heat will do. The
      // only other case is a rest and then a steady stroke, which one more rest would cool.
      moves.size == 3 or heat[ring] < cooling_factor
    }
  }
}
