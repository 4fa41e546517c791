// The sums that the plan does for the player. They're worked out from what the player has been
// shown, and never from the mirror, so they give nothing away.
import ./gamble
import ./game { ColdTest, Move }
import ./mirror { Mirror }
import ./shape { Rings, ring_count }
import ./ways

pub data Sums {
  // The last cold test, less the listed wear of the strokes played since.
  count: Rings,
  // That, less the listed wear of the penciled strokes.
  would_leave: Rings,
  peak_to_valley: Int,
  // One for each move that's played or penciled.
  is_gamble: List<Bool>,
  // It's none if there are no gambles.
  range: ways.Range?,
}

pub fn work_out(played: [Move], last_cold: ColdTest, penciled: [Move]) -> Sums {
  require last_cold.turn <= played.size

  spec moves = played + penciled
  claim is_less_wear(result.count, last_cold.readings, played[last_cold.turn..])
  claim is_less_wear(result.would_leave, last_cold.readings, moves[last_cold.turn..])
  claim result.peak_to_valley == shape.spread(result.would_leave)
  claim result.is_gamble == gamble.marked(moves, last_cold.turn)
  claim (result.range is none) == every marked in result.is_gamble { not marked }
  claim if result.range is some(range) {
    ways.is_range_of(range, Mirror(last_cold.readings), moves, last_cold.turn)
  }

  count = less_wear(last_cold.readings, played[last_cold.turn..])
  would_leave = less_wear(count, penciled)
  is_gamble = gamble.marks(played + penciled, last_cold.turn)
  is_sure = is_gamble.all(marked => not marked)
  range = if is_sure {
    none
  } else {
    ways.range(Mirror(last_cold.readings), played + penciled, last_cold.turn)
  }

  Sums { count, would_leave, peak_to_valley: shape.peak_to_valley(would_leave), is_gamble, range }
}

// The listed wear of these moves on one ring.
pub spec fn listed(moves: [Move], ring: Int) -> Int {
  moves.sum(move => if move is :polish(chosen) { chosen.wear.get(ring) else 0 } else { 0 })
}

// Whether `left` is `heights` less the listed wear of these moves, counting from the lowest ring.
pub spec fn is_less_wear(left: Rings, heights: Rings, moves: [Move]) -> Bool {
  shape.counts_from_lowest(left) and every ring in 0..ring_count {
    left[ring] - left[0] == heights[ring] - listed(moves, ring) - (heights[0] - listed(moves, 0))
  }
}

fn less_wear(heights: Rings, moves: [Move]) -> Rings {
  claim is_less_wear(result, heights, moves)

  shape.above_lowest(shape.by_ring(ring => heights[ring] - moves.sum(move => wear(move)[ring])))
}

fn wear(move: Move) -> Rings {
  if move is :polish(chosen) { chosen.wear } else { [0; ring_count] }
}
