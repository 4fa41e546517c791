// The sums that the plan does for the player. They're worked out from what the player has been
// shown, and never from the mirror, so they give nothing away.
import ./gamble
import ./shape { Rings }
import ./stroke { Stroke }

pub data Sums {
  // The last cold test, less the listed wear of the strokes played since.
  count: Rings,
  // That, less the listed wear of the penciled strokes.
  would_leave: Rings,
  peak_to_valley: Int,
  // One for each turn that's played or penciled. It's the stroke, if that's a gamble.
  gambles: List<Stroke?>,
  // It's none if there are no gambles.
  range: gamble.Range?,
}

// `turns` and `penciled` have a stroke for each turn, or none for a rest. The last cold test gave
// `cold_readings`, when `cold_turn` turns had been used.
pub fn work_out(
  turns: [Stroke?],
  cold_turn: Size,
  cold_readings: Rings,
  penciled: [Stroke?],
) -> Sums {
  require cold_turn <= turns.size

  count = less_wear(cold_readings, turns[cold_turn..])
  would_leave = less_wear(count, penciled)
  gambles = gamble.among(turns + penciled, cold_turn)
  is_sure = gambles.all(marked => marked is none)
  range = if is_sure { none } else { gamble.range(would_leave, gambles) }
  Sums { count, would_leave, peak_to_valley: shape.peak_to_valley(would_leave), gambles, range }
}

fn less_wear(heights: Rings, moves: [Stroke?]) -> Rings {
  shape.above_lowest(shape.by_ring(ring => heights[ring] - moves.sum(move => wear(move)[ring])))
}

fn wear(move: Stroke?) -> Rings { move?.wear else [0; shape.ring_count] }
