// Which strokes are gambles, and how far they could take the mirror from what's on paper.
import ./game { turns_per_evening }
import ./mirror { Mirror }
import ./shape { Rings, ring_count }
import ./stroke { Grip, Stroke }

// The most that a ring can swell from a stroke on a cold mirror and the stroke after it.
pub spec fn heat_of_two(first: Stroke, second: Stroke, ring: Int) -> Int {
  (stroke.heat_from(first.wear).get(ring) else 0)
    + (stroke.heat_from(second.cut(:grabs)).get(ring) else 0)
}

// Up to three moves can leave a cold mirror warm in two ways. They end with a stroke, or with one
// rest after two strokes whose heat could outlast it.
pub spec fn leaves_heat(moves: [Stroke?]) -> Bool {
  if moves.size == 3 and moves[0] is some(first) and moves[1] is some(second) and moves[2] is none {
    return any ring in 0..ring_count { heat_of_two(first, second, ring) >= 6 }
  }

  moves.size > 0 and moves[moves.size - 1] is not none
}

// Whether a cold mirror's heat, after these moves, is no more than `leaves_heat` allows for.
pub spec fn is_within_limits(heat: Rings, moves: [Stroke?]) -> Bool {
  every ring in 0..ring_count {
    if moves.size > 3 {
      true
    } else if not leaves_heat(moves) {
      heat[ring] == 0
    } else if moves.size == 1 and moves[0] is some(first) {
      heat[ring] <= stroke.heat_from(first.wear)[ring]
    } else if moves.size == 2 and moves[0] is some(first) and moves[1] is some(second) {
      heat[ring] <= heat_of_two(first, second, ring)
    } else {
      moves.size == 3 or heat[ring] < 6
    }
  }
}

// Whether a cold mirror could be warm after these moves of one evening.
fn could_be_warm(moves: [Stroke?]) -> Bool {
  claim if moves.size <= 3 { result == leaves_heat(moves) }

  // Deep cuts leave the most heat, so no other way needs trying.
  var hottest = Mirror([0; ring_count])
  for made, move in moves {
    invariant if made <= 3 { hottest.is_cold() != leaves_heat(moves[..made]) }
    invariant is_within_limits(hottest.heat, moves[..made])
    invariant if made == 1 and moves[0] is some(first) {
      hottest.heat == stroke.heat_from(first.wear)
    }

    invariant if made == 2 and moves[0] is some(first) and moves[1] is some(second) {
      (any ring in 0..ring_count { hottest.heat[ring] >= 6 })
        == (any ring in 0..ring_count { heat_of_two(first, second, ring) >= 6 })
    }

    if move is some(chosen) { _ = hottest.polish(chosen, :grabs) } else { hottest.rest() }
  }

  not hottest.is_cold()
}

// The moves before this turn, since the last cold test or the start of its evening.
pub spec fn since_cold(moves: [Stroke?], cold_turn: Int, turn: Int) -> [Stroke?] {
  if 0 <= cold_turn <= turn <= moves.size { moves[max(cold_turn, turn / 4 * 4)..turn] } else { [] }
}

// Each turn's stroke, if the mirror could be warm for it.
pub spec fn marked(moves: [Stroke?], cold_turn: Int) -> [Stroke?] {
  range_list(0, moves.size)
    .map(turn => if leaves_heat(since_cold(moves, cold_turn, turn)) { moves[turn] } else { none })
}

// Returns each turn's stroke if it's a gamble, and otherwise none. `moves` begins at the game's
// first turn, and the last cold test was taken after `cold_turn` of them.
pub fn among(moves: [Stroke?], cold_turn: Size) -> List<Stroke?> {
  claim result == marked(moves, cold_turn)

  List.filled_by(moves.size, turn => {
    known_cold = max(cold_turn, turn - turn % turns_per_evening)
    if turn > known_cold and could_be_warm(moves[known_cold..turn]) { moves[turn] } else { none }
  })
}

pub data Range { least: Int, greatest: Int }

// How much more glass the gambles take off a ring than is listed, with these grips.
pub spec fn overcut(gambles: [Stroke?], grips: [Grip], ring: Int) -> Int {
  claim if every marked in gambles { marked is none } { result == 0 }

  if gambles.is_empty() or grips.is_empty() or not 0 <= ring < ring_count { return 0 }
  earlier = overcut(gambles[..gambles.size - 1], grips[..grips.size - 1], ring)
  last = gambles[gambles.size - 1] else return earlier
  earlier + last.cut(grips[grips.size - 1])[ring] - last.wear[ring]
}

// The peak to valley, if the gambles have these grips.
pub spec fn spread_with(heights: Rings, gambles: [Stroke?], grips: [Grip]) -> Int {
  shape.spread(range_list(0, ring_count).map(ring => heights[ring] - overcut(gambles, grips, ring)))
}

spec fn can_fall_to(heights: Rings, gambles: [Stroke?], spread: Int) -> Bool {
  any grips: List<Grip> {
    grips.size == gambles.size and spread_with(heights, gambles, grips) == spread
  }
}

// Whether the peak to valley is within this range however the gambles fall, and can reach each end.
pub spec fn is_range_of(found: Range, heights: Rings, gambles: [Stroke?]) -> Bool {
  can_fall_to(heights, gambles, found.least)
    and can_fall_to(heights, gambles, found.greatest)
    and every grips: List<Grip> {
      if grips.size == gambles.size {
        found.least <= spread_with(heights, gambles, grips) <= found.greatest
      }
    }
}

// The range of the peak to valley, over every way that the gambles could cut. `heights` is what
// they'd leave if they all cut steadily. There are nine at most, which can fall in 19,683 ways.
pub fn range(heights: Rings, gambles: [Stroke?]) -> Range {
  claim if gambles.size <= 12 { is_range_of(result, heights, gambles) }

  if gambles.is_empty() {
    spread = shape.peak_to_valley(heights)
    return Range { least: spread, greatest: spread }
  }

  earlier = gambles[..gambles.size - 1]
  steady = range(heights, earlier)
  proof settles_last(heights, gambles, :steady, heights, steady)
  if gambles[gambles.size - 1] is none {
    proof settles_last(heights, gambles, :skates, heights, steady)
    proof settles_last(heights, gambles, :grabs, heights, steady)
  }

  last = gambles[gambles.size - 1] else return steady
  light = range(recut(heights, last, :skates), earlier)
  deep = range(recut(heights, last, :grabs), earlier)
  proof settles_last(heights, gambles, :skates, recut(heights, last, :skates), light)
  proof settles_last(heights, gambles, :grabs, recut(heights, last, :grabs), deep)
  Range {
    least: min(steady.least, min(light.least, deep.least)),
    greatest: max(steady.greatest, max(light.greatest, deep.greatest)),
  }
}

// With the last turn's grip settled, the earlier turns can fall in the same ways from `settled`.
proof fn settles_last(
  heights: Rings,
  gambles: [Stroke?],
  grip: Grip,
  settled: Rings,
  found: Range,
) {
  require gambles.size > 0
  require every ring in 0..ring_count {
    settled[ring] == heights[ring] - overcut([gambles[gambles.size - 1]], [grip], ring)
  }

  claim every grips: List<Grip> {
    if grips.size == gambles.size and grips[grips.size - 1] == grip {
      spread_with(heights, gambles, grips)
        == spread_with(settled, gambles[..gambles.size - 1], grips[..grips.size - 1])
    }
  }

  claim if gambles.size <= 12 and can_fall_to(settled, gambles[..gambles.size - 1], found.least) {
    can_fall_to(heights, gambles, found.least)
  }

  claim if gambles.size <= 12
      and can_fall_to(settled, gambles[..gambles.size - 1], found.greatest) {
    can_fall_to(heights, gambles, found.greatest)
  }

  prove every grips: List<Grip> {
    if grips.size == gambles.size - 1 {
      spread_with(heights, gambles, grips + [grip])
        == spread_with(settled, gambles[..gambles.size - 1], grips)
    }
  }
}

// Puts back a stroke's listed wear, and takes off what it cuts with this grip.
fn recut(heights: Rings, chosen: Stroke, grip: Grip) -> Rings {
  cut = chosen.cut(grip)
  shape.by_ring(ring => heights[ring] + chosen.wear[ring] - cut[ring])
}
