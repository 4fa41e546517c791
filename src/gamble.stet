// Which strokes are gambles, and how far they could take the mirror from what's on paper.
import ./game { turns_per_evening }
import ./mirror { Mirror }
import ./shape { Rings, ring_count }
import ./stroke { Grip, Stroke }

// Whether a cold mirror could be warm after these moves of one evening.
fn could_be_warm(moves: [Stroke?]) -> Bool {
  // Deep cuts leave the most heat, so no other way needs trying.
  var hottest = Mirror([0; ring_count])
  for move in moves {
    if move is some(chosen) { _ = hottest.polish(chosen, :grabs) } else { hottest.rest() }
  }

  not hottest.is_cold()
}

// Returns each turn's stroke if it's a gamble, and otherwise none. `moves` begins at the game's
// first turn, and the last cold test was taken after `cold_turn` of them.
pub fn among(moves: [Stroke?], cold_turn: Size) -> List<Stroke?> {
  List.filled_by(moves.size, turn => {
    known_cold = max(cold_turn, turn - turn % turns_per_evening)
    if turn > known_cold and could_be_warm(moves[known_cold..turn]) { moves[turn] } else { none }
  })
}

pub data Range { least: Int, greatest: Int }

// The range of the peak to valley, over every way that the gambles could cut. `heights` is what
// they'd leave if they all cut steadily. There are nine at most, which can fall in 19,683 ways.
pub fn range(heights: Rings, gambles: [Stroke?]) -> Range {
  if gambles.is_empty() {
    spread = shape.peak_to_valley(heights)
    return Range { least: spread, greatest: spread }
  }

  earlier = gambles[..gambles.size - 1]
  steady = range(heights, earlier)
  last = gambles[gambles.size - 1] else return steady
  light = range(recut(heights, last, :skates), earlier)
  deep = range(recut(heights, last, :grabs), earlier)
  Range {
    least: min(steady.least, min(light.least, deep.least)),
    greatest: max(steady.greatest, max(light.greatest, deep.greatest)),
  }
}

// Puts back a stroke's listed wear, and takes off what it cuts with this grip.
fn recut(heights: Rings, chosen: Stroke, grip: Grip) -> Rings {
  cut = chosen.cut(grip)
  shape.by_ring(ring => heights[ring] + chosen.wear[ring] - cut[ring])
}
