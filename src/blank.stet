// The mirrors that a game can start with. Each is a perfect mirror with some strokes undone, so
// there's a way back to the curve if they all cut steadily.
import random { Rng }
import ./shape { Rings, ring_count }
import ./stroke { Stroke }

// This is more than there's time to make on a cold mirror, so a perfect figure takes some risk.
const strokes_undone = 8

const max_starting_score = 30

// None of these touch the edge, so undoing them leaves it low.
const hill_strokes: List<Stroke> = [:center_rub, :tight_circles, :wide_circles, :chordal, :long_w]

// Whether these strokes, if they all cut steadily, leave every ring as high as the center.
spec fn perfects(strokes: [Stroke], heights: Rings) -> Bool {
  every ring in 0..ring_count {
    heights[ring] - strokes.sum(made => made.wear[ring])
      == heights[0] - strokes.sum(made => made.wear[0])
  }
}

pub spec fn can_be_perfected(heights: Rings) -> Bool {
  any strokes: List<Stroke> { strokes.size == 8 and perfects(strokes, heights) }
}

// Two hills and a low edge, and then other faults by chance.
fn faults(edit rng: Rng) -> List<Stroke> {
  claim result.size == 8

  hills = rng.sample(hill_strokes, 2)
  var strokes: List<Stroke> = [hills[0], hills[0], hills[0], hills[1], hills[1], :short]
  while strokes.size < strokes_undone { strokes.push(Stroke.all[rng.below(Stroke.all.size)]) }
  strokes
}

// Returns the surface that these strokes would make perfect.
fn undo(strokes: [Stroke]) -> Rings {
  claim perfects(strokes, result)
  claim every ring in 0..ring_count { 0 <= result[ring] <= 5 * strokes.size }

  shape.by_ring(ring => strokes.sum(undone => undone.wear[ring]))
}

// Faults sometimes cancel out, and such a mirror is passed over.
pub fn surface(edit rng: Rng) -> Rings {
  claim shape.score(result) <= max_starting_score
  claim can_be_perfected(result)
  claim every ring in 0..ring_count { 0 <= result[ring] <= 40 }

  loop {
    candidate = undo(faults(edit rng))
    if shape.score(candidate) <= max_starting_score { return candidate }
  }
}
