// The mirrors that a game can start with. Each is a perfect mirror with some strokes undone, so
// there's always a way back to the curve.
import random { Rng }
import ./shape { Rings, ring_count }
import ./stroke { Stroke }

// This is more than there's time to make on a cold mirror, so a perfect figure takes some risk.
const strokes_undone = 8

const max_starting_score = 30

// None of these touch the edge, so undoing them leaves it low.
const hill_strokes: List<Stroke> = [:center_rub, :tight_circles, :wide_circles, :chordal, :long_w]

// Two hills and a low edge, and then other faults by chance.
fn faults(edit rng: Rng) -> List<Stroke> {
  hills = rng.sample(hill_strokes, 2)
  var strokes: List<Stroke> = [hills[0], hills[0], hills[0], hills[1], hills[1], :short]
  while strokes.size < strokes_undone { strokes.push(Stroke.all[rng.below(Stroke.all.size)]) }
  strokes
}

// Returns the surface that these strokes would make perfect.
fn undo(strokes: [Stroke]) -> Rings {
  shape.by_ring(ring => strokes.sum(undone => undone.wear[ring]))
}

// Faults sometimes cancel out, and such a mirror is passed over.
pub fn surface(edit rng: Rng) -> Rings {
  claim shape.score(result) <= max_starting_score

  loop {
    candidate = undo(faults(edit rng))
    if shape.score(candidate) <= max_starting_score { return candidate }
  }
}
