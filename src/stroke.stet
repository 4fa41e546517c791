// The polishing strokes: the glass that each takes off, and the heat that it leaves.
import ./shape { Rings, ring_count }

// `wear` is what the stroke takes off each ring of a cold mirror.
pub table Stroke | key: Char | title: Str       | wear: Rings {
  center_rub     | '1'       | "Center rub"     | [4, 2, 0, 0, 0, 0, 0]
  tight_circles  | '2'       | "Tight circles"  | [1, 4, 2, 0, 0, 0, 0]
  wide_circles   | '3'       | "Wide circles"   | [0, 0, 2, 4, 1, 0, 0]
  chordal        | '4'       | "Chordal stroke" | [0, 0, 0, 1, 4, 2, 0]
  rim_pass       | '5'       | "Rim pass"       | [0, 0, 0, 0, 0, 2, 4]
  long_w         | '6'       | "Long W"         | [5, 4, 4, 3, 2, 1, 0]
  short          | '7'       | "Short stroke"   | [2, 2, 3, 3, 3, 3, 0]
}

// How the lap takes hold of the glass. Warm pitch is soft, so a stroke may cut light or deep.
pub type Grip = light | steady | deep

pub fn Stroke.cut(self, grip: Grip) -> Rings {
  claim every ring in 0..ring_count { result[ring] >= 0 }
  claim any ring in 0..ring_count { result[ring] > 0 }
  claim if grip is :steady { result == @wear }

  // The half that's added or taken away is rounded down.
  claim every ring in 0..ring_count {
    if grip is :light { result[ring] == @wear[ring].ceil_div(2) }
  }

  claim every ring in 0..ring_count {
    if grip is :deep { result[ring] == 3 * @wear[ring] / 2 }
  }

  shape.by_ring(ring => match grip {
    :light => @wear[ring] - @wear[ring] / 2
    :steady => @wear[ring]
    :deep => @wear[ring] + @wear[ring] / 2
  })
}

// The heat that a cut leaves, as the units by which each ring swells. Half stays in the ring that
// was cut, and a quarter spreads to each side, or is lost if there's no ring there.
pub fn heat_from(cut: Rings) -> Rings {
  claim every ring in 0..ring_count {
    spec quarters = (cut.get(ring - 1) else 0) + 2 * cut[ring] + (cut.get(ring + 1) else 0)
    quarters <= 4 * result[ring] < quarters + 4
  }

  shape.by_ring(ring => {
    inside = if ring > 0 { cut[ring - 1] } else { 0 }
    outside = if ring + 1 < ring_count { cut[ring + 1] } else { 0 }
    (inside + 2 * cut[ring] + outside).ceil_div(4)
  })
}
