// The glass itself: its true shape, its heat, and what a test makes of the two.
import ./shape { Rings, ring_count }
import ./stroke { Grip, Stroke }

// A rest leaves a sixth of the heat, rounded down, which is enough to cool any one steady stroke.
const cooling_factor = 6

// `surface` is each ring's true height above the ideal curve, and `heat` is how far it has swollen.
pub type Mirror { pub readonly surface: Rings, pub readonly heat: Rings }
  claim every ring in 0..ring_count { @heat[ring] >= 0 }

pub fn Mirror.new(surface: Rings) -> Mirror { Mirror { surface, heat: [0; ring_count] } }

pub fn Mirror.is_cold(self) -> Bool {
  claim result == every ring in 0..ring_count { @heat[ring] == 0 }

  @heat.all(swelling => swelling == 0)
}

// A test can't tell swelling from glass.
pub fn Mirror.readings(self) -> Rings {
  claim if @is_cold() { shape.is_same_shape(result, @surface) }

  shape.above_lowest(shape.by_ring(ring => @surface[ring] + @heat[ring]))
}

// `warm_grip` only matters if the mirror is warm. Returns the grip that the lap really had.
pub fn Mirror.polish(edit self, chosen: Stroke, warm_grip: Grip) -> Grip {
  claim every ring in 0..ring_count { @surface[ring] <= (old @surface)[ring] }
  claim if (old self).is_cold() {
    every ring in 0..ring_count { @surface[ring] == (old @surface)[ring] - chosen.wear[ring] }
  }

  claim not @is_cold() and not shape.is_level(@heat)

  grip = if @is_cold() { Grip.steady } else { warm_grip }
  cut = chosen.cut(grip)
  warming = stroke.heat_from(cut)
  @surface = shape.by_ring(ring => @surface[ring] - cut[ring])
  @heat = shape.by_ring(ring => @heat[ring] + warming[ring])

  // An even swelling wouldn't distort the test, so the edge loses a unit to the air.
  if @heat.all(swelling => swelling == @heat[0]) { @heat[ring_count - 1] -= 1 }
  grip
}

pub fn Mirror.rest(edit self) {
  claim @surface == old @surface
  claim every ring in 0..ring_count { @heat[ring] == 0 or @heat[ring] < (old @heat)[ring] }

  @heat = shape.by_ring(ring => @heat[ring] / cooling_factor)
}

pub fn Mirror.rest_overnight(edit self) {
  claim @surface == old @surface and @is_cold()

  @heat = [0; ring_count]
}
