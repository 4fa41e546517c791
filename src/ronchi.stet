// The mirror's face as it looks through a Ronchi grating in a null test. The bands are straight if
// the mirror is right, and bend wherever its surface slopes.
import extra/tui { Frame, Style }
import ./dots
import ./shape { Rings, ring_count }

const columns = 22
const rows = 11

// These two are in radii of the mirror. A bend is for a slope of one unit from ring to ring.
const band_spacing = 0.4
const bend = 0.035

pub fn draw(edit frame: Frame, column: Int, heights: Rings, style: Style) {
  dots.draw(edit frame, dots.Area { column, row: 0, columns, rows }, style, (x, y) => {
    if is_lit(heights, x, y) { 1.0 } else { 0.0 }
  })

  frame.put(column, rows, "Straight means perfect", Style { dim: true })
}

fn is_lit(heights: Rings, x: F64, y: F64) -> Bool {
  radius = (x * x + y * y).sqrt()
  if radius > 1.0 { return false }
  if radius > 0.95 { return true }  // The rim is always drawn.
  deflection = bend * slope(heights, radius) * x / max(radius, 0.01)
  bands = (x + deflection) / band_spacing
  (bands - bands.round()).abs() < 0.25
}

// Blends between the steps from each ring to the next, so that the bands curve smoothly.
fn slope(heights: Rings, radius: F64) -> F64 {
  position = radius * F64(ring_count)
  ring = position.floor().to_int_clamped(0, ring_count - 1)
  fraction = position - F64(ring)
  step_up_to(heights, ring) * (1.0 - fraction)
    + step_up_to(heights, min(ring + 1, ring_count - 1)) * fraction
}

// Each step is drawn a unit steeper than it is, or the smallest might not move a single dot.
fn step_up_to(heights: Rings, ring: Int) -> F64 {
  if ring == 0 { return 0.0 }
  step = heights[ring] - heights[ring - 1]
  F64(step + step.sign())
}
