// Saturn, as the finished mirror shows it. The lower the score, the more it's blurred.
import extra/tui { Frame, Style }
import ./dots
import ./shape { Score }

// Lengths are in halves of the picture's height.
const globe_radius = 0.68
const max_blur = 0.75

const tilt = 0.17  // radians
const ring_flattening = 0.38

const blur_samples = 32
const golden_angle = 2.399963

pub fn draw(edit frame: Frame, area: dots.Area, score: Score) {
  offsets = disk(max_blur * (F64(100 - score) / 100.0).pow(0.8))
  dots.draw(edit frame, area, Style { color: :yellow }, (x, y) => {
    var light = 0.0
    for (across, down) in offsets { light += brightness(x + across, y + down) }
    light / F64(blur_samples)
  })
}

// Points that cover a disk evenly, like a sunflower's seeds.
fn disk(radius: F64) -> List<(F64, F64)> {
  List.filled_by(blur_samples, index => {
    distance = radius * ((F64(index) + 0.5) / F64(blur_samples)).sqrt()
    angle = F64(index) * golden_angle
    (distance * angle.cos(), distance * angle.sin())
  })
}

fn brightness(x: F64, y: F64) -> F64 {
  east = (x * tilt.cos() - y * tilt.sin()) / globe_radius
  south = (x * tilt.sin() + y * tilt.cos()) / globe_radius
  is_on_globe = east * east + south * south < 1.0
  ring_radius = (east * east + (south / ring_flattening).powi(2)).sqrt()

  // The near side of the rings passes in front of the globe, and has a thin shadow on each side.
  if not is_on_globe or south > 0.0 {
    if 1.5 < ring_radius < 2.0 { return 1.0 }
    if 2.0 <= ring_radius < 2.17 { return 0.0 }  // the Cassini Division
    if 2.17 <= ring_radius < 2.5 { return 1.0 }
    if 1.25 < ring_radius < 2.7 { return 0.0 }
  }

  if not is_on_globe { return 0.0 }
  is_in_belt = -0.45 < south < -0.25
  if is_in_belt { 0.45 } else { 1.0 }
}
