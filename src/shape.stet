// The shape of a mirror, and its score.

pub const ring_count = 7

// A number for each ring, from the center out to the edge.
pub type Rings = [Int; ring_count]

pub fn by_ring<T>(value: fn(Int) -> T) -> [T; ring_count] {
  [value(0), value(1), value(2), value(3), value(4), value(5), value(6)]
}

pub type Score = Int where 0 <= it <= 100

// The unevenness that scores 50. One ring that's a single unit out scores 98.
const half_score_unevenness = 400

pub spec fn is_level(heights: Rings) -> Bool {
  every ring in 0..ring_count { heights[ring] == heights[0] }
}

// Whether one profile is the other with every ring raised or lowered equally.
pub spec fn is_same_shape(a: Rings, b: Rings) -> Bool {
  every ring in 0..ring_count { a[ring] - a[0] == b[ring] - b[0] }
}

pub spec fn counts_from_lowest(heights: Rings) -> Bool {
  (every ring in 0..ring_count { heights[ring] >= 0 })
    and any ring in 0..ring_count { heights[ring] == 0 }
}

// Glass can't be put back, so the lowest ring is the level that the others have to come down to.
pub fn above_lowest(heights: Rings) -> Rings {
  claim is_same_shape(result, heights)
  claim counts_from_lowest(result)

  var lowest = heights[0]
  for height in heights { lowest = min(lowest, height) }
  by_ring(ring => heights[ring] - lowest)
}

// How far the highest ring stands above the lowest.
pub spec fn spread(heights: [Int]) -> Int {
  [a, b, c, d, e, f, g] = heights else return 0
  max(max(max(a, b), max(c, d)), max(max(e, f), g))
    - min(min(min(a, b), min(c, d)), min(min(e, f), g))
}

pub fn peak_to_valley(heights: Rings) -> Int {
  claim result == spread(heights)

  var highest = 0
  for height in above_lowest(heights) { highest = max(highest, height) }
  highest
}

// Adds up the squared difference in height of every pair of rings, among the first `count`.
spec fn squared_differences(heights: Rings, count: Int) -> Int {
  claim result >= 0

  if not 1 < count <= ring_count { return 0 }
  last = heights[count - 1]
  squared_differences(heights, count - 1)
    + heights[..count - 1].sum(other => (last - other) * (last - other))
}

// Adds up the squared difference in height of every pair of rings.
fn unevenness(heights: Rings) -> Int {
  claim result >= 0 and (result == 0) == is_level(heights)
  claim result == squared_differences(heights, ring_count)

  var total = 0
  for outer in 1..ring_count {
    invariant total >= 0
    invariant total == squared_differences(heights, outer)
    invariant (total == 0) == every ring in 0..outer { heights[ring] == heights[0] }

    total += heights[..outer].sum(inner => (heights[outer] - inner) * (heights[outer] - inner))
  }

  total
}

// Heights are measured from the ideal curve, so a level profile is a perfect mirror.
pub fn score(heights: Rings) -> Score {
  claim (result == 100) == is_level(heights)
  claim result == 40_000 / (400 + squared_differences(heights, ring_count))

  100 * half_score_unevenness / (half_score_unevenness + unevenness(above_lowest(heights)))
}

pub proof fn score_measures_shape_alone(a: Rings, b: Rings) {
  require is_same_shape(a, b)

  claim score(a) == score(b)
}
