// Whether each vertical line through the middle of the mirror is all lit or all dark.
fn has_straight_bands(heights: Rings) -> Bool {
  for across in -60..=60 {
    x = F64(across) / 100.0
    for down in 1..=70 {
      if is_lit(heights, x, F64(down) / 100.0) != is_lit(heights, x, 0.0) { return false }
    }
  }

  true
}

expect has_straight_bands([0; ring_count])
expect has_straight_bands([9; ring_count])

test "a ring that's out of line bends the bands" {
  var heights = [0; ring_count]
  heights[each(0..ring_count)] = each(-2, 2)
  expect not has_straight_bands(heights)
}

// A bend that's too slight to move a dot isn't seen, so the tests below look at what's drawn.
fn picture(heights: Rings) -> Text {
  var frame = Frame.new((columns, rows))
  draw(edit frame, 0, heights, Style {})
  frame.text()
}

// These are the faintest faults that there are.
test "of the profiles with no step above a unit, only the level one looks perfect" {
  var heights = [0; ring_count]
  for ring in 1..ring_count { heights[ring] = heights[ring - 1] + each(-1, 0, 1) }
  expect (picture(heights) == picture([0; ring_count])) == (heights == [0; ring_count])
}

test "a profile of any roughness looks perfect just when it's level" (heights: [i8; ring_count]) {
  looks_perfect = picture(shape.by_ring(ring => Int(heights[ring]))) == picture([0; ring_count])
  expect looks_perfect == heights.all(height => height == heights[0])
}
