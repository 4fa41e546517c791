// Whether each vertical line through the middle of the mirror is all lit or all dark.
fn has_straight_bands(heights: Rings) -> Bool {
  for across in -60..=60 {
    x = F64(across) / 100.0
    for down in 1..=70 {
      if is_lit(heights, x, F64(down) / 100.0) != is_lit(heights, x, 0.0) { return false }
    }
  }

  true
}

expect has_straight_bands([0; ring_count])
expect has_straight_bands([9; ring_count])

test "a ring that's out of line bends the bands" {
  var heights = [0; ring_count]
  heights[each(0..ring_count)] = each(-2, 2)
  expect not has_straight_bands(heights)
}
