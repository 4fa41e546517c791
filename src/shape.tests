expect above_lowest([3, -2, 0, 5, -2, 1, 0]) == [5, 0, 2, 7, 0, 3, 2]

expect score([0; ring_count]) == 100
expect score([-30; ring_count]) == 100
expect score([0, 0, 0, 1, 0, 0, 0]) == 98
expect score([0, 0, 0, 0, 0, 0, -1]) == 98
expect score([0, 0, 4, 8, 2, 0, 0]) == 50
expect score([999, 0, 0, 0, 0, 0, 0]) == 0

test "lowering every ring equally leaves the score as it was" (
  heights: [i8; ring_count],
  depth: u8,
) {
  expect score(by_ring(ring => Int(heights[ring]) - depth))
    == score(by_ring(ring => Int(heights[ring])))
}

test "the score counts every pair of rings once" (heights: [i8; ring_count]) {
  var both_ways = 0
  for a in heights {
    for b in heights { both_ways += (Int(a) - b).pow(2) }
  }

  expect score(by_ring(ring => Int(heights[ring]))) == 40_000 / (400 + both_ways / 2)
}

// Game's claims keep every height between these two.
test "the roughest mirrors that a game could end with can be scored" {
  is_high = each(1..127)  // a bit for each ring
  expect score(by_ring(ring => if (is_high >> ring) % 2 == 1 { 40 } else { -84 })) == 0
}

test "a taller hill scores less, wherever it is" {
  ring = each(0..ring_count)
  var heights = [0; ring_count]
  for _ in 0..12 {
    before = score(heights)
    heights[ring] += 1
    expect score(heights) < before
  }
}

expect peak_to_valley([8, 12, 9, 10, 16, 9, 0]) == 16
expect peak_to_valley([-3, -9, -4, -4, -4, -4, -2]) == 7
expect peak_to_valley([5; ring_count]) == 0
