import ./mirror { Mirror }

// Searches for at most `count` strokes, from `choices`, that leave the mirror perfect.
fn can_perfect(start: Mirror, choices: [Stroke], count: Int) -> Bool {
  if shape.score(start.surface) == 100 { return true }
  if count == 0 or choices.is_empty() { return false }
  var polished = start
  _ = polished.polish(choices[0], :steady)
  can_perfect(polished, choices, count - 1) or can_perfect(start, choices[1..], count)
}

test "every mirror needs work, and eight steady strokes can make it perfect" {
  var rng = random.new(each(1..=100))
  start = surface(edit rng)
  expect shape.score(start) <= 30 and can_perfect(Mirror(start), Stroke.all, 8)
}

test "the edge is always lower than some hill" (seed: Int) {
  var rng = random.new(seed)
  start = surface(edit rng)
  expect start.any(height => height >= start[ring_count - 1] + 6)
}

test "mirrors vary" {
  var rng = random.new(1), seen = Set<Rings>()
  for _ in 0..100 { seen.add(surface(edit rng)) }
  expect seen.size >= 60
}
