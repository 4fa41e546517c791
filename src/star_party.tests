test "every verdict fits beside the eyepiece" {
  expect verdict(each(0..=100)).all(line => line.size <= 37)
}
