test "every verdict fits beside the eyepiece" {
  expect verdict(each(0..=100)).all(line => line.size <= 37)
}

test "only a score of 100 is called perfect" {
  score = each(0..=100)
  expect verdict(score)[0].contains("perfect") == (score == 100)
}
