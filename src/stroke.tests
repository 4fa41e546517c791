import ./shape

expect Stroke.long_w.cut(:light) == [3, 2, 2, 2, 1, 1, 0]
expect Stroke.long_w.cut(:deep) == [7, 6, 6, 4, 3, 1, 0]
expect heat_from([0, 0, 2, 4, 1, 0, 0]) == [0, 1, 2, 3, 2, 1, 0]
expect heat_from([4, 2, 0, 0, 0, 0, 4]) == [3, 2, 1, 0, 0, 1, 2]

test "every stroke has its own key, and changes the shape in its own way" {
  (a, b) = (each(Stroke.all), each(Stroke.all))
  expect (a.key == b.key) == (a == b)
  expect (shape.above_lowest(a.wear) == shape.above_lowest(b.wear)) == (a == b)
}
