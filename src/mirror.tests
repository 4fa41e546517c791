const hill: Rings = [0, 0, 2, 4, 1, 0, 0]

test "a hill that has been polished away still shows until the mirror cools" {
  var mirror = Mirror(hill)
  expect mirror.readings() == hill
  _ = mirror.polish(:wide_circles, :steady)
  expect mirror.surface == [0; ring_count] and mirror.readings() == [0, 1, 2, 3, 2, 1, 0]
  mirror.rest()
  expect mirror.surface == [0; ring_count] and mirror.readings() == [0; ring_count]
}

test "any one stroke distorts the next test, and one rest puts that right" {
  var mirror = Mirror(hill)
  expect mirror.polish(each(Stroke.all), each(Grip.all)) == :steady
  expect mirror.readings() != shape.above_lowest(mirror.surface)
  mirror.rest()
  expect mirror.is_cold()
}

test "on a warm mirror a stroke can cut deep, and heat builds up beyond one rest" {
  var mirror = Mirror(hill)
  _ = mirror.polish(:center_rub, :deep)
  expect mirror.polish(:center_rub, :deep) == :deep
  expect mirror.surface == [-10, -5, 2, 4, 1, 0, 0] and mirror.heat == [7, 5, 2, 0, 0, 0, 0]
  mirror.rest()
  expect mirror.heat == [1, 0, 0, 0, 0, 0, 0]
}

pub fn with_heat(surface: Rings, heat: [u8; ring_count]) -> Mirror {
  Mirror { surface, heat: shape.by_ring(ring => Int(heat[ring])) }
}
