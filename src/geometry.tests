fn point(x: F64, y: F64, z: F64) -> Point { Point.at(x, y, z) else panic("it's in range") }

test "a distance is rounded to the nearest thousandth" {
  origin = point(0.0, 0.0, 0.0)
  expect distance(origin, origin) == 0.0
  expect distance(origin, point(2.0, -3.0, 6.0)) == 7.0
  expect distance(origin, point(1.0, 1.0, 0.0)) == 1.414
  expect distance(origin, point(2.0, 2.0, 3.0)) == 4.123
  expect distance(origin, point(1.0, 2.0, 3.0)) == 3.742
}

test "the farthest points can be measured" {
  expect distance(point(-1e5, -1e5, -1e5), point(1e5, 1e5, 1e5)) == 346410.162
}

test "a coordinate that no molecule has is refused" {
  expect Point.at(0.0, each(100000.001, -1e300, F64.infinity(), F64.nan()), 0.0) is none
}
