fn through(places: [(F64, F64)]) -> Curve {
  Curve { points: places.map(((x, y)) => Point { x, y }) }
}

test "a lopsided V is measured from its lower post" {
  curve = through([(0.0, 5.0), (3.0, 1.0), (7.0, 4.0)])
  expect curve.length() == 10.0
  expect curve.low_point() == Point { x: 3.0, y: 1.0 }
  expect curve.depth() == 3.0
  expect curve.height_at(5.0) == 2.5
  expect curve.height_at(-1.0) == 5.0 and curve.height_at(9.0) == 4.0
  expect curve.bend_at(3.0).is_near(90.0, 1e-9)
  expect curve.bend_at(5.0).is_near(0.0, 1e-9)
}

test "the low point of a flat bottom is in its middle" {
  curve = through([(0.0, 5.0), (2.0, 1.0), (5.0, 1.005), (7.0, 5.0)])
  expect curve.low_point() == Point { x: 3.5, y: 1.0 }
  expect curve.has_one_bottom(0.1, 3.0) and not curve.has_one_bottom(0.1, 2.999)
}

test "a bottom is flat if it rises 9 mm, to either side, and isn't if it rises 11 mm" {
  (left, right, x) =
    each((1.0, 1.009, 3.5), (1.009, 1.0, 3.5), (1.0, 1.011, 2.0), (1.011, 1.0, 5.0))
  curve = through([(0.0, 5.0), (2.0, left), (5.0, right), (7.0, 5.0)])
  expect curve.low_point() == Point { x, y: 1.0 }
}

test "the low point of two equal dips is in one of them, and not on the hump between" {
  curve = through([(0.0, 5.0), (2.0, 1.0), (4.0, 3.0), (6.0, 1.0), (8.0, 5.0)])
  expect curve.low_point() == Point { x: 2.0, y: 1.0 }
  expect not curve.has_one_bottom(0.1, 1.0)
  expect curve.bend_at(4.0).is_near(-90.0, 1e-9)
}

expect through([(0.0, 5.0), (3.0, 7.0), (7.0, 4.0)]).depth() == 0.0
