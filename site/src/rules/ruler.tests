import ./curve { Curve }

test "the coil is as long as the rope, however far it's unrolled, and is in the picture" {
  length = each(9.0, 10.5, 12.0)
  points = coil(length, length * each(0.0, 0.37, 1.0))
  expect Curve { points }.length().is_near(length, 1e-9)
  expect points.all(point => 0.0 < point.x < 14.0 and 8.0 < point.y <= zero.y)
}
