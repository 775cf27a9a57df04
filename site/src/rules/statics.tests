import ./line { Garment }

fn line_from_origin(span: F64, links: Int, garments: List<Garment>) -> Line {
  Line { left: Point {}, right: Point { x: span }, links, garments }
}

test "a bare rope hangs in a catenary" {
  // The curve y = a cosh(x / a) is 2 a sinh(x / a) long between -x and x. Here a is 4.
  half_span = 4.0 * (5.0 / 4.0).asinh()
  joints = settle(line_from_origin(2.0 * half_span, 40, []))
  for joint in joints {
    height = 4.0 * (((joint.x - half_span) / 4.0).cosh() - (half_span / 4.0).cosh())
    expect joint.y.is_near(height, 0.002)
  }
}

test "a great weight pulls the rope into a triangle" {
  // Legs of 6 m and 8 m under a span of 10 m meet at a right angle, 3.6 m along and 4.8 m down.
  joints = settle(line_from_origin(10.0, 56, [Garment { kind: :quilt, kilograms: 99, peg: 24 }]))
  expect joints[24].distance_to(Point { x: 3.6, y: -4.8 }) < 0.001
}

test "a rope that is too short doesn't reach the far post" {
  expect settle(line_from_origin(10.0, 36, []))[36].x <= 9.0
}

type Peg = Int where 1 <= it <= 43
type Rise = Int where -4 <= it <= 4

test "the forces balance at every joint" (rise: Rise, washing: List<(Peg, u8)>) {
  var garments = List<Garment>()
  for (peg, weight) in washing {
    if garments.size < 8 {
      garments.push(Garment { kind: :sheet, kilograms: 1 + weight % 32, peg })
    }
  }

  right = Point { x: 9.0, y: F64(rise) }
  joints = settle(Line { left: Point {}, right, links: 44, garments })
  expect joints[44].distance_to(right) < 0.00001

  // At rest, the slope changes at each joint in proportion to the weight there.
  slopes =
    List.filled_by(44, i => (joints[i + 1].y - joints[i].y) / (joints[i + 1].x - joints[i].x))
  weights = List.filled_by(44, i => {
    0.05 + F64(garments.filter(garment => garment.peg == i).sum(garment => Int(garment.kilograms)))
  })

  change_per_kilogram = (slopes[1] - slopes[0]) / weights[1]
  expect change_per_kilogram > 0.0
  for i in 2..44 {
    expect ((slopes[i] - slopes[i - 1]) / weights[i] / change_per_kilogram).is_near(1.0, 0.001)
  }
}
