import ./examples { flat_ground, level_line, offer, triangle_line }
import ./statics

test "a line that hangs free is offered, at its given length" {
  round = offer(triangle_line(), flat_ground(1.4)) else panic("It was refused.")
  expect round.settled_length().is_near(14.0, 1e-6)
}

test "a line is refused if its washing would brush the ground" {
  expect offer(triangle_line(), flat_ground(1.5)) is none
}

test "a line is refused if the bare rope would lie on a rock" {
  var ground = flat_ground(0.0)
  ground.heights[40] = 6.2
  expect offer(triangle_line(), ground) is none
  ground.heights[40] = 5.5
  expect offer(triangle_line(), ground) is not none
}

test "a line is refused if the ground slopes up into a garment from a point beside it" {
  // The quilt runs from 4.9 m to 6.3 m, and the ground's points are 25 cm apart.
  (spot, is_offered) = each((18, true), (19, false), (26, false), (27, true))
  var ground = flat_ground(1.0)
  ground.heights[spot] = 3.4
  expect (offer(triangle_line(), ground) is not none) == is_offered
}

test "a line is refused if it would leave the picture" {
  shift = each((-2.1, 0.0), (2.1, 0.0), (0.0, 2.6), (0.0, -1.7))
  var line = triangle_line()
  line.left += Point { x: shift.0, y: shift.1 }
  line.right += Point { x: shift.0, y: shift.1 }
  expect offer(line, flat_ground(-9.0)) is none
}

test "a rope that is too short for the gap is refused" {
  expect offer(level_line(39, []), flat_ground(0.0)) is none
}

test "a shape that stretches the rope, or isn't made of numbers, is refused" {
  drop = each(0.001, F64.nan())
  var joints = statics.settle(triangle_line())
  joints[24].y -= drop
  expect Round.of(triangle_line(), flat_ground(0.0), joints) is none
}

test "garments have to be listed in the order of their pegs" {
  socks = Garment { kind: :socks, kilograms: 1, peg: 10 }
  shirt = Garment { kind: :shirt, kilograms: 2, peg: 20 }
  expect offer(level_line(44, [socks, shirt]), flat_ground(0.0)) is not none
  expect offer(level_line(44, [shirt, socks]), flat_ground(0.0)) is none
}
