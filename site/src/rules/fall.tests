import ./curve { Curve }
import ./days { Day }
import ./deal { deal }
import ./setup { Change, changed }

test "the rope stays in the picture and near its length as it falls, and ends on the round's shape" {
  round = deal(each(1..=6), each(Day.all))
  var fall = Fall(round)
  while not fall.is_over() {
    fall.advance(0.05)
    rope = Curve { points: fall.rope() }
    expect rope.points.all(point => 0.0 < point.x < 14.0 and 1.0 < point.y < 10.5)
    expect 0.8 < rope.length() / round.line.length() < 1.06
  }

  for i, joint in fall.rope() { expect joint.distance_to(round.joints[i]) < 1e-6 }
}

// The simulation knows nothing of tensions, so this checks the solver by a quite different method.
test "left to swing, the rope comes to rest where the solver said it would" {
  round = deal(each(1..=2), each(Day.all))
  var fall = Fall(round)
  fall.advance(12.0)
  for i, bead in fall.beads { expect bead.at.distance_to(round.joints[i]) < 0.06 }
}

test "under the heaviest load that practice allows, it stretches by less than a tenth" {
  weights = List.filled_by(5, index => Change.weight(index, 40))
  setup = changed(1, each(Day.friday, Day.sunday), weights + [:rope(each(0, 23))])
  :clear(round) = setup.prospect() else panic("It's too low.")
  var fall = Fall(round)
  while not fall.is_over() {
    fall.advance(0.05)
    rope = Curve { points: fall.rope() }
    expect rope.points.all(point => 0.0 < point.x < 14.0 and 1.0 < point.y < 10.5)
    expect 0.8 < rope.length() / round.line.length() < 1.1
  }

  for i, joint in fall.rope() { expect joint.distance_to(round.joints[i]) < 1e-6 }
}
