// Works out where a loaded rope comes to rest.
//
// Every load pulls straight down, so the sideways tension is the same in every link. The upward
// tension grows at each joint by the weight that hangs there, and each link points along its
// tension. The whole shape therefore follows from two numbers: how hard the left post pulls
// sideways, and how much of the weight it carries. This searches for the pair that brings the far
// end of the rope to the right post.
import ./line { Line, link_length }
import ./point { Point }

// In kilograms of force. It's far more than any line with a little slack needs.
const greatest_tension = 2000.0
const halvings = 42

// Returns the joints from left to right. If the rope is too short, the last one falls short of the
// right post, so the caller has to check.
pub fn settle(line: Line) -> List<Point> {
  loads = loads_before_each_link(line)
  gap = line.right - line.left
  pull = find_zero(0.0, greatest_tension, trial => {
    reach(loads, trial, support_for(loads, trial, gap.y)).x - gap.x
  })

  support = support_for(loads, pull, gap.y)

  var joints: List<Point> = [line.left]
  for i, load in loads { joints.push(joints[i] + link(pull, load - support)) }

  joints
}

// For each link, the weight that hangs between it and the left post.
fn loads_before_each_link(line: Line) -> List<F64> {
  var loads: List<F64> = [0.0]
  for joint in 1..line.links { loads.push(loads[joint - 1] + line.load_at(joint)) }

  loads
}

// How much weight the left post has to carry for the far end to be `rise` metres above it.
fn support_for(loads: [F64], pull: F64, rise: F64) -> F64 {
  find_zero(-greatest_tension, greatest_tension, trial => rise - reach(loads, pull, trial).y)
}

// Where the far end is, measured from the left post.
fn reach(loads: [F64], pull: F64, support: F64) -> Point {
  var end = Point {}
  for load in loads { end += link(pull, load - support) }

  end
}

// One link, pointing along a tension that has these two parts.
fn link(sideways: F64, upward: F64) -> Point {
  scale = link_length / (sideways * sideways + upward * upward).sqrt()
  Point { x: sideways * scale, y: upward * scale }
}

// Finds where a rising function crosses zero, by halving the range.
fn find_zero(from: F64, to: F64, rising: fn(F64) -> F64) -> F64 {
  var low = from, high = to
  for _ in 0..halvings {
    middle = (low + high) / 2.0
    if rising(middle) < 0.0 { low = middle } else { high = middle }
  }

  (low + high) / 2.0
}
