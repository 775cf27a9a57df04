// Where the rope waits before it's let go: coiled at one end of a ruler, high in the picture.
// The ruler and the coil are at the same scale as the valley.
import math { pi }
import ./point { Point }

pub const metres = 12
pub const zero = Point { x: 1.3, y: 9.55 }

const innermost_radius = 0.16
const gap_between_turns = 0.11
const step = 0.05

// The place on the ruler's lower edge that is this many metres from its zero.
pub fn place_at(distance: F64) -> Point { zero + Point { x: distance } }

// A rope that has been unrolled this far along the ruler, with the rest of it still in a spiral.
pub fn coil(length: F64, unrolled: F64) -> List<Point> {
  var points: List<Point> = [zero, place_at(unrolled)]
  var remaining = length - unrolled, heading = 0.0
  while remaining > 0.0 {
    stride = min(step, remaining)
    turn = stride / radius(remaining)
    direction = Point { x: (heading - turn / 2.0).cos(), y: (heading - turn / 2.0).sin() }
    points.push(points[points.size - 1] + direction * stride)
    heading -= turn
    remaining -= stride
  }

  points
}

// A coil's area grows in step with the rope that's in it.
fn radius(length: F64) -> F64 {
  (innermost_radius * innermost_radius + gap_between_turns * length / pi).sqrt()
}
