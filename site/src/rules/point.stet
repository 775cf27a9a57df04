import json { Json }

// A place in the picture, in metres from its bottom left corner. So y grows upward.
pub data Point { x: F64 = 0.0, y: F64 = 0.0 }
pub Point is vector
pub Point is Json

pub fn Point.distance_to(self, other: Point) -> F64 {
  spec run = other.x - @x
  spec rise = other.y - @y
  claim if run.abs() <= 20.0 and rise.abs() <= 20.0 {
    result >= 0.0 and (result * result - (run * run + rise * rise)).abs() <= 1e-11
  }

  (across, up) = (other.x - @x, other.y - @y)
  (across * across + up * up).sqrt()
}

// Returns the point that is this share of the way to `other`.
pub fn Point.toward(self, other: Point, share: F64) -> Point { self + (other - self) * share }

expect Point { x: 1.0, y: 1.0 }.distance_to(Point { x: 4.0, y: 5.0 }) == 5.0
expect Point { x: 2.0 }.toward(Point { x: 6.0, y: 8.0 }, 0.25) == Point { x: 3.0, y: 2.0 }
