// Rounds for the tests, which are simple enough to work out by hand.
import ./ground { Ground, ground_spots }
import ./line { Garment, Line }
import ./point { Point }
import ./round { Round }
import ./statics

pub fn flat_ground(height: F64) -> Ground { Ground { heights: List.filled(ground_spots, height) } }

pub fn level_line(links: Int, garments: List<Garment>) -> Line {
  Line { left: Point { x: 2.0, y: 8.0 }, right: Point { x: 12.0, y: 8.0 }, links, garments }
}

// Its legs of 6 m and 8 m meet at a right angle, at (5.6, 3.2). The quilt's hem is at 1.65.
pub fn triangle_line() -> Line {
  level_line(56, [Garment { kind: :quilt, kilograms: 99, peg: 24 }])
}

pub fn offer(line: Line, ground: Ground) -> Round? { Round.of(line, ground, statics.settle(line)) }
