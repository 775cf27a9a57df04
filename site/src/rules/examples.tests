// Rounds and sketches for the tests, which are simple enough to work out by hand.
import ./curve { Curve }
import ./ground { Ground, ground_spots }
import ./line { Garment, Line }
import ./point { Point }
import ./round { Round }
import ./sketch { Sketch }
import ./statics
import ./week { SavedSketch }

pub fn flat_ground(height: F64) -> Ground { Ground { heights: List.filled(ground_spots, height) } }

pub fn level_line(links: Int, garments: List<Garment>) -> Line {
  Line { left: Point { x: 2.0, y: 8.0 }, right: Point { x: 12.0, y: 8.0 }, links, garments }
}

// Its legs of 6 m and 8 m meet at a right angle, at (5.6, 3.2). The quilt's hem is at 1.65.
pub fn triangle_line() -> Line {
  level_line(56, [Garment { kind: :quilt, kilograms: 99, peg: 24 }])
}

pub fn offer(line: Line, ground: Ground) -> Round? { Round.of(line, ground, statics.settle(line)) }

// A V between two level posts, with its corner at this height.
pub fn dip(y: F64) -> SavedSketch {
  Curve { points: [Point { x: 2.0, y: 7.0 }, Point { x: 7.0, y }, Point { x: 12.0, y: 7.0 }] }
}

// The place that's this many metres across from the left post, and down from the lower one.
pub fn place(round: Round, across: F64, down: F64) -> Point {
  Point { x: round.line.left.x + across, y: round.curve().brim() - down }
}

pub fn with_pins(round: Round, pins: [Point]) -> Curve {
  var sketch = Sketch(round.line)
  for pin in pins { sketch.add_pin(pin) }

  sketch.curve()
}

// The same, with each pin given as for `place`.
pub fn pinned_at(round: Round, pins: [(F64, F64)]) -> Curve {
  with_pins(round, pins.map(((across, down)) => place(round, across, down)))
}
