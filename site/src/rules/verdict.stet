// Compares a sketch with the settled rope in three separate ways.
import ./curve { Curve }
import ./kinks { Kink }
import ./marks
import ./point { Point }
import ./round { Round }

// One measurement, in whole centimetres, so that the figures on the page add up exactly.
pub data Comparison { drawn: Int, real: Int }

pub fn Comparison.error(self) -> Int { @drawn - @real }

// The same for the low point, which the rope always has, but a sketch may not.
pub data LowPoint { drawn: Int?, real: Int }

pub fn LowPoint.error(self) -> Int? { (try @drawn) - @real }

// `depth` is measured down from the lower post, and `low_point` across from the left one.
pub type Verdict {
  pub readonly depth: Comparison,
  pub readonly low_point: LowPoint,
  pub readonly kinks: List<Kink>,
  pub readonly strays: List<Point>,
}
  // No screen can give a place or an error for a low point that wasn't drawn.
  claim (@low_point.drawn is none) == (@depth.drawn <= 10)

pub fn judge(round: Round, sketch: Curve) -> Verdict {
  rope = round.curve()
  left = rope.start().x
  reading = kinks.read(round, sketch)
  depth = compare(sketch.depth(), rope.depth())
  across = compare(sketch.low_point().x - left, rope.low_point().x - left)
  has_low_point = depth.drawn > marks.level_depth
  Verdict {
    depth,
    low_point: LowPoint {
      drawn: if has_low_point { across.drawn } else { none },
      real: across.real,
    },
    kinks: reading.kinks,
    strays: reading.strays,
  }
}

fn compare(drawn: F64, real: F64) -> Comparison {
  Comparison { drawn: centimetres(drawn), real: centimetres(real) }
}

fn centimetres(metres: F64) -> Int { (metres * 100.0).round().to_int_clamped(-100_000, 100_000) }

pub fn Verdict.kinks_drawn(self) -> Size { @kinks.count(kink => kink.is_drawn) }

pub fn Verdict.depth_marks(self) -> Int { marks.depth(@depth.error()) }
pub fn Verdict.kink_marks(self) -> Int { marks.kinks(@kinks_drawn(), @kinks.size, @strays.size) }

pub fn Verdict.low_point_marks(self) -> Int {
  // A sketch that doesn't dip earns nothing here, wherever the rope is lowest.
  claim if @depth.drawn <= 10 { result == 0 }
  claim if @low_point.drawn is some(drawn) { result == marks.low_point(drawn - @low_point.real) }

  marks.low_point(@low_point.error() else return 0)
}

pub fn Verdict.score(self) -> Int {
  claim 0 <= result <= 100

  // Full marks go to just the sketches in which no fault was found.
  spec is_spot_on = (@depth.drawn - @depth.real).abs() <= 10
    and @low_point.drawn is some(drawn)
    and (drawn - @low_point.real).abs() <= 15
  claim (result == 100) == (is_spot_on and @kinks.all(kink => kink.is_drawn) and @strays.is_empty())

  @depth_marks() + @low_point_marks() + @kink_marks()
}
