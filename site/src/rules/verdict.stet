// Compares a sketch with the settled rope in three separate ways.
import ./curve { Curve }
import ./kinks { Kink }
import ./low_point { has_one_clear_low_point, is_low_point_clear }
import ./marks
import ./point { Point }
import ./round { Round }

// A rope that has been let go, and the sketch that it fell over, if one was drawn.
pub data Drop { round: Round, sketch: Curve? }

// The sketch's depth and the rope's, in whole centimetres, so that the page's figures add up.
pub data Depth { drawn: Int, real: Int }

pub fn Depth.error(self) -> Int { @drawn - @real }

// The same for the low point, which a sketch may not have. In practice, nor may the rope.
pub data LowPoint { drawn: Int?, real: Int? }

pub fn LowPoint.error(self) -> Int? { (try @drawn) - (try @real) }

// How a rope hangs, measured as a verdict is.
pub data Hang { depth: Int, low_point: Int? }

pub fn measure(round: Round) -> Hang {
  claim (result.low_point is not none) == has_one_clear_low_point(round)

  rope = round.curve()
  depth = centimetres(rope.depth())
  if not is_low_point_clear(round) { return Hang { depth, low_point: none } }
  Hang { depth, low_point: centimetres(rope.low_point().x - rope.start().x) }
}

// `depth` is measured down from the lower post, and `low_point` across from the left one.
pub type Verdict {
  pub readonly depth: Depth,
  pub readonly low_point: LowPoint,
  pub readonly kinks: List<Kink>,
  pub readonly strays: List<Point>,
}
  // No screen can give a place or an error for a low point that wasn't drawn.
  claim (@low_point.drawn is none) == (@depth.drawn <= 10)

pub fn judge(round: Round, sketch: Curve) -> Verdict {
  claim result.out_of() == if has_one_clear_low_point(round) { 100 } else { 70 }

  real = measure(round)
  reading = kinks.read(round, sketch)
  depth = Depth { drawn: centimetres(sketch.depth()), real: real.depth }
  across = centimetres(sketch.low_point().x - round.line.left.x)
  has_low_point = depth.drawn > marks.level_depth
  Verdict {
    depth,
    low_point: LowPoint { drawn: if has_low_point { across } else { none }, real: real.low_point },
    kinks: reading.kinks,
    strays: reading.strays,
  }
}

fn centimetres(metres: F64) -> Int { (metres * 100.0).round().to_int_clamped(-100_000, 100_000) }

pub fn Verdict.kinks_drawn(self) -> Size { @kinks.count(kink => kink.is_drawn) }

pub fn Verdict.depth_marks(self) -> Int { marks.depth(@depth.error()) }
pub fn Verdict.kink_marks(self) -> Int { marks.kinks(@kinks_drawn(), @kinks.size, @strays.size) }

pub fn Verdict.low_point_marks(self) -> Int {
  // A sketch that doesn't dip earns nothing here, wherever the rope is lowest.
  claim if @depth.drawn <= 10 { result == 0 }
  claim if @low_point.drawn is some(drawn) and @low_point.real is some(real) {
    result == marks.low_point(drawn - real)
  }

  marks.low_point(@low_point.error() else return 0)
}

pub fn Verdict.out_of(self) -> Int {
  claim result == if @low_point.real is none { 70 } else { 100 }

  marks.for_depth + marks.for_kinks + if @low_point.real is none { 0 } else { marks.for_low_point }
}

pub fn Verdict.score(self) -> Int {
  claim 0 <= result <= @out_of()

  // Full marks go to just the sketches in which no fault was found.
  spec is_spot_on = (@depth.drawn - @depth.real).abs() <= 10
    and if @low_point.real is some(real) {
      @low_point.drawn is some(drawn) and (drawn - real).abs() <= 15
    }

  claim (result == @out_of())
    == (is_spot_on and @kinks.all(kink => kink.is_drawn) and @strays.is_empty())

  @depth_marks() + @low_point_marks() + @kink_marks()
}
