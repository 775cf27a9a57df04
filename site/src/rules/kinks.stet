// Looks in a sketch for the corners that the garments make. A sketch that is too shallow, or whose
// low point is in the wrong place, has lost marks for that already, so this allows for both.
import ./corners { Corner }
import ./curve { Curve }
import ./line { Garment }
import ./point { Point }
import ./round { Round }

// Angles are in degrees. A garment that bends the rope less than this needn't be drawn.
const plain_kink = 13.0

// A corner counts for a kink if it has this share of the kink's own bend.
const least_share = 0.3

// A corner that's this sharp is a mistake, unless a garment accounts for it.
const stray_corner = 25.0

// How far a corner may be from its garment, in metres.
const leeway = 0.7

// A freehand stroke seldom starts right on a post, so a hook this near to one is forgiven.
const post_leeway = 1.0

// How many metres of line, to each side, can show that a bend is a corner. The shortest won't do
// for a kink, since a quick sweep is made of short straight pieces, which mustn't earn marks.
const kink_reaches = [0.9, 1.2, 1.5]
const stray_reaches = [0.6, 0.9, 1.2, 1.5]

pub data Kink { garment: Garment, at: Point, degrees: F64, is_drawn: Bool }

fn is_near(corner: Corner, x: F64) -> Bool { (corner.x - x).abs() <= leeway }

// Returns the kinks that should be drawn, from left to right. There's always the sharpest.
pub fn find(round: Round, sketch: Curve) -> List<Kink> {
  rope = round.curve()
  var kinks = round.line.garments.map(garment => {
    at = round.peg_of(garment)
    Kink { garment, at, degrees: rope.bend_at(at.x), is_drawn: false }
  })

  kinks.sort_by(kink => -kink.degrees)
  kinks.truncate(max(1, kinks.count(kink => kink.degrees >= plain_kink)))

  drawn = corners.find(with_sag_of(sketch, rope), kink_reaches)
  in_place = pair_up(kinks, drawn, x => x)
  shifted = pair_up(kinks, drawn, x => shift_with_low_point(x, rope, sketch))
  is_shifted = shifted.count(it => it.is_drawn) > in_place.count(it => it.is_drawn)
  (if is_shifted { shifted } else { in_place }).sorted_by(kink => kink.garment.peg)
}

// Each kink in turn takes the corner that is nearest to where it's expected. No corner counts
// twice.
fn pair_up(
  take kinks: List<Kink>,
  take unused: List<Corner>,
  expected_x: fn(F64) -> F64,
) -> List<Kink> {
  for edit kink in kinks {
    x = expected_x(kink.at.x)
    least = least_share * kink.degrees
    matches = unused.filter(corner => corner.degrees >= least and is_near(corner, x))
    nearest = matches.min_by(corner => (corner.x - x).abs()) else continue
    kink.is_drawn = true
    unused.retain(corner => corner != nearest)
  }

  kinks
}

// Returns the sharp corners that no garment could make. A hump is one even at a peg.
pub fn strays(round: Round, sketch: Curve) -> List<Point> {
  rope = round.curve()
  pegs = round.line.garments.map(garment => round.peg_of(garment).x)
  var found = List<Point>()
  for corner in corners.find(sketch, stray_reaches) {
    if corner.degrees.abs() < stray_corner { continue }
    if min(corner.x - rope.start().x, rope.end().x - corner.x) < post_leeway { continue }
    is_at_peg =
      pegs.any(x => is_near(corner, x) or is_near(corner, shift_with_low_point(x, rope, sketch)))
    if corner.degrees < 0.0 or not is_at_peg {
      found.push(Point { x: corner.x, y: sketch.height_at(corner.x) })
    }
  }

  found
}

// Where a part of the rope would be, if the rope had the sketch's low point.
fn shift_with_low_point(x: F64, rope: Curve, sketch: Curve) -> F64 {
  low = rope.low_point().x
  post = if x < low { rope.start().x } else { rope.end().x }
  post + (sketch.low_point().x - post) * (x - post) / (low - post)
}

// Stretches a sketch to sag as far as the rope does. The limits keep a wobble from becoming a
// corner.
fn with_sag_of(sketch: Curve, rope: Curve) -> Curve {
  stretch = (greatest_sag(rope) / max(greatest_sag(sketch), 0.01)).clamp(0.5, 2.5)
  Curve { points: sketch.points.map(it => it - Point { y: sketch.sag_of(it) * (stretch - 1.0) }) }
}

fn greatest_sag(curve: Curve) -> F64 { curve.points.map(it => curve.sag_of(it)).max() else 0.0 }
