// Looks in a sketch for the corners that the garments make. A sketch that is too shallow, or whose
// low point is in the wrong place, has lost marks for that already, so this allows for both.
import ./corners { Corner }
import ./curve { Curve }
import ./line { Garment }
import ./low_point { is_low_point_clear }
import ./point { Point }
import ./round { Round }

// Angles are in degrees. A garment that bends the rope less than this needn't be drawn.
const plain_kink = 13.0

// A corner counts for a kink if it has this share of the kink's own bend.
const least_share = 0.3

// A corner that's this sharp is a mistake, unless a garment accounts for it.
const stray_corner = 25.0

// How far a corner may be from its garment, in metres.
const leeway = 0.7

// A freehand stroke seldom starts right on a post, so a hook this near to one is forgiven.
const post_leeway = 1.0

// How many metres of line, to each side, can show that a bend is a corner. The shortest won't do
// for a kink, since a quick sweep is made of short straight pieces, which mustn't earn marks.
const kink_reaches = [0.9, 1.2, 1.5]
const stray_reaches = [0.6, 0.9, 1.2, 1.5]

pub data Kink { garment: Garment, at: Point, degrees: F64, is_drawn: Bool }

fn is_near(corner: Corner, x: F64) -> Bool { (corner.x - x).abs() <= leeway }

// `kinks` are those that should be drawn, from left to right. `strays` are the sharp corners that
// no garment makes.
pub data Reading { kinks: List<Kink>, strays: List<Point> }

// Where a garment's corner is looked for.
data Place { garment: Garment, x: F64 }

// Reads the sketch in the way that finds the most kinks, and then the fewest strays.
pub fn read(round: Round, sketch: Curve) -> Reading {
  (wanted, sharp) = (wanted_kinks(round), sharp_corners(sketch))
  drawn = corners.find(with_sag_of(sketch, round.curve()), kink_reaches)
  readings = placings(round, sketch).map(places => Reading {
    kinks: pair_up(wanted, drawn, places),
    strays: strays(sharp, places, sketch),
  })

  readings.min_by(it => (it.kinks.count(kink => not kink.is_drawn), it.strays.size))
    else panic("The garments can always stay where they are.")
}

// The sharpest comes first, and is wanted however slight it is.
fn wanted_kinks(round: Round) -> List<Kink> {
  rope = round.curve()
  var kinks = round.line.garments.map(garment => {
    at = round.peg_of(garment)
    Kink { garment, at, degrees: rope.bend_at(at.x), is_drawn: false }
  })

  kinks.sort_by(kink => -kink.degrees)
  kinks.truncate(max(1, kinks.count(kink => kink.degrees >= plain_kink)))
  kinks
}

// Every way for each garment either to stay where it is or to move with the low point, without
// passing another. In the first, they all stay, and with no clear low point that's the only way.
fn placings(round: Round, sketch: Curve) -> List<List<Place>> {
  if not is_low_point_clear(round) {
    return [round.line.garments.map(garment => Place { garment, x: round.peg_of(garment).x })]
  }

  rope = round.curve()
  var found: List<List<Place>> = [[]]
  for garment in round.line.garments {
    real = round.peg_of(garment).x
    found = [real, shift_with_low_point(real, rope, sketch)].flat_map(x => {
      found.filter(it => it.all(earlier => earlier.x <= x)).map(it => it + [Place { garment, x }])
    })
  }

  found
}

// Each kink in turn takes the corner that is nearest to its place. No corner counts twice.
fn pair_up(take kinks: List<Kink>, take unused: List<Corner>, places: [Place]) -> List<Kink> {
  for edit kink in kinks {
    place = places.first_where(it => it.garment == kink.garment) else panic("It has no place.")
    least = least_share * kink.degrees
    matches = unused.filter(corner => corner.degrees >= least and is_near(corner, place.x))
    nearest = matches.min_by(corner => (corner.x - place.x).abs()) else continue
    kink.is_drawn = true
    unused.retain(corner => corner != nearest)
  }

  kinks.sorted_by(kink => kink.garment.peg)
}

// The corners that need a garment to account for them.
fn sharp_corners(sketch: Curve) -> List<Corner> {
  corners.find(sketch, stray_reaches).filter(corner => {
    from_post = min(corner.x - sketch.start().x, sketch.end().x - corner.x)
    corner.degrees.abs() >= stray_corner and from_post >= post_leeway
  })
}

// A hump is a stray even at a garment's place.
fn strays(sharp: [Corner], places: [Place], sketch: Curve) -> List<Point> {
  sharp
    .filter(corner => corner.degrees < 0.0 or not places.any(it => is_near(corner, it.x)))
    .map(corner => Point { x: corner.x, y: sketch.height_at(corner.x) })
}

// Where a part of the rope would be, if the rope had the sketch's low point.
fn shift_with_low_point(x: F64, rope: Curve, sketch: Curve) -> F64 {
  low = rope.low_point().x
  post = if x < low { rope.start().x } else { rope.end().x }
  post + (sketch.low_point().x - post) * (x - post) / (low - post)
}

// Stretches a sketch to sag as far as the rope does. The limits keep a wobble from becoming a
// corner.
fn with_sag_of(sketch: Curve, rope: Curve) -> Curve {
  stretch = (greatest_sag(rope) / max(greatest_sag(sketch), 0.01)).clamp(0.5, 2.5)
  Curve { points: sketch.points.map(it => it - Point { y: sketch.sag_of(it) * (stretch - 1.0) }) }
}

fn greatest_sag(curve: Curve) -> F64 { curve.points.map(it => curve.sag_of(it)).max() else 0.0 }
