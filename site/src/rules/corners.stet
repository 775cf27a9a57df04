// Finds the corners in a sketch. A corner is a place where the turn is gathered, with straighter
// line on both sides, so a bend alone doesn't make one: an even sweep bends too. To tell them
// apart, the line around each bend is fitted with a corner and with a sweep.
import ./curve { Curve, bend_reach }
import ./point { Point }
import ./sketch { column_width, pin_room }

// In degrees. A slighter bend is never a corner.
const faintest_corner = 8.0

// From far off, a tight sweep can look like a point. So it's looked for within this many metres.
const close_reach = 0.6

// What a bend turns out to be. A sweep has to fit `margin` times better than a corner for it to be
// plainly smooth, and the other way round for a faint or a plain corner. Even a steady hand is off
// by a few millimetres, so the winner is taken to miss by a further `slack` metres.
table Clarity | margin: F64 | slack: F64 {
  smooth      | 2.0         | 0.006
  faint       | 1.2         | 0.002
  plain       | 3.0         | 0.006
}

fn Clarity.is_shown_by(self, winner: F64, loser: F64) -> Bool {
  loser > @margin * (winner + @slack * @slack)
}

// `degrees` is negative on a hump.
pub data Corner { x: F64, degrees: F64 }

// No two of the corners found are parts of the same one. The line is fitted over each of `reaches`,
// in metres to each side of a bend.
pub fn find(curve: Curve, reaches: [F64]) -> List<Corner> {
  var found = List<Corner>(), has_plain_corner = false
  for bend in bends(curve).sorted_by(it => -it.degrees.abs()) {
    is_apart = found.all(other => (other.x - bend.x).abs() > bend_reach)
    if has_plain_corner and not is_apart { continue }
    clarity = clarity_at(curve, bend.x, reaches)
    if clarity == :plain { has_plain_corner = true }
    if clarity != :smooth and is_apart { found.push(bend) }
  }

  // A wobble in a sweep can pass for a faint corner, so those aren't believed on their own.
  if has_plain_corner { found } else { [] }
}

// Close to a post there's too little line to fit, so only a pin can be a corner there.
fn bends(curve: Curve) -> List<Corner> {
  (first, last) = (curve.start().x + bend_reach + 0.1, curve.end().x - bend_reach)
  var places = List<F64>(), x = first
  while x < last {
    places.push(x)
    x += 0.05
  }

  for point in curve.points[1..curve.points.size - 1] {
    is_near_post = point.x < first or point.x > last - 0.05
    if is_near_post and is_pinned(curve, point.x) { places.push(point.x) }
  }

  places
    .map(it => Corner { x: it, degrees: curve.bend_at(it) })
    .filter(it => it.degrees.abs() >= faintest_corner)
}

fn clarity_at(curve: Curve, x: F64, reaches: [F64]) -> Clarity {
  if is_pinned(curve, x) { return :plain }
  (close_corner, close_sweep) = misfits(around(curve, x, close_reach))
  if Clarity.smooth.is_shown_by(close_sweep, close_corner) { return :smooth }

  var clarity = Clarity.smooth
  for reach in reaches {
    (corner, sweep) = misfits(around(curve, x, reach))
    if Clarity.plain.is_shown_by(corner, sweep) { return :plain }
    if Clarity.faint.is_shown_by(corner, sweep) { clarity = :faint }
  }

  clarity
}

// A pin is a corner however near the next one is. It's the only point in the room that it clears.
fn is_pinned(curve: Curve, x: F64) -> Bool {
  room = (F64(pin_room) + 0.5) * column_width
  [only] = curve.points.filter(it => (it.x - x).abs() < room) else return false
  only.x.is_near(x, 0.01)
}

// The line to each side of `x`, measured across from there. It leaves out the posts, which a stroke
// seldom quite meets.
fn around(curve: Curve, x: F64, reach: F64) -> List<Point> {
  columns = (reach / column_width).round().to_int_clamped()
  List
    .filled_by(2 * columns + 1, i => F64(i - columns) * column_width)
    .filter(across => curve.start().x + 0.01 < x + across < curve.end().x - 0.01)
    .map(across => Point { x: across, y: curve.height_at(x + across) })
}

// The mean squares by which the points miss the best corner and the best sweep.
fn misfits(points: [Point]) -> (F64, F64) {
  across = points.map(it => it.x)
  heights = less_straight_line(points.map(it => it.y), across)

  // A corner has two straight arms, or one that's straight and one that curves on from the tip.
  var corner = F64.infinity()
  for curved_side in [0.0, -1.0, 1.0] {
    arms = across.map(x => x.abs() + max(curved_side * x, 0.0).powi(2))
    corner = min(corner, left_over(heights, less_straight_line(arms, across)))
  }

  // A sweep is a parabola, whose curve may change smoothly at the bend or a little to one side.
  parabola = less_straight_line(across.map(x => x * x), across)
  off_parabola = less(heights, parabola)
  var sweep = F64.infinity()
  for join in [0.0, -0.3, 0.3] {
    change = less_straight_line(across.map(x => max(x - join, 0.0).powi(2)), across)
    sweep = min(sweep, left_over(off_parabola, less(change, parabola)))
  }

  // On a steep line, a small slip sideways is a large one in height. So measure square to the line.
  run = points[points.size - 1] - points[0]
  scale = F64(points.size) * (1.0 + (run.y / run.x).powi(2))
  (corner / scale, sweep / scale)
}

// Takes away the straight line that fits best.
fn less_straight_line(take values: List<F64>, across: [F64]) -> List<F64> {
  count = F64(across.size)
  (middle, mean) = (across.sum() / count, values.sum() / count)
  spread = dot(across, across) - count * middle * middle
  slope = (dot(values, across) - count * middle * mean) / spread
  for i, x in across { values[i] -= mean + slope * (x - middle) }

  values
}

// Takes away the multiple of `shape` that fits best.
fn less(take values: List<F64>, shape: [F64]) -> List<F64> {
  multiple = dot(values, shape) / dot(shape, shape)
  for i, height in shape { values[i] -= multiple * height }

  values
}

// The sum of the squares that `less` would leave.
fn left_over(values: [F64], shape: [F64]) -> F64 {
  dot(values, values) - dot(values, shape).powi(2) / dot(shape, shape)
}

fn dot(first: [F64], second: [F64]) -> F64 {
  var sum = 0.0
  for i, value in first { sum += value * second[i] }

  sum
}
