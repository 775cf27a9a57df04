// Finds the corners in a sketch. A corner is a place where the turn is gathered, with straighter
// line on both sides, so a bend alone doesn't make one: an even sweep bends too. To tell them
// apart, the line around each bend is fitted with a corner and with a sweep.
import ./curve { Curve, bend_reach }
import ./point { Point }
import ./sketch { column_width, pin_room }

// In degrees. A slighter bend is never a corner.
const faintest_corner = 8.0

// From far off, a tight sweep can look like a point. So it's looked for within this many metres.
const close_reach = 0.6

// What a bend turns out to be. A sweep has to fit `margin` times better than a corner for it to be
// plainly smooth, and the other way round for a faint or a plain corner. Even a steady hand is off
// by a few millimetres, so the winner is taken to miss by a further `slack` metres.
table Clarity | margin: F64 | slack: F64 {
  smooth      | 2.0         | 0.006
  faint       | 1.2         | 0.002
  plain       | 3.0         | 0.006
}

fn Clarity.is_shown_by(self, winner: F64, loser: F64) -> Bool {
  loser > @margin * (winner + @slack * @slack)
}

// `degrees` is negative on a hump.
pub data Corner { x: F64, degrees: F64 }

// No two of the corners found are parts of the same one. The line is fitted over each of `reaches`,
// in metres to each side of a bend.
pub fn find(curve: Curve, reaches: [F64]) -> List<Corner> {
  var found = List<Corner>(), has_plain_corner = false
  for bend in bends(curve).sorted_by(it => -it.degrees.abs()) {
    is_apart = found.all(other => (other.x - bend.x).abs() > bend_reach)
    if has_plain_corner and not is_apart { continue }
    clarity = clarity_at(curve, bend.x, reaches)
    if clarity == :plain { has_plain_corner = true }
    if clarity != :smooth and is_apart { found.push(bend) }
  }

  // A wobble in a sweep can pass for a faint corner, so those aren't believed on their own.
  if has_plain_corner { found } else { [] }
}

fn bends(curve: Curve) -> List<Corner> {
  var found = List<Corner>()
  var x = curve.start().x + bend_reach + 0.1
  while x < curve.end().x - bend_reach {
    degrees = curve.bend_at(x)
    if degrees.abs() >= faintest_corner { found.push(Corner { x, degrees }) }
    x += 0.05
  }

  found
}

fn clarity_at(curve: Curve, x: F64, reaches: [F64]) -> Clarity {
  if is_pinned(curve, x) { return :plain }
  close = around(curve, x, close_reach)
  if Clarity.smooth.is_shown_by(sweep_misfit(close), corner_misfit(close)) { return :smooth }

  var clarity = Clarity.smooth
  for reach in reaches {
    points = around(curve, x, reach)
    (corner, sweep) = (corner_misfit(points), sweep_misfit(points))
    if Clarity.plain.is_shown_by(corner, sweep) { return :plain }
    if Clarity.faint.is_shown_by(corner, sweep) { clarity = :faint }
  }

  clarity
}

// A pin is a corner however near the next one is. It's the only point in the room that it clears.
fn is_pinned(curve: Curve, x: F64) -> Bool {
  room = (F64(pin_room) + 0.5) * column_width
  [only] = curve.points.filter(it => (it.x - x).abs() < room) else return false
  only.x.is_near(x, 0.01)
}

// The line to each side of `x`, measured across from there. It leaves out the posts, which a stroke
// seldom quite meets.
fn around(curve: Curve, x: F64, reach: F64) -> List<Point> {
  columns = (reach / column_width).round().to_int_clamped()
  List
    .filled_by(2 * columns + 1, i => F64(i - columns) * column_width)
    .filter(across => curve.start().x + 0.01 < x + across < curve.end().x - 0.01)
    .map(across => Point { x: across, y: curve.height_at(x + across) })
}

// A corner has two straight arms, or one that's straight and one that curves on from the tip.
fn corner_misfit(points: [Point]) -> F64 {
  var least = F64.infinity()
  for curved_side in [0.0, -1.0, 1.0] {
    arms = points.map(it => it.x.abs() + max(curved_side * it.x, 0.0).powi(2))
    least = min(least, misfit(points, [arms]))
  }

  least
}

// A sweep is two parabolas that join smoothly, at the bend or a little to one side of it.
fn sweep_misfit(points: [Point]) -> F64 {
  var least = F64.infinity()
  for join in [0.0, -0.3, 0.3] {
    throughout = points.map(it => it.x.powi(2))
    past_join = points.map(it => max(it.x - join, 0.0).powi(2))
    least = min(least, misfit(points, [throughout, past_join]))
  }

  least
}

// The mean square by which the points miss the best mixture of a straight line and these shapes.
// Each shape has a height for each point. This is least squares, by the Gram-Schmidt process.
fn misfit(points: [Point], shapes: List<List<F64>>) -> F64 {
  var rows = [points.map(_ => 1.0), points.map(it => it.x)] + shapes + [points.map(it => it.y)]
  for later in 1..rows.size {
    for earlier in 0..later {
      share = dot(rows[later], rows[earlier]) / dot(rows[earlier], rows[earlier])
      for i in 0..points.size { rows[later][i] -= share * rows[earlier][i] }
    }
  }

  // On a steep line, a small slip sideways is a large one in height. So measure square to the line.
  left_over = rows[rows.size - 1]
  run = points[points.size - 1] - points[0]
  dot(left_over, left_over) / F64(points.size) / (1.0 + (run.y / run.x).powi(2))
}

fn dot(first: [F64], second: [F64]) -> F64 {
  var sum = 0.0
  for i, value in first { sum += value * second[i] }

  sum
}
