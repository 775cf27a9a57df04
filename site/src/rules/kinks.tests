// Sketches are dragged as a player drags them. Places are in metres, across from the left post and
// then down from the lower one.
import ./days { Day }
import ./deal { deal }
import ./sketch { Sketch }
import ./verdict { Verdict, judge }

fn place(round: Round, across: F64, down: F64) -> Point {
  Point { x: round.line.left.x + across, y: round.curve().brim() - down }
}

// One stroke from post to post, on which the pointer is heard every `step` metres.
fn dragged(round: Round, height_at: fn(F64) -> F64, step: F64 = 0.1) -> Curve {
  (left, right) = (round.line.left, round.line.right)
  var sketch = Sketch(round.line), x = left.x, last = left
  while x < right.x {
    x = min(x + step, right.x)
    next = Point { x, y: height_at(x) }
    sketch.draw(last, next)
    last = next
  }

  sketch.curve()
}

// The height of two half parabolas that start at the posts and meet, level, at `bottom`.
fn bowl(round: Round, bottom: Point, x: F64) -> F64 {
  post = if x < bottom.x { round.line.left } else { round.line.right }
  bottom.y + (post.y - bottom.y) * ((x - bottom.x) / (post.x - bottom.x)).powi(2)
}

fn judge_bowl(week: Int, day: Day, across: F64, down: F64) -> Verdict {
  round = deal(week, day)
  judge(round, dragged(round, x => bowl(round, place(round, across, down), x)))
}

fn ticks(verdict: Verdict) -> List<Text> {
  verdict.kinks.map(it => "{it.garment.kind.name} {if it.is_drawn { "drawn" } else { "missing" }}")
}

test "a bowl that's right in all else misses both overcoats, and scores 70" {
  verdict = judge_bowl(2, :friday, 3.03, 2.51)
  expect ticks(verdict) == ["overcoat missing", "overcoat missing"] and verdict.strays.is_empty()
  expect verdict.depth_marks() == 40 and verdict.low_point_marks() == 30 and verdict.score() == 70
}

test "a bowl misses the quilt" {
  verdict = judge_bowl(1, :saturday, 7.6, 2.32)
  expect ticks(verdict) == ["quilt missing"] and verdict.kink_marks() == 0
}

test "a bowl with one tight side has no corner" {
  verdict = judge_bowl(4, :monday, 1.3, 2.13)
  expect ticks(verdict) == ["overcoat missing"] and verdict.strays.is_empty()
}

test "a plain parabola misses even a faint kink" {
  expect ticks(judge_bowl(12, :tuesday, 4.25, 2.9)) == ["sheet missing", "trousers missing"]
}

test "a corner counts beside a sweep, and the sweep doesn't" {
  round = deal(12, :tuesday)
  tip = place(round, 4.0, 2.9)
  straight = Curve { points: [round.line.left, tip] }
  sketch = dragged(round, x => if x < tip.x { straight.height_at(x) } else { bowl(round, tip, x) })
  verdict = judge(round, sketch)
  expect ticks(verdict) == ["sheet drawn", "trousers missing"] and verdict.kink_marks() == 15
}

test "two pins catch both overcoats" {
  round = deal(2, :friday)
  var sketch = Sketch(round.line)
  sketch.add_pin(place(round, 1.3, 1.5))
  sketch.add_pin(place(round, 3.0, 2.5))
  verdict = judge(round, sketch.curve())
  expect ticks(verdict) == ["overcoat drawn", "overcoat drawn"] and verdict.score() == 100
}

// The height of a curve whose corners are rounded off over 15 cm to each side.
fn rounded(curve: Curve, x: F64) -> F64 {
  if min(x - curve.start().x, curve.end().x - x) < 0.15 { return curve.height_at(x) }
  List.filled_by(15, i => curve.height_at(x + 0.02 * F64(i - 7))).sum() / 15.0
}

test "a V with a rounded tip catches the quilt" {
  round = deal(1, :saturday)
  sharp = Curve { points: [round.line.left, place(round, 7.6, 2.3), round.line.right] }
  verdict = judge(round, dragged(round, x => rounded(sharp, x)))
  expect ticks(verdict) == ["quilt drawn"] and verdict.kink_marks() == 30
}

test "a shallow pin catches the quilt" {
  round = deal(1, :saturday)
  var sketch = Sketch(round.line)
  sketch.add_pin(place(round, 7.6, 1.2))
  verdict = judge(round, sketch.curve())
  expect (verdict.depth_marks(), verdict.low_point_marks(), verdict.kink_marks()) == (10, 30, 30)
}
