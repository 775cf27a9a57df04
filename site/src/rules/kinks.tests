// Sketches are dragged as a player drags them. Places are in metres, across from the left post and
// then down from the lower one.
import random
import ./days { Day }
import ./deal { deal }
import ./examples { place }
import ./sketch { Sketch }
import ./verdict { Verdict, judge }
import ./week { WeekNumber }

// A pointer lands on a whole pixel, whose size is in the picture's metres.
table Pointer | pixel: F64 {
  exact       | 0.0001
  mouse       | 0.016
  finger      | 0.038
}

// How many centimetres the pointer moves across between one event and the next.
type Step = Int where 1 <= it <= 25

// One stroke from post to post.
fn dragged(
  round: Round,
  height_at: fn(F64) -> F64,
  pointer: Pointer = :exact,
  step: Step = 10,
) -> Curve {
  (left, right) = (round.line.left, round.line.right)
  var sketch = Sketch(round.line), x = left.x, last = left
  while x < right.x {
    x = min(x + F64(step) / 100.0, right.x)
    (column, row) = ((x / pointer.pixel).round(), (height_at(x) / pointer.pixel).round())
    next = Point { x: column, y: row } * pointer.pixel
    sketch.draw(last, next)
    last = next
  }

  sketch.curve()
}

test "an exact trace earns 100 when the pointer moves less than a column at a time" {
  round = deal(25, :tuesday)
  rope = round.curve()
  verdict = judge(round, dragged(round, x => rope.height_at(x), step: 9))
  expect ticks(verdict) == ["trousers drawn", "sheet drawn"] and verdict.score() == 100
}

// In longer steps than a column, the pointer itself cuts the rope's corners.
pub fn is_traced_at_any_speed(round: Round) -> Bool {
  rope = round.curve()
  for step in 1..=10 {
    sketch = dragged(round, x => rope.height_at(x), step: step)
    if judge(round, sketch).score() < 100 { return false }
  }

  true
}

test "an exact trace earns 100 at any speed up to a column a step" (number: WeekNumber, day: Day) {
  expect is_traced_at_any_speed(deal(number, day))
}

type Sweep = parabola | ellipse | sine | catenary

// The height of two half sweeps that start at the posts and meet, level, at `bottom`.
fn bowl(round: Round, bottom: Point, x: F64, sweep: Sweep = :parabola) -> F64 {
  post = if x < bottom.x { round.line.left } else { round.line.right }
  along = (x - bottom.x) / (post.x - bottom.x)
  risen = match sweep {
    :parabola => along * along
    :ellipse => 1.0 - (1.0 - along * along).sqrt()
    :sine => 1.0 - (90.0 * along).to_radians().cos()
    :catenary => ((2.0 * along).cosh() - 1.0) / (2.0.cosh() - 1.0)
  }

  bottom.y + (post.y - bottom.y) * risen
}

// This runs straight from the left post to `tip`, and is a bowl from there on.
fn half_bowl(round: Round, tip: Point, x: F64) -> F64 {
  if x < tip.x {
    Curve { points: [round.line.left, tip] }.height_at(x)
  } else {
    bowl(round, tip, x)
  }
}

fn judge_bowl(week: Int, day: Day, across: F64, down: F64) -> Verdict {
  round = deal(week, day)
  judge(round, dragged(round, x => bowl(round, place(round, across, down), x)))
}

fn ticks(verdict: Verdict) -> List<Text> {
  verdict.kinks.map(it => "{it.garment.kind.name} {if it.is_drawn { "drawn" } else { "missing" }}")
}

test "a bowl that's right in all else misses both overcoats, and scores 70" {
  verdict = judge_bowl(2, :friday, 3.03, 2.51)
  expect ticks(verdict) == ["overcoat missing", "overcoat missing"] and verdict.strays.is_empty()
  expect verdict.depth_marks() == 40 and verdict.low_point_marks() == 30 and verdict.score() == 70
}

test "a bowl misses the quilt" {
  verdict = judge_bowl(1, :saturday, 7.6, 2.32)
  expect ticks(verdict) == ["quilt missing"] and verdict.kink_marks() == 0
}

test "a bowl with one tight side has no corner" {
  verdict = judge_bowl(4, :monday, 1.3, 2.13)
  expect ticks(verdict) == ["overcoat missing"] and verdict.strays.is_empty()
}

test "a plain parabola misses even a faint kink" {
  expect ticks(judge_bowl(12, :tuesday, 4.25, 2.9)) == ["sheet missing", "trousers missing"]
}

test "a corner counts beside a sweep, and the sweep doesn't" {
  round = deal(12, :tuesday)
  verdict = judge(round, dragged(round, x => half_bowl(round, place(round, 4.0, 2.9), x)))
  expect ticks(verdict) == ["sheet drawn", "trousers missing"] and verdict.kink_marks() == 15
}

test "two pins catch both overcoats" {
  round = deal(2, :friday)
  var sketch = Sketch(round.line)
  sketch.add_pin(place(round, 1.3, 1.5))
  sketch.add_pin(place(round, 3.0, 2.5))
  verdict = judge(round, sketch.curve())
  expect ticks(verdict) == ["overcoat drawn", "overcoat drawn"] and verdict.score() == 100
}

// The height of a curve whose corners are rounded off over 15 cm to each side.
fn rounded(curve: Curve, x: F64) -> F64 {
  if min(x - curve.start().x, curve.end().x - x) < 0.15 { return curve.height_at(x) }
  List.filled_by(15, i => curve.height_at(x + 0.02 * F64(i - 7))).sum() / 15.0
}

test "a V with a rounded tip catches the quilt" {
  round = deal(1, :saturday)
  sharp = Curve { points: [round.line.left, place(round, 7.6, 2.3), round.line.right] }
  verdict = judge(round, dragged(round, x => rounded(sharp, x)))
  expect ticks(verdict) == ["quilt drawn"] and verdict.kink_marks() == 30
}

test "a shallow pin catches the quilt" {
  round = deal(1, :saturday)
  var sketch = Sketch(round.line)
  sketch.add_pin(place(round, 7.6, 1.2))
  verdict = judge(round, sketch.curve())
  expect (verdict.depth_marks(), verdict.low_point_marks(), verdict.kink_marks()) == (10, 30, 30)
}

fn judge_sweep(week: Int, day: Day, sweep: Sweep, pointer: Pointer, step: Step) -> Verdict {
  round = deal(week, day)
  bottom = round.curve().low_point()
  judge(round, dragged(round, x => bowl(round, bottom, x, sweep), pointer, step))
}

test "a smooth sweep through the true low point has no stray, and only pixels can give it a tick" (
  week: u32,
  day: Day,
  sweep: Sweep,
  pointer: Pointer,
  step: Step,
) {
  expect judge_sweep(week, day, sweep, pointer, step).strays.is_empty()
  expect judge_sweep(week, day, sweep, :exact, step).kinks_drawn() == 0
}

type EarlyWeek = Int where 1 <= it <= 1000

// Whole pixels can happen to line up as two straight arms. Of all 2.1 million sweeps in the early
// weeks, these are the ones that get a tick.
const lucky_sweeps: List<(Int, Day, Sweep, Pointer, Int)> = [
  (695, :thursday, :sine, :finger, 25),
  (875, :saturday, :sine, :finger, 11),
  (914, :saturday, :sine, :finger, 11),
]

test "by mouse or finger, only a few lucky sweeps get a tick" (
  week: EarlyWeek,
  day: Day,
  sweep: Sweep,
  step: Step,
) {
  pointer = each(Pointer.mouse, Pointer.finger)
  expect (judge_sweep(week, day, sweep, pointer, step).kinks_drawn() > 0)
    == lucky_sweeps.has((week, day, sweep, pointer, step))
}

test "each of the lucky sweeps does get a tick" {
  (week, day, sweep, pointer, step) = each(lucky_sweeps)
  expect judge_sweep(week, day, sweep, pointer, step).kinks_drawn() > 0
}

// Of the 700 rounds in weeks 1 to 100, counts those in which a bowl gets a tick, if it's drawn by a
// mouse that wanders `size` metres to each side. The waves' length is picked for each round.
fn ticked_wobbles(size: F64, shortest: F64, longest: F64) -> Int {
  var rng = random.new(1), ticked = 0
  for week in 1..=100 {
    for day in Day.all {
      round = deal(week, day)
      bottom = round.curve().low_point()
      (length, phase) = (shortest + (longest - shortest) * rng.float(), rng.float())
      sketch = dragged(round, x => {
        bowl(round, bottom, x) + size * (360.0 * (x / length + phase)).to_radians().sin()
      }, :mouse)

      if judge(round, sketch).kinks_drawn() > 0 { ticked += 1 }
    }
  }

  ticked
}

// This is a limit of the rule, and README.md gives these counts. If they change, change it too.
test "a slow wobble in a bowl can pass for a corner, unless it's slight or its waves are long" {
  set_time_limit(120s)
  (size, shortest, longest, ticked) = each(
    (0.01, 1.5, 5.0, 0),
    (0.02, 1.5, 5.0, 3),
    (0.05, 1.5, 5.0, 124),
    (0.05, 2.0, 2.0, 579),
    (0.05, 3.0, 5.0, 0),
  )
  expect ticked_wobbles(size, shortest, longest) == ticked
}

// The bottom is from 60 cm inside one post to 60 cm inside the other, and from 0.5 m to 4 m down.
test "a bowl has no corner, however lopsided or tight" (week: u32, day: Day, across: u8, down: u8) {
  round = deal(week, day)
  room = round.line.span() - 1.2
  bottom = place(round, 0.6 + room * F64(across) / 255.0, 0.5 + 3.5 * F64(down) / 255.0)
  verdict = judge(round, dragged(round, x => bowl(round, bottom, x)))
  expect verdict.kinks_drawn() == 0 and verdict.strays.is_empty()
}

test "one corner earns nothing for the sweep beside it" (week: u32, day: Day) {
  round = deal(week, day)
  sketch = dragged(round, x => half_bowl(round, round.curve().low_point(), x))
  expect judge(round, sketch).kinks_drawn() <= 1
}

test "rounding off the rope's corners costs nothing for kinks" (week: u32, day: Day) {
  round = deal(week, day)
  rope = round.curve()
  expect judge(round, dragged(round, x => rounded(rope, x))).kink_marks() == 30
}

test "a smooth wave where nothing hangs has no strays, but a sharp notch has three" {
  // The overcoat hangs at 5.84 m, and the right post is at 11.75 m.
  round = deal(1, :monday)
  rope = round.curve()
  wave = dragged(round, x => {
    turns = 2.0 * max(x - 5.84, 0.0) / (11.75 - 5.84)
    rope.height_at(x) + 0.4 * (360.0 * turns).to_radians().sin()
  })

  verdict = judge(round, wave)
  expect verdict.strays.is_empty() and verdict.kink_marks() == 30

  notch = dragged(round, x => rope.height_at(x) + max(0.0, 0.6 - (x - 9.05).abs()))
  expect judge(round, notch).strays.size == 3
}

test "a pin is a corner even when the next one is close" {
  round = deal(1, :monday)
  var sketch = Sketch(round.line)
  sketch.add_pin(place(round, 3.2, 2.6))
  sketch.add_pin(place(round, 3.2 + each(0.4, 0.6, 0.8), 2.6))
  expect judge(round, sketch.curve()).kink_marks() == 30
}

test "a steep sweep that's dragged at just under a column a step has no corner" {
  (week, day) = each((462, Day.thursday), (485, Day.friday))
  round = deal(week, day)
  bottom = round.curve().low_point()
  sketch = dragged(round, x => bowl(round, bottom, x, :catenary), step: 9)
  expect judge(round, sketch).kinks_drawn() == 0
}
