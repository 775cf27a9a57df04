import random
import ./days { Day }
import ./deal { deal }
import ./examples { flat_ground, level_line, offer, pinned_at, triangle_line, with_pins }
import ./line { Garment, Line }
import ./setup { Change, Move, changed }
import ./sketch { Sketch }
import ./week { WeekNumber }

fn judge_corners(line: Line, corners: [(F64, F64)]) -> Verdict {
  round = offer(line, flat_ground(0.0)) else panic("The line was refused.")
  points = [line.left] + corners.map(((x, y)) => Point { x, y }) + [line.right]
  judge(round, Curve { points })
}

fn Verdict.parts(self) -> (Int, Int, Int) { (@depth_marks(), @low_point_marks(), @kink_marks()) }

test "a sketch that is only too shallow loses only the marks for depth" {
  verdict = judge_corners(triangle_line(), [(5.6, 4.0)])
  expect verdict.depth == Depth { drawn: 400, real: 480 }
  expect verdict.parts() == (20, 30, 30) and verdict.score() == 80
}

test "a sketch whose corner is only in the wrong place loses only the marks for the low point" {
  verdict = judge_corners(triangle_line(), [(6.6, 3.2)])
  expect verdict.low_point == LowPoint { drawn: 460, real: 360 }
  expect verdict.parts() == (40, 16, 30)
}

test "a smooth curve through the right low point loses only the marks for kinks" {
  smooth = List.filled_by(99, i => {
    x = 2.1 + F64(i) / 10.0
    away = if x < 5.6 { (5.6 - x) / 3.6 } else { (x - 5.6) / 6.4 }
    (x, 3.2 + 4.8 * away * away)
  })

  verdict = judge_corners(triangle_line(), smooth)
  expect verdict.parts() == (40, 30, 0) and verdict.strays.is_empty()
}

test "one corner doesn't do for two garments, and a slight kink isn't asked for" {
  garments = [
    Garment { kind: :overcoat, kilograms: 10, peg: 18 },
    Garment { kind: :sheet, kilograms: 6, peg: 24 },
    Garment { kind: :socks, kilograms: 1, peg: 36 },
  ]
  verdict = judge_corners(level_line(46, garments), [(6.1, 5.4)])
  expect verdict.kinks.map(it => (it.garment.peg, it.is_drawn)) == [(18, true), (24, false)]
}

test "a zigzag can't collect the marks for kinks" {
  zigzag = List.filled_by(11, i => (3.2 + 0.8 * F64(i), if i % 2 == 1 { 3.2 } else { 4.2 }))
  expect judge_corners(triangle_line(), zigzag).kink_marks() == 0
}

test "a corner far from any garment is a stray" {
  verdict = judge_corners(triangle_line(), [(5.6, 3.2), (10.0, 4.0)])
  expect verdict.strays.size == 1
    and verdict.strays[0].distance_to(Point { x: 10.0, y: 4.0 }) < 0.06
  expect verdict.parts() == (40, 30, 24)
}

// Draws over the rope with its sag scaled, and with a hand that shakes by up to `shake` metres.
pub fn traced(round: Round, scale: F64, shake: F64) -> Curve {
  rope = round.curve()
  var sketch = Sketch(round.line), rng = random.new(1), last = rope.start()
  for joint in rope.points {
    next = joint
      - Point { y: rope.sag_of(joint) * (scale - 1.0) + shake * (2.0 * rng.float() - 1.0) }
    sketch.draw(last, next)
    last = next
  }

  sketch.curve()
}

test "tracing the rope earns full marks in any round" (week: u32, day: Day) {
  round = deal(week, day)
  expect judge(round, traced(round, 1.0, 0.0)).score() == 100
}

pub fn pinned(round: Round) -> Curve {
  with_pins(round, round.line.garments.map(it => round.peg_of(it)))
}

test "pinning just the pegs earns full marks in any round" (week: u32, day: Day) {
  round = deal(week, day)
  expect judge(round, pinned(round)).score() == 100
}

test "an unsteady hand costs nothing for kinks in the first hundred weeks" {
  set_time_limit(120s)
  round = deal(each(1..=100), each(Day.all))
  expect judge(round, traced(round, 1.0, 0.01)).kink_marks() == 30

  // A shake of 2.5 cm can flatten a corner by 11 degrees, which would rub out a faint one.
  verdict = judge(round, traced(round, 1.0, 0.025))
  expect verdict.strays.is_empty() and verdict.kinks.all(it => it.is_drawn or it.degrees < 19.0)
}

// In these rounds, and no others, a shake of 2.5 cm hides a kink of 26 degrees or more.
pub const spoiled_by_a_shake: List<(Int, Day)> = [
  (16_190, :friday),
  (23_313, :friday),
  (56_366, :friday),
  (59_852, :friday),
  (61_984, :friday),
  (73_595, :friday),
  (88_049, :friday),
]

// In a few rounds, a shake makes a faint corner look like a sweep, and it isn't believed.
test "an unsteady hand can only hide a faint kink, in all but seven rounds" (
  number: WeekNumber,
  day: Day,
) {
  round = deal(number, day)
  (shake, faint) = each((0.01, 15.0), (0.025, 26.0))
  verdict = judge(round, traced(round, 1.0, shake))
  expect verdict.strays.is_empty()
  expect verdict.kinks.any(it => not it.is_drawn and it.degrees >= faint)
    == (shake == 0.025 and spoiled_by_a_shake.has((number, day)))
}

test "in those seven rounds, a shake of 2.5 cm hides every kink" {
  (number, day) = each(spoiled_by_a_shake)
  round = deal(number, day)
  expect judge(round, traced(round, 1.0, 0.025)).kinks_drawn() == 0
}

test "misjudging the sag costs nothing for kinks" (number: WeekNumber, day: Day, is_shallow: Bool) {
  round = deal(number, day)
  verdict = judge(round, traced(round, if is_shallow { 0.5 } else { 1.3 }, 0.0))
  expect verdict.kink_marks() == 30 and verdict.depth_marks() < 40
}

test "a trace of half the sag keeps a kink that's only just sharp enough to be asked for" {
  round = deal(94_780, :thursday)
  verdict = judge(round, traced(round, 0.5, 0.0))
  expect verdict.kinks.map(it => (it.degrees.round(), it.is_drawn)) == [(61.0, true), (13.0, true)]
}

// Between uneven posts, a shallower line really is lowest somewhere else.
test "between level posts, misjudging the sag only costs a mark for a nearly flat low point" (
  number: WeekNumber,
  is_shallow: Bool,
) {
  round = deal(number, each(Day.all.filter(it => not it.is_uneven)))
  verdict = judge(round, traced(round, if is_shallow { 0.5 } else { 1.3 }, 0.0))
  bottom = round.curve().low_point().y
  is_nearly_flat = round.joints.count(it => it.y < bottom + 0.03) > 1
  expect verdict.low_point_marks() >= if is_shallow and is_nearly_flat { 29 } else { 30 }
}

// The rope's next joint is 2.4 cm above its lowest. At half the sag, three columns are level to
// within a centimetre, and the sketch's low point is the middle one.
test "a trace of half the sag gets 29 for the low point on Monday of week 10271" {
  round = deal(10_271, :monday)
  verdict = judge(round, traced(round, 0.5, 0.0))
  expect verdict.low_point.error() == -17 and verdict.parts() == (12, 29, 30)
}

test "the quilt doesn't take its neighbour's corner when a shallow sketch is lowest there" {
  round = deal(each(142, 894), :sunday)
  expect judge(round, traced(round, 0.5, 0.0)).kinks.map(it => it.is_drawn) == [true, true]
}

// On Monday of week 1, the one overcoat hangs at (5.84, 4.29).
test "one garment doesn't account for two corners that are 3 m apart" {
  round = deal(1, :monday)
  verdict = judge(round, with_pins(round, [Point { x: 5.85, y: 4.3 }, Point { x: 8.85, y: 4.2 }]))
  expect verdict.kinks_drawn() == 1 and verdict.strays.map(it => it.x.round_to(2)) == [8.85]
}

test "a corner that's right keeps its tick when another moves with the low point" {
  round = deal(8, :thursday)
  bottom = round.curve().low_point()
  pegs = round.line.garments.map(it => round.peg_of(it))
  sketch = with_pins(round, pegs.map(it => if it == bottom { it + Point { x: -1.2 } } else { it }))
  verdict = judge(round, sketch)
  expect verdict.kinks.map(it => it.is_drawn) == [true, true] and verdict.strays.is_empty()
}

type Centimetres = Int where -250 <= it <= 250

// Each of the first five bits of `carried` says whether a garment moves along with the low point.
test "a misplaced low point costs no kink that still has a clear corner, moved with it or not" (
  number: WeekNumber,
  day: Day,
  miss: Centimetres,
  carried: u8,
) {
  round = deal(number, day)
  rope = round.curve()
  bottom = rope.low_point()
  var pins = List<Point>()
  for i, garment in round.line.garments {
    peg = round.peg_of(garment)
    post = if peg.x < bottom.x { rope.start() } else { rope.end() }
    is_carried = peg == bottom or (carried >> i) & 1 == 1
    share = if is_carried { (peg.x - post.x) / (bottom.x - post.x) } else { 0.0 }
    pins.push(peg + Point { x: share * F64(miss) / 100.0 })
  }

  // This leaves out sketches whose corners have crowded together, flattened or turned into humps.
  path = [rope.start()] + pins + [rope.end()]
  for i in 1..path.size {
    if path[i].x - path[i - 1].x < 0.7 { return }
  }

  sketch = with_pins(round, pins)
  corners = sketch.points[1..=pins.size]
  if corners.any(it => sketch.bend_at(it.x) < -20.0) { return }

  verdict = judge(round, sketch)
  expect verdict.strays.is_empty()

  // A corner between two garments' places could be either's, so this only counts them.
  clear = verdict.kinks.count(kink => {
    index = round.line.garments.find(kink.garment) else panic("It isn't on the line.")
    sketch.bend_at(corners[index].x) >= max(13.0, kink.degrees / 2.0)
  })

  expect verdict.kinks_drawn() >= clear
}

// The pins are 1.5 m apart, which is too far for two to be parts of one blunt corner.
test "each garment accounts for one sharp corner at most" (
  number: WeekNumber,
  day: Day,
  drops: (u8, u8, u8, u8, u8),
) {
  round = deal(number, day)
  var pins = List<Point>()
  for i, drop in [drops.0, drops.1, drops.2, drops.3, drops.4] {
    pins.push(round.line.left + Point { x: 1.2 + 1.5 * F64(i), y: -F64(drop) / 60.0 })
  }

  sketch = with_pins(round, pins)
  turns = sketch.points[1..=5].map(it => sketch.bend_at(it.x))
  (dips, humps) = (turns.count(it => it > 25.1), turns.count(it => it < -25.1))
  expect judge(round, sketch).strays.size >= humps + max(0, dips - round.line.garments.size)
}

// The overcoat hangs 1.3 m from the left post, which is at 2.25 m.
test "a pin half a metre from a post is a corner" {
  round = deal(4, :monday)
  expect judge(round, with_pins(round, [Point { x: 2.75, y: 4.9 }])).kinks_drawn() == 1
}

test "a V catches Monday's kink wherever the pad lets its tip go" (number: WeekNumber, drop: u8) {
  round = deal(number, :monday)
  y = round.line.left.y - 1.0 - F64(drop) / 85.0
  for column in 20..=120 {
    verdict = judge(round, with_pins(round, [Point { x: F64(column) / 10.0, y }]))
    expect verdict.kink_marks() == 30
  }
}

type Millimetres = Int where -1000 <= it <= 104

// Depth is rounded to whole centimetres, so 104 mm is the most that still reads as 10.
test "no sketch earns marks for a low point unless it dips more than 10 cm" (
  number: WeekNumber,
  day: Day,
  drops: List<(u8, Millimetres)>,
) {
  round = deal(number, day)
  brim = min(round.line.left.y, round.line.right.y)
  pins =
    drops.map(((across, down)) => Point { x: F64(across) / 20.0, y: brim - F64(down) / 1000.0 })
  expect judge(round, with_pins(round, pins)).low_point_marks() == 0
}

test "a dip of 11 cm or more is marked by its place alone" (
  number: WeekNumber,
  day: Day,
  miss: Centimetres,
) {
  round = deal(number, day)
  bottom = round.curve().low_point()
  brim = min(round.line.left.y, round.line.right.y)
  down = each(0.106, 0.11, 0.5, 3.0)
  sketch = with_pins(round, [Point { x: bottom.x + F64(miss) / 100.0, y: brim - down }])
  across = [sketch.points[1], bottom].map(it => centimetres(it.x - round.line.left.x))
  expect judge(round, sketch).low_point_marks() == marks.low_point(across[0] - across[1])
}

fn hung(day: Day, changes: [Change]) -> Round {
  :clear(round) = changed(1, day, changes).prospect() else panic("It's too low.")
  round
}

// The pins are across from the left post, and down from the lower one.
fn judge_pins(round: Round, pins: [(F64, F64)]) -> Verdict { judge(round, pinned_at(round, pins)) }

const twin_overcoats: List<Change> = [:add(:overcoat, 13), :weight(1, 9)]

test "a line with a level bottom has no low point, and is marked out of 70" {
  round = hung(:monday, twin_overcoats)
  expect measure(round) == Hang { depth: 249, low_point: none }
  both = judge_pins(round, [(3.75, 2.49), (5.75, 2.49)])
  expect both.parts() == (40, 0, 30) and (both.score(), both.out_of()) == (70, 70)
  expect judge_pins(round, [(3.75, 2.49)]).kinks.map(it => it.is_drawn) == [true, false]
}

test "with no clear low point, a kink isn't looked for at the sketch's low point" {
  verdict = judge_pins(hung(:monday, twin_overcoats), [(each(2.0, 4.75, 7.5), 2.49)])
  expect verdict.kinks_drawn() == 0 and verdict.strays.size == 1
}

test "a line that never dips below the lower post has no depth and no low point" {
  alone = List.filled(4, Change.take_off(1))
  round = hung(:friday, alone + [:peg(0, 16), :rope(20)])
  expect measure(round) == Hang { depth: 0, low_point: none }
  expect judge_pins(round, [(7.96, -0.72)]).score() == 70
}

test "pinning the pegs of a changed line earns all the marks for kinks" (
  number: WeekNumber,
  day: Day,
  moves: List<Move>,
) {
  :clear(round) = changed(number, day, moves.map(it => it.change())).prospect() else return
  expect judge(round, pinned(round)).kink_marks() == 30
}

// The posts are 8.73 m apart, which leaves the least slack of any line.
test "so it does when five garments share the slightest bend that there is" {
  crowded: List<Change> = [:take_off(1), :peg(0, 3), :rope(18)]
  socks = [6, 9, 12, 15].map(notch => Change.add(:socks, notch))
  kilograms = each(1, 40)
  weights = List.filled_by(5, index => Change.weight(index, kilograms))
  :clear(round) =
    changed(13, :thursday, crowded + socks + weights).prospect() else panic("Too low.")
  expect round.line.garments.size == 5 and round.line.length() == 9.0
  expect judge(round, pinned(round)).kink_marks() == 30
}
