import ./days { Day }
import ./deal { deal }
import ./line { Kilograms }
import ./week { WeekNumber }

pub fn changed(number: WeekNumber, day: Day, changes: [Change]) -> Setup {
  var setup = Setup.of(deal(number, day).line) else panic("The day's line was refused.")
  for change in changes { setup.apply(change) }

  setup
}

fn pegs(setup: Setup) -> List<F64> { setup.line.garments.map(it => it.metres()) }

test "any day's line is within the limits" (number: WeekNumber, day: Day) {
  line = deal(number, day).line
  expect Setup.of(line)?.line == line
}

test "Tuesday's trousers move from 3 m to 7 m, and nothing makes way for them" {
  expect pegs(changed(1, :tuesday, [:peg(1, 0)])) == [1.5, 3.0, 8.5]
  expect pegs(changed(1, :tuesday, [:peg(1, 20)])) == [1.5, 7.0, 8.5]
}

test "the rope is stopped by the last peg, by the posts and by the ruler" {
  shortest = changed(1, :tuesday, [:rope(0)])
  expect shortest.line.length() == 10.0 and pegs(shortest) == [1.5, 5.5, 8.5]
  expect changed(1, :tuesday, [:rope(25)]).line.length() == 12.0

  // Monday's posts are 9.5 m apart, and Friday's are 9.71 m apart on the slope.
  expect changed(1, :monday, [:rope(19)]).line.length() == 10.0
  expect changed(1, :friday, [:take_off(4), :rope(0)]).line.length() == 10.0
}

test "a garment weighs from 1 to 40 kg" {
  (wanted, given) = each((0, 1), (1, 1), (40, 40), (41, 40))
  expect changed(1, :monday, [:weight(0, wanted)]).line.garments[0].kilograms == given
}

test "the last garment stays on, and there's no sixth even with room for it" {
  expect changed(1, :monday, [:take_off(0)]) == changed(1, :monday, [])
  roomy: List<Change> = [:rope(24), :peg(4, 21)]
  expect changed(1, :friday, roomy + [:add(:socks, 18)]) == changed(1, :friday, roomy)
  expect pegs(changed(1, :friday, roomy + [:take_off(0), :add(:socks, 18)])).has(9.0)
}

test "a new garment takes its place in the order, at its lightest" {
  garments = changed(1, :tuesday, [:add(:quilt, 7)]).line.garments
  expect garments.map(it => it.kind) == [:socks, :quilt, :trousers, :sheet]
  expect garments[1] == Garment { kind: :quilt, kilograms: 24, peg: 14 }
}

// These are small, so that most of them fall near the limits and on a garment.
type Near = Int where -2 <= it <= 45
type Index = Size where it <= 5

pub type Move =
  | rope(Near)
  | weight(Index, Near)
  | peg(Index, Near)
  | take_off(Index)
  | add(Kind, Near)

pub fn Move.change(self) -> Change {
  match self {
    :rope(near) => :rope(15 + near / 4)
    :weight(index, kilograms) => :weight(index, kilograms)
    :peg(index, near) => :peg(index, near / 2)
    :take_off(index) => :take_off(index)
    :add(kind, near) => :add(kind, near / 2)
  }
}

// The ticket's limits, in metres.
fn is_allowed(line: Line) -> Bool {
  places = [0.0] + line.garments.map(it => it.metres()) + [line.length()]
  for i in 1..places.size {
    if places[i] - places[i - 1] < 1.5 { return false }
  }

  (line.right.x - line.left.x).hypot(line.right.y - line.left.y) < line.length() <= 12.0
    and 1 <= line.garments.size <= 5
    and line.garments.all(it => it.kilograms <= 40)
}

// The line after the least part of a change, whether or not that's allowed.
fn one_step_on(take line: Line, change: Change) -> Line? {
  match change {
    :rope(notches) => line.links += (2 * notches - line.links).clamp(-2, 2)
    :weight(index, kilograms) => {
      edit garment = line.garments.get(index) else return none
      garment.kilograms =
        try Kilograms.of(garment.kilograms + (kilograms - garment.kilograms).clamp(-1, 1))
    }
    :peg(index, notch) => {
      edit garment = line.garments.get(index) else return none
      garment.peg += (2 * notch - garment.peg).clamp(-2, 2)
    }
    :take_off(index) => if index < line.garments.size { line.garments.remove(index) }
    :add(kind, notch) => {
      line.garments.push(Garment { kind, kilograms: kind.lightest, peg: try Size.of(2 * notch) })
      line.garments.sort_by(it => it.peg)
    }
  }

  line
}

test "a change goes a step at a time, until it's done or the next step would break a limit" (
  number: WeekNumber,
  day: Day,
  moves: List<Move>,
) {
  var setup = changed(number, day, []), model = deal(number, day).line
  for move in moves {
    setup.apply(move.change())
    for _ in 0..if move is :take_off(_) | :add(_, _) { 1 } else { 50 } {
      next = one_step_on(model, move.change()) else break
      if is_allowed(next) { model = next }
    }

    expect setup.line == model
  }
}

test "any day's line clears the gorge, and hangs as it did in the week" (
  number: WeekNumber,
  day: Day,
) {
  :clear(round) = changed(number, day, []).prospect() else panic("It's too low.")
  expect round.joints == deal(number, day).joints
}

// Judges the solver's shape by the gorge's three heights, and says whether the page agrees.
pub fn is_judged_rightly(setup: Setup) -> Bool {
  line = setup.line
  joints = statics.settle(line)
  low_garments = line.garments.filter(it => {
    (peg, half) = (joints[it.peg], it.kind.width / 2.0)
    is_low(line, peg.x - half, peg.x + half, peg.y - it.kind.height)
  })

  var is_rope_low = false
  for i in 0..line.links {
    (from, to) = (joints[i], joints[i + 1])
    if is_low(line, from.x, to.x, min(from.y, to.y)) { is_rope_low = true }
  }

  match setup.prospect() {
    :clear(_) => low_garments.is_empty() and not is_rope_low
    :too_low(some(garment)) => low_garments.first() == garment
    :too_low(none) => low_garments.is_empty() and is_rope_low
  }
}

fn is_low(line: Line, left: F64, right: F64, bottom: F64) -> Bool {
  bottom - 0.2 < 0.5
    or (left <= line.left.x + 0.25 and bottom - 0.2 < line.left.y - 1.5)
    or (right >= line.right.x - 0.25 and bottom - 0.2 < line.right.y - 1.5)
}

test "a line is only refused for the ground, and the leftmost garment at fault is blamed" (
  number: WeekNumber,
  day: Day,
  moves: List<Move>,
) {
  expect is_judged_rightly(changed(number, day, moves.map(it => it.change())))
}

test "the lightest and heaviest loads are judged rightly, on every length of rope" {
  (day, notches, kilograms) = (each(Day.all), each(18..=24), each(1, 40))
  weights = List.filled_by(5, index => Change.weight(index, kilograms))
  expect is_judged_rightly(changed(1, day, weights + [:rope(notches)]))
}

// The posts are 8.5 m apart. The trousers just clear the cliff, but the rope above them doesn't.
pub const steep_rope: List<Change> = [
  :rope(24),
  :peg(0, 21),
  :add(:trousers, 6),
  :take_off(1),
  :weight(0, 5),
]

test "the rope is blamed when all the washing is clear" {
  setup = changed(2, :monday, steep_rope)
  expect setup.prospect() == :too_low(none) and is_judged_rightly(setup)
}
