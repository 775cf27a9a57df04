// Makes up the rounds. The same week and day always give the same round, so a week can be shared.
import random { Rng }
import ./days { Day }
import ./ground { Ground, Valley, picture_width }
import ./line { Garment, Kind, Line }
import ./low_point { has_one_clear_low_point, is_low_point_clear }
import ./notches { links_per_notch, metres_per_notch, most_notches, notches_apart }
import ./point { Point }
import ./round { Round }
import ./statics

// At least one line in ten is good on any day, so this is never reached in practice.
const most_attempts = 1000

pub fn deal(week: Int, day: Day) -> Round {
  claim has_one_clear_low_point(result)

  var rng = random.stream(week, Int(day))
  for _ in 0..most_attempts {
    if attempt(edit rng, day) is some(round) { return round }
  }

  panic("No line could be found for {day.label}.")
}

fn attempt(edit rng: Rng, day: Day) -> Round? {
  claim if result is some(round) { has_one_clear_low_point(round) }

  line = random_line(edit rng, day)
  ground = Ground.between(line.left, line.right, random_valley(edit rng))
  round = try Round.of(line, ground, statics.settle(line))

  // Otherwise it wouldn't be fair to ask for the low point.
  if is_low_point_clear(round) { round } else { none }
}

// Stet promises that `below` gives the same numbers in every release, and doesn't for `between`.
fn between(edit rng: Rng, low: Int, high: Int) -> Int { low + rng.below(high - low + 1) }

fn random_line(edit rng: Rng, day: Day) -> Line {
  (left, right) = random_posts(edit rng, day.is_uneven)
  taut_notches = (left.distance_to(right) / metres_per_notch).ceil().to_int_clamped()
  notches = min(taut_notches + between(edit rng, 1, 5), most_notches)
  garments = random_garments(edit rng, days.basket(day), notches)
  Line { left, right, links: notches * links_per_notch, garments }
}

fn random_posts(edit rng: Rng, is_uneven: Bool) -> (Point, Point) {
  span = F64(between(edit rng, 17, 19)) / 2.0
  var heights = if is_uneven { [7.4, 7.4 - F64(between(edit rng, 2, 4)) / 2.0] } else { [7.0, 7.0] }
  rng.shuffle(edit heights)
  margin = (picture_width - span) / 2.0
  (Point { x: margin, y: heights[0] }, Point { x: margin + span, y: heights[1] })
}

// Spaces the garments as closely as they may go, and then shares out the notches that are left
// over.
fn random_garments(edit rng: Rng, take kinds: List<Kind>, notches: Int) -> List<Garment> {
  rng.shuffle(edit kinds)
  spare_notches = notches - (kinds.size + 1) * notches_apart
  var shifts = List<Int>()
  for _ in kinds { shifts.push(between(edit rng, 0, spare_notches)) }
  shifts.sort()

  var garments = List<Garment>()
  for i, kind in kinds {
    peg = ((i + 1) * notches_apart + shifts[i]) * links_per_notch
    garments.push(Garment { kind, kilograms: between(edit rng, kind.lightest, kind.heaviest), peg })
  }

  garments
}

fn random_valley(edit rng: Rng) -> Valley {
  top = Point { x: 5.5 + 3.0 * rng.float(), y: 0.8 + 0.6 * rng.float() }
  Valley { floor: 0.6, top }
}
