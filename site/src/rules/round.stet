// A round that can be offered: a line, the ground under it, and where the rope comes to rest.
// The solver only proposes a shape. The rules are on this type, so the page can't hold a round
// that breaks one.
import ./curve { Curve }
import ./ground { Ground, ground_spots, picture_height, picture_width }
import ./line { Garment, Kind, Line, link_length }
import ./point { Point }

// A link's length, and the knot at the right post, are right to within this many metres.
const tolerance = 0.000005

// The least gap between the ground and anything that hangs, in metres.
const clearance = 0.2

pub type Round {
  pub readonly line: Line,
  pub readonly ground: Ground,
  pub readonly joints: List<Point>,
}
  // The rope is tied to both posts, and has all of its links, none of them stretched or shrunk.
  claim @joints.size == @line.links + 1
  claim @joints[0] == @line.left and @joints[@line.links].distance_to(@line.right) <= tolerance
  claim every i in 0..@line.links {
    (@joints[i].distance_to(@joints[i + 1]) - link_length).abs() <= tolerance
  }
  // It never doubles back, and the garments are listed in the order of their pegs.
  claim every i in 0..@line.links { @joints[i].x < @joints[i + 1].x }
  claim every garment in @line.garments { 0 < garment.peg < @line.links }
  claim every i in 1..@line.garments.size { @line.garments[i - 1].peg < @line.garments[i].peg }
  // Each link and each garment is in a box that clears the ground, and is inside the picture.
  claim every i in 0..@line.links { hangs_free(link_box(@joints[i], @joints[i + 1]), @ground) }
  claim every garment in @line.garments {
    hangs_free(garment_box(@joints[garment.peg], garment.kind), @ground)
  }

data Bounds { left: F64, right: F64, bottom: F64, top: F64 }

fn link_box(from: Point, to: Point) -> Bounds {
  Bounds { left: from.x, right: to.x, bottom: min(from.y, to.y), top: max(from.y, to.y) }
}

fn garment_box(peg: Point, kind: Kind) -> Bounds {
  half = kind.width / 2.0
  Bounds { left: peg.x - half, right: peg.x + half, bottom: peg.y - kind.height, top: peg.y }
}

// The box is in the picture, and above both ends of each straight piece of ground that's under it.
spec fn hangs_free(box: Bounds, ground: Ground) -> Bool {
  0.0 <= box.left
    and box.right <= picture_width
    and 0.0 <= box.bottom
    and box.top <= picture_height
    and every i in 1..ground_spots {
      if ground.spot(i - 1).x <= box.right and box.left <= ground.spot(i).x {
        ground.heights[i - 1] <= box.bottom - clearance
          and ground.heights[i] <= box.bottom - clearance
      }
    }
}

// Returns none unless `joints` keeps every rule.
pub fn Round.of(line: Line, ground: Ground, joints: List<Point>) -> Round? {
  claim if result is some(round) {
    identical(round.line, line)
      and identical(round.ground, ground)
      and identical(round.joints, joints)
  }

  if not (is_whole_rope(line, joints) and is_pegged_in_order(line)) { return none }
  for i in 0..line.links {
    if not has_room(link_box(joints[i], joints[i + 1]), ground) { return none }
  }

  for garment in line.garments {
    if not has_room(garment_box(joints[garment.peg], garment.kind), ground) { return none }
  }

  Round { line, ground, joints }
}

// Says why a shape was refused, if that was for a garment. It's the first that has no room.
pub fn garment_at_fault(line: Line, ground: Ground, joints: [Point]) -> Garment? {
  line.garments.first_where(it => not has_room(garment_box(joints[it.peg], it.kind), ground))
}

fn is_whole_rope(line: Line, joints: [Point]) -> Bool {
  if joints.size != line.links + 1 { return false }
  for i in 0..line.links {
    error = joints[i].distance_to(joints[i + 1]) - link_length
    if not (error.abs() <= tolerance and joints[i].x < joints[i + 1].x) { return false }
  }

  joints[0] == line.left and joints[line.links].distance_to(line.right) <= tolerance
}

fn is_pegged_in_order(line: Line) -> Bool {
  for i in 1..line.garments.size {
    if line.garments[i - 1].peg >= line.garments[i].peg { return false }
  }

  line.garments.all(garment => 0 < garment.peg < line.links)
}

fn has_room(box: Bounds, ground: Ground) -> Bool {
  claim result == hangs_free(box, ground)

  highest = box.bottom - clearance
  for i in 1..ground_spots {
    (from, to) = (ground.spot(i - 1), ground.spot(i))
    is_under = from.x <= box.right and box.left <= to.x
    if is_under and not (from.y <= highest and to.y <= highest) { return false }
  }

  0.0 <= box.left and box.right <= picture_width and 0.0 <= box.bottom and box.top <= picture_height
}

pub fn Round.curve(self) -> Curve {
  claim identical(result.points, @joints)

  Curve { points: @joints }
}

// Where a garment's peg is once the rope has settled.
pub fn Round.peg_of(self, garment: Garment) -> Point { @joints[garment.peg] }

// Measures the settled rope from end to end. It's within a millimetre of the length that was given.
pub fn Round.settled_length(self) -> F64 {
  claim (result - @line.length()).abs() <= 0.001

  var length = 0.0
  for i in 0..@line.links {
    invariant (length - F64(i) * link_length).abs() <= F64(i) * 0.000006

    link = @joints[i].distance_to(@joints[i + 1])
    proof adds_a_link(length, link, i)
    length += link
  }

  length
}

proof fn adds_a_link(length: F64, link: F64, count: Int) {
  require 0 <= count < 100
  require (length - F64(count) * link_length).abs() <= F64(count) * 0.000006
  require (link - link_length).abs() <= tolerance
  claim (length + link - F64(count + 1) * link_length).abs() <= F64(count + 1) * 0.000006
}

// Of any two garments, the one that was pegged first hangs further to the left.
pub proof fn garments_keep_their_order(round: Round, first: Size, second: Size) {
  require first < second < round.line.garments.size
  claim round.peg_of(round.line.garments[first]).x < round.peg_of(round.line.garments[second]).x

  garments = round.line.garments
  runs_rightward(round, garments[second - 1].peg, garments[second].peg)
  if first < second - 1 { garments_keep_their_order(round, first, second - 1) }
}

proof fn runs_rightward(round: Round, from: Size, to: Size) {
  require from < to <= round.line.links
  claim round.joints[from].x < round.joints[to].x

  if from < to - 1 { runs_rightward(round, from, to - 1) }
}

// This is true of every point on the straight line from `from` rightward to `to`.
spec fn is_between(point: Point, from: Point, to: Point) -> Bool {
  from.x <= point.x <= to.x and (from.y <= point.y <= to.y or to.y <= point.y <= from.y)
}

// The point is in the picture, and at least 20 cm above whatever ground is straight below it.
spec fn is_in_the_clear(point: Point, ground: Ground) -> Bool {
  0.0 <= point.x <= picture_width
    and 0.0 <= point.y <= picture_height
    and every i in 1..ground_spots {
      every y: F64 {
        if is_between(Point { x: point.x, y }, ground.spot(i - 1), ground.spot(i)) {
          y <= point.y - 0.2
        }
      }
    }
}

// No part of the rope comes near the ground or leaves the picture, even between two joints.
pub proof fn all_of_the_rope_is_clear(round: Round, link: Size, point: Point) {
  require link < round.line.links
  require is_between(point, round.joints[link], round.joints[link + 1])
  claim is_in_the_clear(point, round.ground)

  all_of_a_box_is_clear(link_box(round.joints[link], round.joints[link + 1]), round.ground, point)
}

// Nor does any part of a garment.
pub proof fn all_of_the_washing_is_clear(round: Round, garment: Garment, point: Point) {
  require round.line.garments.has(garment)

  spec peg = round.joints[garment.peg]

  require peg.x - garment.kind.width / 2.0 <= point.x <= peg.x + garment.kind.width / 2.0
  require peg.y - garment.kind.height <= point.y <= peg.y

  claim is_in_the_clear(point, round.ground)

  all_of_a_box_is_clear(garment_box(peg, garment.kind), round.ground, point)
}

proof fn all_of_a_box_is_clear(box: Bounds, ground: Ground, point: Point) {
  require hangs_free(box, ground)
  require box.left <= point.x <= box.right and box.bottom <= point.y <= box.top
  claim is_in_the_clear(point, ground)

  rounding_keeps_order(box.bottom, point.y)
}

proof fn rounding_keeps_order(lower: F64, higher: F64) {
  require 0.0 <= lower <= higher <= picture_height
  claim lower - clearance <= higher - clearance
}
