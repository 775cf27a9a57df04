// A round that can be offered: a line, the ground under it, and where the rope comes to rest.
// The solver only proposes a shape. The rules are on this type, so the page can't hold a round
// that breaks one.
import ./curve { Curve }
import ./ground { Ground, ground_spots, ground_step, picture_height, picture_width }
import ./line { Garment, Line, link_length }
import ./point { Point }

// A link's length, and the knot at the right post, are right to within this many metres.
const tolerance = 0.000005

// The least gap between the ground and anything that hangs, in metres.
const clearance = 0.2

pub type Round {
  pub readonly line: Line,
  pub readonly ground: Ground,
  pub readonly joints: List<Point>,
}
  // The rope is tied to both posts, and has all of its links, none of them stretched or shrunk.
  claim @joints.size == @line.links + 1
  claim @joints[0] == @line.left and @joints[@line.links].distance_to(@line.right) <= tolerance
  claim every i in 0..@line.links {
    (@joints[i].distance_to(@joints[i + 1]) - link_length).abs() <= tolerance
  }
  // It never doubles back, and the garments are listed in the order of their pegs.
  claim every i in 0..@line.links { @joints[i].x < @joints[i + 1].x }
  claim every garment in @line.garments { 0 < garment.peg < @line.links }
  claim every i in 1..@line.garments.size { @line.garments[i - 1].peg < @line.garments[i].peg }
  // The rope and the washing clear the ground, and are inside the picture.
  claim every joint in @joints { hangs_free(joint, 0.0, 0.0, @ground) }
  claim every garment in @line.garments {
    hangs_free(@joints[garment.peg], garment.kind.width, garment.kind.height, @ground)
  }

// Whether a box that hangs by the middle of its top edge is in the picture, and above the ground.
// The spots just beside the box count too, since the ground slopes up to them.
spec fn hangs_free(top: Point, width: F64, height: F64, ground: Ground) -> Bool {
  0.0 <= top.x - width / 2.0
    and top.x + width / 2.0 <= picture_width
    and 0.0 <= top.y - height
    and top.y <= picture_height
    and every i in 0..ground_spots {
      (ground.spot(i).x - top.x).abs() >= width / 2.0 + ground_step
        or ground.heights[i] + clearance <= top.y - height
    }
}

// Returns none unless `joints` keeps every rule.
pub fn Round.of(line: Line, ground: Ground, joints: List<Point>) -> Round? {
  claim if result is some(round) {
    identical(round.line, line)
      and identical(round.ground, ground)
      and identical(round.joints, joints)
  }

  if not (is_whole_rope(line, joints) and is_pegged_in_order(line)) { return none }
  if not joints.all(joint => has_room(joint, 0.0, 0.0, ground)) { return none }
  for garment in line.garments {
    if not has_room(joints[garment.peg], garment.kind.width, garment.kind.height, ground) {
      return none
    }
  }

  Round { line, ground, joints }
}

fn is_whole_rope(line: Line, joints: [Point]) -> Bool {
  if joints.size != line.links + 1 { return false }
  for i in 0..line.links {
    error = joints[i].distance_to(joints[i + 1]) - link_length
    if not (error.abs() <= tolerance and joints[i].x < joints[i + 1].x) { return false }
  }

  joints[0] == line.left and joints[line.links].distance_to(line.right) <= tolerance
}

fn is_pegged_in_order(line: Line) -> Bool {
  for i in 1..line.garments.size {
    if line.garments[i - 1].peg >= line.garments[i].peg { return false }
  }

  line.garments.all(garment => 0 < garment.peg < line.links)
}

fn has_room(top: Point, width: F64, height: F64, ground: Ground) -> Bool {
  claim result == hangs_free(top, width, height, ground)

  (half_width, bottom) = (width / 2.0, top.y - height)
  for i in 0..ground_spots {
    spot = ground.spot(i)
    is_beside = (spot.x - top.x).abs() >= half_width + ground_step
    if not (is_beside or spot.y + clearance <= bottom) { return false }
  }

  0.0 <= top.x - half_width
    and top.x + half_width <= picture_width
    and 0.0 <= bottom
    and top.y <= picture_height
}

pub fn Round.curve(self) -> Curve { Curve { points: @joints } }

// Where a garment's peg is once the rope has settled.
pub fn Round.peg_of(self, garment: Garment) -> Point { @joints[garment.peg] }

// Measures the settled rope from end to end. It's within a millimetre of the length that was given.
pub fn Round.settled_length(self) -> F64 {
  claim (result - @line.length()).abs() <= 0.001

  var length = 0.0
  for i in 0..@line.links {
    invariant (length - F64(i) * link_length).abs() <= F64(i) * 0.000006

    link = @joints[i].distance_to(@joints[i + 1])
    proof adds_a_link(length, link, i)
    length += link
  }

  length
}

proof fn adds_a_link(length: F64, link: F64, count: Int) {
  require 0 <= count < 100
  require (length - F64(count) * link_length).abs() <= F64(count) * 0.000006
  require (link - link_length).abs() <= tolerance
  claim (length + link - F64(count + 1) * link_length).abs() <= F64(count + 1) * 0.000006
}

// Of any two garments, the one that was pegged first hangs further to the left.
pub proof fn garments_keep_their_order(round: Round, first: Size, second: Size) {
  require first < second < round.line.garments.size
  claim round.peg_of(round.line.garments[first]).x < round.peg_of(round.line.garments[second]).x

  garments = round.line.garments
  runs_rightward(round, garments[second - 1].peg, garments[second].peg)
  if first < second - 1 { garments_keep_their_order(round, first, second - 1) }
}

proof fn runs_rightward(round: Round, from: Size, to: Size) {
  require from < to <= round.line.links
  claim round.joints[from].x < round.joints[to].x

  if from < to - 1 { runs_rightward(round, from, to - 1) }
}
