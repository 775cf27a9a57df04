// Whether a rope has one clear low point. The dealer only offers lines that do, and the marking
// asks it of a line that has been changed in practice.
import ./round { Round }

// The bottom is at least 80 cm below the lower end of the rope, and the joints that come within
// 15 cm of its height are all within a metre of each other.
pub spec fn has_one_clear_low_point(round: Round) -> Bool {
  bottom = round.curve().low_point().y
  min(round.joints[0].y, round.joints[round.line.links].y) - bottom >= 0.8
    and every one in round.joints {
      every other in round.joints {
        if one.y <= bottom + 0.15 and other.y <= bottom + 0.15 { other.x - one.x <= 1.0 }
      }
    }
}

// It takes a real dip, with one bottom.
pub fn is_low_point_clear(round: Round) -> Bool {
  claim result == has_one_clear_low_point(round)

  rope = round.curve()
  rope.depth() >= 0.8 and rope.has_one_bottom(0.15, 1.0)
}
