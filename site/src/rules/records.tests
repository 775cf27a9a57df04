// Writes out all that a round is made of, so that tests can hold a deal to what it was.
import codec
import sha256 { Sha256 }
import ./days { Day }
import ./deal { deal }
import ./line { Line }
import ./point { Point }

fn to_millimetres(points: [Point]) -> Text {
  points.map(it => "{it.x.to_fixed(3)},{it.y.to_fixed(3)}").join(" ")
}

// The posts, the number of links, and each garment's kind, weight and peg.
pub fn line_record(line: Line) -> Text {
  washing = line.garments.map(it => "{it.kind.name} {it.kilograms} at {it.peg}")
  "{to_millimetres([line.left, line.right])}, {line.links} links\n  {washing.join(", ")}"
}

// A digest of every round of these weeks: its line, its ground and its settled rope.
pub fn fingerprint(weeks: [Int]) -> Text {
  var hash = Sha256()
  for week in weeks {
    for day in Day.all {
      round = deal(week, day)
      hash.add("{week} {day.name}\n{line_record(round.line)}\n")
      hash.add("{to_millimetres(round.ground.outline())}\n{to_millimetres(round.joints)}\n")
    }
  }

  codec.hex(hash.digest()[..8])
}
