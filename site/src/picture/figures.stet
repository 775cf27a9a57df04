// How lengths, errors, garments and refusals are written.
import ../rules/days { Day }
import ../rules/line { Garment, Line }
import ../rules/link { Part, Refusal }
import ../rules/marks
import ../rules/verdict { Hang }

pub const no_low_point = "No low point drawn"

// For a length that's given, such as "10.5 m" or "9 m".
pub fn metres(length: F64) -> Text {
  fixed = length.to_fixed(1)
  "{fixed.strip_suffix(".0") else fixed} m"
}

// For a length that's measured, such as "2.05 m".
pub fn measured(centimetres: Int) -> Text { "{(F64(centimetres) / 100.0).to_fixed(2)} m" }

pub fn capitalised(words: Str) -> Text { words[..1].upper_ascii() + words[1..] }

// Such as "the quilt". Garments of one kind are told apart by their pegs.
pub fn name_of(garment: Garment, line: Line) -> Text {
  name = "the {garment.kind.label}"
  has_twin = line.garments.count(other => other.kind == garment.kind) > 1
  if has_twin { "{name} at {metres(garment.metres())}" } else { name }
}

pub fn depth_error(centimetres: Int) -> Text {
  if centimetres.abs() <= marks.exact_depth { return "Spot on" }
  "{measured(centimetres.abs())} too {if centimetres > 0 { "deep" } else { "shallow" }}"
}

pub fn low_point_error(centimetres: Int) -> Text {
  if centimetres.abs() <= marks.exact_low_point { return "Spot on" }
  "{measured(centimetres.abs())} too far {if centimetres > 0 { "right" } else { "left" }}"
}

// How a changed line hangs beside a day's.
pub fn comparison(changed: Hang, dealt: Hang, day: Day) -> Text {
  deeper = changed.depth - dealt.depth
  amount = "{measured(deeper.abs())} {if deeper > 0 { "deeper" } else { "shallower" }} than"
  depth = "{if deeper == 0 { "As deep as" } else { amount }} {day.label}'s"

  (some(now), some(was)) = (changed.low_point, dealt.low_point) else return "{depth}."
  shift = "{measured((now - was).abs())} further {if now > was { "right" } else { "left" }}"
  "{depth}, with the low point {if now == was { "in the same place" } else { shift }}."
}

pub fn refusal(why: Refusal) -> Text {
  reason: Text = match why {
    :missing(part) => "because its {noun_for(part)} is missing"
    :repeated(part) => "because it gives its {noun_for(part)} more than once"
    :unreadable(part) => "because its {noun_for(part)} can't be read"
    :outside_limits => "because its line is outside practice's limits"
    :not_handed_in(day) => "until you've handed in this week's sketch for {day.label}"
  }

  "That link can't be opened {reason}."
}

fn noun_for(part: Part) -> Str {
  if part == :practise { "day" } else { part.name }
}

expect [metres(9.0), metres(10.5), metres(10.0)] == ["9 m", "10.5 m", "10 m"]
expect [measured(205), measured(7)] == ["2.05 m", "0.07 m"]
expect [-11, 10, 120].map(depth_error) == ["0.11 m too shallow", "Spot on", "1.20 m too deep"]

expect [-16, -15, 40].map(low_point_error)
  == ["0.16 m too far left", "Spot on", "0.40 m too far right"]

expect comparison(Hang { depth: 271, low_point: 360 }, Hang { depth: 271, low_point: 359 }, :friday)
  == "As deep as Friday's, with the low point 0.01 m further right."

expect comparison(Hang { depth: 270, low_point: 359 }, Hang { depth: 271, low_point: 359 }, :sunday)
  == "0.01 m shallower than Sunday's, with the low point in the same place."
