// The seven rounds of a week, which get harder as it goes on.
import ./line { Kind }

pub table Day | label: Str  | title: Str                | is_uneven: Bool {
  monday      | "Monday"    | "One wet overcoat"        | false
  tuesday     | "Tuesday"   | "A light wash"            | false
  wednesday   | "Wednesday" | "Both households at once" | false
  thursday    | "Thursday"  | "Uneven peaks"            | true
  friday      | "Friday"    | "A full basket"           | true
  saturday    | "Saturday"  | "The quilt"               | false
  sunday      | "Sunday"    | "Everything we own"       | true
}

pub table basket(day: Day) -> List<Kind> {
  :monday    => [:overcoat]
  :tuesday   => [:sheet, :trousers, :socks]
  :wednesday => [:overcoat, :sheet, :shirt, :socks]
  :thursday  => [:overcoat, :sheet]
  :friday    => [:overcoat, :overcoat, :trousers, :shirt, :socks]
  :saturday  => [:quilt, :sheet, :socks]
  :sunday    => [:quilt, :overcoat, :sheet, :trousers, :socks]
}

pub table hint(day: Day) -> Str {
  :monday    => "A little spare rope sags further than you'd think."
  :tuesday   => "A heavier garment usually makes a sharper corner at its peg."
  :wednesday => "The heaviest thing isn't always the lowest."
  :thursday  => "The low point drifts toward the lower peak."
  :friday    => "Between two pegs, a well loaded rope runs almost straight."
  :saturday  => "A tight rope hardly notices a pair of socks."
  :sunday    => "Place the quilt first, and fit the rest around it."
}
