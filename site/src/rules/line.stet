// A washing line as the player is told about it: its posts, its length and what is pegged where.
import ./point { Point }

// The rope is treated as a chain of straight links, with a joint at each end of each.
pub const link_length = 0.25
pub const rope_kilograms_per_metre = 0.2

pub type Links = Int where 1 <= it <= 100
pub type Kilograms = Int where 1 <= it <= 99

// The sizes are in metres. They give the box below the peg that a garment's drawing stays inside.
pub table Kind | label: Str     | width: F64 | height: F64 | lightest: Kilograms | heaviest: Kilograms {
  socks        | "socks"        | 0.8        | 0.9         | 1                   | 1
  shirt        | "shirt"        | 1.1        | 1.05        | 2                   | 2
  trousers     | "trousers"     | 0.7        | 1.25        | 2                   | 3
  sheet        | "sheet"        | 1.1        | 1.3         | 4                   | 6
  overcoat     | "wet overcoat" | 1.1        | 1.45        | 7                   | 10
  quilt        | "quilt"        | 1.4        | 1.55        | 24                  | 32
}

// `peg` is the joint that the garment hangs from, counted from the left post. A peg grips the rope,
// so that never changes as the line sags.
pub data Garment { kind: Kind, kilograms: Kilograms, peg: Size }

// How far along the rope it is pegged.
pub fn Garment.metres(self) -> F64 { F64(@peg) * link_length }

// `left` and `right` are the tops of the posts, where the rope is tied.
pub data Line { left: Point, right: Point, links: Links, garments: List<Garment> }

pub fn Line.length(self) -> F64 { F64(@links) * link_length }
pub fn Line.span(self) -> F64 { @right.x - @left.x }

// The weight in kilograms at one joint, which is a link's worth of rope and anything pegged there.
pub fn Line.load_at(self, joint: Int) -> F64 {
  washing = @garments.sum(garment => if garment.peg == joint { Int(garment.kilograms) } else { 0 })
  link_length * rope_kilograms_per_metre + F64(washing)
}
