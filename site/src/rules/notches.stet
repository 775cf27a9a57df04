// A notch is half a metre of rope, which is easy to read from the ruler. A rope's length and its
// pegs are whole notches, whether the line is dealt or set up in practice.
import ./line { Garment, link_length }
import ./ruler

pub const links_per_notch = 2
pub const metres_per_notch = F64(links_per_notch) * link_length

// Garments are this many notches from the posts and from each other, so that they don't overlap.
pub const notches_apart = 3

// The rope has to fit along the ruler.
pub const most_notches = 2 * ruler.metres

pub fn notch_of(garment: Garment) -> Int { garment.peg / links_per_notch }
