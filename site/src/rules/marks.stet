// The marks for a round, which add up to 100. Each part is worked out from its own error alone.

pub const for_depth = 40
pub const for_low_point = 30
pub const for_kinks = 30
pub const per_stray = 6

// Errors are in centimetres. Up to these, there's nothing to fault.
pub const exact_depth = 10
pub const exact_low_point = 15

// A sketch that's no deeper than this, in centimetres, has no low point.
pub const level_depth = 10

pub fn depth(error: Int) -> Int {
  claim 0 <= result <= for_depth
  claim (result == for_depth) == (-exact_depth <= error <= exact_depth)

  sliding(for_depth, error, exact_depth, 150)
}

pub fn low_point(error: Int) -> Int {
  claim 0 <= result <= for_low_point
  claim (result == for_low_point) == (-exact_low_point <= error <= exact_low_point)

  sliding(for_low_point, error, exact_low_point, 200)
}

pub fn kinks(drawn: Size, total: Size, strays: Size) -> Int {
  require drawn <= total
  claim 0 <= result <= for_kinks
  claim (result == for_kinks) == (drawn == total and strays == 0)

  earned = if total == 0 { for_kinks } else { for_kinks * drawn / total }
  max(0, earned - per_stray * strays)
}

// Gives full marks up to `exact`, and then fewer and fewer, down to none at `hopeless`.
fn sliding(full: Int, error: Int, exact: Int, hopeless: Int) -> Int {
  distance = max(error.clamp(-hopeless, hopeless).abs(), exact)
  full * (hopeless - distance) / (hopeless - exact)
}

// A closer guess never earns less, whichever side it falls on.
pub proof fn closer_is_never_worse(closer: i32, further: i32) {
  require Int(closer).abs() <= Int(further).abs()
  claim depth(closer) >= depth(further)
  claim low_point(closer) >= low_point(further)
}

expect [0, -10, 11, -80, 150, 900].map(depth) == [40, 40, 39, 20, 0, 0]
expect [15, -16, 100, -200].map(low_point) == [30, 29, 16, 0]
expect [kinks(3, 3, 0), kinks(2, 3, 0), kinks(2, 3, 1), kinks(1, 3, 5)] == [30, 20, 14, 0]
