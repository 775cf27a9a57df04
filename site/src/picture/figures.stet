// How lengths and weights are written.

// For a length that's given, such as "10.5 m" or "9 m".
pub fn metres(length: F64) -> Text {
  fixed = length.to_fixed(1)
  "{fixed.strip_suffix(".0") else fixed} m"
}

// For a length that's measured, such as "2.05 m".
pub fn centimetres(length: Int) -> Text { "{(F64(length) / 100.0).to_fixed(2)} m" }

expect [metres(9.0), metres(10.5), metres(10.0)] == ["9 m", "10.5 m", "10 m"]
expect [centimetres(205), centimetres(7)] == ["2.05 m", "0.07 m"]
