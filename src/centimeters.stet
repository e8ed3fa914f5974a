// What "to the centimeter" means. The report prints lengths that way, so margins are compared that
// way too, or it could say that 0.30 m is short of 0.30 m. Code that has to agree with the report
// calls these functions. Claims and spec functions spell the rule out again, so that they check it.

const places = 2
pub const centimeter = 0.01
pub const half_centimeter = centimeter / 2.0

pub fn to_centimeter(length: F64) -> F64 { length.round_to(places) }

// Whether a clearance counts as having the margin.
pub fn reaches(gap: F64, margin: F64) -> Bool { gap >= to_centimeter(margin) - half_centimeter }

// Whether one margin counts as more than another.
pub fn exceeds(margin: F64, other: F64) -> Bool { to_centimeter(margin) > to_centimeter(other) }

// A length as the report and the picture's labels give it.
pub fn meters(length: F64) -> Text { "{length.to_fixed(places)} m" }

test "lengths that are printed alike count as the same" {
  expect meters(0.296) == "0.30 m" and meters(0.304) == "0.30 m"
  expect reaches(0.296, 0.304) and not reaches(0.294, 0.296)
  expect exceeds(0.306, 0.304) and not exceeds(0.304, 0.296)
}
