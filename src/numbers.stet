// Writes numbers for people to read.

// Returns how many decimal places show `digits` significant digits of a number of this size.
pub fn places_for(size: F64, digits: Int) -> Int {
  if size == 0.0 { return 0 }
  (F64(digits - 1) - size.abs().log10().floor()).to_int_clamped(0, 100)
}

// Rounds to this many places, and leaves out trailing zeros and the sign of a zero.
pub fn rounded(value: F64, places: Int) -> Text {
  var text = value.to_fixed(places)
  if places > 0 {
    while text.ends_with("0") { _ = text.pop() }
    if text.ends_with(".") { _ = text.pop() }
  }

  if text == "-0" { "0" } else { text }
}

pub fn significant(value: F64, digits: Int) -> Text { rounded(value, places_for(value, digits)) }

// Five digits are about as many as the chase gets right.
pub fn short(value: F64) -> Text { significant(value, 5) }

expect rounded(-0.0004, 3) == "0"
expect rounded(100.0, 0) == "100" and rounded(100.0, 2) == "100" and rounded(-1.256, 2) == "-1.26"
expect short(9.999999) == "10" and short(0.000123456) == "0.00012346" and short(0.0) == "0"
expect short(1234567.8) == "1234568"
