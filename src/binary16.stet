// What a 16-bit float means, in whole numbers, from the definition of IEEE 754 binary16. The claims
// judge the program by this module, so the program itself must never compute with it.
import ./rounding { Code, one, overflow }

// Returns a code's value in units of 2^-25. `overflow` counts as 65,536, as it does in IEEE 754's
// rule for rounding.
pub fn value(code: Code) -> Int {
  claim 0 <= result <= 1 << 41 and result % 2 == 0

  (exponent, fraction) = (Int(code) / 1024, Int(code) % 1024)
  if exponent == 0 { 2 * fraction } else { (1024 + fraction) << exponent }
}

// This is exact for a value or an edge, since they have only a few significant bits.
pub fn to_float(units: Int) -> F64 { F64(units) / F64(1 << 25) }

// Whether the measurement of `number / scale` units is stored as `code`: every other value is
// further away, or is as close and loses the tie because this code is even.
pub spec fn rounds_to(number: Int, scale: Int, code: Code) -> Bool {
  number >= 0 and every other: Code { other == code or is_preferred(number, scale, code, other) }
}

spec fn is_preferred(number: Int, scale: Int, code: Code, other: Code) -> Bool {
  (near, far) = (distance(number, scale, code), distance(number, scale, other))
  near < far or (near == far and code % 2 == 0)
}

spec fn distance(number: Int, scale: Int, code: Code) -> Int {
  max(number - value(code) * scale, value(code) * scale - number)
}

// A code's edges are halfway to its neighbors. `overflow` has no upper edge.
pub fn lower_edge(code: Code) -> Int {
  if code == 0 { 0 } else { (value(code - 1) + value(code)) / 2 }
}

pub fn upper_edge(code: Code) -> Int { (value(code) + value(min(code + 1, overflow))) / 2 }

// The most that could have been measured. A fraction that's stored as 1 wasn't rounded down to it.
pub fn highest(code: Code, is_fraction: Bool) -> Int {
  if is_fraction and code == one { value(code) } else { upper_edge(code) }
}

pub spec fn is_within_edges(number: Int, scale: Int, code: Code) -> Bool {
  (low, high) = (lower_edge(code) * scale, upper_edge(code) * scale)
  if code % 2 == 0 {
    low <= number and (code == overflow or number <= high)
  } else {
    low < number < high
  }
}

// The edges hold every measurement that rounds to a code, and no other.
pub proof fn edges_are_exact(number: Int, scale: Int, code: Code) {
  require scale > 0

  claim rounds_to(number, scale, code) == is_within_edges(number, scale, code)

  if code > 0 { midpoint_decides(number, scale, code - 1, code) }
  if code < overflow { midpoint_decides(number, scale, code, code + 1) }
  if is_within_edges(number, scale, code) {
    prove every other: Code { other == code or is_preferred(number, scale, code, other) } by {
      // Any other code is further away than the neighbor on its side.
      if other < code - 1 { midpoint_decides(number, scale, other, code - 1) }
      if other > code + 1 { midpoint_decides(number, scale, code + 1, other) }
    }
  }
}

proof fn midpoint_decides(number: Int, scale: Int, lower: Code, upper: Code) {
  require scale > 0, lower < upper

  spec twice_middle = value(lower) * scale + value(upper) * scale
  claim value(lower) * scale < value(upper) * scale
  claim (distance(number, scale, lower) < distance(number, scale, upper))
    == (2 * number < twice_middle)
  claim (distance(number, scale, lower) > distance(number, scale, upper))
    == (2 * number > twice_middle)
}

pub proof fn values_rise(lower: Code, upper: Code) {
  require lower < upper

  claim value(lower) < value(upper)
}
