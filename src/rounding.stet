// Rounds measurements to 16-bit floats (IEEE 754 binary16), and says what each one could have been.
part proofs/rounding

import half { F16 }
import ./binary16
import ./means

// The bits of infinity, which every number from 65,520 up rounds to.
pub const overflow: u16 = 0x7c00
pub const one: u16 = 0x3c00

// The bits of a 16-bit float that isn't negative or a NaN. A larger code is a larger number.
pub type Code = u16 where it <= overflow

// Whether `code` is the nearest to `number`, and the even one at a tie. This is
// `binary16.is_within_edges` for an F64, which holds each edge exactly.
pub spec fn is_nearest(number: F64, code: Code) -> Bool {
  low = binary16.to_float(binary16.lower_edge(code))
  high = binary16.to_float(binary16.upper_edge(code))
  if code % 2 == 0 {
    low <= number and (code == overflow or number <= high)
  } else {
    low < number < high
  }
}

pub fn round(number: F64) -> Code {
  require number >= 0.0

  claim is_nearest(number, result)

  proof half_rounds_to_nearest(number)
  half_bits(max(number, negligible))
}

// This rounds to 0, as all smaller numbers do. Raising those to it keeps -0 out of the conversion.
const negligible = 1e-10

inline fn half_bits(number: F64) -> u16 { F16.from_f64(number).bits() }

// Whether no code is nearer to `number` than this one. At a tie, that's true of two.
pub spec fn is_a_nearest(number: F64, code: Code) -> Bool {
  binary16.to_float(binary16.lower_edge(code)) <= number
    and (code == overflow or number <= binary16.to_float(binary16.upper_edge(code)))
}

// Rounds the decimal `text`, whose nearest F64 is `number`.
//
// A decimal that's very close to a tie becomes the tie itself as an F64, and rounding that again
// could go the wrong way. So at a tie, the digits decide.
pub fn round_decimal(text: Str, number: F64) -> Code {
  require number >= 0.0

  claim is_a_nearest(number, result)
  claim if number <= 1.0 { result <= one }

  code = round(number)
  proof edges_are_right(checked_edges, code)
  proof edges_are_right(checked_edges, max(code, 1) - 1)
  proof edges_are_right(checked_edges, min(code + 1, overflow))
  if code < overflow and number == upper_edge(code) and digits(text) > tie_digits(number) {
    code + 1
  } else if code > 0 and number == lower_edge(code) and digits(text) < tie_digits(number) {
    code - 1
  } else {
    code
  }
}

// Returns a decimal's significant digits. These sort as the numbers do, unless a power of ten lies
// between them, and no tie is near one.
fn digits(decimal: Str) -> Text {
  (mantissa, _) = decimal.lower_ascii().cut('e')
  mantissa.replace(".", "").trim_chars(sign_or_zero)
}

const sign_or_zero = ascii_set("+0")

// A tie is a multiple of 2^-25, so 25 places show all of it.
fn tie_digits(tie: F64) -> Text { digits(tie.to_fixed(25)) }

// Returns the number that a code stands for. `overflow` counts as 65,536, the next step after the
// largest finite value, which puts the edge between them in the right place.
pub inline fn value(code: Code) -> F64 { F64(min(F16.from_bits(code).to_f32(), 65_536.0)) }

// The numbers that round to a code lie between its two edges, which are halfway to its neighbors.
// No measurement is negative, so the lower edge of zero is zero.
pub inline fn lower_edge(code: Code) -> F64 { (value(max(code, 1) - 1) + value(code)) * 0.5 }

// `overflow` has no upper edge, and what this returns for it means nothing.
pub inline fn upper_edge(code: Code) -> F64 { (value(code) + value(min(code + 1, overflow))) * 0.5 }

// Returns a code's lower and upper edge as whole units, which can be added up exactly. Looking them
// up as a pair is faster than converting each one.
pub inline fn edge_units(code: Code) -> [Int; 2] {
  claim result[0] == binary16.lower_edge(code) and result[1] == binary16.upper_edge(code)

  proof edges_are_right(checked_edges, code)
  var pair = [0; 2]
  for side in 0..2 { pair[side] = edge_table[Int(code) + side] }
  pair
}

// A code's upper edge is the next one's lower edge.
const edge_table: List<Int> = List.filled_by(overflow + 2, i => {
  edge = if i == 0 { lower_edge(0) } else { upper_edge(u16(i - 1)) }
  Int(edge * F64(means.units_per_one))
})

// Whether the edges themselves round to this code. Ties go to even, so it owns both or neither.
pub inline fn owns_edges(code: u16) -> Bool { code % 2 == 0 }
