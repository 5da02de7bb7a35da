// Why `half` rounds every number correctly. It never gives a larger number a smaller code, so it's
// enough to be right at each edge and at the F64s on either side. The build tries all of those.
part of rounding

fn edge_above(code: Code) -> F64 { binary16.to_float(binary16.upper_edge(code)) }

fn is_right_at_edge(code: Code) -> Bool {
  edge = edge_above(code)
  code == overflow
    or (negligible < F64.from_bits(edge.bits() - 1) < edge < 65_536.0
      and edge == binary16.to_float(binary16.lower_edge(code + 1))
      and half_bits(F64.from_bits(edge.bits() - 1)) == code
      and half_bits(edge) == code + code % 2
      and half_bits(F64.from_bits(edge.bits() + 1)) == code + 1)
}

fn has_right_edges(code: Code) -> Bool {
  lower_edge(code) == binary16.to_float(binary16.lower_edge(code))
    and upper_edge(code) == edge_above(code)
    and edge_table[code] == binary16.lower_edge(code)
    and edge_table[Int(code) + 1] == binary16.upper_edge(code)
    and lower_edge(code) < upper_edge(code)
    and (code <= one or lower_edge(code) > 1.0)
    and (code == overflow or upper_edge(code) == lower_edge(code + 1))
}

// The build refuses this constant unless its `where` is true, so proofs can rely on that.
type CheckedEdges {}
  where half_bits(F64.infinity()) == overflow
    and binary16.to_float(binary16.lower_edge(0)) == 0.0
    and every code in 0..=overflow { is_right_at_edge(u16(code)) and has_right_edges(u16(code)) }

const checked_edges = CheckedEdges {}

proof fn half_rounds_to_nearest(number: F64) {
  require number >= 0.0

  spec positive = max(number, negligible)
  spec code = half_bits(positive)
  claim code <= overflow and is_nearest(number, code)

  half_keeps_order(positive, F64.infinity())
  if code > 0 { edge_decides(checked_edges, positive, code - 1) }
  if code < overflow { edge_decides(checked_edges, positive, code) }
}

proof fn edges_are_right(_checked: CheckedEdges, code: Code) { claim has_right_edges(code) }

proof fn edge_decides(_checked: CheckedEdges, number: F64, code: Code) {
  require number >= negligible, code < overflow

  spec edge = edge_above(code)
  claim edge > negligible and edge == binary16.to_float(binary16.lower_edge(code + 1))
  claim (half_bits(number) <= code) == (number < edge or (number == edge and code % 2 == 0))
  claim (half_bits(number) > code) == (number > edge or (number == edge and code % 2 == 1))

  prove is_right_at_edge(code)
  if number < edge { half_keeps_order(number, F64.from_bits(edge.bits() - 1)) }
  if number > edge { half_keeps_order(F64.from_bits(edge.bits() + 1), number) }
}

proof fn half_keeps_order(a: F64, b: F64) {
  require negligible <= a <= b

  claim half_bits(a) <= half_bits(b)

  half_narrows_first(a)
  half_narrows_first(b)  // Both go through two steps, and each step keeps their order.
  narrowing_keeps_order(a, b)
  f32_keeps_order(F32.from_bits(narrowed(a)), F32.from_bits(narrowed(b)))
}

// Returns the bits of the F32 that equals `number`, or else of the odd one beside it. `half` goes
// by way of this F32, so that rounding twice does no harm.
spec fn narrowed(number: F64) -> u32 {
  near = F32(number)
  if F64(near) == number or near.bits() % 2 == 1 { return near.bits() }
  if F64(near) < number { near.bits() +% 1 } else { near.bits() -% 1 }
}

proof fn half_narrows_first(number: F64) {
  require number >= negligible

  claim half_bits(number) == F32.from_bits(narrowed(number)).half_bits()
}

proof fn narrowing_keeps_order(a: F64, b: F64) {
  require negligible <= a <= b

  claim narrowed(a) <= narrowed(b) <= F32.infinity().bits()

  prove 0.0 < F32(negligible) <= F32(a) <= F32(b)
}

proof fn f32_keeps_order(a: F32, b: F32) {
  require a.bits() <= b.bits() <= F32.infinity().bits()

  claim a.half_bits() <= b.half_bits()

  // Below 2^-14, the conversion rounds by adding 0.5. Above, it only works on the bits.
  if a.bits() < 0x3880_0000 {
    prove 0.0 <= a <= 0.00006103515625
    prove 0.5 <= a.abs() + 0.5 <= 0.50006103515625
    if b.bits() < 0x3880_0000 {
      prove a <= b <= 0.00006103515625
      prove a.abs() + 0.5 <= b.abs() + 0.5 <= 0.50006103515625
    }
  }
}
