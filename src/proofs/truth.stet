// Why a range fits its records' true values: how those add up, and how to find some for any total.
part of truth

spec fn is_within_bounds(number: Int, scale: Int, code: Code, is_fraction: Bool) -> Bool {
  binary16.is_within_edges(number, scale, code) and if is_fraction { number <= scale * (1 << 25) }
}

proof fn sum_is_within_edges(numbers: [Int], scale: Int, codes: [Code], is_fraction: Bool) {
  require scale > 0, numbers.size == codes.size
  require every i in 0..codes.size { is_within_bounds(numbers[i], scale, codes[i], is_fraction) }

  spec low = codes.sum(code => binary16.lower_edge(code)) * scale
  spec high = codes.sum(code => binary16.highest(code, is_fraction)) * scale
  spec has_odd = any code in codes { code % 2 != 0 }
  claim low <= numbers.sum() and if has_odd { low < numbers.sum() }
  claim if not codes.has(overflow) {
    numbers.sum() <= high and if has_odd { numbers.sum() < high }
  }

  if codes.size > 0 {
    spec last = codes.size - 1
    sum_is_within_edges(numbers[..last], scale, codes[..last], is_fraction)
    prove is_within_bounds(numbers[last], scale, codes[last], is_fraction)
  }
}

// How far a true value can be above its lower edge. For an overflow, `room` stands in for no limit.
spec fn width(code: Code, room: Int, is_fraction: Bool) -> Int {
  claim room <= 0 or result > 0

  if code > 0 { proof binary16.values_rise(code - 1, code) }
  if code < overflow { proof binary16.values_rise(code, code + 1) }
  if code == overflow {
    room
  } else {
    binary16.highest(code, is_fraction) - binary16.lower_edge(code)
  }
}

// Puts each true value the same share of the way up from its lower edge: `share / whole`.
spec fn placed(codes: [Code], room: Int, share: Int, whole: Int, is_fraction: Bool) -> [Int] {
  codes.map(code => binary16.lower_edge(code) * whole + width(code, room, is_fraction) * share)
}

// Returns true values that add up to `total / scale`.
spec fn spread(range: Range, codes: [Code], total: Int, scale: Int, is_fraction: Bool) -> Truth {
  whole = codes.sum(code => width(code, total + 1, is_fraction)) * scale
  Truth {
    numbers: placed(codes, total + 1, total - range.low * scale, whole, is_fraction),
    scale: whole,
  }
}

proof fn spread_is_true(range: Range, codes: [Code], total: Int, scale: Int, is_fraction: Bool) {
  require range.is_range_of(codes, is_fraction), range.allows(total, scale), codes.size > 0

  spec truth = spread(range, codes, total, scale, is_fraction)
  claim truth.rounds_to(codes, is_fraction) and truth.numbers.sum() * scale == total * truth.scale

  spec room = total + 1
  spec widths = codes.sum(code => width(code, room, is_fraction))
  spec share = total - range.low * scale
  spec whole = widths * scale
  widths_add_up(codes, room, is_fraction)
  prove every i in 0..codes.size { could_be(truth.numbers[i], whole, codes[i], is_fraction) } by {
    place_rounds(codes[i], room, share, whole, is_fraction)
  }

  placed_sum(codes, room, share, whole, is_fraction)
}

proof fn widths_add_up(codes: [Code], room: Int, is_fraction: Bool) {
  require room > 0

  spec widths = codes.sum(code => width(code, room, is_fraction))
  claim widths >= codes.size
  claim if codes.has(overflow) {
    widths >= room
  } else {
    widths
      == codes.sum(code => binary16.highest(code, is_fraction))
        - codes.sum(code => binary16.lower_edge(code))
  }

  if codes.size > 0 { widths_add_up(codes[..codes.size - 1], room, is_fraction) }
}

proof fn place_rounds(code: Code, room: Int, share: Int, whole: Int, is_fraction: Bool) {
  require room > 0, whole > 0, 0 <= share <= whole, code % 2 == 0 or 0 < share < whole
  require not is_fraction or code <= one

  spec number = binary16.lower_edge(code) * whole + width(code, room, is_fraction) * share
  claim could_be(number, whole, code, is_fraction)

  if code + 1 < one { binary16.values_rise(code + 1, one) }
  binary16.edges_are_exact(number, whole, code)
}

proof fn placed_sum(codes: [Code], room: Int, share: Int, whole: Int, is_fraction: Bool) {
  claim placed(codes, room, share, whole, is_fraction).sum()
    == codes.sum(code => binary16.lower_edge(code)) * whole
      + codes.sum(code => width(code, room, is_fraction)) * share

  if codes.size > 0 {
    placed_sum(codes[..codes.size - 1], room, share, whole, is_fraction)
  }
}
