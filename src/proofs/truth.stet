// Why a range fits its records' true values: how those add up, and how to find some for any total.
part of truth

spec fn is_within_bounds(number: Int, scale: Int, code: Code, is_fraction: Bool) -> Bool {
  binary16.is_within_edges(number, scale, code) and if is_fraction { number <= scale * (1 << 25) }
}

proof fn sum_is_within_edges(numbers: [Int], scale: Int, codes: [Code], is_fraction: Bool) {
  require scale > 0, numbers.size == codes.size
  require every i in 0..codes.size { is_within_bounds(numbers[i], scale, codes[i], is_fraction) }

  spec low = codes.sum(code => binary16.lower_edge(code)) * scale
  spec high = codes.sum(code => binary16.highest(code, is_fraction)) * scale
  spec has_odd = any code in codes { code % 2 != 0 }
  claim low <= numbers.sum() and if has_odd { low < numbers.sum() }
  claim if not codes.has(overflow) {
    numbers.sum() <= high and if has_odd { numbers.sum() < high }
  }

  if codes.size > 0 {
    spec last = codes.size - 1
    sum_is_within_edges(numbers[..last], scale, codes[..last], is_fraction)
    prove is_within_bounds(numbers[last], scale, codes[last], is_fraction)
  }
}

// How far a true value can be above its lower edge. For an overflow, `room` stands in for no limit.
spec fn width(code: Code, room: Int, is_fraction: Bool) -> Int {
  claim room <= 0 or result > 0

  if code > 0 { proof binary16.values_rise(code - 1, code) }
  if code < overflow { proof binary16.values_rise(code, code + 1) }
  if code == overflow {
    room
  } else {
    binary16.highest(code, is_fraction) - binary16.lower_edge(code)
  }
}

// Puts each true value the same share of the way up from its lower edge: `share / whole`.
spec fn placed(codes: [Code], room: Int, share: Int, whole: Int, is_fraction: Bool) -> [Int] {
  codes.map(code => binary16.lower_edge(code) * whole + width(code, room, is_fraction) * share)
}

// Returns true values that add up to `total / scale`.
spec fn spread(range: Range, codes: [Code], total: Int, scale: Int, is_fraction: Bool) -> Truth {
  whole = codes.sum(code => width(code, total + 1, is_fraction)) * scale
  Truth {
    numbers: placed(codes, total + 1, total - range.low * scale, whole, is_fraction),
    scale: whole,
  }
}

proof fn spread_is_true(range: Range, codes: [Code], total: Int, scale: Int, is_fraction: Bool) {
  require range.is_range_of(codes, is_fraction), range.allows(total, scale), codes.size > 0

  spec truth = spread(range, codes, total, scale, is_fraction)
  claim truth.rounds_to(codes, is_fraction) and truth.numbers.sum() * scale == total * truth.scale

  spec room = total + 1
  spec widths = codes.sum(code => width(code, room, is_fraction))
  spec share = total - range.low * scale
  spec whole = widths * scale
  widths_add_up(codes, room, is_fraction)
  prove every i in 0..codes.size { could_be(truth.numbers[i], whole, codes[i], is_fraction) } by {
    place_rounds(codes[i], room, share, whole, is_fraction)
  }

  placed_sum(codes, room, share, whole, is_fraction)
}

proof fn widths_add_up(codes: [Code], room: Int, is_fraction: Bool) {
  require room > 0

  spec widths = codes.sum(code => width(code, room, is_fraction))
  claim widths >= codes.size
  claim if codes.has(overflow) {
    widths >= room
  } else {
    widths
      == codes.sum(code => binary16.highest(code, is_fraction))
        - codes.sum(code => binary16.lower_edge(code))
  }

  if codes.size > 0 { widths_add_up(codes[..codes.size - 1], room, is_fraction) }
}

proof fn place_rounds(code: Code, room: Int, share: Int, whole: Int, is_fraction: Bool) {
  require room > 0, whole > 0, 0 <= share <= whole, code % 2 == 0 or 0 < share < whole
  require not is_fraction or code <= one

  spec number = binary16.lower_edge(code) * whole + width(code, room, is_fraction) * share
  claim could_be(number, whole, code, is_fraction)

  if code + 1 < one { binary16.values_rise(code + 1, one) }
  binary16.edges_are_exact(number, whole, code)
}

proof fn placed_sum(codes: [Code], room: Int, share: Int, whole: Int, is_fraction: Bool) {
  claim placed(codes, room, share, whole, is_fraction).sum()
    == codes.sum(code => binary16.lower_edge(code)) * whole
      + codes.sum(code => width(code, room, is_fraction)) * share

  if codes.size > 0 {
    placed_sum(codes[..codes.size - 1], room, share, whole, is_fraction)
  }
}

proof fn totals_differ(a: Range, b: Range, x: Truth, y: Truth) {
  require lies_below(a, b), a.count == x.numbers.size, b.count == y.numbers.size
  require a.allows(x.numbers.sum(), x.scale), b.allows(y.numbers.sum(), y.scale)

  claim x.has_lower_mean_than(y)

  means.true_means_differ(
    a,
    b,
    x.numbers.sum() * y.scale,
    y.numbers.sum() * x.scale,
    x.scale * y.scale,
  )
}

// Finds true values with which `a` doesn't have the lower mean. They're at the top of `a` and the
// bottom of `b`, or just inside if those aren't both included.
proof fn overlap_is_explained(
  a: Range,
  b: Range,
  a_codes: [Code],
  b_codes: [Code],
  is_fraction: Bool,
) {
  require a.is_range_of(a_codes, is_fraction), b.is_range_of(b_codes, is_fraction)
  require not lies_below(a, b), a.count > 0, b.count > 0

  claim not is_surely_lower(a_codes, b_codes, is_fraction)

  widths_add_up(a_codes, 1, is_fraction)
  widths_add_up(b_codes, 1, is_fraction)
  prove a.low >= 0 and b.low >= 0
  spec top = if a.high is some(high) { high + 0 } else { a.low + b.low * a.count + 1 }
  spec inset = if a.has_ends and b.has_ends { 0 } else { 1 }
  spec scale = a.count + b.count
  spec (a_total, b_total) = (top * scale - inset, b.low * scale + inset)
  prove top > a.low and top * b.count >= b.low * a.count + inset
  prove a.allows(a_total, scale) and b.allows(b_total, scale)
  prove a_total * b.count >= b_total * a.count

  spec (x, y) = (
    spread(a, a_codes, a_total, scale, is_fraction),
    spread(b, b_codes, b_total, scale, is_fraction),
  )
  spread_is_true(a, a_codes, a_total, scale, is_fraction)
  spread_is_true(b, b_codes, b_total, scale, is_fraction)
  same_order(x, y, a_total, b_total, scale)
  prove x.rounds_to(a_codes, is_fraction)
    and y.rounds_to(b_codes, is_fraction)
    and not x.has_lower_mean_than(y)
}

proof fn same_order(x: Truth, y: Truth, x_total: Int, y_total: Int, scale: Int) {
  require scale > 0, x.scale > 0, y.scale > 0, x_total * y.numbers.size >= y_total * x.numbers.size
  require x.numbers.sum() * scale == x_total * x.scale, y.numbers.sum() * scale == y_total * y.scale

  claim not x.has_lower_mean_than(y)
}
