// Why a range fits its records' true values: how those add up, and how to find some for any total.
part of truth

proof fn sum_is_within_edges(numbers: [Int], scale: Int, codes: [Code]) {
  require scale > 0, numbers.size == codes.size
  require every i in 0..codes.size { binary16.is_within_edges(numbers[i], scale, codes[i]) }

  spec low = codes.sum(code => binary16.lower_edge(code)) * scale
  spec high = codes.sum(code => binary16.upper_edge(code)) * scale
  spec has_odd = any code in codes { code % 2 != 0 }
  claim low <= numbers.sum() and if has_odd { low < numbers.sum() }
  claim if not codes.has(overflow) {
    numbers.sum() <= high and if has_odd { numbers.sum() < high }
  }

  if codes.size > 0 {
    spec last = codes.size - 1
    sum_is_within_edges(numbers[..last], scale, codes[..last])
    prove binary16.is_within_edges(numbers[last], scale, codes[last])
  }
}

// How far a true value can be above its lower edge. For an overflow, `room` stands in for no limit.
spec fn width(code: Code, room: Int) -> Int {
  claim room <= 0 or result > 0

  if code > 0 { proof binary16.values_rise(code - 1, code) }
  if code < overflow { proof binary16.values_rise(code, code + 1) }
  if code == overflow { room } else { binary16.upper_edge(code) - binary16.lower_edge(code) }
}

// Puts each true value the same share of the way up from its lower edge: `share / whole`.
spec fn placed(codes: [Code], room: Int, share: Int, whole: Int) -> [Int] {
  codes.map(code => binary16.lower_edge(code) * whole + width(code, room) * share)
}

// Returns true values that add up to `total / scale`.
spec fn spread(range: Range, codes: [Code], total: Int, scale: Int) -> Truth {
  whole = codes.sum(code => width(code, total + 1)) * scale
  Truth { numbers: placed(codes, total + 1, total - range.low * scale, whole), scale: whole }
}

proof fn spread_is_true(range: Range, codes: [Code], total: Int, scale: Int) {
  require range.is_range_of(codes), range.allows(total, scale), codes.size > 0

  spec truth = spread(range, codes, total, scale)
  claim truth.rounds_to(codes) and truth.numbers.sum() * scale == total * truth.scale

  spec room = total + 1
  spec widths = codes.sum(code => width(code, room))
  spec share = total - range.low * scale
  spec whole = widths * scale
  widths_add_up(codes, room)
  prove every i in 0..codes.size { binary16.rounds_to(truth.numbers[i], whole, codes[i]) } by {
    place_rounds(codes[i], room, share, whole)
  }

  placed_sum(codes, room, share, whole)
}

proof fn widths_add_up(codes: [Code], room: Int) {
  require room > 0

  spec widths = codes.sum(code => width(code, room))
  claim widths >= codes.size
  claim if codes.has(overflow) {
    widths >= room
  } else {
    widths
      == codes.sum(code => binary16.upper_edge(code)) - codes.sum(code => binary16.lower_edge(code))
  }

  if codes.size > 0 { widths_add_up(codes[..codes.size - 1], room) }
}

proof fn place_rounds(code: Code, room: Int, share: Int, whole: Int) {
  require room > 0, whole > 0, 0 <= share <= whole, code % 2 == 0 or 0 < share < whole

  spec number = binary16.lower_edge(code) * whole + width(code, room) * share
  claim binary16.rounds_to(number, whole, code)

  binary16.edges_are_exact(number, whole, code)
}

proof fn placed_sum(codes: [Code], room: Int, share: Int, whole: Int) {
  claim placed(codes, room, share, whole).sum()
    == codes.sum(code => binary16.lower_edge(code)) * whole
      + codes.sum(code => width(code, room)) * share

  if codes.size > 0 { placed_sum(codes[..codes.size - 1], room, share, whole) }
}

proof fn totals_differ(a: Range, b: Range, x: Truth, y: Truth) {
  require lies_below(a, b), a.count == x.numbers.size, b.count == y.numbers.size
  require a.allows(x.numbers.sum(), x.scale), b.allows(y.numbers.sum(), y.scale)

  claim x.has_lower_mean_than(y)

  means.true_means_differ(
    a,
    b,
    x.numbers.sum() * y.scale,
    y.numbers.sum() * x.scale,
    x.scale * y.scale,
  )
}

// Finds true values with which `a` doesn't have the lower mean. They're at the top of `a` and the
// bottom of `b`, or just inside if those aren't both included.
proof fn overlap_is_explained(a: Range, b: Range, a_codes: [Code], b_codes: [Code]) {
  require a.is_range_of(a_codes), b.is_range_of(b_codes)
  require not lies_below(a, b), a.count > 0, b.count > 0

  claim not is_surely_lower(a_codes, b_codes)

  widths_add_up(a_codes, 1)
  widths_add_up(b_codes, 1)
  prove a.low >= 0 and b.low >= 0
  spec top = if a.high is some(high) { high + 0 } else { a.low + b.low * a.count + 1 }
  spec inset = if a.has_ends and b.has_ends { 0 } else { 1 }
  spec scale = a.count + b.count
  spec (a_total, b_total) = (top * scale - inset, b.low * scale + inset)
  prove top > a.low and top * b.count >= b.low * a.count + inset
  prove a.allows(a_total, scale) and b.allows(b_total, scale)
  prove a_total * b.count >= b_total * a.count

  spec (x, y) = (spread(a, a_codes, a_total, scale), spread(b, b_codes, b_total, scale))
  spread_is_true(a, a_codes, a_total, scale)
  spread_is_true(b, b_codes, b_total, scale)
  same_order(x, y, a_total, b_total, scale)
  prove x.rounds_to(a_codes) and y.rounds_to(b_codes) and not x.has_lower_mean_than(y)
}

proof fn same_order(x: Truth, y: Truth, x_total: Int, y_total: Int, scale: Int) {
  require scale > 0, x.scale > 0, y.scale > 0, x_total * y.numbers.size >= y_total * x.numbers.size
  require x.numbers.sum() * scale == x_total * x.scale, y.numbers.sum() * scale == y_total * y.scale

  claim not x.has_lower_mean_than(y)
}
