// Why a range fits its records' true values: how those add up, and how to find some for any total.
part of truth

spec fn is_within_bounds(number: Int, scale: Int, code: Code, is_fraction: Bool) -> Bool {
  binary16.is_within_edges(number, scale, code) and if is_fraction { number <= scale * (1 << 25) }
}

proof fn sum_is_within_edges(numbers: [Int], scale: Int, codes: [Code], is_fraction: Bool) {
  require scale > 0, numbers.size == codes.size
  require every i in 0..codes.size { is_within_bounds(numbers[i], scale, codes[i], is_fraction) }

  spec low = codes.sum(code => binary16.lower_edge(code)) * scale
  spec high = codes.sum(code => binary16.highest(code, is_fraction)) * scale
  spec has_odd = any code in codes { code % 2 != 0 }
  claim low <= numbers.sum() and if has_odd { low < numbers.sum() }
  claim if not codes.has(overflow) {
    numbers.sum() <= high and if has_odd { numbers.sum() < high }
  }

  if codes.size > 0 {
    spec last = codes.size - 1
    sum_is_within_edges(numbers[..last], scale, codes[..last], is_fraction)
    prove is_within_bounds(numbers[last], scale, codes[last], is_fraction)
  }
}

// How far a true value can be above its lower edge. For an overflow, `room` stands in for no limit.
spec fn width(code: Code, room: Int, is_fraction: Bool) -> Int {
  claim room <= 0 or result > 0

  if code > 0 { proof binary16.values_rise(code - 1, code) }
  if code < overflow { proof binary16.values_rise(code, code + 1) }
  if code == overflow {
    room
  } else {
    binary16.highest(code, is_fraction) - binary16.lower_edge(code)
  }
}

// Puts each true value the same share of the way up from its lower edge: `share / whole`.
spec fn placed(codes: [Code], room: Int, share: Int, whole: Int, is_fraction: Bool) -> [Int] {
  codes.map(code => binary16.lower_edge(code) * whole + width(code, room, is_fraction) * share)
}

// Returns true values that add up to `total / scale`.
spec fn truth_with_total(
  range: Range,
  codes: [Code],
  total: Int,
  scale: Int,
  is_fraction: Bool,
) -> Truth {
  whole = codes.sum(code => width(code, total + 1, is_fraction)) * scale
  Truth {
    numbers: placed(codes, total + 1, total - range.low * scale, whole, is_fraction),
    scale: whole,
  }
}

proof fn truth_has_total(range: Range, codes: [Code], total: Int, scale: Int, is_fraction: Bool) {
  require range.is_range_of(codes, is_fraction), range.allows(total, scale), codes.size > 0

  spec truth = truth_with_total(range, codes, total, scale, is_fraction)
  claim truth.rounds_to(codes, is_fraction) and truth.numbers.sum() * scale == total * truth.scale

  spec room = total + 1
  spec widths = codes.sum(code => width(code, room, is_fraction))
  spec share = total - range.low * scale
  spec whole = widths * scale
  widths_add_up(codes, room, is_fraction)
  prove every i in 0..codes.size { could_be(truth.numbers[i], whole, codes[i], is_fraction) } by {
    place_rounds(codes[i], room, share, whole, is_fraction)
  }

  placed_sum(codes, room, share, whole, is_fraction)
}

proof fn widths_add_up(codes: [Code], room: Int, is_fraction: Bool) {
  require room > 0

  spec widths = codes.sum(code => width(code, room, is_fraction))
  claim widths >= codes.size
  claim if codes.has(overflow) {
    widths >= room
  } else {
    widths
      == codes.sum(code => binary16.highest(code, is_fraction))
        - codes.sum(code => binary16.lower_edge(code))
  }

  if codes.size > 0 { widths_add_up(codes[..codes.size - 1], room, is_fraction) }
}

proof fn place_rounds(code: Code, room: Int, share: Int, whole: Int, is_fraction: Bool) {
  require room > 0, whole > 0, 0 <= share <= whole, code % 2 == 0 or 0 < share < whole
  require not is_fraction or code <= one

  spec number = binary16.lower_edge(code) * whole + width(code, room, is_fraction) * share
  claim could_be(number, whole, code, is_fraction)

  if code + 1 < one { binary16.values_rise(code + 1, one) }
  binary16.edges_are_exact(number, whole, code)
}

proof fn placed_sum(codes: [Code], room: Int, share: Int, whole: Int, is_fraction: Bool) {
  claim placed(codes, room, share, whole, is_fraction).sum()
    == codes.sum(code => binary16.lower_edge(code)) * whole
      + codes.sum(code => width(code, room, is_fraction)) * share

  if codes.size > 0 {
    placed_sum(codes[..codes.size - 1], room, share, whole, is_fraction)
  }
}

proof fn totals_agree(
  first: Int,
  a: Range,
  second: Int,
  b: Range,
  constant: Int,
  x: Truth,
  y: Truth,
) {
  require is_always_positive(first, a, second, b, constant)
  require a.count == x.numbers.size, b.count == y.numbers.size
  require a.allows(x.numbers.sum(), x.scale), b.allows(y.numbers.sum(), y.scale)

  claim is_positive(first, x, second, y, constant)

  spec (a_total, b_total) = (x.numbers.sum() * y.scale, y.numbers.sum() * x.scale)
  means.true_means_agree(first, a, second, b, constant, a_total, b_total, x.scale * y.scale)
}

// The end at which `weight` times the total is least. A range with no top goes up by `room`.
spec fn far_end(range: Range, weight: Int, room: Int) -> Int {
  if range.end_for(weight) is some(end) { end } else { range.low + room }
}

// Returns `scale` times a total that's at that end, or just inside it if the range leaves it out.
spec fn near_end(range: Range, weight: Int, room: Int, scale: Int) -> Int {
  inset = if range.has_ends { 0 } else if weight < 0 { -1 } else { 1 }
  far_end(range, weight, room) * scale + inset
}

// Enough room to outweigh every other term of the inequality.
spec fn ample_room(first: Int, a: Range, second: Int, b: Range, constant: Int) -> Int {
  1
    + (
      first * far_end(a, first, 0) * b.count
        + second * far_end(b, second, 0) * a.count
        + constant * a.count * b.count
    ).abs()
}

proof fn far_ends_break_it(first: Int, a: Range, second: Int, b: Range, constant: Int) {
  require not is_always_positive(first, a, second, b, constant), a.count > 0, b.count > 0

  spec room = ample_room(first, a, second, b, constant)
  spec least = first * far_end(a, first, room) * b.count
    + second * far_end(b, second, room) * a.count
    + constant * a.count * b.count
  claim least < 0 or (least == 0 and a.reaches_end(first) and b.reaches_end(second))

  // Either range may be the one with no top.
  room_lowers(a, first, b.count, room)
  room_lowers(b, second, a.count, room)
}

proof fn room_lowers(range: Range, weight: Int, count: Int, room: Int) {
  require count > 0, room > 0

  claim weight * far_end(range, weight, room) * count
    <= weight * far_end(range, weight, 0) * count
      - if range.end_for(weight) is none { room } else { 0 }
}

// Finds true values for which the inequality doesn't hold. They're at the ends that are worst for
// it, or so little inside them that it makes no difference.
proof fn exception_is_true(
  first: Int,
  a: Range,
  second: Int,
  b: Range,
  constant: Int,
  a_codes: [Code],
  b_codes: [Code],
  is_fraction: Bool,
) {
  require a.is_range_of(a_codes, is_fraction), b.is_range_of(b_codes, is_fraction)
  require not is_always_positive(first, a, second, b, constant), a.count > 0, b.count > 0

  claim any x: Truth, y: Truth {
    x.rounds_to(a_codes, is_fraction)
      and y.rounds_to(b_codes, is_fraction)
      and not is_positive(first, x, second, y, constant)
  }

  widths_add_up(a_codes, 1, is_fraction)
  widths_add_up(b_codes, 1, is_fraction)
  spec room = ample_room(first, a, second, b, constant)
  spec scale = 2 + first.abs() * b.count + second.abs() * a.count
  spec (a_total, b_total) = (near_end(a, first, room, scale), near_end(b, second, room, scale))
  near_ends_break_it(first, a, second, b, constant, scale)

  spec x = truth_with_total(a, a_codes, a_total, scale, is_fraction)
  spec y = truth_with_total(b, b_codes, b_total, scale, is_fraction)
  truth_has_total(a, a_codes, a_total, scale, is_fraction)
  truth_has_total(b, b_codes, b_total, scale, is_fraction)
  same_sign(first, x, second, y, constant, a_total, b_total, scale)
}

proof fn near_ends_break_it(
  first: Int,
  a: Range,
  second: Int,
  b: Range,
  constant: Int,
  scale: Int,
) {
  require not is_always_positive(first, a, second, b, constant), a.count > 0, b.count > 0
  require if a.high is some(high) { high > a.low }, if b.high is some(high) { high > b.low }
  require scale == 2 + first.abs() * b.count + second.abs() * a.count

  spec room = ample_room(first, a, second, b, constant)
  spec (a_total, b_total) = (near_end(a, first, room, scale), near_end(b, second, room, scale))
  claim a.allows(a_total, scale) and b.allows(b_total, scale)
  claim first * a_total * b.count
      + second * b_total * a.count
      + constant * a.count * b.count * scale
    <= 0

  far_ends_break_it(first, a, second, b, constant)
  spec least = first * far_end(a, first, room) * b.count
    + second * far_end(b, second, room) * a.count
    + constant * a.count * b.count
  spec a_inset = if a.reaches_end(first) { 0 } else { first.abs() }
  spec b_inset = if b.reaches_end(second) { 0 } else { second.abs() }
  prove first * a_total * b.count
      + second * b_total * a.count
      + constant * a.count * b.count * scale
    == least * scale + a_inset * b.count + b_inset * a.count

  // So the insets can't make up for a `least` that's below 0.
  prove a_inset * b.count + b_inset * a.count < scale
}

proof fn same_sign(
  first: Int,
  x: Truth,
  second: Int,
  y: Truth,
  constant: Int,
  x_total: Int,
  y_total: Int,
  scale: Int,
) {
  spec (x_size, y_size) = (x.numbers.size, y.numbers.size)
  spec sum =
    first * x_total * y_size + second * y_total * x_size + constant * x_size * y_size * scale

  require scale > 0, x.scale > 0, y.scale > 0, sum <= 0
  require x.numbers.sum() * scale == x_total * x.scale, y.numbers.sum() * scale == y_total * y.scale

  claim not is_positive(first, x, second, y, constant)

  spec x_term = first * x.numbers.sum() * y.divisor()
  spec y_term = second * y.numbers.sum() * x.divisor()
  prove (x_term + y_term + constant * x.divisor() * y.divisor()) * scale == sum * x.scale * y.scale
}
