fn holds(first: Int, a: Range, second: Int, b: Range, constant: Int) -> Bool {
  Inequality {
    first: Integer.from_int(first),
    second: Integer.from_int(second),
    constant: Integer.from_int(constant),
  }.always_holds(a, b)
}

fn Range.is_below(self, other: Range) -> Bool { holds(-1, self, 1, other, 0) }

test "ranges that only touch overlap if both have their ends" {
  lower = Range { count: 1, low: 0, high: 10, has_ends: each(false, true) }
  upper = Range { count: 3, low: 30, high: 60, has_ends: each(false, true) }
  expect lower.is_below(upper) == not (lower.has_ends and upper.has_ends)
  expect not upper.is_below(lower)
}

test "a range with no top is below nothing, but can be above another" {
  open = Range { count: 1, low: 100, high: none }
  expect not open.is_below(Range { count: 1, low: 1000, high: 1001 })
  expect Range { count: 1, low: 1, high: 2 }.is_below(open)
}

test "a range with no records is neither below nor above" {
  other = Range { count: 1, low: 5, high: 7, has_ends: false }
  expect not Range {}.is_below(other) and not other.is_below(Range {})
}

test "one unit decides, even at the largest counts" {
  count = Int.max_value()
  total = i128(count) * 65_504 * units_per_one
  lower = Range { count, low: 0, high: total }
  expect lower.is_below(Range { count, low: total + 1, high: none })
  expect not lower.is_below(Range { count, low: total, high: none })
}

test "adding ranges adds their ends" {
  a = Range { count: 1, low: 1, high: 3 }
  expect a.plus(Range {}) == a
  expect a.plus(Range { count: 2, low: 10, high: 20, has_ends: false })
    == Range { count: 3, low: 11, high: 23, has_ends: false }
  expect a.plus(Range { count: 1, low: 10, high: none }) == Range { count: 2, low: 11, high: none }
}

test "an inequality is tried at the ends that are worst for it" {
  (a, b) = (Range { count: 2, low: 20, high: 40 }, Range { count: 3, low: 3, high: 6 })
  for (first, second, least) in [(2, 3, 23), (2, -3, 14), (-2, 3, -37), (-2, -3, -46)] {
    expect holds(first, a, second, b, 1 - least) and not holds(first, a, second, b, -least)
    expect holds(first, Range { ..a, has_ends: false }, second, b, -least)
    expect not holds(first, Range { ..a, has_ends: false }, second, b, -1 - least)
  }
}

test "a mean with no weight has no part in an inequality, whatever its ends" {
  ignored = Range { count: 1, low: 7, high: each(some(i128(9)), none), has_ends: each(false, true) }
  other = Range { count: 1, low: 5, high: 6 }
  expect holds(0, ignored, 1, other, -4) and not holds(0, ignored, 1, other, -5)
  expect holds(1, other, 0, ignored, -4) and not holds(1, other, 0, ignored, -5)
}
