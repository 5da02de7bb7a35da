// Why the means that a spread covers stay covered, and are closer together than its amount.
part of spread

proof fn order_carries(a: Int, a_count: Int, b: Int, b_count: Int, c: Int, c_count: Int) {
  require a_count > 0, b_count > 0, c_count > 0
  require a * b_count <= b * a_count, b * c_count <= c * b_count

  claim a * c_count <= c * a_count
}

proof fn wider_covers(narrow: Spread, wide: Spread, range: Range) {
  require narrow.covers(range), wide.machine_count > 0
  require wide.lowest.total * narrow.lowest.count <= narrow.lowest.total * wide.lowest.count
  require narrow.highest.total * wide.highest.count <= wide.highest.total * narrow.highest.count

  claim wide.covers(range)

  order_carries(
    wide.lowest.total, wide.lowest.count, narrow.lowest.total, narrow.lowest.count, range.low,
    range.count,
  )
  order_carries(
    range.high else 0,
    range.count,
    narrow.highest.total,
    narrow.highest.count,
    wide.highest.total,
    wide.highest.count,
  )
}

proof fn rise_is_less(spread: Spread, from: Range, to: Range, parts: Int) {
  require spread.covers(from), spread.covers(to), spread.is_less_than(parts)

  claim verdict.rises_less_than(from, to, parts)

  spec rise = (to.high else 0) * from.count - from.low * to.count
  spec (low, high) = (spread.lowest, spread.highest)
  spec width = high.total * low.count - low.total * high.count
  prove (to.high else 0) * high.count * from.count * low.count
    <= high.total * to.count * from.count * low.count
  prove low.total * from.count * to.count * high.count
    <= from.low * low.count * to.count * high.count
  prove rise * high.count * low.count <= width * from.count * to.count
  prove width * parts_per_one * from.count * to.count
    < parts * (1 << 25) * high.count * low.count * from.count * to.count
  prove (parts * (1 << 25) * from.count * to.count - rise * parts_per_one)
      * (high.count * low.count)
    > 0
}
