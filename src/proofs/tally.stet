// Why the hot loop's sums, and the totals that are made from them, match the records.
part of tally

spec fn are_sums_of(sums: [Sums; metric_count], found: [Entry]) -> Bool {
  every metric: Metric {
    every i in 0..4 {
      sums[Int(metric)].has_column(i, record.column(found, metric, i))
    }
  }
}

spec fn Sums.has_column(self, i: Int, codes: [Code]) -> Bool {
  0 <= i < 4
    and @count == codes.size
    and (not record.holds_fraction(i) or every code in codes { code <= rounding.one })
    and @edges[i][0] == codes.sum(code => binary16.lower_edge(code))
    and @edges[i][1] == codes.sum(code => binary16.highest(code, record.holds_fraction(i)))
    and (@largest[i] == rounding.overflow) == codes.has(rounding.overflow)
    and (@any_bits[i] % 2 == 0) == every code in codes { code % 2 == 0 }
}

spec fn Sums.is_one_more_than(self, before: Sums, codes: [Code; 4]) -> Bool {
  @count == before.count + 1 and every i in 0..4 {
    @edges[i][0] == before.edges[i][0] +% binary16.lower_edge(codes[i])
      and @edges[i][1] == before.edges[i][1] +% binary16.highest(codes[i], record.holds_fraction(i))
      and @largest[i] == max(before.largest[i], codes[i])
      and @any_bits[i] == before.any_bits[i] | codes[i]
  }
}

proof fn column_grows(before: Sums, after: Sums, codes: [Code; 4], i: Int, earlier: [Code]) {
  require after.is_one_more_than(before, codes), before.has_column(i, earlier)
  require earlier.size < batch_bytes / record.size
  require not record.holds_fraction(i) or codes[i] <= rounding.one

  claim after.has_column(i, earlier + [codes[i]])

  prove 0 <= before.edges[i][0] <= earlier.size * (1 << 41)
  prove 0 <= before.edges[i][1] <= earlier.size * (1 << 41)
  prove (after.any_bits[i] % 2 == 0) == (before.any_bits[i] % 2 == 0 and codes[i] % 2 == 0)
}

// One pass of `add_records` keeps its invariant.
proof fn sums_follow(
  before: [Sums; metric_count],
  after: [Sums; metric_count],
  earlier: [Entry],
  entry: Entry,
) {
  require earlier.size < batch_bytes / record.size
  require if entry is :known(found) { found.codes[2] <= rounding.one }
  require are_sums_of(before, earlier)
  require every k in 0..metric_count {
    if entry is :known(found) and Int(found.metric) == k {
      after[k].is_one_more_than(before[k], found.codes)
    } else {
      identical(after[k], before[k])
    }
  }

  claim are_sums_of(after, earlier + [entry])

  prove every metric: Metric {
    every i in 0..4 {
      after[Int(metric)].has_column(i, record.column(earlier + [entry], metric, i))
    }
  } by {
    spec column = record.column(earlier, metric, i)
    prove before[Int(metric)].has_column(i, column)
    if entry is :known(found) and found.metric == metric {
      column_grows(before[Int(metric)], after[Int(metric)], found.codes, i, column)
      prove record.column(earlier + [entry], metric, i) == column + [found.codes[i]]
    } else {
      prove record.column(earlier + [entry], metric, i) == column
    }
  }
}

spec fn Totals.come_from(self, sums: Sums) -> Bool {
  every i in 0..4 {
    every codes: List<Code> {
      if sums.has_column(i, codes) { @ranges[i].is_range_of(codes, record.holds_fraction(i)) }
    }
  }
}

proof fn sums_give_totals(sums: Sums, totals: Totals, entries: [Entry], metric: Metric) {
  require totals.come_from(sums), entries.size <= batch_bytes
  require every i in 0..4 { sums.has_column(i, record.column(entries, metric, i)) }

  claim totals.are_totals_of(entries, metric)
}

spec fn Totals.is_sum_of(self, a: Totals, b: Totals) -> Bool {
  every i in 0..4 { @ranges[i].is_sum_of(a.ranges[i], b.ranges[i]) }
}

proof fn totals_join(
  a: Totals,
  b: Totals,
  sum: Totals,
  first: [Entry],
  second: [Entry],
  metric: Metric,
) {
  require sum.is_sum_of(a, b), a.are_totals_of(first, metric), b.are_totals_of(second, metric)

  claim sum.are_totals_of(first + second, metric)

  prove every i in 0..4 {
    sum.ranges[i].is_range_of(record.column(first + second, metric, i), record.holds_fraction(i))
  } by {
    spec (x, y) = (record.column(first, metric, i), record.column(second, metric, i))
    means.ranges_join(a.ranges[i], b.ranges[i], sum.ranges[i], x, y, record.holds_fraction(i))
  }
}
