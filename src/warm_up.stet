// Leaves out the first records of each metric in a file, which come from its machine's warm-up.
import ./metrics { Metric }
import ./record { Entry }

// How many records of each metric to leave out, which can be any whole number from 0 up. One that's
// too large for a Size is more than any file has, and so is the largest Size, which stands in for
// it.
pub data WarmUpLength { records: Size }

pub WarmUpLength is Shown {
  fn text(self) -> Text { "{@records}" }
}

pub WarmUpLength is FromText {
  misfit = "has to be a whole number from 0 up"

  fn read(text: Str) -> WarmUpLength? {
    WarmUpLength { records: try text.trim_prefix("+").parse_size_clamped() }
  }
}

pub spec fn record_count(found: [Entry], metric: Metric) -> Int {
  found.count(entry => entry is :known(it) and it.metric == metric)
}

// Whether `entry` is one of the first `length` records of its metric, if `earlier` came before it.
pub spec fn is_left_out(earlier: [Entry], entry: Entry, length: Int) -> Bool {
  entry is :known(it) and record_count(earlier, it.metric) < length
}

// Returns the entries of `found` that aren't left out, if `earlier` came before them in the file.
pub spec fn remaining(earlier: [Entry], found: [Entry], length: Int) -> [Entry] {
  decreases found.size
  claim result.size <= found.size

  last = found.last() else return []
  others = found[..found.size - 1]
  remaining(earlier, others, length)
    + if is_left_out(earlier + others, last, length) { [] } else { [last] }
}

pub proof fn remaining_joins(earlier: [Entry], first: [Entry], second: [Entry], length: Int) {
  claim remaining(earlier, first + second, length)
    == remaining(earlier, first, length) + remaining(earlier + first, second, length)

  if second.size > 0 {
    remaining_joins(earlier, first, second[..second.size - 1], length)
  }
}

// How far one file's warm-up has got.
pub type WarmUp {
  to_go: [Size; Metric.all.size],
  pub readonly left_out_count: Int = 0,
  pub readonly length: Size,
  pub readonly seen: ProofOnly<List<Entry>> = proof_only([]),  // the file's entries so far
}
  claim every metric: Metric {
    @to_go[Int(metric)] == max(@length - record_count(@seen, metric), 0)
  }

  claim @left_out_count == @seen.size - remaining([], @seen, @length).size

// Returns those of the file's next entries that aren't left out.
pub spec fn WarmUp.keeps(self, next: [Entry]) -> [Entry] { remaining(@seen, next, @length) }

// Whether this is what `before` becomes, once it has taken these entries.
pub spec fn WarmUp.is_past(self, before: WarmUp, taken: [Entry]) -> Bool {
  @length == before.length and @seen == before.seen + taken
}

// `length` is how many records of each metric to leave out.
pub fn WarmUp.new(length: Size) -> WarmUp {
  claim result.length == length and result.seen == []

  WarmUp { to_go: [length; Metric.all.size], length }
}

// Takes the file's next entry, and returns whether it's left out.
pub inline fn WarmUp.leaves_out(edit self, entry: Entry) -> Bool {
  claim result == is_left_out(old @seen, entry, @length)
  claim @is_past(old self, [entry])

  @seen = proof_only(@seen + [entry])
  :known(found) = entry else return false
  if @to_go[Int(found.metric)] == 0 { return false }
  @to_go[Int(found.metric)] -= 1
  @left_out_count += 1
  true
}

// Returns the metrics that have had a record left out.
pub fn WarmUp.left_out_metrics(self) -> List<Metric> {
  claim every metric: Metric {
    result.has(metric) == (@length > 0 and record_count(@seen, metric) > 0)
  }

  Metric.all.filter(metric => @to_go[Int(metric)] < @length)
}

// Each metric loses just its first `length` records, or all if it has no more. So a regression that
// comes after them is never cut off.
pub proof fn only_the_first_are_lost(found: [Entry], length: Size, metric: Metric, index: Int) {
  spec whole = record.column(found, metric, index)
  claim record.column(remaining([], found, length), metric, index)
    == whole[min(length, whole.size)..]

  if found.size > 0 {
    only_the_first_are_lost(found[..found.size - 1], length, metric, index)
  }
}

pub proof fn count_that_remains(found: [Entry], length: Size, metric: Metric) {
  claim record_count(remaining([], found, length), metric)
    == max(record_count(found, metric) - length, 0)

  if found.size > 0 { count_that_remains(found[..found.size - 1], length, metric) }
}

pub proof fn unknown_records_remain(found: [Entry], length: Int) {
  claim remaining([], found, length).count(entry => entry is :unknown_metric)
    == found.count(entry => entry is :unknown_metric)

  if found.size > 0 { unknown_records_remain(found[..found.size - 1], length) }
}

pub proof fn zero_leaves_out_nothing(found: [Entry]) {
  claim remaining([], found, 0) == found

  if found.size > 0 { zero_leaves_out_nothing(found[..found.size - 1]) }
}

// If two files differ only in the numbers of records that are left out, the same entries remain.
pub proof fn left_out_numbers_are_ignored(a: [Entry], b: [Entry], length: Int) {
  require a.size == b.size
  require every at in 0..a.size {
    a[at] == b[at]
      or (a[at] is :known(x)
        and b[at] is :known(y)
        and x.metric == y.metric
        and record_count(a[..at], x.metric) < length)
  }

  claim remaining([], a, length) == remaining([], b, length)
  claim every metric: Metric { record_count(a, metric) == record_count(b, metric) }

  if a.size > 0 {
    left_out_numbers_are_ignored(a[..a.size - 1], b[..b.size - 1], length)
  }
}
