// Adds up a group's records, keeping exact bounds on what their true values were.
part proofs/tally

import ./binary16
import ./means { Range }
import ./metrics { Measure, Metric }
import ./record { Entry }
import ./rounding { Code }
import ./summary { Summary }
import ./warm_up { WarmUp, remaining, remaining_joins }

// One metric's records. `ranges` has one for each Measure.
pub data Totals { stored: Summary = Summary {}, ranges: [Range; 4] = [Range {}; 4] }

pub fn Totals.range(self, measure: Measure) -> Range { @ranges[Int(measure)] }
pub fn Totals.count(self) -> Int { @ranges[0].count }

pub spec fn Totals.are_totals_of(self, entries: [Entry], metric: Metric) -> Bool {
  every i in 0..4 {
    @ranges[i].is_range_of(record.column(entries, metric, i), record.holds_fraction(i))
  }
}

fn Totals.add(edit self, other: Totals) {
  claim @is_sum_of(old self, other)

  @stored += other.stored
  for i, range in other.ranges { @ranges[i] = @ranges[i].plus(range) }
}

pub type Tally {
  by_metric: [Totals; metric_count] = [Totals {}; metric_count],
  pub readonly unknown_count: Int = 0,
  pub readonly entries: ProofOnly<List<Entry>> = proof_only([]),  // all that has been added
}
  // Each range is that of its own metric's records, and nothing else has a part in it.
  claim every metric: Metric { @by_metric[Int(metric)].are_totals_of(@entries, metric) }

  claim @unknown_count == @entries.count(entry => entry is :unknown_metric)

const metric_count = Metric.all.size

pub fn Tally.new() -> Tally {
  claim result.entries == []

  Tally {}
}

pub fn Tally.totals(self, metric: Metric) -> Totals {
  claim result.count() == @entries.count(entry => entry is :known(found) and found.metric == metric)

  @by_metric[Int(metric)]
}

pub fn Tally.add(edit self, other: Tally) {
  claim @entries == old @entries + other.entries

  for i, totals in other.by_metric { @by_metric[i].add(totals) }

  prove every metric: Metric {
    @by_metric[Int(metric)].are_totals_of(@entries + other.entries, metric)
  } by {
    totals_join(
      old @by_metric[Int(metric)],
      other.by_metric[Int(metric)],
      @by_metric[Int(metric)],
      @entries,
      other.entries,
      metric,
    )
  }

  @unknown_count += other.unknown_count
  @entries = proof_only(@entries + other.entries)
}

pub table Damage    | message: Str {
  other_header      | "the header of an unknown version"
  impossible_number | "a number that can't be a measurement"
}

// `offset` is where the entry starts, in the bytes that were given.
pub data Damaged { damage: Damage, offset: Int }

// Adds a series of whole entries, apart from the records that `warm_up` leaves out. Those are still
// checked for damage. After a failure, the tally holds only some of the entries.
pub fn Tally.add_entries(edit self, bytes: [u8], edit warm_up: WarmUp) fails Damaged {
  require bytes.size % record.size == 0

  claim fails == record.entries(bytes).any(entry => entry.is_damaged())
  claim if succeeds {
    warm_up.is_past(old warm_up, record.entries(bytes))
      and @entries == old @entries + (old warm_up).keeps(record.entries(bytes))
  }

  for start in 0..bytes.size by batch_bytes {
    invariant warm_up.is_past(old warm_up, record.entries(bytes[..start]))
    invariant @entries == old @entries + (old warm_up).keeps(record.entries(bytes[..start]))
    invariant not record.entries(bytes[..start]).any(entry => entry.is_damaged())

    batch = bytes[start..min(start + batch_bytes, bytes.size)]
    proof record.entries_split(bytes, start, start + batch.size)
    proof remaining_joins(
      (old warm_up).seen,
      record.entries(bytes[..start]),
      record.entries(batch),
      warm_up.length,
    )
    @add(tally_batch(batch, edit warm_up) catch e {
      fail Damaged { ..e, offset: start + e.offset }
    })
  }
}

// A value or an edge is a whole number of units, and at most 2^41 of them. So a sum of 2^12 is at
// most 2^53, which both an Int and an F64 hold exactly.
const batch_bytes = (1 << 12) * record.size

fn tally_batch(bytes: [u8], edit warm_up: WarmUp) -> Tally fails Damaged {
  require bytes.size <= batch_bytes, bytes.size % record.size == 0

  claim fails == record.entries(bytes).any(entry => entry.is_damaged())
  claim if succeeds {
    warm_up.is_past(old warm_up, record.entries(bytes))
      and result.entries == (old warm_up).keeps(record.entries(bytes))
  }

  spec kept = warm_up.keeps(record.entries(bytes))
  var sums = [Sums {}; metric_count]
  unknown_count = add_records(bytes, edit sums, edit warm_up)
  var by_metric = [Totals {}; metric_count]
  for i in 0..metric_count { by_metric[i] = sums[i].totals() }

  prove every metric: Metric { by_metric[Int(metric)].are_totals_of(kept, metric) } by {
    sums_give_totals(sums[Int(metric)], by_metric[Int(metric)], kept, metric)
  }

  Tally { by_metric, unknown_count, entries: proof_only(kept) }
}

// Returns how many records had an unknown id. This is the hot loop. It's a function of its own
// because, with `sums` as a local, it copied parts of them for every record.
simd fn add_records(bytes: [u8], edit sums: [Sums; metric_count], edit warm_up: WarmUp) -> Int
    fails Damaged {
  proved require bytes.size <= batch_bytes, bytes.size % record.size == 0, are_sums_of(sums, [])

  claim fails == record.entries(bytes).any(it => it.is_damaged())
  claim if succeeds {
    warm_up.is_past(old warm_up, record.entries(bytes))
      and are_sums_of(sums, (old warm_up).keeps(record.entries(bytes)))
      and result == (old warm_up).keeps(record.entries(bytes)).count(it => it is :unknown_metric)
  }

  var unknown_count = 0
  for offset in 0..=bytes.size - record.size by record.size {
    invariant warm_up.is_past(old warm_up, record.entries(bytes[..offset]))
    invariant are_sums_of(sums, (old warm_up).keeps(record.entries(bytes[..offset])))
    invariant unknown_count
      == (old warm_up).keeps(record.entries(bytes[..offset])).count(it => it is :unknown_metric)
    invariant not record.entries(bytes[..offset]).any(it => it.is_damaged())

    proof record.entries_split(bytes, offset, offset + record.size)
    spec (before, kept) = (sums, (old warm_up).keeps(record.entries(bytes[..offset])))
    entry = record.decode(bytes[offset..offset + record.size])
    prove record.entries(bytes[..offset + record.size]) == record.entries(bytes[..offset]) + [entry]
    if warm_up.leaves_out(entry) { continue }
    prove (old warm_up).keeps(record.entries(bytes[..offset + record.size])) == kept + [entry]
    match entry {
      :known(found) => sums[Int(found.metric)].add(found.codes)
      :unknown_metric => unknown_count += 1
      :header => {}
      :other_header => fail Damaged { damage: :other_header, offset }
      :impossible_number => fail Damaged { damage: :impossible_number, offset }
    }

    proof sums_follow(before, sums, kept, entry)
  }

  unknown_count
}

// One metric's records within a batch.
type Sums {
  count: Int = 0,
  stored: Summary = Summary {},
  edges: [[Int; 2]; 4] = [[0; 2]; 4],  // each measure's lower and upper edges, in units
  largest: [Code; 4] = [0; 4],
  any_bits: [u16; 4] = [0; 4],  // the bits that any code had, so this is odd if one of them was
}

inline fn Sums.add(edit self, codes: [Code; 4]) {
  claim @is_one_more_than(old self, codes)

  @count += 1
  var stored = [0.0; 4]
  for i in 0..4 { stored[i] = rounding.value(codes[i]) }
  @stored += Summary { values: stored }
  for i in 0..4 {
    var edges = rounding.edge_units(codes[i])

    // A fraction that's stored as 1 can't have been any more than that.
    if Measure.all[i].is_fraction and codes[i] == rounding.one { edges[1] = means.units_per_one }

    // These never wrap within a batch, and a test for that would keep them out of vectors.
    for side in 0..2 { @edges[i][side] +%= edges[side] }
  }

  for i in 0..4 { @largest[i] = max(@largest[i], codes[i]) }
  for i in 0..4 { @any_bits[i] |= codes[i] }
}

fn Sums.totals(self) -> Totals {
  claim result.come_from(self)

  var totals = Totals { stored: @stored }
  for i in 0..4 {
    totals.ranges[i] = Range {
      count: @count,
      low: @edges[i][0],
      high: if @largest[i] == rounding.overflow { none } else { @edges[i][1] },
      has_ends: rounding.owns_edges(@any_bits[i]),
    }
  }

  totals
}
