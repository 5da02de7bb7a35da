// Adds up a group's records, keeping exact bounds on what their true values were.
import ./means { Range }
import ./metrics { Measure, Metric }
import ./record { Record }
import ./rounding { Code }
import ./summary { Summary }

// One metric's records. `ranges` has one for each Measure.
pub data Totals { stored: Summary = Summary {}, ranges: [Range; 4] = [Range {}; 4] }

pub fn Totals.range(self, measure: Measure) -> Range { @ranges[Int(measure)] }
pub fn Totals.count(self) -> Int { @ranges[0].count }

fn Totals.add(edit self, other: Totals) {
  @stored += other.stored
  for i, range in other.ranges { @ranges[i] = @ranges[i].plus(range) }
}

pub type Tally {
  by_metric: [Totals; metric_count] = [Totals {}; metric_count],
  pub readonly unknown_count: Int = 0,
}

const metric_count = Metric.all.size

pub fn Tally.new() -> Tally { Tally {} }
pub fn Tally.totals(self, metric: Metric) -> Totals { @by_metric[Int(metric)] }

pub fn Tally.add(edit self, other: Tally) {
  for i, totals in other.by_metric { @by_metric[i].add(totals) }
  @unknown_count += other.unknown_count
}

pub table Damage    | message: Str {
  other_header      | "the header of an unknown version"
  impossible_number | "a number that can't be a measurement"
}

// `offset` is where the entry starts, in the bytes that were given.
pub data Damaged { damage: Damage, offset: Int }

// Adds a series of whole entries. After a failure, the tally holds only some of them.
pub fn Tally.add_entries(edit self, bytes: [u8]) fails Damaged {
  require bytes.size % record.size == 0

  for start in 0..bytes.size by batch_bytes {
    batch = bytes[start..min(start + batch_bytes, bytes.size)]
    @add(tally_batch(batch) catch e { fail Damaged { ..e, offset: start + e.offset } })
  }
}

// A value or an edge is a whole number of units, and at most 2^41 of them. So a sum of 2^12 is at
// most 2^53, which both an Int and an F64 hold exactly.
const batch_bytes = (1 << 12) * record.size

fn tally_batch(bytes: [u8]) -> Tally fails Damaged {
  require bytes.size <= batch_bytes

  var sums = [Sums {}; metric_count]
  unknown_count = add_records(bytes, edit sums)
  var batch = Tally { unknown_count }
  for i in 0..metric_count { batch.by_metric[i] = sums[i].totals() }
  batch
}

// Returns how many records had an unknown id. This is the hot loop. It's a function of its own
// because, with `sums` as a local, it copied parts of them for every record.
simd fn add_records(bytes: [u8], edit sums: [Sums; metric_count]) -> Int fails Damaged {
  var unknown_count = 0
  for offset in 0..=bytes.size - record.size by record.size {
    match record.decode(bytes[offset..offset + record.size]) {
      :known(found) => sums[Int(found.metric)].add(found.codes)
      :unknown_metric => unknown_count += 1
      :header => {}
      :other_header => fail Damaged { damage: :other_header, offset }
      :impossible_number => fail Damaged { damage: :impossible_number, offset }
    }
  }

  unknown_count
}

// One metric's records within a batch.
type Sums {
  count: Int = 0,
  stored: Summary = Summary {},
  edges: [[Int; 2]; 4] = [[0; 2]; 4],  // each measure's lower and upper edges, in units
  largest: [Code; 4] = [0; 4],
  any_bits: [u16; 4] = [0; 4],  // the bits that any code had, so this is odd if one of them was
}

inline fn Sums.add(edit self, codes: [Code; 4]) {
  @count += 1
  var stored = [0.0; 4]
  for i in 0..4 { stored[i] = rounding.value(codes[i]) }
  @stored += Summary { values: stored }
  for i in 0..4 {
    edges = rounding.edge_units(codes[i])

    // These never wrap within a batch, and a test for that would keep them out of vectors.
    for side in 0..2 { @edges[i][side] +%= edges[side] }
  }

  for i in 0..4 { @largest[i] = max(@largest[i], codes[i]) }
  for i in 0..4 { @any_bits[i] |= codes[i] }
}

fn Sums.totals(self) -> Totals {
  var totals = Totals { stored: @stored }
  for i in 0..4 {
    totals.ranges[i] = Range {
      count: @count,
      low: @edges[i][0],
      high: if @largest[i] == rounding.overflow { none } else { @edges[i][1] },
      has_ends: rounding.owns_edges(@any_bits[i]),
    }
  }

  totals
}
