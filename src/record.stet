// The binary format. A file is a series of 10-byte entries, and the first is `header`. The others
// are records, which have five little-endian 16-bit fields:
//
//   metric id, median latency, tail latency, error rate, throughput
//
// The header may come again between records, so that files can be joined or appended to. Its first
// two bytes are reserved, and will never be a metric's id.
import ./metrics { Measure, Metric }
import ./rounding { Code }

pub const size = 10
pub const header = "CANARY v1\n"
pub const magic = "CANARY v"  // Every version's header starts with this.
const header_id = 0x4143      // "CA"

// `codes` has one for each Measure.
pub data Record { metric: Metric, codes: [Code; 4] }

pub type Entry =
  | known(Record)
  | unknown_metric
  | header
  | other_header       // the start of another version's file, whose records may differ
  | impossible_number  // a NaN, a negative number, or a fraction above 1

pub spec fn Entry.is_damaged(self) -> Bool { self is :other_header | :impossible_number }

pub fn Record.encode(self) -> [u8; size] {
  // It reads back the same, unless its error rate is one that can't happen.
  claim if @codes[2] <= Measure.error_rate.largest_code() { decode(result) == :known(self) }

  var bytes = [u8(0); size]
  bytes.store_le16(0, @metric.id)
  bytes.store_le16(2, @codes[0])
  bytes.store_le16(4, @codes[1])
  bytes.store_le16(6, @codes[2])
  bytes.store_le16(8, @codes[3])
  bytes
}

pub inline fn decode(bytes: [u8]) -> Entry {
  require bytes.size == size

  claim never panics

  // Numbers are only ever credited to the metric whose id they came with, and are never altered.
  claim if result is :known(record) {
    record.metric.id == field(bytes, 0)
      and every i in 0..4 { record.codes[i] == field(bytes, i + 1) }
  }

  // An unknown id is recognized as one, whatever the rest of the record holds.
  claim (result is :unknown_metric)
    == (field(bytes, 0) != header_id and every metric: Metric { metric.id != field(bytes, 0) })

  claim (result is :header | :other_header) == (field(bytes, 0) == header_id)
  claim (result is :header) == (bytes == header.bytes)

  // A record with a known id is refused exactly when it has a NaN, a sign or an error rate above 1.
  claim (result is :impossible_number)
    == ((any metric: Metric { metric.id == field(bytes, 0) })
      and (field(bytes, 3) > 0x3c00 or any i in 1..5 { field(bytes, i) > 0x7c00 }))

  id = bytes.load_le16(0)
  metric = Metric.from_id(id) else {
    if id != header_id { return :unknown_metric }
    return if bytes == header.bytes { :header } else { :other_header }
  }

  var codes: [Code; 4] = [0; 4]
  for i in 0..4 {
    bits = bytes.load_le16(2 + 2 * i)
    if bits > Measure.all[i].largest_code() { return :impossible_number }
    codes[i] = bits
  }

  :known(Record { metric, codes })
}

spec fn field(bytes: [u8], index: Int) -> Int { little_endian(bytes[2 * index..2 * index + 2]) }

// Whether a header starts at this byte, in the middle of an entry. That entry was then cut short
// before the file was joined or appended to.
pub spec fn is_cut_at(bytes: [u8], at: Int) -> Bool {
  at % size != 0 and appears_at(bytes, magic.bytes, at)
}

// Returns the first byte at which an entry is cut. `bytes` starts with an entry.
pub fn find_cut(bytes: [u8]) -> Int? {
  claim if result is some(at) { is_cut_at(bytes, at) }
  claim every at in 0..(result else bytes.size) { not is_cut_at(bytes, at) }

  var from = 0
  while bytes[from..].find_bytes(magic) is some(distance) {
    invariant 0 <= from <= bytes.size and every at in 0..from { not is_cut_at(bytes, at) }

    found = from + distance
    if found % size != 0 { return found }
    from = found + 1
  }

  none
}

// A window that starts with an entry shows each cut whose header starts and ends in it.
pub proof fn window_shows_cuts(bytes: [u8], from: Int, window: [u8]) {
  require 0 <= from, from % size == 0, from + window.size <= bytes.size
  require bytes[from..from + window.size] == window

  claim every at in 0..window.size {
    if is_cut_at(window, at) { is_cut_at(bytes, from + at) }
  }

  claim every at in from..from + window.size {
    if is_cut_at(bytes, at) and at + magic.size <= from + window.size {
      is_cut_at(window, at - from)
    }
  }
}

// Headers and the records that `pack` writes never look cut, in any order.
pub proof fn good_entries_show_no_cut(pair: [u8], at: Int) {
  require pair.size == 2 * size
  require decode(pair[..size]) is :known(_) | :header, decode(pair[size..]) is :known(_) | :header

  claim not is_cut_at(pair, at)
}

// Returns each whole entry in `bytes`.
pub spec fn entries(bytes: [u8]) -> [Entry] {
  decreases bytes.size
  claim result.size == bytes.size / size

  if bytes.size < size { return [] }
  [decode(bytes[..size])] + entries(bytes[size..])
}

pub proof fn entries_join(first: [u8], second: [u8]) {
  require first.size % size == 0

  claim entries(first + second) == entries(first) + entries(second)

  if first.size > 0 { entries_join(first[size..], second) }
}

// For a loop that has reached `from`, and is about to take the entries up to `to`.
pub proof fn entries_split(bytes: [u8], from: Int, to: Int) {
  require 0 <= from <= to <= bytes.size, from % size == 0, to % size == 0

  claim entries(bytes[..to]) == entries(bytes[..from]) + entries(bytes[from..to])
  claim entries(bytes) == entries(bytes[..to]) + entries(bytes[to..])
}

// Returns what one metric's records stored for the measure with this index.
pub spec fn column(found: [Entry], metric: Metric, index: Int) -> [Code] {
  claim result.size <= found.size

  found
    .filter(entry => entry is :known(record) and record.metric == metric)
    .map(entry => code_in(entry, index))
}

// Whether the measure with this index is the error rate, which can't be above 1.
pub spec fn holds_fraction(index: Int) -> Bool { index == 2 }

spec fn code_in(entry: Entry, index: Int) -> Code {
  if entry is :known(record) and 0 <= index < 4 { record.codes[index] } else { 0 }
}

pub proof fn column_skips_unknown(found: [Entry], metric: Metric, index: Int) {
  claim column(found.filter(entry => entry is not :unknown_metric), metric, index)
    == column(found, metric, index)
}
