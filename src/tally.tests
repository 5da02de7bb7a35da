import random
import ./model { Bits, Row }

fn tally_of(bytes: [u8], warm_up_length: Size = 0) -> Tally {
  var tally = Tally.new(), warm_up = WarmUp.new(warm_up_length)
  tally.add_entries(bytes, edit warm_up)
  tally
}

fn check_range(range: Range, column: [Int], index: Int) {
  expect model.span(column, index) == model.Span {
    count: range.count,
    least: range.low,
    greatest: range.high,
    is_closed: range.has_ends,
  }
}

fn check_against_model(rows: [Row], warm_up_length: Size = 0) {
  var tally = Tally.new(), warm_up = WarmUp.new(warm_up_length)
  tally.add_entries(model.encode(rows), edit warm_up)
  kept = model.remaining(rows, warm_up_length)
  expect warm_up.left_out_count == rows.size - kept.size
  expect tally.unknown_count == rows.count(row => row.id < 1 or row.id > 6)
  for metric in Metric.all {
    for i, range in tally.totals(metric).ranges {
      check_range(range, model.column(kept, metric.id, i), i)
    }
  }
}

type Id = Int where 0 <= it <= 8
type FractionBits = Int where 0 <= it <= 0x3c00

test "a tally matches the model" (records: List<(Id, Bits, Bits, FractionBits, Bits)>) {
  check_against_model(records.map(((id, a, b, c, d)) => Row { id, bits: [a, b, c, d] }))
}

test "a tally leaves out what the model does" (records: List<(Id, Bits)>, length: u8) {
  check_against_model(records.map(((id, bits)) => Row { id, bits: [bits, 1, 2, 3] }), length % 5)
}

test "a warm-up can end on either side of a batch's end" {
  rows = List.filled_by(8200, i => Row { id: 1, bits: [i, 0, 0, 0] })
  check_against_model(rows, each(4095, 4096, 4097, 8199, 8200, 8201))
}

test "every 16-bit value has the model's range" {
  for bits in 0..=model.infinity {
    var sums = Sums {}
    codes: [Code; 4] = [u16(bits), u16(bits), u16(min(bits, 0x3c00)), u16(bits)]
    sums.add(codes)
    for i, range in sums.totals().ranges { check_range(range, [Int(codes[i])], i) }
  }
}

test "tiny values aren't lost beside huge ones, however many there are" {
  size = each(4095, 4096, 4097, 8192, 8193)
  check_against_model(List.filled_by(size, i => {
    Row {
      id: 1,
      bits: [if i < size - 1 { 0x7bff } else { 1 }, if i == 0 { 1 } else { 0x7c00 }, 0, 2],
    }
  }))
}

test "several batches of mixed records match the model" {
  var rng = random.new(1)
  check_against_model(List.filled_by(10_000, _ => {
    Row {
      id: rng.below(9),
      bits: [rng.below(0x7c00), rng.below(0x7c01), rng.below(0x3c01), 0x6400],
    }
  }))
}

test "an unknown record is counted, and changes nothing else" (id: u16, rest: [u16; 4]) {
  if 1 <= id <= 6 or id == 0x4143 { return }
  known = Row { id: 2, bits: [1, 2, 3, 4] }
  unknown = Row { id, bits: [rest[0], rest[1], rest[2], rest[3]] }
  tally = tally_of(model.encode([known, unknown, known]))
  expect tally.unknown_count == 1
  expect tally.by_metric == tally_of(model.encode([known, known])).by_metric
}

test "a repeated header isn't counted" {
  tally = tally_of(record.header)
  expect tally.unknown_count == 0 and tally.by_metric == Tally.new().by_metric
}

test "damage is reported where it is" {
  good = model.encode(List.filled(5000, Row { id: 1, bits: [1, 1, 1, 1] }))
  expect tally_of(good + model.encode([Row { id: 1, bits: [1, 0x7e00, 1, 1] }])) fails Damaged {
    damage: :impossible_number,
    offset: 50_000,
  }

  expect tally_of("CANARY v2\n") fails Damaged { damage: :other_header, offset: 0 }
}

test "a record that's left out is still checked for damage" {
  rows = [Row { id: 1, bits: [1, 1, 1, 1] }, Row { id: 1, bits: [1, 0x7e00, 1, 1] }]
  expect tally_of(model.encode(rows), 2) fails Damaged { damage: :impossible_number, offset: 10 }
}
