// A plain version of the format and the rounding rules, worked out in integers from the definition
// of binary16. It shares nothing with the program. Its numbers are in units of 2^-25.

pub const metrics = ["pages", "api", "login", "search", "database", "cache"]
pub const infinity = 0x7c00
const error_rate = 2  // the index of the measure that can't be above 1

pub type Bits = Int where 0 <= it <= infinity

pub fn value(bits: Int) -> Int {
  (exponent, fraction) = (bits / 1024, bits % 1024)
  if exponent == 0 { 2 * fraction } else { (1024 + fraction) << exponent }
}

// The least and the greatest total of true values, and whether the total can equal those.
pub data Span { count: Int, least: i128, greatest: i128?, is_closed: Bool }

pub fn span(column: [Int], index: Int) -> Span {
  var least = i128(0), greatest = i128(0)
  for bits in column {
    if bits > 0 { least += (value(bits - 1) + value(bits)) / 2 }
    halfway_up = (value(bits) + value(bits + 1)) / 2
    greatest += if index == error_rate { min(halfway_up, 1 << 25) } else { halfway_up }
  }

  Span {
    count: column.size,
    least,
    greatest: if column.has(infinity) { none } else { greatest },
    is_closed: column.all(bits => bits % 2 == 0),
  }
}

pub data Row { id: Int, bits: [Int; 4] }

pub fn column(rows: [Row], id: Int, index: Int) -> List<Int> {
  rows.filter(row => row.id == id).map(row => row.bits[index])
}

// Returns the rows of one file that remain without the first `warm_up` of each metric.
pub fn remaining(rows: [Row], warm_up: Int) -> List<Row> {
  var kept = List<Row>()
  for at, row in rows {
    is_early = rows[..at].count(earlier => earlier.id == row.id) < warm_up
    if not (1 <= row.id <= 6 and is_early) { kept.push(row) }
  }

  kept
}

pub fn encode(rows: [Row]) -> List<u8> {
  var bytes = List<u8>()
  for row in rows {
    bytes.put_le16(u16(row.id))
    for bits in row.bits { bytes.put_le16(u16(bits)) }
  }

  bytes
}

pub const header = "CANARY v1\n"

// Returns the first thing that's wrong with a file, as `compare` words it.
pub fn damage(file: [u8]) -> Text? {
  if not file.starts_with(header) { return "byte 0: expected the header CANARY v1" }
  for at in 0..file.size by 10 {
    entry = file.slice(at, at + 10) else return "byte {at}: an incomplete record"
    for inside in at + 1..at + 10 {
      if file[inside..].starts_with("CANARY v") { return "byte {at}: an incomplete record" }
    }

    if entry.starts_with("CA") and entry != header.bytes {
      return "byte {at}: the header of an unknown version"
    }

    fields = entry.chunks(2).map(pair => Int(pair[0]) + 256 * Int(pair[1]))
    if 1 <= fields[0] <= 6 and (fields.any(bits => bits > infinity) or fields[3] > 0x3c00) {
      return "byte {at}: a number that can't be a measurement"
    }
  }

  none
}
