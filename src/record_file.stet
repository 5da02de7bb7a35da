// Reads one machine's file of records.
part proofs/record_file

import io
import system
import ./listing { FileId }
import ./metrics { Metric }
import ./record { Entry }
import ./tally { Tally }
import ./warm_up {
  WarmUp, WarmUpLength, count_that_remains, record_count, remaining, remaining_joins,
}

// The records of one file or of several. Those that came from a warm-up aren't in the tally, and
// only their count and their metrics are kept.
pub data Records {
  tally: Tally = Tally.new(),
  left_out_count: Int = 0,
  left_out_metrics: List<Metric> = [],  // A Set for each file was slower.
}

pub fn Records.add(edit self, other: Records) {
  claim @tally.entries == old @tally.entries + other.tally.entries
  claim @left_out_count == old @left_out_count + other.left_out_count
  claim every metric: Metric {
    @left_out_metrics.has(metric)
      == ((old @left_out_metrics).has(metric) or other.left_out_metrics.has(metric))
  }

  @tally.add(other.tally)
  @left_out_count += other.left_out_count
  for metric in other.left_out_metrics { @left_out_metrics.push_unique(metric) }
}

// Whether there's a record of the metric, even one that was left out.
pub fn Records.reports(self, metric: Metric) -> Bool {
  @tally.totals(metric).count() > 0 or @left_out_metrics.has(metric)
}

pub data RecordFile { id: FileId, records: Records }

pub type BadFile { name: Text, offset: Int, problem: Text }

BadFile is Shown {
  fn text(self) -> Text { "{@name}: byte {@offset}: {@problem}" }
}

spec fn is_intact(contents: [u8]) -> Bool {
  contents.size >= 10
    and contents[..10] == record.header.bytes
    and contents.size % 10 == 0
    and not record.entries(contents).any(entry => entry.is_damaged())
    and every at in 0..contents.size { not record.is_cut_at(contents, at) }
}

// Nothing that's appended to a cut file can hide the cut, once its header has been written.
pub proof fn appending_hides_no_cut(cut: [u8], appended: [u8]) {
  require cut.size % 10 != 0, appears_at(appended, record.header.bytes, 0)

  claim not is_intact(cut + appended)

  prove record.is_cut_at(cut + appended, cut.size)
}

pub fn read_file(path: Path, length: WarmUpLength?) -> RecordFile {
  spec warm_up_length = length?.records else 0

  // Unless it can't be read, a file is refused exactly when it's damaged, and otherwise each of its
  // entries is either added once or counted as left out. That's if nothing changes it meanwhile.
  claim never uses files except [files.read]
  claim every contents: List<u8> {
    if io.holds(path.display(), contents) {
      (if fails BadFile(_) { not is_intact(contents) })
        and if succeeds {
          is_intact(contents)
            and result.records.tally.entries
              == remaining([], record.entries(contents), warm_up_length)
            and result.records.left_out_count
              == record.entries(contents).size - result.records.tally.entries.size
        }
    }
  }

  // Whatever the warm-up, the result shows just the metrics that the file has records of.
  claim every contents: List<u8>, metric: Metric {
    if succeeds and io.holds(path.display(), contents) {
      (result.records.tally.totals(metric).count() > 0
          or result.records.left_out_metrics.has(metric))
        == (record_count(record.entries(contents), metric) > 0)
    }
  }

  // The id comes from the open file, since a link can be pointed elsewhere at any moment.
  file = io.open(path)
  id = FileId.of(file)
  var input = file.reader(), total = Tally.new(), warm_up = WarmUp.new(length?.records else 0)
  _ = input.fill(record.size)
  if not input.buffered().starts_with(record.header) {
    fail BadFile { name: input.name, offset: 0, problem: "expected the header CANARY v1" }
  }

  while input.fill(2 * record.size) >= record.size {
    invariant input.name == path.display() and input.end == system.no_limit
    invariant input.position() % record.size == 0
    invariant warm_up.length == warm_up_length and has_what_remains(total, warm_up)
    invariant every contents: List<u8> {
      if io.holds(path.display(), contents) { is_read_to(contents, input.position(), warm_up.seen) }
    }

    size = uncut_size(input.buffered())
    next = input.buffered()[..size]
    prove every contents: List<u8> {
      if io.holds(path.display(), contents) {
        can_read_on(contents, input.position(), warm_up.seen, next)
      }
    } by {
      uncut_entries_come_next(contents, input.position(), warm_up.seen, input.buffered())
    }

    if size == 0 { break }  // The next entry is cut.

    proof remaining_joins([], warm_up.seen, record.entries(next), warm_up.length)
    total.add_entries(next, edit warm_up) catch e {
      fail BadFile {
        name: input.name,
        offset: input.position() + e.offset,
        problem: e.damage.message,
      }
    }

    input.skip(size)
  }

  // The missing bytes may have been lost anywhere, and every record after them would be misread.
  if not input.buffered().is_empty() {
    fail BadFile { name: input.name, offset: input.position(), problem: "an incomplete record" }
  }

  RecordFile { id, records: records_of(total, warm_up) }
}

// Returns the size of the whole entries at the start of `window` that are surely not cut. A header
// could start in the last entry and end in the next read, so that entry is held back.
fn uncut_size(window: [u8]) -> Int {
  checked_size = max(window.size - record.size, record.size)
  (record.find_cut(window) else checked_size) / record.size * record.size
}

fn records_of(take total: Tally, warm_up: WarmUp) -> Records {
  proved require has_what_remains(total, warm_up)

  claim every metric: Metric {
    (result.tally.totals(metric).count() > 0 or result.left_out_metrics.has(metric))
      == (record_count(warm_up.seen, metric) > 0)
  } by {
    count_that_remains(warm_up.seen, warm_up.length, metric)
  }

  left_out_metrics = warm_up.left_out_metrics()
  Records { tally: total, left_out_count: warm_up.left_out_count, left_out_metrics }
}
