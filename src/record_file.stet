// Reads one machine's file of records.
import io
import system
import ./listing { FileId }
import ./metrics { Metric }
import ./record
import ./tally { Tally }
import ./warm_up {
  WarmUp, WarmUpLength, count_that_remains, record_count, remaining, remaining_joins,
}

// The records of one file or of several. Those that came from a warm-up aren't in the tally, and
// only their count and their metrics are kept.
pub data Records {
  tally: Tally = Tally.new(),
  left_out_count: Int = 0,
  left_out_metrics: Set<Metric> = Set(),
}

pub fn Records.add(edit self, other: Records) {
  claim @tally.entries == old @tally.entries + other.tally.entries
  claim @left_out_count == old @left_out_count + other.left_out_count
  claim every metric: Metric {
    @left_out_metrics.has(metric)
      == ((old @left_out_metrics).has(metric) or other.left_out_metrics.has(metric))
  }

  @tally.add(other.tally)
  @left_out_count += other.left_out_count
  @left_out_metrics.add_all(other.left_out_metrics)
}

// Whether there's a record of the metric, even one that was left out.
pub fn Records.reports(self, metric: Metric) -> Bool {
  @tally.totals(metric).count() > 0 or @left_out_metrics.has(metric)
}

pub data RecordFile { id: FileId, records: Records }

pub type BadFile { name: Text, offset: Int, problem: Text }

BadFile is Shown {
  fn text(self) -> Text { "{@name}: byte {@offset}: {@problem}" }
}

spec fn is_intact(contents: [u8]) -> Bool {
  contents.size >= 10
    and contents[..10] == record.header.bytes
    and contents.size % 10 == 0
    and not record.entries(contents).any(entry => entry.is_damaged())
    and every at in 0..contents.size { not record.is_cut_at(contents, at) }
}

// Nothing that's appended to a cut file can hide the cut, once its header has been written.
pub proof fn appending_hides_no_cut(cut: [u8], appended: [u8]) {
  require cut.size % 10 != 0, appears_at(appended, record.header.bytes, 0)

  claim not is_intact(cut + appended)

  prove record.is_cut_at(cut + appended, cut.size)
}

pub fn read_file(path: Path, length: WarmUpLength?) -> RecordFile {
  spec warm_up_length = length?.records else 0

  // Unless it can't be read, a file is refused exactly when it's damaged, and otherwise each of its
  // entries is either added once or counted as left out. That's if nothing changes it meanwhile.
  claim never uses files except [files.read]
  claim every contents: List<u8> {
    if io.holds(path.display(), contents) {
      (if fails BadFile(_) { not is_intact(contents) })
        and if succeeds {
          is_intact(contents)
            and result.records.tally.entries
              == remaining([], record.entries(contents), warm_up_length)
            and result.records.left_out_count
              == record.entries(contents).size - result.records.tally.entries.size
        }
    }
  }

  // Whatever the warm-up, the result shows just the metrics that the file has records of.
  claim every contents: List<u8>, metric: Metric {
    if succeeds and io.holds(path.display(), contents) {
      (result.records.tally.totals(metric).count() > 0
          or result.records.left_out_metrics.has(metric))
        == (record_count(record.entries(contents), metric) > 0)
    }
  }

  // The id comes from the open file, since a link can be pointed elsewhere at any moment.
  file = io.open(path)
  id = FileId.of(file)
  var input = file.reader(), total = Tally.new(), warm_up = WarmUp.new(length?.records else 0)
  _ = input.fill(record.size)
  if not input.buffered().starts_with(record.header) {
    fail BadFile { name: input.name, offset: 0, problem: "expected the header CANARY v1" }
  }

  while input.fill(2 * record.size) >= record.size {
    invariant input.name == path.display() and input.end == system.no_limit
    invariant input.position() % record.size == 0
    invariant not warm_up.seen.any(entry => entry.is_damaged())
    invariant warm_up.length == warm_up_length
    invariant total.entries == remaining([], warm_up.seen, warm_up_length)
    invariant every contents: List<u8> {
      if io.holds(path.display(), contents) {
        contents.size >= 10
          and contents[..10] == record.header.bytes
          and input.position() <= contents.size
          and warm_up.seen == record.entries(contents[..input.position()])
          and every at in 0..input.position() { not record.is_cut_at(contents, at) }
      }
    }

    // A header could start in the last entry and end in the next read, so that entry is held back.
    checked_size = max(input.buffered().size - record.size, record.size)
    size = (record.find_cut(input.buffered()) else checked_size) / record.size * record.size
    prove every contents: List<u8> {
      if io.holds(path.display(), contents) {
        (size > 0 or not is_intact(contents))
          and every at in 0..input.position() + size { not record.is_cut_at(contents, at) }
      }
    } by {
      record.window_shows_cuts(contents, input.position(), input.buffered())
    }

    if size == 0 { break }  // The next entry is cut.

    spec (from, to) = (input.position(), input.position() + size)
    prove every contents: List<u8> {
      if io.holds(path.display(), contents) {
        to <= contents.size
          and record.entries(contents[..to])
            == warm_up.seen + record.entries(input.buffered()[..size])
          and record.entries(contents)
            == record.entries(contents[..to]) + record.entries(contents[to..])
      }
    } by {
      prove contents[from..to] == input.buffered()[..size]
      record.entries_split(contents, from, to)
    }

    proof remaining_joins(
      [],
      warm_up.seen,
      record.entries(input.buffered()[..size]),
      warm_up_length,
    )
    total.add_entries(input.buffered()[..size], edit warm_up) catch e {
      fail BadFile {
        name: input.name,
        offset: input.position() + e.offset,
        problem: e.damage.message,
      }
    }

    input.skip(size)
  }

  // The missing bytes may have been lost anywhere, and every record after them would be misread.
  if not input.buffered().is_empty() {
    fail BadFile { name: input.name, offset: input.position(), problem: "an incomplete record" }
  }

  prove every metric: Metric {
    total.totals(metric).count() == max(record_count(warm_up.seen, metric) - warm_up_length, 0)
  } by {
    count_that_remains(warm_up.seen, warm_up_length, metric)
  }

  left_out_metrics = Set.of(warm_up.left_out_metrics())
  records = Records { tally: total, left_out_count: warm_up.left_out_count, left_out_metrics }
  RecordFile { id, records }
}
