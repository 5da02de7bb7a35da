// Reads one group's folder of record files.
import cores
import io
import system
import ./listing { FileId, Listing, extension }
import ./metrics { Metric }
import ./record
import ./tally { Tally }
import ./warm_up {
  WarmUp, WarmUpLength, count_that_remains, record_count, remaining, remaining_joins,
}

// `ignored_count` is how many of the folder's entries aren't named as record files, and
// `left_out_count` is how many records aren't in the tally because they came from a warm-up.
// `left_out_metrics` are the metrics of those records. The folder may have changed as it was read,
// so nothing can be concluded from a Group until its `listing` is confirmed.
pub data Group {
  listing: Listing,
  tally: Tally,
  ignored_count: Int,
  left_out_count: Int,
  left_out_metrics: Set<Metric>,
}

// Whether any file has a record of the metric, even one that was left out.
pub fn Group.reports(self, metric: Metric) -> Bool {
  @tally.totals(metric).count() > 0 or @left_out_metrics.has(metric)
}

pub type BadFile { name: Text, offset: Int, problem: Text }

BadFile is Shown {
  fn text(self) -> Text { "{@name}: byte {@offset}: {@problem}" }
}

// Leaves out any warm-up from each file.
pub fn read_folder(folder: Path, warm_up: WarmUpLength?) -> Group {
  claim if succeeds {
    any read_machines<()>(listed, length, _, _) returned found {
      listed == folder and length == warm_up and identical(result, found.0)
    }
  }

  read_machines(folder, warm_up, (), (edit _, _) => {}).0
}

// Also adds each file's own records to `initial`, once however many names the file has.
pub fn read_machines<S: Owned>(
  folder: Path,
  warm_up: WarmUpLength?,
  take initial: S,
  add: concurrent fn(edit S, Tally),
) -> (Group, S) {
  // One file that's refused is enough to refuse the folder, and only the other names are ignored.
  claim if succeeds { read_file never failed }
  claim before read_file(_, length) { length == warm_up }
  claim if succeeds {
    any io.list_names(listed) returned names {
      listed == folder
        and read_file.calls.size == names.count(name => name.ends_with(extension))
        and result.0.ignored_count == names.count(name => not name.ends_with(extension))
    }
  }

  names = io.list_names(folder)
  files = listing.record_files(names)
  (total, machines, ids) = cores.fold(
    files,
    :in_order,
    (DistinctFiles {}, initial, List<FileId>()),
    name => read_file("{folder}/{name}", warm_up),
    (edit sum, file) => {
      if sum.0.add(file) { add(edit sum.1, file.tally) }
      sum.2.push(file.id)
    },
  )

  group = Group {
    listing: Listing { names: files, ids },
    tally: total.tally,
    ignored_count: names.size - files.size,
    left_out_count: total.left_out_count,
    left_out_metrics: total.left_out_metrics,
  }

  (group, machines)
}

type FileTally { id: FileId, tally: Tally, left_out_count: Int, left_out_metrics: List<Metric> }

// The records of some files, each of which counts once, however often it's added.
type DistinctFiles {
  ids: Set<FileId> = Set(),
  tally: Tally = Tally.new(),
  left_out_count: Int = 0,
  left_out_metrics: Set<Metric> = Set(),
}

// Returns whether the file is new.
fn DistinctFiles.add(edit self, file: FileTally) -> Bool {
  // A file's left-out records are counted just when its other records are added.
  claim @tally.entries == old @tally.entries + if result { file.tally.entries } else { [] }
  claim @left_out_count == old @left_out_count + if result { file.left_out_count } else { 0 }
  claim every metric: Metric {
    @left_out_metrics.has(metric)
      == ((old @left_out_metrics).has(metric) or (result and file.left_out_metrics.has(metric)))
  }

  if not @ids.add(file.id) { return false }
  @tally.add(file.tally)
  @left_out_count += file.left_out_count
  @left_out_metrics.extend(file.left_out_metrics)
  true
}

spec fn is_intact(contents: [u8]) -> Bool {
  contents.size >= 10
    and contents[..10] == record.header.bytes
    and contents.size % 10 == 0
    and not record.entries(contents).any(entry => entry.is_damaged())
    and every at in 0..contents.size { not record.is_cut_at(contents, at) }
}

// Nothing that's appended to a cut file can hide the cut, once its header has been written.
pub proof fn appending_hides_no_cut(cut: [u8], appended: [u8]) {
  require cut.size % 10 != 0, appears_at(appended, record.header.bytes, 0)

  claim not is_intact(cut + appended)

  prove record.is_cut_at(cut + appended, cut.size)
}

fn read_file(path: Path, length: WarmUpLength?) -> FileTally {
  spec warm_up_length = length?.records else 0

  // Unless it can't be read, a file is refused exactly when it's damaged, and otherwise each of its
  // entries is either added once or counted as left out. That's if nothing changes it meanwhile.
  claim never uses files except [files.read]
  claim every contents: List<u8> {
    if io.holds(path.display(), contents) {
      (if fails BadFile(_) { not is_intact(contents) })
        and if succeeds {
          is_intact(contents)
            and result.tally.entries == remaining([], record.entries(contents), warm_up_length)
            and result.left_out_count == record.entries(contents).size - result.tally.entries.size
        }
    }
  }

  // Whatever the warm-up, the result shows just the metrics that the file has records of.
  claim every contents: List<u8>, metric: Metric {
    if succeeds and io.holds(path.display(), contents) {
      (result.tally.totals(metric).count() > 0 or result.left_out_metrics.has(metric))
        == (record_count(record.entries(contents), metric) > 0)
    }
  }

  // The id comes from the open file, since a link can be pointed elsewhere at any moment.
  file = io.open(path)
  id = FileId.of(file)
  var input = file.reader(), total = Tally.new(), warm_up = WarmUp.new(length?.records else 0)
  _ = input.fill(record.size)
  if not input.buffered().starts_with(record.header) {
    fail BadFile { name: input.name, offset: 0, problem: "expected the header CANARY v1" }
  }

  while input.fill(2 * record.size) >= record.size {
    invariant input.name == path.display() and input.end == system.no_limit
    invariant input.position() % record.size == 0
    invariant not warm_up.seen.any(entry => entry.is_damaged())
    invariant warm_up.length == warm_up_length
    invariant total.entries == remaining([], warm_up.seen, warm_up_length)
    invariant every contents: List<u8> {
      if io.holds(path.display(), contents) {
        contents.size >= 10
          and contents[..10] == record.header.bytes
          and input.position() <= contents.size
          and warm_up.seen == record.entries(contents[..input.position()])
          and every at in 0..input.position() { not record.is_cut_at(contents, at) }
      }
    }

    // A header could start in the last entry and end in the next read, so that entry is held back.
    checked_size = max(input.buffered().size - record.size, record.size)
    size = (record.find_cut(input.buffered()) else checked_size) / record.size * record.size
    prove every contents: List<u8> {
      if io.holds(path.display(), contents) {
        (size > 0 or not is_intact(contents))
          and every at in 0..input.position() + size { not record.is_cut_at(contents, at) }
      }
    } by {
      record.window_shows_cuts(contents, input.position(), input.buffered())
    }

    if size == 0 { break }  // The next entry is cut.

    spec (from, to) = (input.position(), input.position() + size)
    prove every contents: List<u8> {
      if io.holds(path.display(), contents) {
        to <= contents.size
          and record.entries(contents[..to])
            == warm_up.seen + record.entries(input.buffered()[..size])
          and record.entries(contents)
            == record.entries(contents[..to]) + record.entries(contents[to..])
      }
    } by {
      prove contents[from..to] == input.buffered()[..size]
      record.entries_split(contents, from, to)
    }

    proof remaining_joins(
      [],
      warm_up.seen,
      record.entries(input.buffered()[..size]),
      warm_up_length,
    )
    total.add_entries(input.buffered()[..size], edit warm_up) catch e {
      fail BadFile {
        name: input.name,
        offset: input.position() + e.offset,
        problem: e.damage.message,
      }
    }

    input.skip(size)
  }

  // The missing bytes may have been lost anywhere, and every record after them would be misread.
  if not input.buffered().is_empty() {
    fail BadFile { name: input.name, offset: input.position(), problem: "an incomplete record" }
  }

  prove every metric: Metric {
    total.totals(metric).count() == max(record_count(warm_up.seen, metric) - warm_up_length, 0)
  } by {
    count_that_remains(warm_up.seen, warm_up_length, metric)
  }

  FileTally {
    id,
    tally: total,
    left_out_count: warm_up.left_out_count,
    left_out_metrics: warm_up.left_out_metrics(),
  }
}
