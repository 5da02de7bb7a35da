// Reads one group's folder of record files.
import cores
import io
import ./record
import ./tally { Tally }

pub const extension = ".snap"

// `ignored_count` is how many of the folder's entries aren't named as record files.
pub data Group { tally: Tally, ignored_count: Int }

pub type BadFile { name: Text, offset: Int, problem: Text }

BadFile is Shown {
  fn text(self) -> Text { "{@name}: byte {@offset}: {@problem}" }
}

pub fn read_folder(folder: Path) -> Group {
  names = io.list_names(folder)
  files = names.filter(name => name.ends_with(extension))
  total = cores.fold(
    files,
    :in_order,
    Tally.new(),
    name => read_file("{folder}/{name}"),
    (edit sum, part) => sum.add(part),
  )

  Group { tally: total, ignored_count: names.size - files.size }
}

fn read_file(path: Path) -> Tally {
  var input = io.reader(path), total = Tally.new()
  _ = input.fill(record.size)
  if not input.buffered().starts_with(record.header) {
    fail BadFile { name: input.name, offset: 0, problem: "expected the header CANARY v1" }
  }

  while input.fill(record.size) >= record.size {
    size = input.buffered().size / record.size * record.size
    total.add_entries(input.buffered()[..size]) catch e {
      fail BadFile {
        name: input.name,
        offset: input.position() + e.offset,
        problem: e.damage.message,
      }
    }

    input.skip(size)
  }

  // The missing bytes may have been lost anywhere, and every record after them would be misread.
  if not input.buffered().is_empty() {
    fail BadFile { name: input.name, offset: input.position(), problem: "an incomplete record" }
  }

  total
}
