// Why the loop in `read_file` takes each of a file's entries once, and misses no cut.
part of record_file

// Whether none of the entries so far is damaged, and the tally has those that aren't left out.
spec fn has_what_remains(total: Tally, warm_up: WarmUp) -> Bool {
  not warm_up.seen.any(entry => entry.is_damaged())
    and total.entries == remaining([], warm_up.seen, warm_up.length)
}

// Whether the file starts with the header, and has just these entries and no cut before `position`.
spec fn is_read_to(contents: [u8], position: Int, seen: [Entry]) -> Bool {
  contents.size >= 10
    and contents[..10] == record.header.bytes
    and 0 <= position <= contents.size
    and seen == record.entries(contents[..position])
    and every at in 0..position { not record.is_cut_at(contents, at) }
}

// Whether `next` has the file's next entries, with no cut in them. It's only empty at a cut.
spec fn can_read_on(contents: [u8], position: Int, seen: [Entry], next: [u8]) -> Bool {
  end = position + next.size
  (next.size > 0 or not is_intact(contents))
    and is_read_to(contents, end, seen + record.entries(next))
    and record.entries(contents) == seen + record.entries(next) + record.entries(contents[end..])
}

// The window is what the reader has buffered: at least two entries, or else the rest of the file.
proof fn uncut_entries_come_next(contents: [u8], position: Int, seen: [Entry], window: [u8]) {
  require is_read_to(contents, position, seen), position % record.size == 0
  require record.size <= window.size <= 1 << 48, position + window.size <= contents.size
  require contents[position..position + window.size] == window
  require window.size >= 2 * record.size or position + window.size == contents.size

  spec size = uncut_size(window)
  claim can_read_on(contents, position, seen, window[..size])

  record.window_shows_cuts(contents, position, window)
  record.entries_split(contents, position, position + size)
}
