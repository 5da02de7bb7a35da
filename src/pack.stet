// Turns lines into records as they arrive, for `pack`.
import io
import ./lines
import ./record

pub type BadLine { number: Int, problem: lines.Problem }

BadLine is Shown {
  fn text(self) -> Text { "line {@number}: {@problem}" }
}

// Writes a header to standard output, and then a record for each line until a bad one.
pub fn write_records(edit input: io.Reader) {
  var output = copy record.header.bytes, number = 0
  loop {
    // An agent sends a line each second, so what's packed is written before waiting for more.
    var has_newline = input.buffered().has('\n')
    if not has_newline {
      io.write_stdout(output)
      output.clear()
      has_newline = wait_for_newline(edit input)
    }

    line = input.read_line() else return
    number += 1
    if line.trim().is_empty() { continue }
    if not has_newline { fail BadLine { number, problem: :no_newline } }
    packed = lines.parse(line) catch problem {
      io.write_stdout(output)
      fail BadLine { number, problem }
    }

    output.extend(packed.encode())
  }
}

// Returns false if the input ends first, which `read_line` doesn't tell apart from a newline.
fn wait_for_newline(edit input: io.Reader) -> Bool {
  var searched = 0
  while not input.buffered()[searched..].has('\n') {
    searched = input.buffered().size
    if input.fill(searched + 1) == searched { return false }
  }

  true
}
