// The `canary` command.
import cli
import io
import system
import ./lines
import ./record

// Packs per-second metric summaries into 16-bit records.
data Options { command: Command }

type Command =
  | pack(Pack)  // write a record for each line of METRIC MEDIAN TAIL ERROR_RATE THROUGHPUT

data Pack { file: cli.File? }

Options is cli.Cli { command as "COMMAND" }
Pack is cli.Cli { file as "FILE" }

const exit_trouble = 2

type BadLine { number: Int, problem: lines.Problem }

BadLine is Shown {
  fn text(self) -> Text { "line {@number}: {@problem}" }
}

fn pack(file: cli.File?) -> u8 {
  var input = io.reader_or_stdin(file?.path())
  var output = copy record.header.bytes, number = 0
  loop {
    // An agent sends a line each second, so what's packed is written before waiting for more.
    if not input.buffered().has('\n') {
      io.write_stdout(output)
      output.clear()
    }

    line = input.read_line() else return 0
    number += 1
    if line.trim().is_empty() { continue }
    packed = lines.parse(line) catch problem {
      io.write_stdout(output)
      fail BadLine { number, problem }
    }

    output.extend(packed.encode())
  }
}

fn run(command: Command) -> u8 {
  match command {
    :pack(options) => pack(options.file)
  }
}

fn main() -> u8 {
  options = cli.read<Options>("canary") catch e { return cli.report(e) }
  run(options.command) catch e {
    io.report(exit_trouble, "canary: {system.unquoted_line("{e}")}")
  }
}
