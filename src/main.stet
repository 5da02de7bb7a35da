// The `canary` command.
import cli
import io
import system
import ./comparison { Comparison, MinRecords, Outcome }
import ./group
import ./listing { Listing }
import ./pack
import ./report
import ./suggestion { Fleet }
import ./tolerances { Tolerances }
import ./warm_up { WarmUpLength }

// Packs per-second metric summaries into 16-bit records, and compares canary against baseline.
data Options { command: Command }

type Command =
  | pack(Pack)  // write a record for each line of METRIC MEDIAN TAIL ERROR_RATE THROUGHPUT
  // judge each metric, from two folders of .snap files
  | compare(baseline: cli.File, canary: cli.File, Compare)
  // print a file of tolerances, from a folder of machines that run one release
  | suggest(folder: cli.File, Suggest)

data Pack { file: cli.File? }

data Compare {
  min_records: MinRecords = 1,  // how many records of a metric each group needs to pass
  tolerances: cli.File?,  // how much change to accept, in lines such as `api tail 10% + 1.5`
  warm_up: WarmUpLength?,  // how many records of each metric to leave out at the start of each file
}

data Suggest {
  warm_up: WarmUpLength?,  // how many records of each metric to leave out at the start of each file
}

Options is cli.Cli { command as "COMMAND" }
Pack is cli.Cli { file as "FILE" }

Compare is cli.Cli {
  min_records as "--min-records N", tolerances as "--tolerances FILE", warm_up as "--warm-up N"
}

Suggest is cli.Cli { warm_up as "--warm-up N" }

const exit_success: u8 = 0
const exit_worse: u8 = 1
const exit_trouble: u8 = 2  // `cli.report` gives this too, for a wrong command line.
const exit_missing_evidence: u8 = 3

table exit_code(outcome: Outcome) -> u8 {
  :none_worse       => exit_success
  :some_worse       => exit_worse
  :missing_evidence => exit_missing_evidence
}

fn compare(
  baseline_folder: Path,
  canary_folder: Path,
  min_records: MinRecords,
  tolerances: Tolerances,
  warm_up: WarmUpLength?,
) -> u8 {
  // There's no report and no verdict unless both folders were read without an error, and then
  // confirmed. Confirming one before the other is read would miss a file that moves between them.
  claim never uses Stdout except [io.write_stdout]
  claim before group.read_folder(_, length) { length == warm_up }
  claim before group.read_folder(_, _) { Listing.confirm never called }
  claim before io.write_stdout(output) {
    any group.read_folder(first, _) returned baseline {
      any group.read_folder(second, _) returned canary {
        first == baseline_folder
          and second == canary_folder
          and baseline.listing.folder == baseline_folder
          and canary.listing.folder == canary_folder
          and Listing.confirm(baseline.listing) returned _
          and Listing.confirm(canary.listing) returned _
          and output
            == report.text(Comparison { baseline, canary, min_records, tolerances, warm_up }).bytes
      }
    }
  }

  claim if succeeds {
    any group.read_folder(first, _) returned baseline {
      any group.read_folder(second, _) returned canary {
        first == baseline_folder
          and second == canary_folder
          and result == exit_code(
            Comparison { baseline, canary, min_records, tolerances, warm_up }.outcome()
          )
      }
    }
  }

  baseline = group.read_folder(baseline_folder, warm_up)
  canary = group.read_folder(canary_folder, warm_up)
  baseline.listing.confirm()
  canary.listing.confirm()
  compared = Comparison { baseline, canary, min_records, tolerances, warm_up }
  io.write_stdout(report.text(compared))
  exit_code(compared.outcome())
}

fn suggest(folder: Path, warm_up: WarmUpLength?) -> u8 {
  // Nothing is printed unless the folder was read without an error, and then confirmed.
  claim never uses Stdout except [io.write_stdout]
  claim before group.read_machines<Fleet>(_, length, _, _) { length == warm_up }
  claim before io.write_stdout(_) {
    any group.read_machines<Fleet>(_, _, _, _) returned answer {
      answer.0.folder == folder and Listing.confirm(answer.0) returned _
    }
  }

  (listed, fleet) =
    group.read_machines(folder, warm_up, Fleet.new(), (edit sum, machine) => sum.add(machine))
  listed.confirm()
  found = fleet.suggestion()
  io.write_stdout(found.text)

  // The file has no line for this count, and a skipped record mustn't go unnoticed.
  skipped = fleet.records.tally.unknown_count
  if skipped > 0 {
    io.print_error("{report.skipped_label}: {skipped.with_commas()}")
  }

  if found.is_complete { exit_success } else { exit_missing_evidence }
}

fn run(command: Command) -> u8 {
  match command {
    :pack(options) => {
      var input = io.reader_or_stdin(options.file?.path())
      pack.write_records(edit input)
      exit_success
    }
    :compare(baseline, canary, options) => {
      accepted = if options.tolerances is some(file) {
        tolerances.read_file(file.path())
      } else {
        Tolerances.new()
      }

      compare(baseline.path(), canary.path(), options.min_records, accepted, options.warm_up)
    }
    :suggest(folder, options) => suggest(folder.path(), options.warm_up)
  }
}

fn main() -> u8 {
  options = cli.read<Options>("canary", reject_repeats: true) catch e { return cli.report(e) }
  run(options.command) catch e {
    io.report(exit_trouble, "canary: {system.unquoted_line("{e}")}")
  }
}
