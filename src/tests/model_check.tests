// Runs `compare` on folders of records, and checks its whole answer against the model's.
import server/scenarios { run_command, write_file }
import ../main { with_tool }
import ../model { Row }
import ../model_report { Folder, Options }
import ./helpers { file_of, packed }

// Deals the rows out among three files.
pub fn folder_of(rows: [Row], ignored_count: Int = 0) -> Folder {
  files = List.filled_by(3, part => copy rows[rows.size * part / 3..rows.size * (part + 1) / 3])
  Folder { files, ignored_count }
}

pub fn write_folders(baseline: Folder, canary: Folder) {
  for (name, folder) in [("old", baseline), ("new", canary)] {
    for i, rows in folder.files { write_file("{name}/{i}.snap", file_of(rows)) }
    for i in 0..folder.ignored_count { write_file("{name}/{i}.snap.old", packed("api 1 1 1 1")) }
  }
}

// Compares the folders as they are on the disk, which should come to these.
pub fn expect_report(baseline: Folder, canary: Folder, options: Options = Options {}) {
  var command = "compare"
  if options.min_records is some(count) { command.add(" --min-records {count}") }
  if options.limits is some(limits) {
    write_file("limits.txt", limits.map(it => it.line()).join(""))
    command.add(" --tolerances limits.txt")
  }

  if options.warm_up is some(length) { command.add(" --warm-up {length}") }

  result = run_command("{command} old new")
  expected = model_report.report(baseline, canary, options)
  expect result.stdout.lines().map(line => line.words().list().join(" ")) == expected.lines
  expect result.exit_code == expected.exit_code and result.stderr == ""
}

// Writes the folders to a new machine, and compares them there.
pub fn check_report(baseline: Folder, canary: Folder, options: Options = Options {}) {
  with_tool(() => {
    write_folders(baseline, canary)
    expect_report(baseline, canary, options)
  })
}
