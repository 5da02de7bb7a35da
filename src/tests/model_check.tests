// Runs `compare` on folders of records, and checks its whole answer against the model's.
import server/scenarios { run_command, write_file }
import ../main { with_tool }
import ../model { Row }
import ../model_report { Folder, Limit }
import ./helpers { file_of, packed }

pub fn check_report(baseline: Folder, canary: Folder, min_records: Int? = none) {
  with_tool(() => {
    write_folder("old", baseline)
    write_folder("new", canary)
    expect_report(baseline, canary, min_records)
  })
}

// Compares the folders as they are on the disk, which should come to these records.
pub fn expect_report(
  baseline: Folder,
  canary: Folder,
  min_records: Int? = none,
  limits: List<Limit>? = none,
  warm_up: Int? = none,
) {
  var options = if min_records is some(count) { "--min-records {count}" } else { "" }
  if limits is some(all) {
    write_file("limits.txt", all.map(it => it.line()).join(""))
    options.add(" --tolerances limits.txt")
  }

  if warm_up is some(length) { options.add(" --warm-up {length}") }

  result = run_command("compare {options} old new")
  (before, after) = (without_warm_up(baseline, warm_up), without_warm_up(canary, warm_up))
  expected = model_report.report(before, after, min_records else 1, limits)
  expect result.stdout.lines().map(line => line.words().list().join(" ")) == expected.lines
  expect result.exit_code == expected.exit_code and result.stderr == ""
}

// Writes those files, and puts the ignored ones beside them.
pub fn write_folder(name: Str, folder: Folder) {
  for part, rows in files_of(folder) { write_file("{name}/{part}.snap", file_of(rows)) }
  for i in 0..folder.ignored_count { write_file("{name}/{i}.snap.old", packed("api 1 1 1 1")) }
}

// Deals the records out among three files.
fn files_of(folder: Folder) -> List<List<Row>> {
  size = folder.rows.size
  List.filled_by(3, part => copy folder.rows[size * part / 3..size * (part + 1) / 3])
}

// Takes the warm-up out of each of the folder's files.
fn without_warm_up(folder: Folder, warm_up: Int?) -> Folder {
  length = warm_up else return folder
  rows = files_of(folder).flat_map(file => model.remaining(file, length))
  written_ids = folder.rows.map(row => row.id)
  Folder { ..folder, rows, left_out_count: folder.rows.size - rows.size, written_ids }
}
