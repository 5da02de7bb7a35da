// What the tests of whole commands share. They call these inside main.tests' `with_tool`.
import server/scenarios { CommandResult, run_command, write_file }
import ../lines
import ../model { Row }
import ../record

// Lines from a healthy machine, and from one that's still warming up.
pub const steady_api = "api 20 80 0 1024\n"
pub const steady_login = "login 8 32 0 64\n"
pub const cold_api = "api 80 256 0.125 512\n"
pub const cold_login = "login 40 160 0 32\n"

// Returns the file that `pack` would write for these lines.
pub fn packed(input: Str) -> List<u8> {
  var bytes = copy record.header.bytes
  for line in input.lines() { bytes.extend(lines.parse(line).encode()) }
  bytes
}

pub fn file_of(rows: [Row]) -> List<u8> { concat([model.header, model.encode(rows)]) }

// Writes a file to old/ for each machine's lines.
pub fn write_machines(machines: [Str]) {
  for i, text in machines { write_file("old/{i}.snap", packed(text)) }
}

pub fn write_groups(baseline: [u8], canary: [u8]) {
  write_file("old/a.snap", baseline)
  write_file("new/a.snap", canary)
}

// Writes those two files, and any file of tolerances, and compares old/ with new/.
pub fn compare_files(
  baseline: [u8],
  canary: [u8],
  options: Str = "",
  tolerances: Str? = none,
) -> CommandResult {
  write_groups(baseline, canary)
  text = tolerances else return run_command("compare {options} old new")
  write_file("limits.txt", text)
  run_command("compare --tolerances limits.txt {options} old new")
}

// Returns the result of a `compare` that prints these lines, and `(no records)` in the place of
// each metric that they don't name.
pub fn printed_report(exit_code: Int, shown: Str) -> CommandResult {
  var rest = shown.lines().map(line => "{line}"), stdout = ""
  for metric in model.metrics {
    if not rest[0].starts_with("{metric}: ") {
      rest.insert(0, "{metric}: indistinguishable (no records)")
    }

    stdout.add("{rest.remove(0)}\n")
    while rest[0].starts_with(" ") { stdout.add("{rest.remove(0)}\n") }
  }

  for line in rest { stdout.add("{line}\n") }
  CommandResult { exit_code, stdout }
}

pub fn refusal(name: Str, message: Str) -> CommandResult {
  CommandResult { exit_code: 2, stderr: "canary: {name}: {message}\n" }
}

// What `suggest` prints for a metric that too few machines have.
pub fn too_few_machines(metric: Str) -> Text {
  ["median", "tail", "errors", "throughput"]
    .map(word => "# {metric} {word}: too few machines\n")
    .join("")
}

// Leaves out the indented lines, which give the details.
pub fn headings(stdout: Str) -> List<Str> {
  stdout.lines().filter(line => not line.starts_with(" "))
}

pub fn without_details(result: CommandResult) -> CommandResult {
  CommandResult { ..result, stdout: headings(result.stdout).map(line => "{line}\n").join("") }
}
