// Folders that change while they're being read. test/changes.py tries that on a real disk.
import file_details
import io
import random { Rng }
import sim
import server/scenarios { CommandResult, run_command, write_file }
import ../main { with_tool }
import ./drawn { add_links }
import ./helpers { packed, steady_api }

// More file operations than a command makes on the small folders of these tests.
const last_operation = 120

// Runs the command, and makes the change just before one of its file operations, or else after it.
fn run_during(command: Str, operation: Int, change: concurrent fn()) -> CommandResult {
  (result, changed) =
    sim.pause_at_file_operation(operation, 1m, () => run_command(command), _ => change())
  if operation == last_operation { expect changed is none }
  if changed is none { change() }
  result
}

fn is_refusal_of(folder: Str, result: CommandResult) -> Bool {
  result.exit_code == 2
    and result.stdout == ""
    and result.stderr.replace("\"", "").starts_with("canary: {folder}")
}

// The only machine that's worse is new/z.snap.
fn write_bad_canary() {
  for name in ["old/a", "new/a", "new/b", "new/c", "new/d"] {
    write_file("{name}.snap", packed(steady_api))
  }

  write_file("new/z.snap", packed("api 900 9000 1 1024\n".repeat(2)))
}

// Replaces the file with a copy, as a job that syncs a folder does.
fn refresh(path: Path) {
  io.copy_file(path, "copy")
  io.rename("copy", path)
}

// The change leaves the folder with the records that it had.
fn check_same_or_refused(operation: Int, change: concurrent fn()) {
  command = each("compare old new", "suggest new")
  expected = run_command(command)
  result = run_during(command, operation, change)
  expect result == expected or is_refusal_of("new", result)
}

test "a file that's replaced during a run isn't dropped" with scenarios {
  with_tool(() => {
    write_bad_canary()
    check_same_or_refused(each(1..=last_operation), () => {
      refresh("new/a.snap")
      refresh("new/z.snap")
    })
  })
}

test "a linked file that's replaced during a run doesn't count twice" with scenarios {
  with_tool(() => {
    write_bad_canary()
    file_details.make_symlink("a.snap", "new/latest.snap")
    check_same_or_refused(each(1..=last_operation), () => refresh("new/a.snap"))
  })
}

test "a file that's rotated during a run isn't dropped" with scenarios {
  with_tool(() => {
    write_bad_canary()
    check_same_or_refused(each(1..=last_operation), () => {
      io.rename("new/z.snap", "new/z.1.snap")
      write_file("new/z.snap", packed(""))
    })
  })
}

test "a file that moves between the two folders counts in just one of them" with scenarios {
  with_tool(() => {
    write_bad_canary()
    command = each("compare old new", "compare new old")
    before = run_command(command)
    result =
      run_during(command, each(1..=last_operation), () => io.rename("new/z.snap", "old/z.snap"))
    expect result == before
      or result == run_command(command)
      or is_refusal_of("new", result)
      or is_refusal_of("old", result)
  })
}

// Each machine has its own power of 2 of records, so a group's count shows which were read.
fn machine_file(number: Int) -> List<u8> {
  packed("api {20 + number} 80 0 32\n".repeat(1 << number))
}

// Writes five machines and some links to new/, and spare machines to aside/.
fn write_changing_folder(edit rng: Rng) {
  write_file("old/a.snap", machine_file(0))
  for number in 0..5 { write_file("new/{number}.snap", machine_file(number)) }
  for number in 5..9 { write_file("aside/{number}", machine_file(number)) }
  write_file("new/notes.txt", "not records")
  add_links(edit rng, "new")
}

fn draw_name(edit rng: Rng) -> Text {
  names = io.list_names("new").filter(name => name.ends_with(".snap"))
  names[rng.below(names.size)]
}

// Adds or removes a .snap name, or gives it to another file.
fn change_a_name(edit rng: Rng, step: Int) {
  path: Path = "new/{draw_name(edit rng)}"
  other: Path = "new/{draw_name(edit rng)}"
  free: Path = "new/{rng.below(5)}+{step}.snap"
  spare: Path = "aside/{5 + step}"
  match rng.below(8) {
    // An earlier step may have left a link that leads nowhere, or to itself, and so has no copy.
    0 => refresh(path) catch io.Error { reason: :missing | :invalid, .. } {}
    1 => io.rename(spare, path)
    2 => io.rename(spare, free)
    3 => io.remove(path)
    4 => io.rename(path, other)
    5 => io.rename(path, free)
    6 => {
      io.rename(path, free)
      io.rename(spare, path)
    }
    else => swap_names(path, other)
  }
}

fn swap_names(first: Path, second: Path) {
  if first.display() == second.display() { return }
  io.rename(first, "new/swapped.snap")
  io.rename(second, first)
  io.rename("new/swapped.snap", second)
}

fn draw_command(edit rng: Rng) -> Str {
  ["compare old new", "compare new old", "suggest new"][rng.below(3)]
}

// Favors the early ones, since most runs end well before the last.
fn draw_operation(edit rng: Rng) -> Int { 1 + rng.below(1 + rng.below(last_operation)) }

test "however names change, the answer is for the folder at one moment, or it's refused" (seed: u64)
    with scenarios {
  var rng = random.new(seed)
  with_tool(() => {
    write_changing_folder(edit rng)
    (command, steps) = (draw_command(edit rng), 1 + rng.below(4))

    // This disk keeps no creation times, so nothing tells a file from one that had its name and its
    // inode number. That takes three steps, so then the old files keep their numbers. See
    // test/changes.py for a disk that has those times.
    if steps >= 3 {
      for number in 0..5 {
        file_details.make_hard_link("new/{number}.snap", "aside/{number}")
      }
    }

    before = run_command(command)
    result = run_during(command, draw_operation(edit rng), () => {
      var changes = random.new(seed +% 1)
      for step in 0..steps { change_a_name(edit changes, step) }
    })

    expect result == before or result == run_command(command) or is_refusal_of("new", result)
  })
}

test "appending to a file, or changing a name that's ignored, is never refused" (seed: u64)
    with scenarios {
  var rng = random.new(seed)
  with_tool(() => {
    write_changing_folder(edit rng)
    (command, name, kind) = (draw_command(edit rng), draw_name(edit rng), rng.below(5))
    before = run_command(command)
    result = run_during(command, draw_operation(edit rng), () => match kind {
      0 => file_details.append("new/{name}", machine_file(5), 0o644)
      1 => write_file("new/{name}.part", machine_file(5))
      2 => file_details.make_hard_link("new/0.snap", "new/0.snap.old")
      3 => io.rename("new/notes.txt", "new/notes.old")
      else => io.remove("new/notes.txt")
    })

    expect result.exit_code != 2 and (result == before or result == run_command(command))
  })
}
