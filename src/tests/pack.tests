// What `pack` stores, and where it stops.
import random
import server/scenarios { CommandResult, run_command, write_file }
import ../main { with_tool }
import ../model { Row }
import ./helpers { file_of, packed }

// The record of "api 2 8 0 32", whose bytes happen to be text.
const api_record = "\u{2}\0\0@\0H\0\0\0P"

test "pack writes a header, and a record for each line that isn't blank" with scenarios {
  with_tool(() => {
    expect run_command("pack", input: "") == CommandResult { stdout: "CANARY v1\n" }
    expect run_command("pack", input: "api 2 8 0 32\r\n \napi 2.0001 8 0 32\n ")
      == CommandResult { stdout: "CANARY v1\n{api_record}{api_record}" }
    write_file("in", "api 2 8 0 32\n")
    expect run_command("pack in") == CommandResult { stdout: "CANARY v1\n{api_record}" }
  })
}

// 2049 and 2051 are ties, and so is 65,520.
test "pack rounds a tie to even, and a decimal beside one by its digits" with scenarios {
  with_tool(() => {
    write_file(
      "lines.txt",
      "api 2049 2051 0.5 2049.00000000000000000001\r\n\ncache 2050.99999999999999999999 65520 1 0\n",
    )
    result = run_command("pack lines.txt")
    expect result.exit_code == 0 and result.stderr == ""
    expect result.stdout.bytes == file_of([
      Row { id: 2, bits: [0x6800, 0x6802, 0x3800, 0x6801] },
      Row { id: 6, bits: [0x6801, model.infinity, 0x3c00, 0] },
    ])
  })
}

test "pack stops at a bad line, and keeps the records before it" with scenarios {
  with_tool(() => {
    expect run_command("pack", input: "api 2 8 0 32\n\napi 2 8 5 32\napi 2 8 0 32\n")
      == CommandResult {
        exit_code: 2,
        stdout: "CANARY v1\n{api_record}",
        stderr: "canary: line 3: error rate must be a number from 0 to 1\n",
      }

    expect run_command("pack", input: "web 2 8 0 32\n").stderr
      == "canary: line 1: the metric must be one of pages, api, login, search, database, cache\n"
  })
}

test "an error rate of nan stops pack, and what it wrote looks whole" with scenarios {
  with_tool(() => {
    result = run_command("pack", input: "api 20 80 0 32\n\napi 20 80 nan 0\napi 896 3072 1 32\n")
    expect result.exit_code == 2 and result.stdout.bytes == packed("api 20 80 0 32")
    expect result.stderr == "canary: line 3: error rate must be a number from 0 to 1\n"
  })
}

test "pack refuses a last line that was cut short" with scenarios {
  with_tool(() => {
    expect run_command("pack", input: "api 2 8 0 32\napi 2 8 0 3") == CommandResult {
      exit_code: 2,
      stdout: "CANARY v1\n{api_record}",
      stderr: "canary: line 2: no newline at its end, so it may have been cut short\n",
    }
  })
}

const byte_order_mark = "\u{feff}"

// Packs the start of some valid lines. Only those that reach their newline may be stored.
fn check_cut(input: [u8], is_from_file: Bool) {
  pieces = (input.strip_prefix(byte_order_mark) else input).split('\n').map(it => it.utf8_lossy())
  stored = packed(pieces[..pieces.size - 1].filter(line => not line.is_blank()).join("\n"))
  write_file("in", input)
  result = if is_from_file { run_command("pack in") } else { run_command("pack", input) }
  expect result.stdout.bytes == stored
  if pieces[pieces.size - 1].is_blank() {
    expect result.exit_code == 0 and result.stderr == ""
  } else {
    expect result.exit_code == 2
    expect result.stderr.starts_with("canary: line {pieces.size}: no newline")
  }
}

test "wherever its input is cut, pack stores just the whole lines" (seed: u64) with scenarios {
  // These lines' records happen to be text.
  choices = ["api 2 8 0 32", " cache\t8 2 0 1024 ", "login 2 2 0 0.512e3", "", " \t"]
  var rng = random.new(seed)
  var input = if rng.below(4) == 0 { "{byte_order_mark}" } else { "" }
  for _ in 0..=rng.below(3) {
    input.add(choices[rng.below(choices.size)])
    input.add(if rng.below(2) == 0 { "\n" } else { "\r\n" })
  }

  is_from_file = rng.below(2) == 0
  with_tool(() => for size in 0..=input.size { check_cut(input.bytes[..size], is_from_file) })
}

// The first read takes 4,096 bytes.
test "a line isn't taken for cut because a read ends in it" with scenarios {
  input = each("api 2 8 0 32\n".repeat(318), "api 2 8 0{" ".repeat(4090)}32\r\napi 2 8 0 32\n")
  is_from_file = each(false, true)
  with_tool(() => for size in 4090..=input.size { check_cut(input.bytes[..size], is_from_file) })
}
