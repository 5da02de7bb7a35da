// The command line. These tests run the real main on a simulated machine, and so do those in
// tests/, which has a file for each other subject.
import server/scenarios { CommandResult, run_command, write_file }
import ./tests/helpers {
  compare_files, headings, packed, steady_api, too_few_machines, write_groups, write_machines,
}

pub fn with_tool(scene: fn()) { scenarios.run(main, autostart: false, scene) }

test "a wrong command line or a missing file exits with 2" with scenarios {
  with_tool(() => {
    expect run_command("").exit_code == 2
    expect run_command("pack x")
      == CommandResult { exit_code: 2, stderr: "canary: \"x\": no such file or folder\n" }
  })
}

test "the least number of records is a whole number from 1 up" with scenarios {
  with_tool(() => {
    expect compare_files(packed("api 2 8 0 32"), packed("api 2 8 0 32")).exit_code == 0
    for word in ["0", "-1", "1.5", "1e3", "1,000", "0x10", "ten", "''", ""] {
      result = run_command("compare old new --min-records {word}")
      expect result.exit_code == 2
        and result.stdout == ""
        and result.stderr.contains("--min-records")
    }
  })
}

test "a warm-up is a whole number from 0 up, however large" with scenarios {
  with_tool(() => {
    expect compare_files(packed(steady_api), packed(steady_api)).exit_code == 0
    for word in ["-1", "1.5", "1e3", "1,000", "0x10", "60s", "+", "''", ""] {
      for command in ["compare old new", "suggest old"] {
        result = run_command("{command} --warm-up {word}")
        expect result.exit_code == 2 and result.stdout == "" and result.stderr.contains("--warm-up")
      }
    }

    for word in ["1", "+1", "007", "9223372036854775808", "9".repeat(40)] {
      result = run_command("compare old new --warm-up {word}")
      expect result.exit_code == 3 and result.stdout.count("(no records)") == 5
      expect headings(result.stdout)[1] == "api: indistinguishable (no records after warm-up)"
      expect result.stdout.ends_with("left out for warm-up: 1 baseline, 1 canary\n")
      expect run_command("suggest old --warm-up {word}")
        == CommandResult { exit_code: 3, stdout: too_few_machines("api") }
    }
  })
}

test "a second file of tolerances doesn't replace the first" with scenarios {
  with_tool(() => {
    write_groups(packed(steady_api), packed("api 25 80 0 1024"))
    write_file("a.txt", "api median 1\n")
    write_file("b.txt", "* median 50%\n")
    result = run_command("compare --tolerances a.txt --tolerances b.txt old new")
    expect result.exit_code == 2 and result.stdout == "" and result.stderr.contains("--tolerances")
  })
}

test "no option can be given twice, even with the same value" with scenarios {
  with_tool(() => {
    write_machines([steady_api.repeat(2)[..]; 5])
    write_file("a.txt", "")
    for (command, folders, option, value) in [
      ("compare", "old old", "--tolerances", "a.txt"),
      ("compare", "old old", "--min-records", "1"),
      ("compare", "old old", "--warm-up", "1"),
      ("suggest", "old", "--warm-up", "1"),
    ] {
      once = "{command} {option} {value}"
      expect run_command("{once} {folders}").exit_code == 0
      for rest in ["{option} {value} {folders}", "{folders} {option}={value}"] {
        result = run_command("{once} {rest}")
        expect result.exit_code == 2 and result.stdout == ""
        expect result.stderr.contains("{option} was given twice")
      }
    }
  })
}
