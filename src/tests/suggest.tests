// What `suggest` prints. With a warm-up, it's tried in warm_up.tests.
import file_details
import random
import server/scenarios { CommandResult, run_command, write_file }
import ../main { with_tool }
import ../model { Row }
import ./drawn { draw_bits }
import ./helpers {
  compare_files, file_of, packed, refusal, steady_api, steady_login, write_machines,
}

test "suggest prints an amount above each spread, and counts what it skipped" with scenarios {
  with_tool(() => {
    write_machines([
      "api 20 80 0 3072\napi 24 80 0 3072",
      "api 21 100 0 3072",
      "api 20 84 0 3072",
      "api 21 192 0 3072",
      "api 21 96 0 3072",
      "api 25 70000 0 3072",
      "",
    ])
    write_file(
      "old/1.snap",
      packed("api 21 100 0 3072") + model.encode([Row { id: 9, bits: [0; 4] }]),
    )
    expect run_command("suggest old") == CommandResult {
      stdout: "api median 5.1\napi tail 120\napi errors 0.00000003\napi throughput 2.1\n",
      stderr: "records skipped for an unknown metric id: 1\n",
    }
  })
}

test "suggest needs five machines for each measure" with scenarios {
  with_tool(() => {
    write_machines([
      "cache 2 8 0 100\napi 20 80 0 100",
      "api 20 80 0.0078125 101",
      "api 20 80 0 102",
      "api 20 70000 0 98",
      "api 20 80 0 99",
    ])
    result = run_command("suggest old")
    expect result.exit_code == 3 and result.stderr == ""
    expect result.stdout == """
      api median 0.016
      # api tail: too few machines
      api errors 0.0079
      api throughput 4.1
      # cache median: too few machines
      # cache tail: too few machines
      # cache errors: too few machines
      # cache throughput: too few machines

      """
  })
}

test "suggest counts a file as one machine, however many names it has" with scenarios {
  with_tool(() => {
    write_machines(["api 2 8 0 32"; 4])
    file_details.make_symlink("0.snap", "old/latest.snap")
    file_details.make_hard_link("old/1.snap", "old/hard.snap")
    write_file("old/4.snap.old", packed("api 2 8 0 32"))
    result = run_command("suggest old")
    expect result.exit_code == 3 and result.stdout.count("too few machines") == 4

    write_machines(["api 2 8 0 32"; 5])
    expect run_command("suggest old").exit_code == 0
  })
}

test "suggest prints nothing if there are no records, or a file is damaged" with scenarios {
  with_tool(() => {
    write_machines([""; 5])
    expect run_command("suggest old") == CommandResult { exit_code: 3 }

    write_machines(["api 2 8 0 32"; 5])
    write_file("old/cut.snap", packed("api 2 8 0 32")[..19])
    expect run_command("suggest old") == refusal("old/cut.snap", "byte 10: an incomplete record")
    expect run_command("suggest gone") == refusal("\"gone\"", "no such file or folder")
  })
}

test "suggest counts what it skipped, even if that's all there is" with scenarios {
  with_tool(() => {
    write_file("old/a.snap", file_of([7, 9].map(id => Row { id, bits: [0; 4] })))
    write_file("old/b.snap", packed(""))
    expect run_command("suggest old")
      == CommandResult { exit_code: 3, stderr: "records skipped for an unknown metric id: 2\n" }
  })
}

test "suggest gives no amount for errors if the machines differ too much" with scenarios {
  with_tool(() => {
    write_machines([(steady_api + steady_login)[..]; 5])
    write_file("old/4.snap", packed("api 20 80 1 1024\nlogin 8 32 0.5 64"))
    result = run_command("suggest old")
    expect result.exit_code == 3 and result.stderr == ""
    expect result.stdout == """
      api median 0.016
      api tail 0.063
      # api errors: machines differ too much
      api throughput 0.76
      login median 0.0059
      login tail 0.024
      login errors 0.51
      login throughput 0.047

      """
  })
}

// The first spread is just under 0.99, and the second is just over it.
test "the largest amount that's suggested for errors is 0.99" with scenarios {
  with_tool(() => {
    write_machines([steady_api[..]; 5])
    for (rate, line, exit_code) in [
      ("0.98975", "api errors 0.99", 0),
      ("0.99023", "# api errors: machines differ too much", 3),
    ] {
      write_file("old/0.snap", packed("api 20 80 {rate} 1024"))
      result = run_command("suggest old")
      expect result.stdout.lines()[2] == line and result.exit_code == exit_code
    }
  })
}

test "compare accepts what suggest prints, and it never passes total failure" (seed: u64)
    with scenarios {
  var rng = random.new(seed)
  with_tool(() => {
    for machine in 0..4 + rng.below(3) {
      // Half of the error rates are at the ends, where the amount is near 1.
      errors = [0, 0x3c00 - rng.below(40), rng.below(0x3c01), rng.below(0x3c01)][rng.below(4)]
      row = Row {
        id: 2,
        bits: [draw_bits(edit rng), draw_bits(edit rng), errors, draw_bits(edit rng)],
      }

      write_file("fleet/{machine}.snap", file_of([row]))
    }

    suggested = run_command("suggest fleet")
    expect suggested.exit_code == if suggested.stdout.contains("#") { 3 } else { 0 }

    (healthy, failing) = (packed(steady_api), packed("api 20 80 1 1024"))
    expect compare_files(healthy, healthy, tolerances: suggested.stdout).exit_code == 0
    expect compare_files(healthy, failing, tolerances: suggested.stdout).exit_code == 1
  })
}
