// `--warm-up`, in `compare` and then in `suggest`.
import random { Rng }
import server/scenarios { run_command, write_file }
import ../main { with_tool }
import ../model { Row }
import ../model_report { Limit, Options }
import ./drawn { add_links, draw_bits, draw_folder, draw_limits }
import ./helpers {
  cold_api, cold_login, compare_files, file_of, headings, packed, printed_report, steady_api,
  steady_login, too_few_machines, without_details, write_groups, write_machines,
}
import ./model_check { expect_report, write_folders }

test "each file has its own warm-up, and an infinity in one raises no doubt" with scenarios {
  with_tool(() => {
    write_file("old/a.snap", packed("api 20 70000 0 1024\n" + steady_api.repeat(2)))
    write_file("old/b.snap", packed(steady_api.repeat(3)))
    write_file("new/c.snap", packed("api 80 70000 0.125 512\n" + cold_api + steady_api))
    write_file("new/d.snap", packed(cold_api.repeat(2) + steady_api.repeat(2)))
    result = run_command("compare --warm-up 2 old new")
    expect result == printed_report(0, """
      api: indistinguishable (records: 2 baseline, 3 canary)
        mean of              baseline  canary               true change  verdict
        median latency (ms)        20      20    -0.015625 to +0.015625  indistinguishable
        tail latency (ms)          80      80        -0.0625 to +0.0625  indistinguishable
        error rate                  0       0  -2.9802e-8 to +2.9802e-8  indistinguishable
        throughput (req/s)       1024    1024            -0.75 to +0.75  indistinguishable
      records skipped for an unknown metric id: 0 baseline, 0 canary
      records left out for warm-up: 4 baseline, 4 canary
      """)
  })
}

test "each metric has its own warm-up, and a regression after it is still worse" with scenarios {
  with_tool(() => {
    result = compare_files(
      packed((steady_api + steady_login).repeat(2)),
      packed(cold_api + steady_api.repeat(2) + cold_login + "login 10 32 0 64"),
      "--warm-up 1",
    )
    expect result == printed_report(1, """
      api: indistinguishable (records: 1 baseline, 2 canary)
        mean of              baseline  canary               true change  verdict
        median latency (ms)        20      20    -0.015625 to +0.015625  indistinguishable
        tail latency (ms)          80      80        -0.0625 to +0.0625  indistinguishable
        error rate                  0       0  -2.9802e-8 to +2.9802e-8  indistinguishable
        throughput (req/s)       1024    1024            -0.75 to +0.75  indistinguishable
      login: worse (records: 1 baseline, 1 canary)
        mean of              baseline  canary               true change  verdict
        median latency (ms)         8      10        +1.9922 to +2.0059  worse
        tail latency (ms)          32      32    -0.023438 to +0.023438  indistinguishable
        error rate                  0       0  -2.9802e-8 to +2.9802e-8  indistinguishable
        throughput (req/s)         64      64    -0.046875 to +0.046875  indistinguishable
      records skipped for an unknown metric id: 0 baseline, 0 canary
      records left out for warm-up: 2 baseline, 2 canary
      """)
  })
}

test "a header doesn't start a warm-up again, and unknown ids are no part of one" with scenarios {
  with_tool(() => {
    result = compare_files(
      packed("") + model.encode([Row { id: 7, bits: [0; 4] }]) + packed(steady_api.repeat(3))[10..],
      packed("")
        + model.encode([Row { id: 9, bits: [0; 4] }; 2])
        + packed(cold_api)[10..]
        + packed(cold_api + "api 16 80 0 1024"),
      "--warm-up 2",
    )
    expect result == printed_report(0, """
      api: better (records: 1 baseline, 1 canary)
        mean of              baseline  canary               true change  verdict
        median latency (ms)        20      16        -4.0117 to -3.9844  better
        tail latency (ms)          80      80        -0.0625 to +0.0625  indistinguishable
        error rate                  0       0  -2.9802e-8 to +2.9802e-8  indistinguishable
        throughput (req/s)       1024    1024            -0.75 to +0.75  indistinguishable
      records skipped for an unknown metric id: 1 baseline, 2 canary
      records left out for warm-up: 2 baseline, 2 canary
      """)
  })
}

test "a warm-up of 0 only adds its line" with scenarios {
  with_tool(() => {
    result =
      compare_files(packed(steady_api.repeat(2)), packed(cold_api + steady_api), "--warm-up 0")
    expect result == printed_report(1, """
      api: worse (records: 2 baseline, 2 canary)
        mean of              baseline  canary             true change  verdict
        median latency (ms)        20      50      +29.973 to +30.027  worse
        tail latency (ms)          80     168      +87.922 to +88.109  worse
        error rate                  0  0.0625  +0.062485 to +0.062531  worse
        throughput (req/s)       1024     768      -256.69 to -255.38  worse
      records skipped for an unknown metric id: 0 baseline, 0 canary
      records left out for warm-up: 0 baseline, 0 canary
      """)
  })
}

test "the report ends with what was skipped, ignored and left out, in that order" with scenarios {
  (cold, warm) = ("api 8192 8192 1 32\n", "api 2048 3072 0 32\n")
  with_tool(() => {
    write_file("old/notes.txt", "not records\n")
    for name in ["b.snap.1", "earlier/a.snap"] { write_file("new/{name}", packed(cold + cold)) }
    result = compare_files(
      packed(cold + warm + warm),
      file_of([Row { id: 7, bits: [0; 4] }]) + packed(cold + warm + "api 2050 3072 0 32")[10..],
      "--warm-up 1",
    )

    expect result == printed_report(0, """
      api: indistinguishable (records: 2 baseline, 2 canary)
        mean of              baseline  canary               true change  verdict
        median latency (ms)      2048    2049             -0.75 to +2.5  indistinguishable
        tail latency (ms)        3072    3072                  -2 to +2  indistinguishable
        error rate                  0       0  -2.9802e-8 to +2.9802e-8  indistinguishable
        throughput (req/s)         32      32    -0.023438 to +0.023438  indistinguishable
      records skipped for an unknown metric id: 0 baseline, 1 canary
      files and folders ignored for not ending in .snap: 1 baseline, 2 canary
      records left out for warm-up: 1 baseline, 1 canary
      """)
  })
}

test "a warm-up that's longer than any file could be takes every record" with scenarios {
  api = "api 20 80 0 32\n"
  with_tool(() => {
    result = compare_files(packed(api.repeat(2)), packed(api), "--warm-up 1{"0".repeat(30)}")
    expect result == printed_report(3, """
      api: indistinguishable (no records after warm-up)
      records skipped for an unknown metric id: 0 baseline, 0 canary
      records left out for warm-up: 2 baseline, 1 canary
      """)
  })
}

test "a warm-up goes on past a read's end, and its count has commas" with scenarios {
  with_tool(() => {
    write_file("old/a.snap", packed(steady_api.repeat(1301)))
    write_file("old/b.snap", packed(cold_api.repeat(1299)))
    write_file("new/c.snap", packed(cold_api.repeat(1300) + steady_api))
    result = run_command("compare old new --warm-up 1300")
    expect result.exit_code == 0
    expect headings(result.stdout)[1] == "api: indistinguishable (records: 1 baseline, 1 canary)"
    expect result.stdout.ends_with("\nrecords left out for warm-up: 2,599 baseline, 1,300 canary\n")
  })
}

test "tolerances and the least number of records go by what remains" with scenarios {
  with_tool(() => {
    result = compare_files(
      packed(steady_api.repeat(4)),
      packed(cold_api + "api 21 80 0 1024\n".repeat(2)),
      "--warm-up 1 --min-records 3",
      tolerances: "* median 10%\n",
    )
    expect result == printed_report(3, """
      api: indistinguishable (records: 3 baseline, 2 canary)
        mean of              baseline  canary               true change  tolerance  verdict
        median latency (ms)        20      21       +0.98438 to +1.0156        10%  indistinguishable
        tail latency (ms)          80      80        -0.0625 to +0.0625          0  indistinguishable
        error rate                  0       0  -2.9802e-8 to +2.9802e-8          0  indistinguishable
        throughput (req/s)       1024    1024            -0.75 to +0.75          0  indistinguishable
        too few records: each group needs 3
      records skipped for an unknown metric id: 0 baseline, 0 canary
      records left out for warm-up: 1 baseline, 1 canary
      """)
  })
}

test "a canary doesn't pass if its warm-up was all that it had of a metric" with scenarios {
  with_tool(() => {
    result = compare_files(
      packed(steady_api.repeat(4) + steady_login.repeat(4)),
      packed(cold_api.repeat(2) + cold_login.repeat(3) + steady_login),
      "--warm-up 3",
    )
    expect result == printed_report(3, """
      api: indistinguishable (no canary records)
      login: indistinguishable (records: 1 baseline, 1 canary)
        mean of              baseline  canary               true change  verdict
        median latency (ms)         8       8  -0.0058594 to +0.0058594  indistinguishable
        tail latency (ms)          32      32    -0.023438 to +0.023438  indistinguishable
        error rate                  0       0  -2.9802e-8 to +2.9802e-8  indistinguishable
        throughput (req/s)         64      64    -0.046875 to +0.046875  indistinguishable
      records skipped for an unknown metric id: 0 baseline, 0 canary
      records left out for warm-up: 6 baseline, 5 canary
      """)
  })
}

test "a canary doesn't pass if the warm-up took all of a metric in both groups" with scenarios {
  failing_login = "login 896 3072 1 64\n"
  with_tool(() => {
    result = compare_files(
      packed((steady_api + steady_login).repeat(2) + steady_api.repeat(2)),
      packed((steady_api + failing_login + steady_api).repeat(2)),
      "--warm-up 2 --min-records 2",
    )
    expect result == printed_report(3, """
      api: indistinguishable (records: 2 baseline, 2 canary)
        mean of              baseline  canary               true change  verdict
        median latency (ms)        20      20    -0.015625 to +0.015625  indistinguishable
        tail latency (ms)          80      80        -0.0625 to +0.0625  indistinguishable
        error rate                  0       0  -2.9802e-8 to +2.9802e-8  indistinguishable
        throughput (req/s)       1024    1024            -0.75 to +0.75  indistinguishable
      login: indistinguishable (no records after warm-up)
      records skipped for an unknown metric id: 0 baseline, 0 canary
      records left out for warm-up: 4 baseline, 4 canary
      """)
  })
}

test "a metric that the warm-up took stops a pass, even if only one group had it" with scenarios {
  with_tool(() => {
    write_groups(packed(steady_api + steady_login + steady_api), packed(steady_api.repeat(2)))
    for (folders, left_out) in [("old new", "2 baseline, 1"), ("new old", "1 baseline, 2")] {
      result = run_command("compare --warm-up 1 {folders}")
      expect without_details(result) == printed_report(3, """
        api: indistinguishable (records: 1 baseline, 1 canary)
        login: indistinguishable (no records after warm-up)
        records skipped for an unknown metric id: 0 baseline, 0 canary
        records left out for warm-up: {left_out} canary
        """)
    }
  })
}

test "a canary that's worse still exits with 1 if the warm-up took another metric" with scenarios {
  with_tool(() => {
    result = compare_files(
      packed(steady_api.repeat(2) + steady_login.repeat(2)),
      packed(steady_api + "api 40 80 0 1024\ncache 1 2 0 5\n" + steady_login),
      "--warm-up 1",
    )
    expect without_details(result) == printed_report(1, """
      api: worse (records: 1 baseline, 1 canary)
      login: indistinguishable (no canary records)
      cache: indistinguishable (no records after warm-up)
      records skipped for an unknown metric id: 0 baseline, 0 canary
      records left out for warm-up: 2 baseline, 3 canary
      """)
  })
}

test "the whole report matches the model's, with a drawn warm-up and links" (seed: u64)
    with scenarios {
  var rng = random.new(seed)
  ids = [1, 1, 2, 2, 2, 6, 6, 7].filter(_ => rng.below(4) > 0)
  centers = List.filled_by(4, _ => draw_bits(edit rng))
  (baseline, canary) = (draw_folder(edit rng, ids, centers), draw_folder(edit rng, ids, centers))
  limits: List<Limit>? = if rng.below(2) == 0 { none } else { draw_limits(edit rng, centers) }
  with_tool(() => {
    write_folders(baseline, canary)
    add_links(edit rng, "old")
    add_links(edit rng, "new")
    for warm_up in 0..4 {
      expect_report(baseline, canary, Options { min_records: 1 + rng.below(3), limits, warm_up })
    }
  })
}

test "suggest goes by the records that remain after each warm-up" with scenarios {
  logins = cold_login + steady_login
  with_tool(() => {
    write_machines([
      cold_api + steady_api + logins,
      "api 80 70000 0 512\napi 21 80 0 1024\n" + logins,
      steady_api + steady_api + logins,
      steady_api + "api 20 84 0 1024\n" + logins,
      cold_api + steady_api + steady_api + cold_login,
    ])
    result = run_command("suggest --warm-up 1 old")
    expect result.exit_code == 3 and result.stderr == ""
    expect result.stdout == """
      api median 1.1
      api tail 4.1
      api errors 0.00000003
      api throughput 0.76
      # login median: too few machines
      # login tail: too few machines
      # login errors: too few machines
      # login throughput: too few machines

      """
  })
}

test "suggest has too few machines for a metric that the warm-up took" with scenarios {
  with_tool(() => {
    write_machines([steady_api.repeat(2)[..]; 5])
    write_file("old/2.snap", packed(steady_api.repeat(2) + steady_login))
    result = run_command("suggest --warm-up 1 old")
    expect result.exit_code == 3 and result.stderr == ""
    expect result.stdout == """
      api median 0.016
      api tail 0.063
      api errors 0.00000003
      api throughput 0.76
      # login median: too few machines
      # login tail: too few machines
      # login errors: too few machines
      # login throughput: too few machines

      """
  })
}

// Draws new numbers, which may be infinite, for the first `length` records of each metric.
fn redraw_warm_up(edit rng: Rng, rows: [Row], length: Int) -> List<Row> {
  var redrawn = copy rows
  for at, row in rows {
    if row.id <= 6 and rows[..at].count(earlier => earlier.id == row.id) < length {
      for i in [0, 1, 3] { redrawn[at].bits[i] = draw_bits(edit rng) }
      redrawn[at].bits[2] = rng.below(0x3c01)
    }
  }

  redrawn
}

test "a warm-up, however slow, only shows if it took all of a metric" (seed: u64) with scenarios {
  var rng = random.new(seed)
  (length, centers) = (rng.below(4), List.filled_by(4, _ => draw_bits(edit rng)))
  with_tool(() => {
    var all_rows = List<Row>(), kept_rows = List<Row>()
    for machine in 0..6 {
      rows = draw_folder(edit rng, [2, 2, 3, 7], centers).written()
      all_rows.extend(rows)
      kept_rows.extend(model.remaining(rows, length))
      for (folder, written) in [
        ("whole", rows),
        ("slow", redraw_warm_up(edit rng, rows, length)),
        ("cut", model.remaining(rows, length)),
      ] {
        write_file("{folder}/{machine}.snap", file_of(written))
      }
    }

    // Otherwise it's as though its records had never been written.
    var suggested = run_command("suggest cut"), cut = run_command("compare cut cut")
    for (id, name) in [(2, "api"), (3, "login")] {
      if all_rows.any(row => row.id == id) and not kept_rows.any(row => row.id == id) {
        comments = too_few_machines(name)
        suggested.stdout = if id == 2 {
          comments + suggested.stdout
        } else {
          suggested.stdout + comments
        }

        heading = "{name}: indistinguishable (no records"
        cut.stdout = cut.stdout.replace(heading, "{heading} after warm-up")
        (suggested.exit_code, cut.exit_code) = (3, 3)
      }
    }

    expect run_command("suggest --warm-up {length} whole") == suggested
    expect run_command("suggest --warm-up {length} slow") == suggested

    compared = run_command("compare --warm-up {length} whole whole")
    expect run_command("compare --warm-up {length} whole slow") == compared
    expect run_command("compare --warm-up {length} slow whole") == compared
    expect compared.stdout.starts_with(cut.stdout) and compared.exit_code == cut.exit_code
  })
}

// Appends equal records of the metric to six machines' files, and returns how many each got.
fn add_drawn_records(edit rng: Rng, folder: Str, metric: Str, most: Int) -> List<Int> {
  counts = List.filled_by(6, _ => rng.below(most + 1))
  for machine, count in counts {
    name = "{folder}/{machine}.snap"
    earlier = scenarios.read_file_bytes(name) else []
    write_file(name, earlier + packed("{metric} 20 80 0 32\n".repeat(count)))
  }

  counts
}

test "whatever the warm-up, each metric that's in any file needs its records" (seed: u64)
    with scenarios {
  var rng = random.new(seed)
  (length, least) = (rng.below(5), 1 + rng.below(8))
  with_tool(() => {
    var left_counts = List<Int>(), in_baseline = List<Text>()
    for metric in ["api", ["pages", "login", "search", "database", "cache"][rng.below(5)]] {
      groups = ["old", "new"].map(folder => {
        most = if metric == "api" { 9 } else { [0, 1, 3, 9][rng.below(4)] }
        add_drawn_records(edit rng, folder, metric, most)
      })

      if groups[0].sum() > 0 { in_baseline.push(metric) }
      if groups[0].sum() + groups[1].sum() > 0 {
        left_counts.extend(groups.map(counts => counts.sum(count => max(count - length, 0))))
      }
    }

    has_enough = not left_counts.is_empty() and left_counts.all(count => count >= least)
    compared = run_command("compare --warm-up {length} --min-records {least} old new")
    expect compared.exit_code == if has_enough { 0 } else { 3 }

    suggested = run_command("suggest --warm-up {length} old").stdout
    expect suggested.lines().size == 4 * in_baseline.size
    for metric in in_baseline { expect suggested.count("{metric} ") == 4 }
  })
}
