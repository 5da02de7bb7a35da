// `compare --tolerances`.
import random
import server/scenarios { run_command }
import ../main { with_tool }
import ../model_report { Options }
import ./drawn { draw_bits, draw_folder, draw_limits }
import ./helpers { compare_files, packed, printed_report, refusal, steady_api }
import ./model_check { expect_report, write_folders }

test "a change within its tolerance passes, and the table shows the tolerance" with scenarios {
  with_tool(() => {
    result = compare_files(
      packed("api 20 80 0 1024\nlogin 8 80 0.0078125 100"),
      packed("api 21 84 0.00390625 896\nlogin 8 64 0.0078125 101"),
      tolerances: "# noise\napi median 1.5\n\n* median 1%\n  *   tail\t10%\napi errors 25%  +  0.0040\n* throughput 15%",
    )

    expect result == printed_report(0, """
      api: indistinguishable (records: 1 baseline, 1 canary)
        mean of              baseline     canary               true change     tolerance  verdict
        median latency (ms)        20         21       +0.98438 to +1.0156           1.5  indistinguishable
        tail latency (ms)          80         84        +3.9375 to +4.0625           10%  indistinguishable
        error rate                  0  0.0039062  +0.0039053 to +0.0039082  25% + 0.0040  indistinguishable
        throughput (req/s)       1024        896         -128.75 to -127.5           15%  indistinguishable
      login: better (records: 1 baseline, 1 canary)
        mean of               baseline     canary                   true change  tolerance  verdict
        median latency (ms)          8          8      -0.0058594 to +0.0058594         1%  indistinguishable
        tail latency (ms)           80         64            -16.047 to -15.938        10%  better
        error rate           0.0078125  0.0078125  -0.000005722 to +0.000005722          0  indistinguishable
        throughput (req/s)         100        101            +0.9375 to +1.0625        15%  indistinguishable
      records skipped for an unknown metric id: 0 baseline, 0 canary
      """)
  })
}

test "a loss beyond its tolerance is worse, and a metric's own line counts" with scenarios {
  with_tool(() => {
    result = compare_files(
      packed("api 20 80 0 1024\ncache 2 8 0 1024"),
      packed("api 10 84 0 1024\ncache 2 8 0 896"),
      tolerances: "* tail 10%\napi tail 2%\n* throughput 100\n",
    )

    expect result == printed_report(1, """
      api: worse (records: 1 baseline, 1 canary)
        mean of              baseline  canary               true change  tolerance  verdict
        median latency (ms)        20      10        -10.012 to -9.9883          0  better
        tail latency (ms)          80      84        +3.9375 to +4.0625         2%  worse
        error rate                  0       0  -2.9802e-8 to +2.9802e-8          0  indistinguishable
        throughput (req/s)       1024    1024            -0.75 to +0.75        100  indistinguishable
      cache: worse (records: 1 baseline, 1 canary)
        mean of              baseline  canary               true change  tolerance  verdict
        median latency (ms)         2       2  -0.0014648 to +0.0014648          0  indistinguishable
        tail latency (ms)           8       8  -0.0058594 to +0.0058594        10%  indistinguishable
        error rate                  0       0  -2.9802e-8 to +2.9802e-8          0  indistinguishable
        throughput (req/s)       1024     896         -128.75 to -127.5        100  worse
      records skipped for an unknown metric id: 0 baseline, 0 canary
      """)
  })
}

test "a loss that may be beyond its tolerance can't be judged" with scenarios {
  with_tool(() => {
    result = compare_files(
      packed("api 2048 70000 0 100\nlogin 80 80 0 100"),
      packed("api 2560 70000 0 80\nlogin 100 100 0 100"),
      "--min-records 2",
      tolerances: "api median 510\napi tail 500%\napi throughput 20%\nlogin median 25%\nlogin tail 25.1%\n",
    )

    expect result == printed_report(3, """
      api: indistinguishable (records: 1 baseline, 1 canary)
        mean of              baseline   canary               true change  tolerance  verdict
        median latency (ms)      2048     2560            +510 to +513.5        510  indistinguishable
        tail latency (ms)     >=65520  >=65520              -inf to +inf       500%  indistinguishable
        error rate                  0        0  -2.9802e-8 to +2.9802e-8          0  indistinguishable
        throughput (req/s)        100       80        -20.062 to -19.938        20%  indistinguishable
        too few records: each group needs 2
        rounding: can't judge median latency (ms)
        overflow: can't judge tail latency (ms)
        rounding: can't judge throughput (req/s)
      login: indistinguishable (records: 1 baseline, 1 canary)
        mean of              baseline  canary               true change  tolerance  verdict
        median latency (ms)        80     100        +19.938 to +20.062        25%  indistinguishable
        tail latency (ms)          80     100        +19.938 to +20.062      25.1%  indistinguishable
        error rate                  0       0  -2.9802e-8 to +2.9802e-8          0  indistinguishable
        throughput (req/s)        100     100        -0.0625 to +0.0625          0  indistinguishable
        too few records: each group needs 2
        rounding: can't judge median latency (ms)
      records skipped for an unknown metric id: 0 baseline, 0 canary
      """)
  })
}

test "a measure that's cleared gets no overflow line" with scenarios {
  with_tool(() => {
    result = compare_files(
      packed("api 20 80 0 100\napi 20 70000 0 100"),
      packed("api 20 40960 0 100"),
      tolerances: "* tail 30%\n* errors 10%\n",
    )

    expect result == printed_report(0, """
      api: indistinguishable (records: 2 baseline, 1 canary)
        mean of              baseline  canary               true change  tolerance  verdict
        median latency (ms)        20      20    -0.015625 to +0.015625          0  indistinguishable
        tail latency (ms)     >=32800   40960             -inf to +8176        30%  indistinguishable
        error rate                  0       0  -2.9802e-8 to +2.9802e-8        10%  indistinguishable
        throughput (req/s)        100     100        -0.0625 to +0.0625          0  indistinguishable
      records skipped for an unknown metric id: 0 baseline, 0 canary
      """)
  })
}

test "a tolerance is taken exactly" with scenarios {
  with_tool(() => {
    result = compare_files(
      packed("api 2048 2048 0 100"),
      packed("api 2560 2560 0 100"),
      tolerances: "api median 509.99999999999999999\napi tail 513.5\n",
    )

    expect result == printed_report(1, """
      api: worse (records: 1 baseline, 1 canary)
        mean of              baseline  canary               true change              tolerance  verdict
        median latency (ms)      2048    2560            +510 to +513.5  509.99999999999999999  worse
        tail latency (ms)        2048    2560            +510 to +513.5                  513.5  indistinguishable
        error rate                  0       0  -2.9802e-8 to +2.9802e-8                      0  indistinguishable
        throughput (req/s)        100     100        -0.0625 to +0.0625                      0  indistinguishable
        rounding: can't judge tail latency (ms)
      records skipped for an unknown metric id: 0 baseline, 0 canary
      """)
  })
}

test "an empty file of tolerances only adds the column" with scenarios {
  with_tool(() => {
    result = compare_files(packed("api 20 80 0 100"), packed("api 20 81 0 100"), tolerances: "")
    expect result.exit_code == 1
    expect result.stdout.lines()[4].ends_with("+1.0625          0  worse")
  })
}

test "with a tolerance of 0, one step is worse, though its change starts at 0" with scenarios {
  with_tool(() => {
    result = compare_files(
      packed("api 2048 3072 0 32"),
      packed("api 2050 3072 0 32\nsearch 2 8 0 32"),
      tolerances: "",
    )

    expect result == printed_report(1, """
      api: worse (records: 1 baseline, 1 canary)
        mean of              baseline  canary               true change  tolerance  verdict
        median latency (ms)      2048    2050                 0 to +3.5          0  worse
        tail latency (ms)        3072    3072                  -2 to +2          0  indistinguishable
        error rate                  0       0  -2.9802e-8 to +2.9802e-8          0  indistinguishable
        throughput (req/s)         32      32    -0.023438 to +0.023438          0  indistinguishable
      search: indistinguishable (no baseline records)
      records skipped for an unknown metric id: 0 baseline, 0 canary
      """)
  })
}

test "a bad or unreadable file of tolerances gives an error and no report" with scenarios {
  api = packed("api 20 80 0 100")
  with_tool(() => {
    expect compare_files(api, api, tolerances: "* tail 10%\n# again\napi tail 5\n* tail 10%\n")
      == refusal("limits.txt", "line 4: a second tolerance for the same metric and measure")

    limits = "\u{feff}* tail 1\r\n\r\napi p99 1\r\nweb tail 1"
    expect compare_files(api, api, tolerances: limits) == refusal(
      "limits.txt",
      "line 3: the measure must be one of median, tail, errors, throughput",
    )

    expect run_command("compare --tolerances gone old new")
      == refusal("\"gone\"", "no such file or folder")
    expect run_command("compare --tolerances old old new") == refusal("\"old\"", "it's a folder")
  })
}

test "a forgotten % doesn't turn off the check on errors" with scenarios {
  (healthy, failing) = (packed(steady_api), packed("api 20 80 1 1024"))
  with_tool(() => {
    expect compare_files(healthy, failing, tolerances: "api errors 25\n")
      == refusal("limits.txt", "line 1: an amount for errors must be below 1")

    limits = "api median 25\nlogin errors 250% + 0.99999999999999999\n* errors 10% + 1.0\n"
    expect compare_files(healthy, packed("api 20 80 0.5 1024"), tolerances: limits)
      == refusal("limits.txt", "line 3: an amount for errors must be below 1")
  })
}

test "the whole report matches the model's, with drawn tolerances" (seed: u64) with scenarios {
  var rng = random.new(seed)
  ids = [1, 2, 3, 4, 5, 6].filter(_ => rng.below(2) == 0)
  centers = List.filled_by(4, _ => draw_bits(edit rng))
  moved = centers.map(bits => bits + rng.below(3) - 1)
  (baseline, canary) = (draw_folder(edit rng, ids, centers), draw_folder(edit rng, ids, moved))
  with_tool(() => {
    write_folders(baseline, canary)
    for _ in 0..3 {
      options = Options { min_records: 1 + rng.below(2), limits: draw_limits(edit rng, centers) }
      expect_report(baseline, canary, options)
    }
  })
}
