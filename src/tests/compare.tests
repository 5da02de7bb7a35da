// The verdicts, tables and exit codes of `compare`, with no tolerances and no warm-up.
import random
import server/scenarios { CommandResult, run_command, write_file }
import ../main { with_tool }
import ../model { Row }
import ../model_report { Folder, Options }
import ./drawn { draw_bits, draw_folder }
import ./helpers { compare_files, headings, packed, printed_report, without_details }
import ./model_check { check_report, folder_of }

test "compare gives every metric one verdict, from all of a folder's record files" with scenarios {
  with_tool(() => {
    unknown = model.encode([Row { id: 99, bits: [0xffff; 4] }])
    write_file("old/b.snap", packed("api 10 50 0 100\nlogin 10 50 0 100") + packed("cache 1 1 0 1"))
    write_file("new/notes.txt", "not records")
    result = compare_files(
      packed("pages 10 50 0 100\napi 10 50 0 100"),
      packed("pages 9 50 0 100\napi 10 60 0 100\nlogin 10.001 50 0 100\nsearch 1 1 0 1") + unknown,
    )

    expect without_details(result) == printed_report(1, """
      pages: better (records: 1 baseline, 1 canary)
      api: worse (records: 2 baseline, 1 canary)
      login: indistinguishable (records: 1 baseline, 1 canary)
      search: indistinguishable (no baseline records)
      cache: indistinguishable (no canary records)
      records skipped for an unknown metric id: 0 baseline, 1 canary
      files and folders ignored for not ending in .snap: 0 baseline, 1 canary
      """)
  })
}

test "compare exits with 0 only if both groups reported the same metrics" with scenarios {
  with_tool(() => {
    (api, both) = (packed("api 10 50 0 100"), packed("api 10 50 0 100\ncache 1 1 0 1"))
    expect compare_files(api, api).exit_code == 0
    expect compare_files(api, packed("api 9 50 0 100")).exit_code == 0
    expect compare_files(both, api).exit_code == 3
    expect compare_files(api, both).exit_code == 3
    expect compare_files(packed(""), packed("")).exit_code == 3
  })
}

test "the details show each mean, and how far it could truly have moved" with scenarios {
  with_tool(() => {
    result = compare_files(
      packed("pages 2048 80 0 1200\npages 2048 80 0 1200"),
      packed("pages 2048 80 0 1300\npages 2050 70000 0.5 1300"),
    )

    expect result.stdout.lines()[..6].join("\n") == """
      pages: worse (records: 2 baseline, 2 canary)
        mean of              baseline   canary           true change  verdict
        median latency (ms)      2048     2049         -0.75 to +2.5  indistinguishable
        tail latency (ms)          80  >=32800        +32720 to +inf  worse
        error rate                  0     0.25  +0.24994 to +0.25012  worse
        throughput (req/s)       1200     1300           +99 to +101  better
      """
  })
}

// The baseline's mean is at most 0.50000002, and the canary's is at least 0.50017.
test "a regression isn't explained away by an error rate above 1" with scenarios {
  with_tool(() => {
    result = compare_files(
      packed("api 10 50 1 100\napi 10 50 0 100"),
      packed("api 10 50 1 100\napi 10 50 0.0006 100"),
    )

    expect headings(result.stdout)[1] == "api: worse (records: 2 baseline, 2 canary)"
    expect result.exit_code == 1
  })
}

// Returns a record of the api for each median latency.
fn with_medians(medians: [Int]) -> Folder {
  folder_of(medians.map(bits => Row { id: 2, bits: [bits, 0, 0, 0] }))
}

// Subtracting means that were already rounded got the last digits of both of these wrong.
test "the true change is rounded only once" with scenarios {
  check_report(with_medians([0x7bff, 0, 0]), with_medians([model.infinity, 1, 3]))
  check_report(
    with_medians([0x52cb, 0x52cc, 0x52cc, 0x52cc]),
    with_medians([0x52cc, 0x52cc, 0x52cc, 0x52cc, 0x52cd]),
  )
}

test "an overflow in either group leaves the true change open on that side" with scenarios {
  check_report(
    with_medians([0x3c00, each(0x7bff, model.infinity)]),
    with_medians([each(0, 0x7bff, model.infinity)]),
  )
}

test "one overflow in the baseline doesn't let a slower canary pass" with scenarios {
  with_tool(() => {
    result = compare_files(
      packed("api 20 80 0 32\n".repeat(9) + "api 20 70000 0 32"),
      packed("api 20 8192 0 32\n".repeat(2)),
    )

    expect result == printed_report(3, """
      api: indistinguishable (records: 10 baseline, 2 canary)
        mean of              baseline  canary               true change  verdict
        median latency (ms)        20      20    -0.015625 to +0.015625  indistinguishable
        tail latency (ms)      >=6624    8192             -inf to +1572  indistinguishable
        error rate                  0       0  -2.9802e-8 to +2.9802e-8  indistinguishable
        throughput (req/s)         32      32    -0.023438 to +0.023438  indistinguishable
        overflow: can't judge tail latency (ms)
      records skipped for an unknown metric id: 0 baseline, 0 canary
      """)
  })
}

test "a metric that's better doesn't pass while an overflow hides one measure" with scenarios {
  with_tool(() => {
    result = compare_files(packed("api 20 80 0 70000"), packed("api 8 80 0 70000"))
    expect result == printed_report(3, """
      api: better (records: 1 baseline, 1 canary)
        mean of              baseline   canary               true change  verdict
        median latency (ms)        20        8         -12.01 to -11.988  better
        tail latency (ms)          80       80        -0.0625 to +0.0625  indistinguishable
        error rate                  0        0  -2.9802e-8 to +2.9802e-8  indistinguishable
        throughput (req/s)    >=65520  >=65520              -inf to +inf  indistinguishable
        overflow: can't judge throughput (req/s)
      records skipped for an unknown metric id: 0 baseline, 0 canary
      """)
  })
}

test "a measure that's better in spite of an overflow passes" with scenarios {
  with_tool(() => {
    result = compare_files(
      packed("api 20 80 0 32\napi 20 70000 0 32"),
      packed("api 20 80 0 32\napi 20 80 0 70000"),
    )

    expect result == printed_report(0, """
      api: better (records: 2 baseline, 2 canary)
        mean of              baseline   canary               true change  verdict
        median latency (ms)        20       20    -0.015625 to +0.015625  indistinguishable
        tail latency (ms)     >=32800       80            -inf to -32720  better
        error rate                  0        0  -2.9802e-8 to +2.9802e-8  indistinguishable
        throughput (req/s)         32  >=32776            +32744 to +inf  better
      records skipped for an unknown metric id: 0 baseline, 0 canary
      """)
  })
}

test "each group needs as many records of a metric as were asked for" with scenarios {
  (api, login) = ("api 20 80 0 32\n", "login 2 8 0 32\n")
  unknown = model.encode([Row { id: 7, bits: [0; 4] }])
  with_tool(() => {
    write_file("old/a.snap", packed(api.repeat(2) + login.repeat(2)))
    write_file("old/b.snap", packed(api + login))
    write_file("new/c.snap", packed(api.repeat(2) + login.repeat(3)) + unknown)
    result = run_command("compare --min-records 3 old new")
    expect result == printed_report(3, """
      api: indistinguishable (records: 3 baseline, 2 canary)
        mean of              baseline  canary               true change  verdict
        median latency (ms)        20      20    -0.015625 to +0.015625  indistinguishable
        tail latency (ms)          80      80        -0.0625 to +0.0625  indistinguishable
        error rate                  0       0  -2.9802e-8 to +2.9802e-8  indistinguishable
        throughput (req/s)         32      32    -0.023438 to +0.023438  indistinguishable
        too few records: each group needs 3
      login: indistinguishable (records: 3 baseline, 3 canary)
        mean of              baseline  canary               true change  verdict
        median latency (ms)         2       2  -0.0014648 to +0.0014648  indistinguishable
        tail latency (ms)           8       8  -0.0058594 to +0.0058594  indistinguishable
        error rate                  0       0  -2.9802e-8 to +2.9802e-8  indistinguishable
        throughput (req/s)         32      32    -0.023438 to +0.023438  indistinguishable
      records skipped for an unknown metric id: 0 baseline, 1 canary
      """)

    expect run_command("compare --min-records 2 old new") == CommandResult {
      stdout: result.stdout.replace("  too few records: each group needs 3\n", ""),
    }
  })
}

test "a metric that's worse gets its lines too, in order, and still exits with 1" with scenarios {
  with_tool(() => {
    result = compare_files(
      packed("api 20 70000 0 70000\ncache 2 8 0 32"),
      packed("api 70000 70000 0 70000"),
      "--min-records 1000",
    )
    expect result == printed_report(1, """
      api: worse (records: 1 baseline, 1 canary)
        mean of              baseline   canary               true change  verdict
        median latency (ms)        20  >=65520            +65500 to +inf  worse
        tail latency (ms)     >=65520  >=65520              -inf to +inf  indistinguishable
        error rate                  0        0  -2.9802e-8 to +2.9802e-8  indistinguishable
        throughput (req/s)    >=65520  >=65520              -inf to +inf  indistinguishable
        too few records: each group needs 1,000
        overflow: can't judge tail latency (ms)
        overflow: can't judge throughput (req/s)
      cache: indistinguishable (no canary records)
      records skipped for an unknown metric id: 0 baseline, 0 canary
      """)
  })
}

test "the whole report matches the model's, on drawn records" (seed: u64) with scenarios {
  var rng = random.new(seed)
  ids = [0, 1, 2, 3, 4, 5, 6, 7, 0x0102].filter(_ => rng.below(2) == 0)
  centers = List.filled_by(4, _ => draw_bits(edit rng))
  min_records: Int? = if rng.below(2) == 0 { none } else { 1 + rng.below(6) }
  check_report(draw_folder(edit rng, ids, centers), draw_folder(edit rng, ids, centers), Options {
    min_records,
  })
}

// Groups that are drawn apart seldom pass, whatever their counts.
test "groups with the same means pass just when the model says so" (seed: u64) with scenarios {
  var rng = random.new(seed)
  centers = List.filled_by(4, _ => draw_bits(edit rng))
  once = draw_folder(edit rng, [1 + rng.below(6), 1 + rng.below(7)], centers)
  twice = folder_of(once.written() + once.written())
  (baseline, canary) = if rng.below(2) == 0 { (once, twice) } else { (twice, once) }
  check_report(baseline, canary, Options { min_records: 1 + rng.below(4) })
}
