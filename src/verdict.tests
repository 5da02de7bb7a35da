import ./record { Record }
import ./rounding { Code }

// Packs true values, a second at a time, and adds them up.
fn totals(seconds: [[F64; 4]]) -> Totals {
  var sum = tally.Tally.new()
  for values in seconds {
    var codes: [Code; 4] = [0; 4]
    for i in 0..4 { codes[i] = rounding.round(values[i]) }
    sum.add_entries(Record { metric: :api, codes }.encode())
  }

  sum.totals(:api)
}

fn by_latency(baseline: [F64], canary: [F64]) -> Verdict {
  of_metric(
    totals(baseline.map(ms => [ms, 5000.0, 0.0, 100.0])),
    totals(canary.map(ms => [ms, 5000.0, 0.0, 100.0])),
  )
}

test "each measure has its direction" {
  baseline = totals([[10.0, 50.0, 0.01, 100.0]])
  expect of_metric(baseline, baseline) == :indistinguishable
  for (values, verdict) in [
    ([11.0, 50.0, 0.01, 100.0], Verdict.worse),
    ([10.0, 51.0, 0.01, 100.0], Verdict.worse),
    ([10.0, 50.0, 0.02, 100.0], Verdict.worse),
    ([10.0, 50.0, 0.01, 101.0], Verdict.better),
  ] {
    expect of_metric(baseline, totals([values])) == verdict
    expect of_metric(totals([values]), baseline) == if verdict is :worse { :better } else { :worse }
  }
}

test "one regression outweighs three gains" {
  expect of_metric(totals([[10.0, 50.0, 0.01, 100.0]]), totals([[1.0, 5.0, 0.0, 99.0]])) == :worse
}

test "single values differ exactly when they were stored differently" {
  expect by_latency([2047.5], [2049.0]) == :indistinguishable
  expect by_latency([2049.0], [2049.001]) == :worse
  expect by_latency([2051.0], [2050.999]) == :better
}

test "neighboring values never share a true value" (code: Code) {
  if code == rounding.overflow { return }
  expect by_latency([rounding.value(code)], [rounding.value(code + 1)]) == :worse
}

test "stored means that differ by less than the rounding are indistinguishable" {
  // Both true means are 2049, but the stored ones are 2048 and 2049.
  expect by_latency([2049.0, 2049.0], [2048.5, 2049.5]) == :indistinguishable
}

test "means that meet at one tie are indistinguishable only if both could be that tie" {
  // Both could be 2053: the top of 2052, and the mean of the bottoms of 2052 and 2056.
  expect by_latency([2052.0], [2052.0, 2056.0]) == :indistinguishable

  // The top of 2050 is 2051, which rounds to 2052.
  expect by_latency([2050.0], [2050.0, 2054.0]) == :worse
}

test "a value that overflowed is at least 65,520, and may be any size" {
  expect by_latency([100.0], [100.0, 1e6]) == :worse
  expect by_latency([1e6], [1e9]) == :indistinguishable
  expect by_latency([1.0, 1e6], [60_000.0]) == :indistinguishable
}

test "a group with no records is indistinguishable from any" {
  expect by_latency([], [10.1]) == :indistinguishable
  expect by_latency([10.1], []) == :indistinguishable
  expect by_latency([], []) == :indistinguishable
}

// The true values are sixteenths from 2040 up, so that their mean is exact, and most get rounded.
test "groups with the same true mean are indistinguishable" (pairs: List<(u8, u8)>) {
  var baseline = List<F64>(), canary = List<F64>()
  for (a, b) in pairs {
    (first, second) = (2040.0 + F64(a) / 16.0, 2040.0 + F64(b) / 16.0)
    baseline.extend([first, second])
    canary.push((first + second) / 2.0)
  }

  expect by_latency(baseline, canary) == :indistinguishable
}
