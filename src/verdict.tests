import ./record { Record }
import ./rounding { Code }
import ./warm_up { WarmUp }

// Packs true values, a second at a time, and adds them up.
fn tally_of(seconds: [[F64; 4]]) -> Tally {
  var sum = tally.Tally.new(), warm_up = WarmUp.new(0)
  for values in seconds {
    var codes: [Code; 4] = [0; 4]
    for i in 0..4 { codes[i] = rounding.round(values[i]) }
    sum.add_entries(Record { metric: :api, codes }.encode(), edit warm_up)
  }

  sum
}

fn of_api(baseline: Tally, canary: Tally) -> Verdict {
  of_metric(:api, baseline, canary, Tolerances.new())
}

fn by_latency(baseline: [F64], canary: [F64]) -> Verdict {
  of_api(
    tally_of(baseline.map(ms => [ms, 5000.0, 0.0, 100.0])),
    tally_of(canary.map(ms => [ms, 5000.0, 0.0, 100.0])),
  )
}

test "each measure has its direction" {
  baseline = tally_of([[10.0, 50.0, 0.01, 100.0]])
  expect of_api(baseline, baseline) == :indistinguishable
  for (values, verdict) in [
    ([11.0, 50.0, 0.01, 100.0], Verdict.worse),
    ([10.0, 51.0, 0.01, 100.0], Verdict.worse),
    ([10.0, 50.0, 0.02, 100.0], Verdict.worse),
    ([10.0, 50.0, 0.01, 101.0], Verdict.better),
  ] {
    expect of_api(baseline, tally_of([values])) == verdict
    expect of_api(tally_of([values]), baseline) == if verdict is :worse { :better } else { :worse }
  }
}

test "one regression outweighs three gains" {
  expect of_api(tally_of([[10.0, 50.0, 0.01, 100.0]]), tally_of([[1.0, 5.0, 0.0, 99.0]])) == :worse
}

test "single values differ exactly when they were stored differently" {
  expect by_latency([2047.5], [2049.0]) == :indistinguishable
  expect by_latency([2049.0], [2049.001]) == :worse
  expect by_latency([2051.0], [2050.999]) == :better
}

test "neighboring values never share a true value" (code: Code) {
  if code == rounding.overflow { return }
  expect by_latency([rounding.value(code)], [rounding.value(code + 1)]) == :worse
}

test "stored means that differ by less than the rounding are indistinguishable" {
  // Both true means are 2049, but the stored ones are 2048 and 2049.
  expect by_latency([2049.0, 2049.0], [2048.5, 2049.5]) == :indistinguishable
}

test "means that meet at one tie are indistinguishable only if both could be that tie" {
  // Both could be 2053: the top of 2052, and the mean of the bottoms of 2052 and 2056.
  expect by_latency([2052.0], [2052.0, 2056.0]) == :indistinguishable

  // The top of 2050 is 2051, which rounds to 2052.
  expect by_latency([2050.0], [2050.0, 2054.0]) == :worse
}

test "a value that overflowed is at least 65,520, and may be any size" {
  expect by_latency([100.0], [100.0, 1e6]) == :worse
  expect by_latency([1e6], [1e9]) == :indistinguishable
  expect by_latency([1.0, 1e6], [60_000.0]) == :indistinguishable
}

test "a group with no records is indistinguishable from any" {
  expect by_latency([], [10.1]) == :indistinguishable
  expect by_latency([10.1], []) == :indistinguishable
  expect by_latency([], []) == :indistinguishable
}

// The true values are sixteenths from 2040 up, so that their mean is exact, and most get rounded.
test "groups with the same true mean are indistinguishable" (pairs: List<(u8, u8)>) {
  var baseline = List<F64>(), canary = List<F64>()
  for (a, b) in pairs {
    (first, second) = (2040.0 + F64(a) / 16.0, 2040.0 + F64(b) / 16.0)
    baseline.extend([first, second])
    canary.push((first + second) / 2.0)
  }

  expect by_latency(baseline, canary) == :indistinguishable
}

// Judges one record in each group, and returns the verdict followed by any doubt.
fn judged(measure: Measure, baseline: F64, canary: F64, tolerance: Str) -> Text {
  var accepted = Tolerances.new(), before = [0.0; 4], after = [0.0; 4]
  accepted.add_line("api {measure.word} {tolerance}")
  before[Int(measure)] = baseline
  after[Int(measure)] = canary
  (a, b) = (tally_of([before]), tally_of([after]))
  found = of_metric(:api, a, b, accepted).name
  reason = doubt(:api, measure, a, b, accepted.get(:api, measure)) else return found
  "{found}, {reason.name}"
}

// The true change is from 510 to 513.5, and can be either, since both values are even.
test "a change has to be beyond its allowance for all the true values" {
  measure = each(Measure.median_latency, Measure.tail_latency, Measure.throughput)
  (good, bad) = if measure is :throughput { (2560.0, 2048.0) } else { (2048.0, 2560.0) }
  expect judged(measure, good, bad, "509.99999999999999999") == "worse"
  expect judged(measure, good, bad, each("510", "513.5")) == "indistinguishable, rounding"
  expect judged(measure, good, bad, "513.50000000000000001") == "indistinguishable"
  expect judged(measure, bad, good, "509.99999999999999999") == "better"
  expect judged(measure, bad, good, "510") == "indistinguishable"
}

// 2562 is odd, so the true change is between 512 and 515.5, and is neither.
test "an allowance that the change can only approach leaves no doubt" {
  expect judged(:tail_latency, 2048.0, 2562.0, "512") == "worse"
  expect judged(:tail_latency, 2048.0, 2562.0, "515.5") == "indistinguishable"
}

// The loss is least, at 2046, when the baseline is 2049 and its 50% is most.
test "a percentage is of the same true mean that the loss is measured from" {
  expect judged(:tail_latency, 2048.0, 4096.0, "50% + 1021.4") == "worse"
  expect judged(:tail_latency, 2048.0, 4096.0, "50% + 1021.5") == "indistinguishable, rounding"

  // Here the loss is least, at 1023, when the baseline is 2047.5 and its 25% is least too.
  expect judged(:throughput, 2048.0, 1024.0, "25% + 511.124") == "worse"
  expect judged(:throughput, 2048.0, 1024.0, "25% + 511.125") == "indistinguishable, rounding"
}

test "nothing falls by more than 100%, even from an overflow" {
  baseline = each(100.0, 1e6)
  expect judged(:tail_latency, baseline, 0.0, "99%") == "better"
  expect judged(:tail_latency, baseline, 0.0, each("100%", "101%")) == "indistinguishable"
  expect judged(:throughput, baseline, 0.0, "99%") == "worse"
  expect judged(:throughput, baseline, 0.0, each("100% + 0.1", "101%")) == "indistinguishable"
  expect judged(:throughput, baseline, 1.0, "100%") == "indistinguishable"
  expect judged(:throughput, baseline, 0.0, "100%")
    == "indistinguishable, {if baseline == 100.0 { "rounding" } else { "overflow" }}"
}

test "an overflow is a doubt unless the measure is worse or cleared" {
  expect judged(:tail_latency, 1e6, 60_000.0, "10%") == "indistinguishable"
  expect judged(:tail_latency, 60_000.0, 1e6, "9%") == "worse"
  expect judged(:tail_latency, 60_000.0, 1e6, "10%") == "indistinguishable, overflow"
  expect judged(:throughput, 1e6, 60_000.0, "99%") == "indistinguishable, overflow"
}
