// What `compare` prints, and how the comparison came out as a whole.
import unicode
import ./group { Group }
import ./listing
import ./metrics { Measure, Metric }
import ./record
import ./rounding
import ./tally { Tally, Totals }
import ./tolerances { Tolerance, Tolerances }
import ./truth { Truth }
import ./verdict

// How many records of a metric each group needs.
pub type MinRecords = Int where it >= 1, "has to be a whole number from 1 up"

pub table Outcome  | exit_code: u8 {
  none_worse       | 0
  some_worse       | 1
  missing_evidence | 3
}

pub fn outcome(
  baseline: Group,
  canary: Group,
  min_records: MinRecords,
  tolerances: Tolerances,
) -> Outcome {
  claim (result is :some_worse) == any metric: Metric {
    verdict.of_metric(metric, baseline.tally, canary.tally, tolerances) is :worse
  }

  // The canary never passes while it's silent about a metric that the baseline reports, or that a
  // warm-up took records from.
  claim if result is :none_worse {
    every metric: Metric {
      if baseline.tally.totals(metric).count() > 0
          or baseline.left_out_metrics.has(metric)
          or canary.left_out_metrics.has(metric) {
        canary.tally.totals(metric).count() > 0
      }
    }
  }

  // It passes exactly when nothing is worse, there are some records, and no evidence is missing.
  claim (result is :none_worse)
    == (result is not :some_worse
      and (any metric: Metric { baseline.tally.totals(metric).count() > 0 })
      and every metric: Metric {
        lacks_nothing(metric, baseline, canary, min_records, tolerances)
      })

  if Metric.all.any(
    it => verdict.of_metric(it, baseline.tally, canary.tally, tolerances) is :worse
  ) {
    return :some_worse
  }

  if Metric.all.any(it => baseline.tally.totals(it).count() > 0)
      and Metric.all.all(it => has_evidence(it, baseline, canary, min_records, tolerances)) {
    :none_worse
  } else {
    :missing_evidence
  }
}

// In a canary that passes, a measure that surely regressed, or that overflowed and so may have,
// lost less than its allowance for all the true values.
pub proof fn a_pass_hides_no_regression(
  metric: Metric,
  measure: Measure,
  baseline: Group,
  canary: Group,
  min_records: MinRecords,
  tolerances: Tolerances,
) {
  require outcome(baseline, canary, min_records, tolerances) is :none_worse
  require verdict.is_sure(
    :loss_is_more,
    metric,
    measure,
    baseline.tally,
    canary.tally,
    Tolerance.zero(),
  )
    or record.column(baseline.tally.entries, metric, Int(measure)).has(rounding.overflow)
    or record.column(canary.tally.entries, metric, Int(measure)).has(rounding.overflow)

  claim verdict.is_sure(
    :loss_is_less,
    metric,
    measure,
    baseline.tally,
    canary.tally,
    tolerances.get(metric, measure),
  )
}

// No tolerances pass a canary whose error rate surely rose, and may have gone from 0 to 1.
pub proof fn total_failure_never_passes(
  metric: Metric,
  baseline: Group,
  canary: Group,
  min_records: MinRecords,
  tolerances: Tolerances,
  x: Truth,
  y: Truth,
) {
  require verdict.is_sure(
    :loss_is_more,
    metric,
    :error_rate,
    baseline.tally,
    canary.tally,
    Tolerance.zero(),
  )
  require x.rounds_to(record.column(baseline.tally.entries, metric, Int(Measure.error_rate)), true)
  require y.rounds_to(record.column(canary.tally.entries, metric, Int(Measure.error_rate)), true)
  require x.numbers.sum() == 0, y.numbers.sum() == (1 << 25) * y.divisor()

  claim outcome(baseline, canary, min_records, tolerances) is not :none_worse

  verdict.whole_rise_is_never_cleared(
    metric,
    baseline.tally,
    canary.tally,
    tolerances.get(metric, :error_rate),
    x,
    y,
  )
}

pub proof fn raising_never_fails_a_pass(
  baseline: Group,
  canary: Group,
  min_records: MinRecords,
  lower: Tolerances,
  higher: Tolerances,
) {
  require outcome(baseline, canary, min_records, lower) is :none_worse
  require every metric: Metric, measure: Measure {
    lower.get(metric, measure).is_at_most(higher.get(metric, measure))
  }

  claim outcome(baseline, canary, min_records, higher) is :none_worse

  prove every metric: Metric, measure: Measure {
    not verdict.is_sure(
      :loss_is_more,
      metric,
      measure,
      baseline.tally,
      canary.tally,
      higher.get(metric, measure),
    )
      and verdict.doubt_from_records(
        metric,
        measure,
        baseline.tally,
        canary.tally,
        higher.get(metric, measure),
      ) is none
  } by {
    prove verdict.of_metric(metric, baseline.tally, canary.tally, lower) is not :worse
    prove lacks_nothing(metric, baseline, canary, min_records, lower)
    verdict.raising_is_lenient(
      metric,
      measure,
      baseline.tally,
      canary.tally,
      lower.get(metric, measure),
      higher.get(metric, measure),
    )
  }
}

// If either group has records of the metric, even left-out ones, both have as many left as were
// asked for. And no measure is in doubt.
spec fn lacks_nothing(
  metric: Metric,
  baseline: Group,
  canary: Group,
  min_records: Int,
  tolerances: Tolerances,
) -> Bool {
  (before, after) = (baseline.tally.totals(metric).count(), canary.tally.totals(metric).count())
  is_left_out = baseline.left_out_metrics.has(metric) or canary.left_out_metrics.has(metric)
  (if before > 0 or after > 0 or is_left_out { before >= min_records and after >= min_records })
    and every measure: Measure {
      verdict.doubt_from_records(
        metric,
        measure,
        baseline.tally,
        canary.tally,
        tolerances.get(metric, measure),
      ) is none
    }
}

fn has_evidence(
  metric: Metric,
  baseline: Group,
  canary: Group,
  min_records: MinRecords,
  tolerances: Tolerances,
) -> Bool {
  claim result == lacks_nothing(metric, baseline, canary, min_records, tolerances)

  match (baseline.tally.totals(metric).count(), canary.tally.totals(metric).count()) {
    (0, 0) => not (baseline.reports(metric) or canary.reports(metric))
    (0, _) | (_, 0) => false  // A canary that has stopped reporting mustn't pass for a healthy one.
    else => doubts(metric, baseline.tally, canary.tally, min_records, tolerances).is_empty()
  }
}

// Returns the lines that go under a metric's table. Any one of them keeps the canary from passing.
fn doubts(
  metric: Metric,
  baseline: Tally,
  canary: Tally,
  min_records: MinRecords,
  tolerances: Tolerances,
) -> List<Text> {
  var found = List<Text>()
  if min(baseline.totals(metric).count(), canary.totals(metric).count()) < min_records {
    found.push("too few records: each group needs {min_records.with_commas()}")
  }

  for measure in Measure.all {
    tolerance = tolerances.get(metric, measure)
    if verdict.doubt(metric, measure, baseline, canary, tolerance) is some(doubt) {
      found.push("{doubt.name}: can't judge {measure.title}")
    }
  }

  found
}

pub fn text(
  baseline: Group,
  canary: Group,
  min_records: MinRecords,
  tolerances: Tolerances,
  has_warm_up: Bool,
) -> Text {
  claim result.contains(skipped_line(baseline.tally.unknown_count, canary.tally.unknown_count))
  claim if has_warm_up {
    result.ends_with(left_out_line(baseline.left_out_count, canary.left_out_count))
  }

  var output = ""
  for metric in Metric.all {
    (before, after) = (baseline.tally.totals(metric), canary.tally.totals(metric))
    output.add(heading(metric, baseline, canary, tolerances))
    if before.count() > 0 and after.count() > 0 {
      for line in details(metric, before, after, tolerances).lines() { output.add("  {line}\n") }
      for line in doubts(metric, baseline.tally, canary.tally, min_records, tolerances) {
        output.add("  {line}\n")
      }
    }
  }

  output.add(skipped_line(baseline.tally.unknown_count, canary.tally.unknown_count))
  if baseline.ignored_count > 0 or canary.ignored_count > 0 {
    output.add("files and folders ignored for not ending in {listing.extension}: ")
    output.add("{counts(baseline.ignored_count, canary.ignored_count)}\n")
  }

  if has_warm_up {
    output.add(left_out_line(baseline.left_out_count, canary.left_out_count))
  }

  output
}

fn skipped_line(baseline: Int, canary: Int) -> Text {
  "records skipped for an unknown metric id: {counts(baseline, canary)}\n"
}

fn left_out_line(baseline: Int, canary: Int) -> Text {
  "records left out for warm-up: {counts(baseline, canary)}\n"
}

fn heading(metric: Metric, baseline: Group, canary: Group, tolerances: Tolerances) -> Text {
  records = match (baseline.tally.totals(metric).count(), canary.tally.totals(metric).count()) {
    (0, 0) if baseline.reports(metric) or canary.reports(metric) => "no records after warm-up"
    (0, 0) => "no records"
    (0, _) => "no baseline records"
    (_, 0) => "no canary records"
    (before, after) => "records: {counts(before, after)}"
  }

  found = verdict.of_metric(metric, baseline.tally, canary.tally, tolerances)
  "{metric.name}: {found.name} ({records})\n"
}

// Returns a table with a row for each measure.
fn details(metric: Metric, baseline: Totals, canary: Totals, tolerances: Tolerances) -> Text {
  var rows: List<List<Text>> = [
    ["mean of", "baseline", "canary", "true change", "tolerance", "verdict"],
  ]
  for measure in Measure.all {
    (before, after) = (baseline.range(measure), canary.range(measure))
    tolerance = tolerances.get(metric, measure)
    rows.push([
      measure.title,
      mean_text(baseline, measure),
      mean_text(canary, measure),
      "{change_text(before.least_rise_to(after))} to {change_text(-after.least_rise_to(before))}",
      tolerance.text,
      verdict.of_measure(measure, before, after, tolerance).name,
    ])
  }

  if tolerances.is_from_file {
    return unicode.format_table(rows, [:left, :right, :right, :right, :right, :left])
  }

  for edit row in rows { _ = row.remove(tolerance_column) }
  unicode.format_table(rows, [:left, :right, :right, :right, :left])
}

const tolerance_column = 4

fn mean_text(totals: Totals, measure: Measure) -> Text {
  range = totals.range(measure)
  if range.high is none { return ">={number_text(range.lowest_mean())}" }
  number_text((totals.stored / F64(totals.count())).get(measure))
}

fn change_text(change: F64) -> Text {
  sign = if change > 0.0 { "+" } else if change < 0.0 { "-" } else { "" }
  if change.is_finite() { "{sign}{number_text(change.abs())}" } else { "{sign}inf" }
}

// Five significant digits tell any two 16-bit values apart.
fn number_text(number: F64) -> Text {
  (digits, exponent) = number.decimal_digits() else panic("a mean is finite")
  extra = max("{digits}".size - 5, 0)
  kept = digits.mul_div(1, 10.pow(extra), :half_even) else panic("dropping digits can't overflow")
  "{F64.from_decimal(kept, exponent + extra)}"
}

expect [0.0, 12.5, 0.0010004043, 65_504.0, 99.99999, 2.98023e-8].map(number_text).join(" ")
  == "0 12.5 0.0010004 65504 100 2.9802e-8"

fn counts(baseline: Int, canary: Int) -> Text {
  "{baseline.with_commas()} baseline, {canary.with_commas()} canary"
}
