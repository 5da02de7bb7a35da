// Why what the ranges show is what's sure of the records' true values.
part of verdict

// The weight of the canary's mean in a finding's inequality.
spec fn rise_weight(finding: Finding, measure: Measure) -> Int {
  parts_per_one * if measure is :throughput { -finding.loss_sign } else { finding.loss_sign }
}

spec fn baseline_weight(finding: Finding, measure: Measure, tolerance: Tolerance) -> Int {
  tolerance.share.value() * finding.allowance_sign - rise_weight(finding, measure)
}

spec fn constant_term(finding: Finding, tolerance: Tolerance) -> Int {
  tolerance.amount.value() * finding.allowance_sign * (1 << 25)
}

pub spec fn ranges_show(
  finding: Finding,
  measure: Measure,
  baseline: Range,
  canary: Range,
  tolerance: Tolerance,
) -> Bool {
  means.is_always_positive(
    baseline_weight(finding, measure, tolerance),
    baseline,
    rise_weight(finding, measure),
    canary,
    constant_term(finding, tolerance),
  )
}

proof fn ranges_decide_findings(
  metric: Metric,
  measure: Measure,
  baseline: Tally,
  canary: Tally,
  tolerance: Tolerance,
) {
  spec (a, b) = (baseline.totals(metric).range(measure), canary.totals(metric).range(measure))
  claim every finding: Finding {
    ranges_show(finding, measure, a, b, tolerance)
      == is_sure(finding, metric, measure, baseline, canary, tolerance)
  } by {
    ranges_decide_one_finding(finding, metric, measure, baseline, canary, tolerance)
  }
}

proof fn ranges_decide_one_finding(
  finding: Finding,
  metric: Metric,
  measure: Measure,
  baseline: Tally,
  canary: Tally,
  tolerance: Tolerance,
) {
  spec (a, b) = (baseline.totals(metric).range(measure), canary.totals(metric).range(measure))
  claim ranges_show(finding, measure, a, b, tolerance)
    == is_sure(finding, metric, measure, baseline, canary, tolerance)

  spec a_codes = record.column(baseline.entries, metric, Int(measure))
  spec b_codes = record.column(canary.entries, metric, Int(measure))
  spec (first, second) =
    (baseline_weight(finding, measure, tolerance), rise_weight(finding, measure))
  spec constant = constant_term(finding, tolerance)
  truth.ranges_decide_inequality(
    first,
    a,
    second,
    b,
    constant,
    a_codes,
    b_codes,
    measure is :error_rate,
  )
  prove every x: Truth, y: Truth {
    truth.is_positive(first, x, second, y, constant) == finding.is_true_of(measure, tolerance, x, y)
  } by {
    inequality_says_finding(finding, measure, tolerance, x, y)
  }
}

proof fn inequality_says_finding(
  finding: Finding,
  measure: Measure,
  tolerance: Tolerance,
  x: Truth,
  y: Truth,
) {
  spec (first, second) =
    (baseline_weight(finding, measure, tolerance), rise_weight(finding, measure))
  claim truth.is_positive(first, x, second, y, constant_term(finding, tolerance))
    == finding.is_true_of(measure, tolerance, x, y)
}

proof fn allowance_grows(
  measure: Measure,
  lower: Tolerance,
  higher: Tolerance,
  x: Truth,
  y: Truth,
) {
  require lower.is_at_most(higher), x.numbers.sum() >= 0, x.scale > 0, y.scale > 0

  claim if Finding.loss_is_more.is_true_of(measure, higher, x, y) {
    Finding.loss_is_more.is_true_of(measure, lower, x, y)
  }

  claim if Finding.loss_is_less.is_true_of(measure, lower, x, y) {
    Finding.loss_is_less.is_true_of(measure, higher, x, y)
  }

  prove x.divisor() >= 0 and y.divisor() >= 0
  prove x.numbers.sum() * y.divisor() >= 0 and x.divisor() * y.divisor() >= 0
}

// Whether the highest mean of `to` is less than the lowest of `from`, plus this many parts.
pub spec fn rises_less_than(from: Range, to: Range, parts: Int) -> Bool {
  high = to.high else return false
  to.count > 0
    and to.low <= high
    and (high * from.count - from.low * to.count) * parts_per_one
      < parts * (1 << 25) * from.count * to.count
}

pub proof fn small_change_is_cleared(
  finding: Finding,
  measure: Measure,
  a: Range,
  b: Range,
  tolerance: Tolerance,
) {
  spec amount = tolerance.amount.value()

  require tolerance.share.value() == 0, rises_less_than(a, b, amount), rises_less_than(b, a, amount)

  claim ranges_show(finding, measure, a, b, tolerance) == (finding is :loss_is_less)

  spec (weight, constant) = (rise_weight(finding, measure), constant_term(finding, tolerance))
  prove baseline_weight(finding, measure, tolerance) == -weight
}
