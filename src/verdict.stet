// Decides whether the canary is better or worse than the baseline.
part proofs/verdict

import big { Integer }
import ./means { Inequality, Range }
import ./metrics { Measure, Metric }
import ./record
import ./rounding
import ./tally { Tally }
import ./tolerances { Tolerance, Tolerances, parts_per_one }
import ./truth { Truth }

pub type Verdict = better | worse | indistinguishable

// How a measure's change compares with its allowance. Each says that the loss and the allowance,
// with these signs, add up to more than 0.
pub table Finding | loss_sign: Int | allowance_sign: Int {
  loss_is_more    | 1              | -1
  gain_is_more    | -1             | -1
  loss_is_less    | -1             | 1
}

// Whether both have records, and the finding is right for every two means that they allow.
fn Finding.always_holds(
  self,
  measure: Measure,
  baseline: Range,
  canary: Range,
  tolerance: Tolerance,
) -> Bool {
  claim result == ranges_show(self, measure, baseline, canary, tolerance)

  rise_sign = if measure.is_more_better { -@loss_sign } else { @loss_sign }
  rise = Integer.from_i128(parts_per_one).mul_int(rise_sign)
  inequality = Inequality {
    first: tolerance.share.to_integer().mul_int(@allowance_sign).sub(rise),
    second: rise,
    constant: tolerance.amount.to_integer().mul_int(@allowance_sign * means.units_per_one),
  }

  inequality.always_holds(baseline, canary)
}

pub fn of_measure(
  measure: Measure,
  baseline: Range,
  canary: Range,
  tolerance: Tolerance,
) -> Verdict {
  claim (result is :worse) == ranges_show(:loss_is_more, measure, baseline, canary, tolerance)
  claim (result is :better)
    == (result is not :worse and ranges_show(:gain_is_more, measure, baseline, canary, tolerance))

  if Finding.loss_is_more.always_holds(measure, baseline, canary, tolerance) {
    :worse
  } else if Finding.gain_is_more.always_holds(measure, baseline, canary, tolerance) {
    :better
  } else {
    :indistinguishable
  }
}

// Whether the finding is right if these were the true values.
spec fn Finding.is_true_of(
  self,
  measure: Measure,
  tolerance: Tolerance,
  baseline: Truth,
  canary: Truth,
) -> Bool {
  // These are the two means and the number 1, over a common divisor.
  before = baseline.numbers.sum() * canary.divisor()
  after = canary.numbers.sum() * baseline.divisor()
  one = (1 << 25) * baseline.divisor() * canary.divisor()

  loss = parts_per_one * if measure is :throughput { before - after } else { after - before }
  allowance = tolerance.amount.value() * one + tolerance.share.value() * before
  match self {
    :loss_is_more => loss > allowance
    :gain_is_more => -loss > allowance
    :loss_is_less => loss < allowance
  }
}

// Whether both groups have records, and the finding is right whatever their true values were.
pub spec fn is_sure(
  finding: Finding,
  metric: Metric,
  measure: Measure,
  baseline: Tally,
  canary: Tally,
  tolerance: Tolerance,
) -> Bool {
  opaque

  before = record.column(baseline.entries, metric, Int(measure))
  after = record.column(canary.entries, metric, Int(measure))
  before.size > 0 and after.size > 0 and every x: Truth, y: Truth {
    if x.rounds_to(before, measure is :error_rate) and y.rounds_to(after, measure is :error_rate) {
      finding.is_true_of(measure, tolerance, x, y)
    }
  }
}

// A gain in one measure never hides a regression in another.
pub fn of_metric(
  metric: Metric,
  baseline: Tally,
  canary: Tally,
  tolerances: Tolerances,
) -> Verdict {
  claim (result is :worse) == any measure: Measure {
    is_sure(:loss_is_more, metric, measure, baseline, canary, tolerances.get(metric, measure))
  }

  claim (result is :better)
    == (result is not :worse and any measure: Measure {
      is_sure(:gain_is_more, metric, measure, baseline, canary, tolerances.get(metric, measure))
    })

  var overall = Verdict.indistinguishable
  for measure in Measure.all {
    (before, after) = (baseline.totals(metric).range(measure), canary.totals(metric).range(measure))
    tolerance = tolerances.get(metric, measure)
    proof ranges_decide_findings(metric, measure, baseline, canary, tolerance)
    match of_measure(measure, before, after, tolerance) {
      :worse => return :worse
      :better => overall = :better
      :indistinguishable => {}
    }
  }

  overall
}

// If the two groups could have had the same true mean, no difference is reported.
pub proof fn rounding_is_never_blamed(
  metric: Metric,
  measure: Measure,
  baseline: Tally,
  canary: Tally,
  tolerance: Tolerance,
  x: Truth,
  y: Truth,
) {
  require x.rounds_to(record.column(baseline.entries, metric, Int(measure)), measure is :error_rate)
  require y.rounds_to(record.column(canary.entries, metric, Int(measure)), measure is :error_rate)
  require x.numbers.sum() * y.divisor() == y.numbers.sum() * x.divisor()

  spec (before, after) =
    (baseline.totals(metric).range(measure), canary.totals(metric).range(measure))
  claim of_measure(measure, before, after, tolerance) is :indistinguishable

  ranges_decide_findings(metric, measure, baseline, canary, tolerance)
  prove not Finding.loss_is_more.is_true_of(measure, tolerance, x, y)
  prove not Finding.gain_is_more.is_true_of(measure, tolerance, x, y)
}

// Why a measure can't be judged. The report prints these names.
pub type Doubt = overflow | rounding

// A measure that's neither worse nor cleared may have lost more than its allowance. That's a doubt
// if a value overflowed, and so could have been any size, or if there surely was a loss.
pub spec fn doubt_from_records(
  metric: Metric,
  measure: Measure,
  baseline: Tally,
  canary: Tally,
  tolerance: Tolerance,
) -> Doubt? {
  if is_sure(:loss_is_more, metric, measure, baseline, canary, tolerance)
      or is_sure(:loss_is_less, metric, measure, baseline, canary, tolerance) {
    none
  } else if record.column(baseline.entries, metric, Int(measure)).has(rounding.overflow)
      or record.column(canary.entries, metric, Int(measure)).has(rounding.overflow) {
    :overflow
  } else if is_sure(:loss_is_more, metric, measure, baseline, canary, Tolerance.zero()) {
    :rounding
  } else {
    none
  }
}

pub fn doubt(
  metric: Metric,
  measure: Measure,
  baseline: Tally,
  canary: Tally,
  tolerance: Tolerance,
) -> Doubt? {
  claim result == doubt_from_records(metric, measure, baseline, canary, tolerance)

  proof ranges_decide_findings(metric, measure, baseline, canary, tolerance)
  proof ranges_decide_findings(metric, measure, baseline, canary, Tolerance.zero())
  (before, after) = (baseline.totals(metric).range(measure), canary.totals(metric).range(measure))
  if of_measure(measure, before, after, tolerance) is :worse { return none }
  if Finding.loss_is_less.always_holds(measure, before, after, tolerance) { return none }
  if before.high is none or after.high is none { return :overflow }
  if of_measure(measure, before, after, Tolerance.zero()) is :worse { :rounding } else { none }
}

// A larger allowance makes no measure worse, and leaves a cleared one cleared.
pub proof fn raising_is_lenient(
  metric: Metric,
  measure: Measure,
  baseline: Tally,
  canary: Tally,
  lower: Tolerance,
  higher: Tolerance,
) {
  require lower.is_at_most(higher)

  claim if is_sure(:loss_is_more, metric, measure, baseline, canary, higher) {
    is_sure(:loss_is_more, metric, measure, baseline, canary, lower)
  }

  claim if is_sure(:loss_is_less, metric, measure, baseline, canary, lower) {
    is_sure(:loss_is_less, metric, measure, baseline, canary, higher)
  }

  spec before = record.column(baseline.entries, metric, Int(measure))
  prove every x: Truth, y: Truth {
    if x.rounds_to(before, measure is :error_rate) and y.scale > 0 {
      (if Finding.loss_is_more.is_true_of(measure, higher, x, y) {
        Finding.loss_is_more.is_true_of(measure, lower, x, y)
      })
        and if Finding.loss_is_less.is_true_of(measure, lower, x, y) {
          Finding.loss_is_less.is_true_of(measure, higher, x, y)
        }
    }
  } by {
    prove x.numbers.sum() >= 0
    allowance_grows(measure, lower, higher, x, y)
  }
}

// A percentage of a true mean of 0 adds nothing, so only an amount could allow a rise from 0 to 1.
pub proof fn whole_rise_is_never_cleared(
  metric: Metric,
  baseline: Tally,
  canary: Tally,
  tolerance: Tolerance,
  x: Truth,
  y: Truth,
) {
  require tolerance.amount.value() < parts_per_one
  require x.rounds_to(record.column(baseline.entries, metric, Int(Measure.error_rate)), true)
  require y.rounds_to(record.column(canary.entries, metric, Int(Measure.error_rate)), true)
  require x.numbers.sum() == 0, y.numbers.sum() == (1 << 25) * y.divisor()

  claim not is_sure(:loss_is_less, metric, :error_rate, baseline, canary, tolerance)

  prove not Finding.loss_is_less.is_true_of(:error_rate, tolerance, x, y)
}

// Two groups that differ only in their unknown records get the same verdicts against any other.
pub proof fn unknown_records_change_no_verdict(
  metric: Metric,
  a: Tally,
  b: Tally,
  other: Tally,
  tolerances: Tolerances,
) {
  require a.entries.filter(entry => entry is not :unknown_metric)
    == b.entries.filter(entry => entry is not :unknown_metric)

  claim of_metric(metric, a, other, tolerances) == of_metric(metric, b, other, tolerances)
  claim of_metric(metric, other, a, tolerances) == of_metric(metric, other, b, tolerances)

  prove every i in 0..4 { a.totals(metric).ranges[i] == b.totals(metric).ranges[i] } by {
    record.column_skips_unknown(a.entries, metric, i)
    record.column_skips_unknown(b.entries, metric, i)
  }

  // Their ranges are equal, and those decide what is sure.
  prove every finding: Finding, measure: Measure {
    tolerance = tolerances.get(metric, measure)
    is_sure(finding, metric, measure, a, other, tolerance)
        == is_sure(finding, metric, measure, b, other, tolerance)
      and is_sure(finding, metric, measure, other, a, tolerance)
        == is_sure(finding, metric, measure, other, b, tolerance)
  }
}
