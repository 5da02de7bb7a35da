// Decides whether the canary is better or worse than the baseline.
import ./means { Range, lies_below }
import ./metrics { Measure }
import ./tally { Totals }

pub type Verdict = better | worse | indistinguishable

// Less is better, except for throughput.
spec fn is_beaten(measure: Measure, loser: Range, winner: Range) -> Bool {
  if measure is :throughput { lies_below(loser, winner) } else { lies_below(winner, loser) }
}

pub fn of_measure(measure: Measure, baseline: Range, canary: Range) -> Verdict {
  claim (result is :worse) == is_beaten(measure, canary, baseline)
  claim (result is :better) == (result is not :worse and is_beaten(measure, baseline, canary))

  rose = baseline.is_below(canary)
  fell = canary.is_below(baseline)
  (got_better, got_worse) = if measure.is_more_better { (rose, fell) } else { (fell, rose) }
  if got_worse { :worse } else if got_better { :better } else { :indistinguishable }
}

// A gain in one measure never hides a regression in another.
pub fn of_metric(baseline: Totals, canary: Totals) -> Verdict {
  claim (result is :worse) == any measure: Measure {
    is_beaten(measure, canary.range(measure), baseline.range(measure))
  }

  claim (result is :better)
    == (result is not :worse and any measure: Measure {
      is_beaten(measure, baseline.range(measure), canary.range(measure))
    })

  var overall = Verdict.indistinguishable
  for measure in Measure.all {
    match of_measure(measure, baseline.range(measure), canary.range(measure)) {
      :worse => return :worse
      :better => overall = :better
      :indistinguishable => {}
    }
  }

  overall
}

// If the two groups could have had the same true mean, no difference is reported.
pub proof fn rounding_is_never_blamed(
  measure: Measure,
  baseline: Range,
  canary: Range,
  baseline_total: Int,
  canary_total: Int,
  scale: Int,
) {
  require baseline.allows(baseline_total, scale), canary.allows(canary_total, scale)
  require baseline_total * canary.count == canary_total * baseline.count

  claim of_measure(measure, baseline, canary) is :indistinguishable

  if lies_below(baseline, canary) {
    means.true_means_differ(baseline, canary, baseline_total, canary_total, scale)
  }

  if lies_below(canary, baseline) {
    means.true_means_differ(canary, baseline, canary_total, baseline_total, scale)
  }
}
