// Decides whether the canary is better or worse than the baseline.
import ./means { Range, lies_below }
import ./metrics { Measure, Metric }
import ./record
import ./rounding
import ./tally { Tally, Totals }
import ./truth

pub type Verdict = better | worse | indistinguishable

// Less is better, except for throughput.
spec fn is_beaten(measure: Measure, loser: Range, winner: Range) -> Bool {
  if measure is :throughput { lies_below(loser, winner) } else { lies_below(winner, loser) }
}

pub fn of_measure(measure: Measure, baseline: Range, canary: Range) -> Verdict {
  claim (result is :worse) == is_beaten(measure, canary, baseline)
  claim (result is :better) == (result is not :worse and is_beaten(measure, baseline, canary))

  rose = baseline.is_below(canary)
  fell = canary.is_below(baseline)
  (got_better, got_worse) = if measure.is_more_better { (rose, fell) } else { (fell, rose) }
  if got_worse { :worse } else if got_better { :better } else { :indistinguishable }
}

// A gain in one measure never hides a regression in another.
pub fn of_metric(baseline: Totals, canary: Totals) -> Verdict {
  claim (result is :worse) == any measure: Measure {
    is_beaten(measure, canary.range(measure), baseline.range(measure))
  }

  claim (result is :better)
    == (result is not :worse and any measure: Measure {
      is_beaten(measure, baseline.range(measure), canary.range(measure))
    })

  var overall = Verdict.indistinguishable
  for measure in Measure.all {
    match of_measure(measure, baseline.range(measure), canary.range(measure)) {
      :worse => return :worse
      :better => overall = :better
      :indistinguishable => {}
    }
  }

  overall
}

// If the two groups could have had the same true mean, no difference is reported.
pub proof fn rounding_is_never_blamed(
  measure: Measure,
  baseline: Range,
  canary: Range,
  baseline_total: Int,
  canary_total: Int,
  scale: Int,
) {
  require baseline.allows(baseline_total, scale), canary.allows(canary_total, scale)
  require baseline_total * canary.count == canary_total * baseline.count

  claim of_measure(measure, baseline, canary) is :indistinguishable

  if lies_below(baseline, canary) {
    means.true_means_differ(baseline, canary, baseline_total, canary_total, scale)
  }

  if lies_below(canary, baseline) {
    means.true_means_differ(canary, baseline, canary_total, baseline_total, scale)
  }
}

// Whether the records of `loser` did worse on this measure, whatever their true values were.
spec fn surely_lost(metric: Metric, measure: Measure, loser: Tally, winner: Tally) -> Bool {
  lost = record.column(loser.entries, metric, Int(measure))
  won = record.column(winner.entries, metric, Int(measure))
  if measure is :throughput {
    truth.is_surely_lower(lost, won, is_fraction: false)
  } else {
    truth.is_surely_lower(won, lost, is_fraction: measure is :error_rate)
  }
}

// From the records to the verdict: a difference is reported exactly when rounding can't explain it.
pub proof fn verdict_follows_the_records(metric: Metric, baseline: Tally, canary: Tally) {
  spec found = of_metric(baseline.totals(metric), canary.totals(metric))
  spec got_worse = any measure: Measure { surely_lost(metric, measure, canary, baseline) }
  spec got_better = any measure: Measure { surely_lost(metric, measure, baseline, canary) }
  claim (found is :worse) == got_worse
  claim (found is :better) == (got_better and not got_worse)

  prove every measure: Measure {
    is_beaten(measure, canary.totals(metric).range(measure), baseline.totals(metric).range(measure))
      == surely_lost(metric, measure, canary, baseline)
  } by {
    beaten_is_surely_lost(metric, measure, canary, baseline)
  }

  // The same goes for a gain.
  prove every measure: Measure {
    is_beaten(measure, baseline.totals(metric).range(measure), canary.totals(metric).range(measure))
      == surely_lost(metric, measure, baseline, canary)
  } by {
    beaten_is_surely_lost(metric, measure, baseline, canary)
  }
}

pub proof fn beaten_is_surely_lost(metric: Metric, measure: Measure, loser: Tally, winner: Tally) {
  spec (a, b) = (loser.totals(metric).range(measure), winner.totals(metric).range(measure))
  claim is_beaten(measure, a, b) == surely_lost(metric, measure, loser, winner)

  spec a_codes = record.column(loser.entries, metric, Int(measure))
  spec b_codes = record.column(winner.entries, metric, Int(measure))
  truth.ranges_decide(a, b, a_codes, b_codes, measure is :error_rate)

  // Less is better, except for throughput.
  truth.ranges_decide(b, a, b_codes, a_codes, measure is :error_rate)
}

// Whether either group stored an infinity for this measure, and neither surely did worse on it.
pub spec fn overflow_leaves_open(
  metric: Metric,
  measure: Measure,
  baseline: Tally,
  canary: Tally,
) -> Bool {
  (record.column(baseline.entries, metric, Int(measure)).has(rounding.overflow)
      or record.column(canary.entries, metric, Int(measure)).has(rounding.overflow))
    and not surely_lost(metric, measure, baseline, canary)
    and not surely_lost(metric, measure, canary, baseline)
}

// A value that overflowed could have been any size, so it can hide any regression.
pub fn cannot_judge(metric: Metric, measure: Measure, baseline: Tally, canary: Tally) -> Bool {
  claim result == overflow_leaves_open(metric, measure, baseline, canary)

  proof beaten_is_surely_lost(metric, measure, baseline, canary)
  proof beaten_is_surely_lost(metric, measure, canary, baseline)
  (before, after) = (baseline.totals(metric).range(measure), canary.totals(metric).range(measure))
  (before.high is none or after.high is none)
    and of_measure(measure, before, after) is :indistinguishable
}

// Two groups that differ only in their unknown records get the same verdicts against any other.
pub proof fn unknown_records_change_no_verdict(metric: Metric, a: Tally, b: Tally, other: Tally) {
  require a.entries.filter(entry => entry is not :unknown_metric)
    == b.entries.filter(entry => entry is not :unknown_metric)

  claim of_metric(a.totals(metric), other.totals(metric))
    == of_metric(b.totals(metric), other.totals(metric))
  claim of_metric(other.totals(metric), a.totals(metric))
    == of_metric(other.totals(metric), b.totals(metric))

  prove every i in 0..4 { a.totals(metric).ranges[i] == b.totals(metric).ranges[i] } by {
    record.column_skips_unknown(a.entries, metric, i)
    record.column_skips_unknown(b.entries, metric, i)
  }
}
