// Decides how a comparison of two groups came out as a whole.
import ./group { Group }
import ./metrics { Measure, Metric }
import ./record
import ./rounding
import ./tolerances { Tolerance, Tolerances }
import ./truth { Truth }
import ./verdict { Verdict }
import ./warm_up { WarmUpLength }

// How many records of a metric each group needs.
pub type MinRecords = Int where it >= 1, "has to be a whole number from 1 up"

// Two groups, and the options that they were read and are judged with.
pub data Comparison {
  baseline: Group,
  canary: Group,
  min_records: MinRecords,
  tolerances: Tolerances,
  warm_up: WarmUpLength?,
}

pub type Outcome = none_worse | some_worse | missing_evidence

pub fn Comparison.outcome(self) -> Outcome {
  claim (result is :some_worse) == any metric: Metric {
    verdict.of_metric(metric, @baseline.records.tally, @canary.records.tally, @tolerances) is :worse
  }

  // It passes exactly when nothing is worse, there are some records, and no evidence is missing.
  claim (result is :none_worse)
    == (result is not :some_worse
      and (any metric: Metric { @baseline.records.tally.totals(metric).count() > 0 })
      and every metric: Metric { @lacks_nothing(metric) })

  if Metric.all.any(it => @verdict(it) is :worse) { return :some_worse }
  if Metric.all.any(it => @presence(it) is :in_both) and Metric.all.all(it => @has_evidence(it)) {
    :none_worse
  } else {
    :missing_evidence
  }
}

pub fn Comparison.verdict(self, metric: Metric) -> Verdict {
  verdict.of_metric(metric, @baseline.records.tally, @canary.records.tally, @tolerances)
}

// Which groups have records of a metric, once any warm-up is left out.
pub type Presence = never_reported | all_left_out | only_in_baseline | only_in_canary | in_both

pub fn Comparison.presence(self, metric: Metric) -> Presence {
  (baseline, canary) = (@baseline.records, @canary.records)
  match (baseline.tally.totals(metric).count(), canary.tally.totals(metric).count()) {
    (0, 0) if baseline.reports(metric) or canary.reports(metric) => :all_left_out
    (0, 0) => :never_reported
    (_, 0) => :only_in_baseline
    (0, _) => :only_in_canary
    else => :in_both
  }
}

// What keeps a metric from passing, though both groups have records of it.
pub type Shortfall = too_few_records | in_doubt(Measure, verdict.Doubt)

pub fn Comparison.shortfalls(self, metric: Metric) -> List<Shortfall> {
  var found = List<Shortfall>()
  (baseline, canary) = (@baseline.records.tally, @canary.records.tally)
  if min(baseline.totals(metric).count(), canary.totals(metric).count()) < @min_records {
    found.push(:too_few_records)
  }

  for measure in Measure.all {
    tolerance = @tolerances.get(metric, measure)
    if verdict.doubt(metric, measure, baseline, canary, tolerance) is some(doubt) {
      found.push(:in_doubt(measure, doubt))
    }
  }

  found
}

fn Comparison.has_evidence(self, metric: Metric) -> Bool {
  claim result == @lacks_nothing(metric)

  match @presence(metric) {
    :never_reported => true
    // A canary that has stopped reporting mustn't pass for a healthy one.
    :all_left_out | :only_in_baseline | :only_in_canary => false
    :in_both => @shortfalls(metric).is_empty()
  }
}

// If either group has records of the metric, even left-out ones, both have as many left as were
// asked for. And no measure is in doubt.
spec fn Comparison.lacks_nothing(self, metric: Metric) -> Bool {
  (baseline, canary) = (@baseline.records, @canary.records)
  (before, after) = (baseline.tally.totals(metric).count(), canary.tally.totals(metric).count())
  is_left_out = baseline.left_out_metrics.has(metric) or canary.left_out_metrics.has(metric)
  (if before > 0 or after > 0 or is_left_out { before >= @min_records and after >= @min_records })
    and every measure: Measure {
      tolerance = @tolerances.get(metric, measure)
      verdict.doubt_from_records(metric, measure, baseline.tally, canary.tally, tolerance) is none
    }
}

// In a canary that passes, a measure that surely regressed, or that overflowed and so may have,
// lost less than its allowance for all the true values.
pub proof fn a_pass_hides_no_regression(compared: Comparison, metric: Metric, measure: Measure) {
  spec (baseline, canary) = (compared.baseline.records.tally, compared.canary.records.tally)
  spec tolerance = compared.tolerances.get(metric, measure)

  require compared.outcome() is :none_worse
  require verdict.is_sure(:loss_is_more, metric, measure, baseline, canary, Tolerance.zero())
    or record.column(baseline.entries, metric, Int(measure)).has(rounding.overflow)
    or record.column(canary.entries, metric, Int(measure)).has(rounding.overflow)

  claim verdict.is_sure(:loss_is_less, metric, measure, baseline, canary, tolerance)

  // In a pass, the measure is neither worse nor in doubt, which leaves only that it's cleared.
  prove not verdict.is_sure(:loss_is_more, metric, measure, baseline, canary, tolerance)
  prove verdict.doubt_from_records(metric, measure, baseline, canary, tolerance) is none
}

// No tolerances pass a canary whose error rate surely rose, and may have gone from 0 to 1.
pub proof fn total_failure_never_passes(compared: Comparison, metric: Metric, x: Truth, y: Truth) {
  spec (baseline, canary) = (compared.baseline.records.tally, compared.canary.records.tally)

  require verdict.is_sure(:loss_is_more, metric, :error_rate, baseline, canary, Tolerance.zero())
  require x.rounds_to(record.column(baseline.entries, metric, Int(Measure.error_rate)), true)
  require y.rounds_to(record.column(canary.entries, metric, Int(Measure.error_rate)), true)
  require x.numbers.sum() == 0, y.numbers.sum() == (1 << 25) * y.divisor()

  claim compared.outcome() is not :none_worse

  spec tolerance = compared.tolerances.get(metric, :error_rate)
  verdict.whole_rise_is_never_cleared(metric, baseline, canary, tolerance, x, y)
}

pub proof fn raising_never_fails_a_pass(compared: Comparison, higher: Tolerances) {
  require compared.outcome() is :none_worse
  require every metric: Metric, measure: Measure {
    compared.tolerances.get(metric, measure).is_at_most(higher.get(metric, measure))
  }

  claim Comparison { ..compared, tolerances: higher }.outcome() is :none_worse

  spec (baseline, canary) = (compared.baseline.records.tally, compared.canary.records.tally)
  prove every metric: Metric, measure: Measure {
    raised = higher.get(metric, measure)
    not verdict.is_sure(:loss_is_more, metric, measure, baseline, canary, raised)
      and verdict.doubt_from_records(metric, measure, baseline, canary, raised) is none
  } by {
    prove compared.verdict(metric) is not :worse
    prove compared.lacks_nothing(metric)
    spec (from, to) = (compared.tolerances.get(metric, measure), higher.get(metric, measure))
    verdict.raising_is_lenient(metric, measure, baseline, canary, from, to)
  }
}
