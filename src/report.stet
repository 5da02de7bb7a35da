// What `compare` prints, and how the comparison came out as a whole.
import ./group { Group }
import ./metrics { Metric }
import ./tally { Tally, Totals }
import ./verdict

pub table Outcome | exit_code: u8 {
  none_worse      | 0
  some_worse      | 1
  missing_records | 3
}

pub fn outcome(baseline: Tally, canary: Tally) -> Outcome {
  if Metric.all.any(it => verdict.of_metric(baseline.totals(it), canary.totals(it)) is :worse) {
    return :some_worse
  }

  // A canary that has stopped reporting mustn't pass for a healthy one.
  in_baseline = metrics_with_records(baseline)
  if in_baseline.is_empty() or in_baseline != metrics_with_records(canary) {
    :missing_records
  } else {
    :none_worse
  }
}

fn metrics_with_records(counted: Tally) -> List<Metric> {
  Metric.all.filter(metric => counted.totals(metric).count() > 0)
}

pub fn text(baseline: Group, canary: Group) -> Text {
  var output = ""
  for metric in Metric.all {
    output.add(heading(metric, baseline.tally.totals(metric), canary.tally.totals(metric)))
  }

  output.add("records skipped for an unknown metric id: ")
  output.add("{counts(baseline.tally.unknown_count, canary.tally.unknown_count)}\n")
  if baseline.ignored_count > 0 or canary.ignored_count > 0 {
    output.add("files and folders ignored for not ending in {group.extension}: ")
    output.add("{counts(baseline.ignored_count, canary.ignored_count)}\n")
  }

  output
}

fn heading(metric: Metric, baseline: Totals, canary: Totals) -> Text {
  records = match (baseline.count(), canary.count()) {
    (0, 0) => "no records"
    (0, _) => "no baseline records"
    (_, 0) => "no canary records"
    else => "records: {counts(baseline.count(), canary.count())}"
  }

  "{metric.name}: {verdict.of_metric(baseline, canary).name} ({records})\n"
}

fn counts(baseline: Int, canary: Int) -> Text {
  "{baseline.with_commas()} baseline, {canary.with_commas()} canary"
}
