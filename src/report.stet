// Lays out what `compare` prints.
import unicode
import ./comparison { Comparison, Shortfall }
import ./listing
import ./metrics { Measure, Metric }
import ./tally { Totals }
import ./tolerances { Tolerances }
import ./verdict

pub fn text(compared: Comparison) -> Text {
  spec before = compared.baseline.records
  spec after = compared.canary.records
  claim result.contains(skipped_line(before.tally.unknown_count, after.tally.unknown_count))
  claim if compared.warm_up is not none {
    result.ends_with(left_out_line(before.left_out_count, after.left_out_count))
  }

  var output = ""
  for metric in Metric.all { output.add(section(compared, metric)) }

  (baseline, canary) = (compared.baseline, compared.canary)
  output.add(skipped_line(baseline.records.tally.unknown_count, canary.records.tally.unknown_count))
  if baseline.listing.ignored_count > 0 or canary.listing.ignored_count > 0 {
    output.add(ignored_line(baseline.listing.ignored_count, canary.listing.ignored_count))
  }

  if compared.warm_up is not none {
    output.add(left_out_line(baseline.records.left_out_count, canary.records.left_out_count))
  }

  output
}

pub const skipped_label = "records skipped for an unknown metric id"

fn skipped_line(baseline: Int, canary: Int) -> Text {
  "{skipped_label}: {counts(baseline, canary)}\n"
}

fn ignored_line(baseline: Int, canary: Int) -> Text {
  "files and folders ignored for not ending in {listing.extension}: {counts(baseline, canary)}\n"
}

fn left_out_line(baseline: Int, canary: Int) -> Text {
  "records left out for warm-up: {counts(baseline, canary)}\n"
}

// Returns a metric's heading, and its details if both groups have records of it.
fn section(compared: Comparison, metric: Metric) -> Text {
  before = compared.baseline.records.tally.totals(metric)
  after = compared.canary.records.tally.totals(metric)
  presence = compared.presence(metric)
  records = match presence {
    :never_reported => "no records"
    :all_left_out => "no records after warm-up"
    :only_in_baseline => "no canary records"
    :only_in_canary => "no baseline records"
    :in_both => "records: {counts(before.count(), after.count())}"
  }

  var output = "{metric.name}: {compared.verdict(metric).name} ({records})\n"
  if presence is :in_both {
    details = table_text(metric, before, after, compared.tolerances)
    for line in details.lines() { output.add("  {line}\n") }
    for shortfall in compared.shortfalls(metric) {
      output.add("  {shortfall_text(shortfall, compared.min_records)}\n")
    }
  }

  output
}

fn shortfall_text(shortfall: Shortfall, min_records: Int) -> Text {
  match shortfall {
    :too_few_records => "too few records: each group needs {min_records.with_commas()}"
    :in_doubt(measure, doubt) => "{doubt.name}: can't judge {measure.title}"
  }
}

table Column  | title: Str    | alignment: unicode.Align {
  measure     | "mean of"     | :left
  baseline    | "baseline"    | :right
  canary      | "canary"      | :right
  true_change | "true change" | :right
  tolerance   | "tolerance"   | :right
  verdict     | "verdict"     | :left
}

// Returns a table with a row for each measure.
fn table_text(metric: Metric, baseline: Totals, canary: Totals, tolerances: Tolerances) -> Text {
  columns = Column.all.filter(column => column is not :tolerance or tolerances.is_from_file)
  var rows: List<List<Text>> = [columns.map(column => "{column.title}")]
  for measure in Measure.all {
    (before, after) = (baseline.range(measure), canary.range(measure))
    tolerance = tolerances.get(metric, measure)
    rows.push(columns.map(column => match column {
      :measure => "{measure.title}"
      :baseline => mean_text(baseline, measure)
      :canary => mean_text(canary, measure)
      :true_change =>
        "{change_text(before.least_rise_to(after))} to {change_text(-after.least_rise_to(before))}"
      :tolerance => tolerance.text
      :verdict => verdict.of_measure(measure, before, after, tolerance).name
    }))
  }

  unicode.format_table(rows, columns.map(column => column.alignment))
}

fn mean_text(totals: Totals, measure: Measure) -> Text {
  range = totals.range(measure)
  if range.high is none { return ">={number_text(range.lowest_mean())}" }
  number_text((totals.stored / F64(totals.count())).get(measure))
}

fn change_text(change: F64) -> Text {
  sign = if change > 0.0 { "+" } else if change < 0.0 { "-" } else { "" }
  if change.is_finite() { "{sign}{number_text(change.abs())}" } else { "{sign}inf" }
}

// Five significant digits tell any two 16-bit values apart.
fn number_text(number: F64) -> Text {
  (digits, exponent) = number.decimal_digits() else panic("a mean is finite")
  extra = max("{digits}".size - 5, 0)
  kept = digits.mul_div(1, 10.pow(extra), :half_even) else panic("dropping digits can't overflow")
  "{F64.from_decimal(kept, exponent + extra)}"
}

expect [0.0, 12.5, 0.0010004043, 65_504.0, 99.99999, 2.98023e-8].map(number_text).join(" ")
  == "0 12.5 0.0010004 65504 100 2.9802e-8"

fn counts(baseline: Int, canary: Int) -> Text {
  "{baseline.with_commas()} baseline, {canary.with_commas()} canary"
}
