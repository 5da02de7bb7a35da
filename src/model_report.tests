// A plain version of `compare`, in exact fractions. It shares nothing with the program.
import ./model { Row, Span }

const measures = ["median latency (ms)", "tail latency (ms)", "error rate", "throughput (req/s)"]
const measure_words = ["median", "tail", "errors", "throughput"]

// All of a folder's records that count, and how many other files it has. With a warm-up, it also
// has the number of records that were left out, and the id of each record that was written.
pub data Folder {
  rows: List<Row>,
  ignored_count: Int = 0,
  left_out_count: Int? = none,
  written_ids: List<Int> = [],
}

// The lines have one space between words, as they would without the table's padding.
pub data Report { lines: List<Text>, exit_code: Int }

// A line of a file of tolerances. The id is 0 for `*`, and the amount is in 4,096ths.
pub data Limit { id: Int, index: Int, percent: Int = 0, amount: Int = 0 }

pub fn Limit.line(self) -> Text {
  "{if @id == 0 { "*" } else { model.metrics[@id - 1] }} {measure_words[@index]} {@tolerance()}\n"
}

fn Limit.tolerance(self) -> Text {
  amount = if @amount == 0 { "0" } else { (F64(@amount) / 4096.0).to_fixed(12) }
  if @percent == 0 {
    amount
  } else if @amount == 0 {
    "{@percent}%"
  } else {
    "{@percent}% + {amount}"
  }
}

fn limit_for(limits: [Limit], id: Int, index: Int) -> Limit {
  limits.first_where(it => it.id == id and it.index == index)
    else limits.first_where(it => it.id == 0 and it.index == index)
    else Limit { id, index }
}

pub fn report(
  baseline: Folder,
  canary: Folder,
  min_records: Int = 1,
  limits: List<Limit>? = none,
) -> Report {
  var lines = List<Text>(), is_worse = false, is_one_sided = false, is_compared = false
  var is_in_doubt = false
  for index, name in model.metrics {
    id = index + 1
    before = baseline.rows.count(row => row.id == id)
    after = canary.rows.count(row => row.id == id)
    if before == 0 and after == 0 and (baseline.written_ids + canary.written_ids).has(id) {
      lines.push("{name}: indistinguishable (no records after warm-up)")
      is_in_doubt = true
      continue
    }

    if before == 0 or after == 0 {
      silent = if before == after { "" } else if before == 0 { "baseline " } else { "canary " }
      lines.push("{name}: indistinguishable (no {silent}records)")
      if before != after { is_one_sided = true }
      continue
    }

    rows = [0, 1, 2, 3].map(i => {
      limit = limits.map(all => limit_for(all, id, i))
      table_row(i, model.column(baseline.rows, id, i), model.column(canary.rows, id, i), limit)
    })

    verdict = ["worse", "better"].first_where(word => rows.any(row => row.ends_with(word)))
      else "indistinguishable"
    lines.push("{name}: {verdict} (records: {before} baseline, {after} canary)")
    lines.push(
      "mean of baseline canary true change {if limits is none { "" } else { "tolerance " }}verdict"
    )
    lines.extend(rows)
    if before < min_records or after < min_records {
      lines.push("too few records: each group needs {min_records}")
      is_in_doubt = true
    }

    for i, row in rows {
      (old_bits, new_bits) = (model.column(baseline.rows, id, i), model.column(canary.rows, id, i))
      limit = limit_for(limits else [], id, i)
      is_cleared = corners(model.span(old_bits, i), model.span(new_bits, i), limit)
        .all(it => it.loss < it.allowance)
      if is_cleared or row.ends_with("worse") { continue }
      if (old_bits + new_bits).has(model.infinity) {
        lines.push("overflow: can't judge {measures[i]}")
        is_in_doubt = true
      } else if table_row(i, old_bits, new_bits, none).ends_with("worse") {
        lines.push("rounding: can't judge {measures[i]}")
        is_in_doubt = true
      }
    }

    is_compared = true
    if verdict == "worse" { is_worse = true }
  }

  skipped = "{unknown_count(baseline)} baseline, {unknown_count(canary)} canary"
  lines.push("records skipped for an unknown metric id: {skipped}")
  if baseline.ignored_count + canary.ignored_count > 0 {
    ignored = "{baseline.ignored_count} baseline, {canary.ignored_count} canary"
    lines.push("files and folders ignored for not ending in .snap: {ignored}")
  }

  if baseline.left_out_count is some(before) and canary.left_out_count is some(after) {
    lines.push("records left out for warm-up: {before} baseline, {after} canary")
  }

  Report {
    lines,
    exit_code: if is_worse {
      1
    } else if is_one_sided or is_in_doubt or not is_compared {
      3
    } else {
      0
    },
  }
}

fn unknown_count(folder: Folder) -> Int { folder.rows.count(row => row.id < 1 or row.id > 6) }

fn table_row(index: Int, baseline: [Int], canary: [Int], limit: Limit?) -> Text {
  (before, after) = (model.span(baseline, index), model.span(canary, index))
  (rise, fall) = (gap(before, after), gap(after, before))
  counts = before.count * after.count
  least = if rise is some(units) { signed(units, counts) } else { "-inf" }
  greatest = if fall is some(units) { signed(-units, counts) } else { "+inf" }

  // Ranges that touch have a mean in common only if both include their ends.
  least_gap = if before.is_closed and after.is_closed { 1 } else { 0 }
  verdict = if limit is some(given) {
    "{given.tolerance()} {verdict_within(before, after, given)}"
  } else if (rise else -1) >= least_gap {
    if index == 3 { "better" } else { "worse" }
  } else if (fall else -1) >= least_gap {
    if index == 3 { "worse" } else { "better" }
  } else {
    "indistinguishable"
  }

  "{measures[index]} {mean(baseline, before)} {mean(canary, after)} {least} to {greatest} {verdict}"
}

fn verdict_within(before: Span, after: Span, limit: Limit) -> Text {
  found = corners(before, after, limit)
  if found.all(it => it.loss > it.allowance) { return "worse" }
  if found.all(it => -it.loss > it.allowance) { "better" } else { "indistinguishable" }
}

data Corner { loss: i128, allowance: i128 }

// An end that a span leaves out is moved inward by one part in this many, which is too little to
// change anything but a tie.
const fineness = 1 << 20

// The loss and the allowance are linear in the two means, so what holds at each pair of their ends
// holds between them. Both are multiplied by 100, the counts and `fineness`.
fn corners(before: Span, after: Span, limit: Limit) -> List<Corner> {
  var found = List<Corner>()
  amount = i128(limit.amount) * (1 << 13) * 100 * before.count * after.count * fineness
  for old_total in ends(before) {
    for new_total in ends(after) {
      (old_mean, new_mean) = (old_total * after.count, new_total * before.count)
      rise = (new_mean - old_mean) * 100
      found.push(Corner {
        loss: if limit.index == 3 { -rise } else { rise },
        allowance: amount + old_mean * limit.percent,
      })
    }
  }

  found
}

// A total that's far beyond any other stands in for one with no limit.
fn ends(span: Span) -> [i128; 2] {
  inset = if span.is_closed { 0 } else { 1 }
  [span.least * fineness + inset, (span.greatest else (1 << 62)) * fineness - inset]
}

// The least mean of `upper` minus the greatest of `lower`, multiplied by both counts.
fn gap(lower: Span, upper: Span) -> i128? {
  upper.least * lower.count - (try lower.greatest) * upper.count
}

fn mean(column: [Int], span: Span) -> Text {
  if column.has(model.infinity) { return ">={five_digits(span.least, column.size)}" }

  five_digits(column.sum(bits => model.value(bits)), column.size)
}

fn signed(units: i128, count: Int) -> Text {
  if units == 0 { return "0" }
  if units > 0 { "+{five_digits(units, count)}" } else { "-{five_digits(-units, count)}" }
}

// Divides by long division, and rounds a tie to even.
fn five_digits(units: i128, count: Int) -> Text {
  if units == 0 { return "0" }
  divisor = i128(count) * (1 << 25)
  var dividend = units, places = 0
  while dividend / divisor < 10_000 {
    dividend *= 10
    places += 1
  }

  (digits, rest) = (dividend / divisor, dividend % divisor)
  rounded = if 2 * rest + digits % 2 > divisor { digits + 1 } else { digits }
  "{"{rounded}e-{places}".to_float() else panic("it's a number")}"
}
