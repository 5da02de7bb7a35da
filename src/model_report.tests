// A plain version of `compare`, in exact fractions. It shares nothing with the program.
import ./model { Row, Span }

const measures = ["median latency (ms)", "tail latency (ms)", "error rate", "throughput (req/s)"]
const measure_words = ["median", "tail", "errors", "throughput"]
const throughput = 3  // the index of the measure for which more is better

// What was written to a folder: the rows of each record file, and how many other files it has.
pub data Folder { files: List<List<Row>>, ignored_count: Int = 0 }

pub fn Folder.written(self) -> List<Row> { @files.flat_map(file => file) }

fn Folder.remaining(self, options: Options) -> List<Row> {
  @files.flat_map(file => model.remaining(file, options.warm_up else 0))
}

// Each is none if it's left off the command line.
pub data Options { min_records: Int? = none, limits: List<Limit>? = none, warm_up: Int? = none }

// The lines have one space between words, as they would without the table's padding.
pub data Report { lines: List<Text>, exit_code: Int }

// A line of a file of tolerances. The id is 0 for `*`, and the amount is in 4,096ths.
pub data Limit { id: Int, index: Int, percent: Int = 0, amount: Int = 0 }

pub fn Limit.line(self) -> Text {
  "{if @id == 0 { "*" } else { model.metrics[@id - 1] }} {measure_words[@index]} {@tolerance()}\n"
}

fn Limit.tolerance(self) -> Text {
  amount = if @amount == 0 { "0" } else { (F64(@amount) / 4096.0).to_fixed(12) }
  if @percent == 0 {
    amount
  } else if @amount == 0 {
    "{@percent}%"
  } else {
    "{@percent}% + {amount}"
  }
}

fn limit_for(limits: [Limit], id: Int, index: Int) -> Limit {
  limits.first_where(it => it.id == id and it.index == index)
    else limits.first_where(it => it.id == 0 and it.index == index)
    else Limit { id, index }
}

pub fn report(baseline: Folder, canary: Folder, options: Options = Options {}) -> Report {
  sections = [1, 2, 3, 4, 5, 6].map(id => section(id, baseline, canary, options))
  standings = sections.map(it => it.standing)
  exit_code = if standings.has(:worse) {
    1
  } else if standings.has(:unsure) or not standings.has(:passes) {
    3
  } else {
    0
  }

  lines = sections.flat_map(it => it.lines) + closing_lines(baseline, canary, options)
  Report { lines, exit_code }
}

type Verdict = worse | better | indistinguishable
type Standing = never_written | worse | unsure | passes

// One metric's part of the report.
data Section { lines: List<Text>, standing: Standing }

fn section(id: Int, baseline: Folder, canary: Folder, options: Options) -> Section {
  name = model.metrics[id - 1]
  was_written = (baseline.written() + canary.written()).any(row => row.id == id)
  before = baseline.remaining(options).filter(row => row.id == id)
  after = canary.remaining(options).filter(row => row.id == id)
  match (before.size, after.size) {
    _ if not was_written => no_table(name, "no records", :never_written)
    (0, 0) => no_table(name, "no records after warm-up", :unsure)
    (0, _) => no_table(name, "no baseline records", :unsure)
    (_, 0) => no_table(name, "no canary records", :unsure)
    else => with_table(id, before, after, options)
  }
}

fn no_table(name: Str, reason: Str, standing: Standing) -> Section {
  Section { lines: ["{name}: indistinguishable ({reason})"], standing }
}

fn with_table(id: Int, before: [Row], after: [Row], options: Options) -> Section {
  judged = [0, 1, 2, 3].map(i => {
    limit = options.limits.map(all => limit_for(all, id, i))
    judge(i, model.column(before, id, i), model.column(after, id, i), limit)
  })

  verdict = [Verdict.worse, :better].first_where(found => judged.any(it => it.verdict == found))
    else :indistinguishable

  var doubts = judged.filter_map(it => it.doubt)
  needed = options.min_records else 1
  if before.size < needed or after.size < needed {
    doubts.insert(0, "too few records: each group needs {needed}")
  }

  counts = both(before.size, after.size)
  heading = "{model.metrics[id - 1]}: {verdict.name} (records: {counts})"
  tolerance = if options.limits is none { "" } else { "tolerance " }
  titles = "mean of baseline canary true change {tolerance}verdict"
  Section {
    lines: [heading, titles] + judged.map(it => it.row) + doubts,
    standing: if verdict is :worse {
      :worse
    } else if doubts.is_empty() {
      :passes
    } else {
      :unsure
    },
  }
}

fn closing_lines(baseline: Folder, canary: Folder, options: Options) -> List<Text> {
  skipped = both(unknown_count(baseline), unknown_count(canary))
  var lines: List<Text> = ["records skipped for an unknown metric id: {skipped}"]
  if baseline.ignored_count + canary.ignored_count > 0 {
    ignored = both(baseline.ignored_count, canary.ignored_count)
    lines.push("files and folders ignored for not ending in .snap: {ignored}")
  }

  if options.warm_up is not none {
    left_out = both(left_out_count(baseline, options), left_out_count(canary, options))
    lines.push("records left out for warm-up: {left_out}")
  }

  lines
}

fn both(baseline: Int, canary: Int) -> Text { "{baseline} baseline, {canary} canary" }

fn unknown_count(folder: Folder) -> Int { folder.written().count(row => row.id < 1 or row.id > 6) }

fn left_out_count(folder: Folder, options: Options) -> Int {
  folder.written().size - folder.remaining(options).size
}

// One measure's verdict, its row of the table, and its line under the table if it gets one.
data Judged { verdict: Verdict, row: Text, doubt: Text? }

fn judge(index: Int, baseline: [Int], canary: [Int], limit: Limit?) -> Judged {
  (before, after) = (model.span(baseline, index), model.span(canary, index))
  plain = verdict_without_limit(before, after, index)
  verdict = if limit is some(given) { verdict_within(before, after, given) } else { plain }

  is_cleared =
    corners(before, after, limit else Limit { id: 0, index }).all(it => it.loss < it.allowance)
  doubt: Text? = if is_cleared or verdict is :worse {
    none
  } else if (baseline + canary).has(model.infinity) {
    "overflow: can't judge {measures[index]}"
  } else if plain is :worse {
    "rounding: can't judge {measures[index]}"
  } else {
    none
  }

  means = "{mean(baseline, before)} {mean(canary, after)}"
  tolerance = if limit is some(given) { "{given.tolerance()} " } else { "" }
  row = "{measures[index]} {means} {true_change(before, after)} {tolerance}{verdict.name}"
  Judged { verdict, row, doubt }
}

fn verdict_without_limit(before: Span, after: Span, index: Int) -> Verdict {
  // Ranges that touch have a mean in common only if both include their ends.
  least_gap = if before.is_closed and after.is_closed { 1 } else { 0 }
  if (gap(before, after) else -1) >= least_gap {
    if index == throughput { :better } else { :worse }
  } else if (gap(after, before) else -1) >= least_gap {
    if index == throughput { :worse } else { :better }
  } else {
    :indistinguishable
  }
}

fn verdict_within(before: Span, after: Span, limit: Limit) -> Verdict {
  found = corners(before, after, limit)
  if found.all(it => it.loss > it.allowance) { return :worse }
  if found.all(it => -it.loss > it.allowance) { :better } else { :indistinguishable }
}

data Corner { loss: i128, allowance: i128 }

// An end that a span leaves out is moved inward by one part in this many, which is too little to
// change anything but a tie.
const fineness = 1 << 20

// The loss and the allowance are linear in the two means, so what holds at each pair of their ends
// holds between them. Both are multiplied by 100, the counts and `fineness`.
fn corners(before: Span, after: Span, limit: Limit) -> List<Corner> {
  var found = List<Corner>()
  amount = i128(limit.amount) * (1 << 13) * 100 * before.count * after.count * fineness
  for old_total in ends(before) {
    for new_total in ends(after) {
      (old_mean, new_mean) = (old_total * after.count, new_total * before.count)
      rise = (new_mean - old_mean) * 100
      found.push(Corner {
        loss: if limit.index == throughput { -rise } else { rise },
        allowance: amount + old_mean * limit.percent,
      })
    }
  }

  found
}

// A total that's far beyond any other stands in for one with no limit.
fn ends(span: Span) -> [i128; 2] {
  inset = if span.is_closed { 0 } else { 1 }
  [span.least * fineness + inset, (span.greatest else (1 << 62)) * fineness - inset]
}

// The least mean of `upper` minus the greatest of `lower`, multiplied by both counts.
fn gap(lower: Span, upper: Span) -> i128? {
  upper.least * lower.count - (try lower.greatest) * upper.count
}

fn true_change(before: Span, after: Span) -> Text {
  counts = before.count * after.count
  least = if gap(before, after) is some(rise) { signed(rise, counts) } else { "-inf" }
  greatest = if gap(after, before) is some(fall) { signed(-fall, counts) } else { "+inf" }
  "{least} to {greatest}"
}

fn mean(column: [Int], span: Span) -> Text {
  if column.has(model.infinity) { return ">={five_digits(span.least, column.size)}" }

  five_digits(column.sum(bits => model.value(bits)), column.size)
}

fn signed(units: i128, count: Int) -> Text {
  if units == 0 { return "0" }
  if units > 0 { "+{five_digits(units, count)}" } else { "-{five_digits(-units, count)}" }
}

// Divides by long division, and rounds a tie to even.
fn five_digits(units: i128, count: Int) -> Text {
  if units == 0 { return "0" }
  divisor = i128(count) * (1 << 25)
  var dividend = units, places = 0
  while dividend / divisor < 10_000 {
    dividend *= 10
    places += 1
  }

  (digits, rest) = (dividend / divisor, dividend % divisor)
  rounded = if 2 * rest + digits % 2 > divisor { digits + 1 } else { digits }
  "{"{rounded}e-{places}".to_float() else panic("it's a number")}"
}
