// How much change is accepted in each measure, and the file that says so:
//
//   * tail 10%
//   api median 1.5
//   api errors 25% + 0.0001
import big { Integer, Nat }
import io
import ./metrics { Measure, Metric }

const max_digits = 20

// A number has at most 19 places, and a percentage has two more as a share of the whole. So both
// are whole numbers of these parts.
const places = 21
pub const parts_per_one: i128 = 1_000_000_000_000_000_000_000

// A measure's allowance is `amount` plus `share` of the baseline's true mean. Both are in parts.
pub data Tolerance { share: Nat, amount: Nat, text: Text }

pub fn Tolerance.zero() -> Tolerance {
  claim result.share.value() == 0 and result.amount.value() == 0

  Tolerance { share: Nat.zero(), amount: Nat.zero(), text: "0" }
}

pub spec fn Tolerance.is_at_most(self, other: Tolerance) -> Bool {
  @share.value() <= other.share.value() and @amount.value() <= other.amount.value()
}

// A key with no metric is that of a `*` line.
pub type Tolerances { lines: Map<(Metric?, Measure), Tolerance>, pub readonly is_from_file: Bool }
  // An error rate is at most 1, so with an amount of 1 or more it could never be worse.
  claim every key, tolerance in @lines {
    if key.1 is :error_rate { tolerance.amount.value() < parts_per_one }
  }

pub fn Tolerances.new() -> Tolerances { Tolerances { lines: Map(), is_from_file: false } }

pub fn Tolerances.get(self, metric: Metric, measure: Measure) -> Tolerance {
  claim if measure is :error_rate { result.amount.value() < parts_per_one }

  if @lines.get((metric, measure)) is some(own) { return own }
  if @lines.get((none, measure)) is some(general) { return general }
  Tolerance.zero()
}

pub type Problem =
  | wrong_words
  | unknown_metric
  | unknown_measure
  | bad_number
  | too_large
  | repeated

Problem is Shown {
  fn text(self) -> Text {
    match self {
      :wrong_words => "expected a metric, a measure, and a tolerance such as 10%, 1.5 or 10% + 1.5"
      :unknown_metric => "the metric must be * or one of {Metric.all.map(it => it.name).join(", ")}"
      :unknown_measure => "the measure must be one of {Measure.all.map(it => it.word).join(", ")}"
      :bad_number =>
        "a number must be up to {max_digits} digits, with at most one point between them"
      :too_large => "an amount for errors must be below 1"
      :repeated => "a second tolerance for the same metric and measure"
    }
  }
}

pub type BadLine { name: Text, number: Int, problem: Problem }

BadLine is Shown {
  fn text(self) -> Text { "{@name}: line {@number}: {@problem}" }
}

pub fn read_file(path: Path) -> Tolerances {
  var input = io.reader(path), number = 0
  var found = Tolerances { lines: Map(), is_from_file: true }
  while input.read_line() is some(line) {
    number += 1
    found.add_line(line) catch problem { fail BadLine { name: input.name, number, problem } }
  }

  found
}

pub fn Tolerances.add_line(edit self, line: [u8]) fails Problem {
  words = line.words().map(word => word.utf8_lossy())
  if words.is_empty() or words[0].starts_with("#") { return }
  if words.size < 3 { fail :wrong_words }

  metric = Metric.from_name(words[0])
  if metric is none and words[0] != "*" { fail :unknown_metric }
  measure = Measure.all.first_where(it => it.word == words[1]) else fail :unknown_measure
  tolerance = parse(words[2..])
  if is_too_large(measure, tolerance.amount.to_integer()) { fail :too_large }
  if @lines.has((metric, measure)) { fail :repeated }
  @lines[(metric, measure)] = tolerance
}

// Whether an amount of this many parts would allow any change that the measure can have.
pub fn is_too_large(measure: Measure, amount: Integer) -> Bool {
  measure.is_fraction and amount.compare(Integer.from_i128(parts_per_one)) >= 0
}

fn parse(words: [Text]) -> Tolerance fails Problem {
  (share, amount) = match words {
    [percentage, "+", amount] => (parse_share(percentage), parse_number(amount, places))
    [percentage] if percentage.ends_with("%") => (parse_share(percentage), Nat.zero())
    [amount] => (Nat.zero(), parse_number(amount, places))
    else => fail :wrong_words
  }

  Tolerance { share, amount, text: words.join(" ") }
}

fn parse_share(percentage: Str) -> Nat fails Problem {
  parse_number(percentage.strip_suffix("%") else fail :wrong_words, places - 2)
}

// Returns the number with its point moved `shift` places to the right.
fn parse_number(word: Str, shift: Int) -> Nat fails Problem {
  (whole, after_point) = word.cut('.')
  if whole == "" or after_point == "" { fail :bad_number }
  fraction = after_point else ""
  digits = Nat.parse_decimal("{whole}{fraction}", max_digits) else fail :bad_number
  digits.mul(Nat.from_u64(10).pow(shift - fraction.size))
}

// Writes this many parts as a number, with no exponent and no needless zeros.
pub fn amount_text(parts: i128) -> Text {
  require parts >= 0

  fraction = "{parts % parts_per_one}".pad_start(places, '0')
  "{parts / parts_per_one}.{fraction}".trim_end_chars("0").trim_suffix(".")
}
