// Reads the text that `pack` is given. Each line is a metric's name and its four measures:
//
//   api 12.5 80 0.001 1200
import ./metrics { Measure, Metric }
import ./record { Record }
import ./rounding { Code }

pub type Problem = no_newline | wrong_word_count | unknown_metric | bad_number(Measure)

Problem is Shown {
  fn text(self) -> Text {
    match self {
      :no_newline => "no newline at its end, so it may have been cut short"
      :wrong_word_count => "expected a metric and four numbers"
      :unknown_metric => "the metric must be one of {Metric.all.map(it => it.name).join(", ")}"
      :bad_number(measure) if measure.is_fraction => "{measure.title} must be a number from 0 to 1"
      :bad_number(measure) => "{measure.title} must be a number from 0 up"
    }
  }
}

// Whether no code is nearer to the F64 that `word` spells, if it spells one.
spec fn stands_for(code: Code, word: [u8]) -> Bool {
  if word.to_float() is some(number) { rounding.is_a_nearest(number, code) }
}

pub fn parse(line: [u8]) -> Record fails Problem {
  claim if succeeds {
    line.word_list().size == 5
      and result.metric.name.bytes == line.word_list()[0]
      and every i in 0..4 { stands_for(result.codes[i], line.word_list()[i + 1]) }
  }

  // So `compare` never refuses a record that `pack` wrote.
  claim if succeeds { record.decode(result.encode()) == :known(result) }

  [name, median, tail, errors, throughput] = line.words().list() else fail :wrong_word_count
  metric = Metric.all.first_where(it => it.name.bytes == name) else fail :unknown_metric
  codes = [
    parse_code(median, :median_latency),
    parse_code(tail, :tail_latency),
    parse_code(errors, :error_rate),
    parse_code(throughput, :throughput),
  ]

  Record { metric, codes }
}

fn parse_code(word: [u8], measure: Measure) -> Code fails Problem {
  claim if succeeds {
    stands_for(result, word) and result <= measure.largest_code()
  }

  text = word.utf8() else fail :bad_number(measure)
  number = text.parse_float() catch e {
    if e is not :too_large or text.starts_with("-") { fail :bad_number(measure) }
    F64.infinity()
  }

  if number < 0.0 or (measure.is_fraction and number > 1.0) { fail :bad_number(measure) }
  rounding.round_decimal(text, number)
}

expect parse(" api\t12.5  80 1e-3 70000")
  == Record { metric: :api, codes: [0x4a40, 0x5500, 0x1419, rounding.overflow] }

expect parse("api 1 2 0") fails :wrong_word_count
expect parse("api 1 2 0 3 4") fails :wrong_word_count
expect parse("apis 1 2 0 3") fails :unknown_metric
expect parse("api -1 2 0 3") fails :bad_number(:median_latency)
expect parse("api 1 nan 0 3") fails :bad_number(:tail_latency)
expect parse("api 1 2 1.0001 3") fails :bad_number(:error_rate)
expect parse("api 1 2 1 inf") fails :bad_number(:throughput)

// A number that's too large even for an F64 overflows like any other.
expect parse("api 1e999 0 0 0") == parse("api 65520 0 0 0")
expect parse("api -1e999 0 0 0") fails :bad_number(:median_latency)
expect parse("api 0 0 1e999 0") fails :bad_number(:error_rate)
