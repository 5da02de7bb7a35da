fn of_lines(text: Str) -> Tolerances {
  var found = Tolerances.new()
  for line in text.lines() { found.add_line(line) }
  found
}

// Returns the share and the amount, in parts.
fn parts_of(tolerance: Str) -> (Text, Text) {
  found = of_lines("api tail {tolerance}").get(:api, :tail_latency)
  ("{found.share}", "{found.amount}")
}

fn with_zeros(digits: Str, count: Int) -> Text { "{digits}{"0".repeat(count)}" }

test "a tolerance is a percentage, an amount or both, taken exactly" {
  expect parts_of("1") == ("0", "{parts_per_one}")
  expect parts_of("100%") == ("{parts_per_one}", "0")
  expect parts_of("25% + 0.0001") == (with_zeros("25", 19), with_zeros("1", 17))
  expect parts_of("007.50% + 0") == (with_zeros("75", 18), "0")
  expect parts_of("0.0000000000000000001% + 0.0000000000000000001") == ("1", "100")

  largest = "9".repeat(20)
  expect parts_of("{largest}% + {largest}") == (with_zeros(largest, 19), with_zeros(largest, 21))
}

test "a metric's own line replaces the * line, in either order" {
  found = of_lines(each("* tail 10% + 1\napi tail 0.0", "api tail 0.0\n* tail 10% + 1"))
  expect found.get(:api, :tail_latency) == Tolerance { ..Tolerance.zero(), text: "0.0" }
  expect found.get(:login, :tail_latency).text == "10% + 1"
  expect found.get(:api, :median_latency) == Tolerance.zero()
}

test "blank lines and comments are skipped, and a tolerance's text has single spaces" {
  var found = of_lines("\n \t\n#api errors 1\n  # api errors 2\n\tapi  errors 25%\t+   0.10 ")
  found.add_line([u8('#'), 0xff])
  expect found.lines.size == 1 and found.get(:api, :error_rate).text == "25% + 0.10"
}

test "a number is up to 20 digits, with at most one point between them" {
  number = each(
    ".5",
    "5.",
    ".",
    "1.2.3",
    "1..2",
    "-1",
    "+1",
    "1.+1",
    "1e3",
    "1,000",
    "1_0",
    "inf",
    "٣",
    "000000000000000000001",
    "1.00000000000000000000",
  )

  tolerance = each("{number}", "{number}%", "{number}% + 1", "1% + {number}")
  expect of_lines("api tail {tolerance}") fails :bad_number
}

test "any other line is refused" {
  for line in [
    "api", "api tail", "api tail 10 %", "api tail 1% +", "api tail 1% +1", "* tail 1 # a",
  ] {
    expect of_lines(line) fails :wrong_words
  }

  for tolerance in ["1 + 1", "1 + 1%", "1% - 1", "1% + 1 + 1"] {
    expect of_lines("api tail {tolerance}") fails :wrong_words
  }

  for tolerance in ["%", "1%%", "1%+1", "1% + 1%"] {
    expect of_lines("api tail {tolerance}") fails :bad_number
  }

  expect of_lines("API tail 1") fails :unknown_metric
  expect of_lines("api * 1") fails :unknown_measure
  expect of_lines("api tail_latency 1") fails :unknown_measure
  expect of_lines("api tail 1\napi tail 1") fails :repeated
  expect of_lines("* tail 1\napi tail 2\n* tail 3%") fails :repeated
}

test "only an amount for errors has to be below 1" {
  metric = each("api", "*")
  for amount in ["1", "1.0", "01", "1.0000000000000000001", "25", "9".repeat(20)] {
    for tolerance in ["{amount}", "0% + {amount}"] {
      expect of_lines("{metric} errors {tolerance}") fails :too_large
      for word in ["median", "tail", "throughput"] {
        expect of_lines("{metric} {word} {tolerance}").lines.size == 1
      }
    }
  }

  for tolerance in ["0.9999999999999999999", "2500%", "100% + 0.9999999999999999999"] {
    expect of_lines("{metric} errors {tolerance}").get(:api, :error_rate).text == tolerance
  }
}

test "every amount that could be suggested reads back exactly" {
  for exponent in 12..=24 {
    for digits in 10..100 {
      parts = with_zeros("{digits}", exponent)
      written = amount_text(Nat.parse_decimal(parts)?.to_integer().to_i128() else panic("it fits"))
      expect parts_of(written) == ("0", parts)
    }
  }
}
