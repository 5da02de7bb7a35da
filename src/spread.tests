const one = means.units_per_one

fn spread_of(machines: [Range]) -> Spread {
  var spread = Spread.new()
  for machine in machines { spread.add(machine) }
  spread
}

fn suggested(machines: [Range]) -> Text { tolerances.amount_text(spread_of(machines).amount()) }

test "the amount is the least number of two significant digits that's above the spread" {
  for (thousandths, expected) in [
    (1, "0.0011"),
    (99, "0.1"),
    (1999, "2"),
    (2000, "2.1"),
    (9899, "9.9"),
    (9900, "10"),
    (10_000, "11"),
    (99_000, "100"),
    (100_000, "110"),
    (65_520_000, "66000"),
  ] {
    expect suggested([Range { count: 1000, low: 7, high: 7 + thousandths * one }]) == expected
  }

  expect suggested([Range { count: 1, low: 0, high: 1 }]) == "0.00000003"
}

test "the spread is of means, and its two ends may come from any machines" {
  machines = [
    Range { count: 10, low: 40 * one, high: 50 * one },
    Range { count: 1, low: 6 * one, high: 7 * one },
    Range { count: 100, low: 500 * one, high: 600 * one },
  ]

  first = each(0..3)
  expect suggested(machines[first..] + machines[..first]) == "3.1"
}

test "a machine with no records or with an overflow is left out" {
  machines = [Range {}, Range { count: 1, low: one, high: 2 * one }, Range { count: 1, high: none }]
  expect spread_of(machines).machine_count == 1 and suggested(machines) == "1.1"
}

test "one unit decides, even at the largest counts" {
  count = Int.max_value()
  total = i128(count) * 65_000 * one
  expect suggested([Range { count, low: 0, high: total }]) == "66000"
  expect suggested([Range { count, low: 1, high: total }]) == "65000"
}
