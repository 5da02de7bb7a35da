// What could really have been measured, given the codes that were stored. This is only for claims.
part proofs/truth

import ./binary16
import ./means { Range, is_always_positive }
import ./rounding { Code, one, overflow }

// One measure's true value in each record, which is `numbers[i] / scale` units. These integers have
// no limit, so that can be any fraction.
pub spec data Truth { numbers: List<Int>, scale: Int }

pub spec fn Truth.rounds_to(self, codes: [Code], is_fraction: Bool) -> Bool {
  @scale > 0
    and @numbers.size == codes.size
    and every i in 0..codes.size { could_be(@numbers[i], @scale, codes[i], is_fraction) }
}

// Whether `number / scale` units can be measured, and is then stored as `code`.
spec fn could_be(number: Int, scale: Int, code: Code, is_fraction: Bool) -> Bool {
  binary16.rounds_to(number, scale, code) and if is_fraction { number <= scale * (1 << 25) }
}

// The mean is the sum of the numbers over this, in units.
pub spec fn Truth.divisor(self) -> Int { @scale * @numbers.size }

// Whether `first` times the mean of `x`, plus `second` times that of `y`, plus `constant` is
// above 0.
pub spec fn is_positive(first: Int, x: Truth, second: Int, y: Truth, constant: Int) -> Bool {
  first * x.numbers.sum() * y.divisor()
      + second * y.numbers.sum() * x.divisor()
      + constant * x.divisor() * y.divisor()
    > 0
}

// The ranges say that an inequality always holds exactly when it does for all the true values.
pub proof fn ranges_decide_inequality(
  first: Int,
  a: Range,
  second: Int,
  b: Range,
  constant: Int,
  a_codes: [Code],
  b_codes: [Code],
  is_fraction: Bool,
) {
  require a.is_range_of(a_codes, is_fraction), b.is_range_of(b_codes, is_fraction)

  claim is_always_positive(first, a, second, b, constant)
    == (a_codes.size > 0 and b_codes.size > 0 and every x: Truth, y: Truth {
      if x.rounds_to(a_codes, is_fraction) and y.rounds_to(b_codes, is_fraction) {
        is_positive(first, x, second, y, constant)
      }
    })

  if is_always_positive(first, a, second, b, constant) {
    prove every x: Truth, y: Truth {
      if x.rounds_to(a_codes, is_fraction) and y.rounds_to(b_codes, is_fraction) {
        is_positive(first, x, second, y, constant)
      }
    } by {
      allows_every_true_total(a, a_codes, x, is_fraction)

      // So each true total is in its own range.
      allows_every_true_total(b, b_codes, y, is_fraction)
      totals_agree(first, a, second, b, constant, x, y)
    }
  } else if a.count > 0 and b.count > 0 {
    exception_is_true(first, a, second, b, constant, a_codes, b_codes, is_fraction)
  }
}

pub proof fn allows_every_true_total(range: Range, codes: [Code], truth: Truth, is_fraction: Bool) {
  require range.is_range_of(codes, is_fraction), truth.rounds_to(codes, is_fraction)

  claim range.allows(truth.numbers.sum(), truth.scale)

  prove every i in 0..codes.size {
    is_within_bounds(truth.numbers[i], truth.scale, codes[i], is_fraction)
  } by {
    binary16.edges_are_exact(truth.numbers[i], truth.scale, codes[i])
  }

  sum_is_within_edges(truth.numbers, truth.scale, codes, is_fraction)
}

pub proof fn allows_only_true_totals(
  range: Range,
  codes: [Code],
  total: Int,
  scale: Int,
  is_fraction: Bool,
) {
  require range.is_range_of(codes, is_fraction), range.allows(total, scale), codes.size > 0

  claim any truth: Truth {
    truth.rounds_to(codes, is_fraction) and truth.numbers.sum() * scale == total * truth.scale
  }

  truth_has_total(range, codes, total, scale, is_fraction)
}
