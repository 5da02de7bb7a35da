// What could really have been measured, given the codes that were stored. This is only for claims.
part proofs/truth

import ./binary16
import ./means { Range }
import ./rounding { Code, overflow }

// One measure's true value in each record, which is `numbers[i] / scale` units. These integers have
// no limit, so that can be any fraction.
pub spec data Truth { numbers: List<Int>, scale: Int }

pub spec fn Truth.rounds_to(self, codes: [Code]) -> Bool {
  @scale > 0
    and @numbers.size == codes.size
    and every i in 0..codes.size { binary16.rounds_to(@numbers[i], @scale, codes[i]) }
}

pub proof fn allows_every_true_total(range: Range, codes: [Code], truth: Truth) {
  require range.is_range_of(codes), truth.rounds_to(codes)

  claim range.allows(truth.numbers.sum(), truth.scale)

  prove every i in 0..codes.size {
    binary16.is_within_edges(truth.numbers[i], truth.scale, codes[i])
  } by {
    binary16.edges_are_exact(truth.numbers[i], truth.scale, codes[i])
  }

  sum_is_within_edges(truth.numbers, truth.scale, codes)
}

pub proof fn allows_only_true_totals(range: Range, codes: [Code], total: Int, scale: Int) {
  require range.is_range_of(codes), range.allows(total, scale), codes.size > 0

  claim any truth: Truth {
    truth.rounds_to(codes) and truth.numbers.sum() * scale == total * truth.scale
  }

  spread_is_true(range, codes, total, scale)
}
