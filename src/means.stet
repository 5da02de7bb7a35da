// The set of means that a group's true values could have had, and how two such sets compare.
//
// The comparison is in integers, so it adds no rounding of its own.
import big { Integer }
import ./binary16
import ./rounding { Code }

// Every 16-bit value, and every edge between two of them, is a whole number of these units.
pub const units_per_one = 1 << 25

// The true values of `count` records add up to between `low` and `high` units.
pub data Range {
  count: Int = 0,
  low: i128 = 0,
  high: i128? = 0,        // none if a value overflowed, and so could have been any size
  has_ends: Bool = true,  // whether the total can be exactly `low` or `high`
}

// Whether this is the range of the records that stored these codes. truth.stet shows that it then
// allows every total that could be true, and no other.
pub spec fn Range.is_range_of(self, codes: [Code], is_fraction: Bool) -> Bool {
  @count == codes.size
    and (not is_fraction or every code in codes { code <= rounding.one })
    and @low == codes.sum(code => binary16.lower_edge(code))
    and (@high is none) == codes.has(rounding.overflow)
    and if @high is some(high) {
      high == codes.sum(code => binary16.highest(code, is_fraction))
    }
    and @has_ends == every code in codes { code % 2 == 0 }
}

// Whether the true values could add up to `total / scale` units.
pub spec fn Range.allows(self, total: Int, scale: Int) -> Bool {
  scale > 0
    and if @has_ends { @low * scale <= total } else { @low * scale < total }
    and if @high is some(high) {
      if @has_ends { total <= high * scale } else { total < high * scale }
    }
}

// Returns the range of two sets of records together.
pub fn Range.plus(self, other: Range) -> Range {
  // No total that could be true is lost.
  claim every a: Int, b: Int, scale: Int {
    if @allows(a, scale) and other.allows(b, scale) { result.allows(a + b, scale) }
  }

  claim result.is_sum_of(self, other)

  Range {
    count: @count + other.count,
    low: @low + other.low,
    high: if @high is some(mine) and other.high is some(theirs) { mine + theirs } else { none },
    has_ends: @has_ends and other.has_ends,
  }
}

pub spec fn Range.is_sum_of(self, a: Range, b: Range) -> Bool {
  @count == a.count + b.count
    and @low == a.low + b.low
    and @has_ends == (a.has_ends and b.has_ends)
    and if a.high is some(x) and b.high is some(y) {
      @high is some(high) and high == x + y
    } else {
      @high is none
    }
}

pub proof fn ranges_join(
  a: Range,
  b: Range,
  sum: Range,
  first: [Code],
  second: [Code],
  is_fraction: Bool,
) {
  require sum.is_sum_of(a, b), a.is_range_of(first, is_fraction), b.is_range_of(second, is_fraction)

  claim sum.is_range_of(first + second, is_fraction)
}

// This is rounded, so it's only for showing.
pub fn Range.lowest_mean(self) -> F64 { to_float(Integer.from_i128(@low), @count) }

// Returns the lowest mean of `other` minus the highest mean of this range, for showing. It's
// rounded after the subtraction, which would otherwise leave few good digits when the two are
// close.
pub fn Range.least_rise_to(self, other: Range) -> F64 {
  high = @high else return -F64.infinity()
  rise = product(other.low, @count).sub(product(high, other.count))
  to_float(rise, i128(@count) * other.count)
}

fn to_float(units: Integer, divisor: i128) -> F64 {
  units.divide_to_float(product(divisor, units_per_one)) else panic("a mean needs a record")
}

pub fn product(total: i128, count: Int) -> Integer {
  claim result.value() == total * count

  Integer.from_i128(total).mul(Integer.from_int(count))
}

// Says of two means x and y, in units, that `first * x + second * y + constant > 0`.
pub data Inequality { first: Integer, second: Integer, constant: Integer }

// Whether both have records, and this holds for every two means that they allow.
pub fn Inequality.always_holds(self, a: Range, b: Range) -> Bool {
  claim result == is_always_positive(@first.value(), a, @second.value(), b, @constant.value())

  if a.count <= 0 or b.count <= 0 { return false }
  a_least = a.least_times(@first) else return false
  b_least = b.least_times(@second) else return false

  // Everything is multiplied by both counts, since dividing a total by its own would round.
  least = a_least.mul_int(b.count).add(b_least.mul_int(a.count))
  order = least.compare(@constant.neg().mul_int(a.count).mul_int(b.count))
  is_reached = (a.has_ends or @first.is_zero()) and (b.has_ends or @second.is_zero())
  order > 0 or (order == 0 and not is_reached)
}

// Returns the lower bound of `weight` times the total, or none if there isn't one.
fn Range.least_times(self, weight: Integer) -> Integer? {
  end = if weight.compare(Integer.from_int(0)) < 0 { try @high } else { @low }
  weight.mul(Integer.from_i128(end))
}

pub spec fn is_always_positive(first: Int, a: Range, second: Int, b: Range, constant: Int) -> Bool {
  a_end = a.end_for(first) else return false
  b_end = b.end_for(second) else return false
  least = first * a_end * b.count + second * b_end * a.count + constant * a.count * b.count
  a.count > 0
    and b.count > 0
    and if a.reaches_end(first) and b.reaches_end(second) { least > 0 } else { least >= 0 }
}

// The end at which `weight` times the total is least.
pub spec fn Range.end_for(self, weight: Int) -> i128? {
  if weight < 0 { @high } else { @low }
}

// Whether `weight` times the total can be exactly what it is at that end.
pub spec fn Range.reaches_end(self, weight: Int) -> Bool { @has_ends or weight == 0 }

// Whatever the true totals were, the inequality really does hold for their means.
pub proof fn true_means_agree(
  first: Int,
  a: Range,
  second: Int,
  b: Range,
  constant: Int,
  a_total: Int,
  b_total: Int,
  scale: Int,
) {
  require is_always_positive(first, a, second, b, constant)
  require a.allows(a_total, scale), b.allows(b_total, scale)

  claim first * a_total * b.count
      + second * b_total * a.count
      + constant * a.count * b.count * scale
    > 0

  spec (a_end, b_end) = (a.end_for(first) else 0, b.end_for(second) else 0)
  spec a_excess = first * a_total - first * a_end * scale
  spec b_excess = second * b_total - second * b_end * scale
  prove a_excess * b.count >= 0 and (a.reaches_end(first) or a_excess * b.count > 0)
  prove b_excess * a.count >= 0 and (b.reaches_end(second) or b_excess * a.count > 0)
}
