// How far apart the true means of machines that run one release could be, for one measure.
import big { Integer }
import ./means { Range }
import ./metrics { Measure }
import ./tolerances { Tolerance, parts_per_one }
import ./verdict

// A bound on a machine's mean, which is `total / count` units.
type Bound { total: i128 = 0, count: Int = 1 } where count > 0

// Returns this bound minus the other, multiplied by both counts.
fn Bound.minus(self, other: Bound) -> Integer {
  claim result.value() == @total * other.count - other.total * @count

  means.product(@total, other.count).sub(means.product(other.total, @count))
}

fn Bound.is_below(self, other: Bound) -> Bool {
  claim result == (@total * other.count < other.total * @count)

  @minus(other).compare(Integer.from_int(0)) < 0
}

pub type Spread {
  pub readonly machine_count: Size = 0,
  lowest: Bound = Bound {},
  highest: Bound = Bound {},
}

pub fn Spread.new() -> Spread { Spread {} }

// Whether both bounds on the mean of these records lie within the spread.
pub spec fn Spread.covers(self, range: Range) -> Bool {
  high = range.high else return false
  @machine_count > 0
    and range.count > 0
    and @lowest.total * range.count <= range.low * @lowest.count
    and range.low <= high
    and high * @highest.count <= @highest.total * range.count
}

// Adds a machine, unless it has no records or stored an infinity.
pub fn Spread.add(edit self, machine: Range) {
  claim if machine.count > 0 and machine.high is some(top) and machine.low <= top {
    @covers(machine)
  }

  claim every earlier: Range {
    if (old self).covers(earlier) { @covers(earlier) }
  }

  high = machine.high else return
  if machine.count <= 0 { return }
  lower = Bound { total: machine.low, count: machine.count }
  upper = Bound { total: high, count: machine.count }
  if @machine_count == 0 or lower.is_below(@lowest) { @lowest = lower }
  if @machine_count == 0 or @highest.is_below(upper) { @highest = upper }
  @machine_count += 1
}

// Returns the least number of two significant digits that's above the spread, in parts.
pub fn Spread.amount(self) -> i128 {
  require @machine_count > 0

  claim @is_less_than(result)

  // A spread is at least one unit, which is many parts, so a fraction of a part changes no digit.
  dividend = @highest.minus(@lowest).mul(Integer.from_i128(parts_per_one))
  divisor = means.product(i128(@highest.count) * @lowest.count, means.units_per_one)
  division = dividend.div_rem_floor(divisor) else panic("a mean needs a record")
  parts = division.quotient.to_i128() else panic("a spread is at most 65,520")

  var step = i128(1)
  while parts / step >= 100 { step *= 10 }
  amount = (parts / step + 1) * step
  prove amount >= parts + 1
  amount
}

spec fn Spread.is_less_than(self, parts: Int) -> Bool {
  (@highest.total * @lowest.count - @lowest.total * @highest.count) * parts_per_one
    < parts * (1 << 25) * @highest.count * @lowest.count
}

// So a spread covers any group of its machines.
pub proof fn covers_groups(spread: Spread, a: Range, b: Range, sum: Range) {
  require sum.is_sum_of(a, b), spread.covers(a), spread.covers(b) or b == Range {}

  claim spread.covers(sum)
}

// With the suggested amount, no two such groups differ, and the measure is cleared.
pub proof fn groups_never_differ(
  spread: Spread,
  measure: Measure,
  baseline: Range,
  canary: Range,
  tolerance: Tolerance,
) {
  require spread.covers(baseline), spread.covers(canary)
  require tolerance.share.value() == 0, tolerance.amount.value() == spread.amount()

  claim verdict.of_measure(measure, baseline, canary, tolerance) is :indistinguishable
  claim verdict.ranges_show(:loss_is_less, measure, baseline, canary, tolerance)

  // Neither mean can be above the other by as much as the amount, which decides each finding.
  rise_is_less(spread, baseline, canary, tolerance.amount.value())
  rise_is_less(spread, canary, baseline, tolerance.amount.value())
  verdict.small_change_is_cleared(:loss_is_more, measure, baseline, canary, tolerance)
  verdict.small_change_is_cleared(:gain_is_more, measure, baseline, canary, tolerance)
  verdict.small_change_is_cleared(:loss_is_less, measure, baseline, canary, tolerance)
}

proof fn rise_is_less(spread: Spread, from: Range, to: Range, parts: Int) {
  require spread.covers(from), spread.covers(to), spread.is_less_than(parts)

  claim verdict.rises_less_than(from, to, parts)
}
