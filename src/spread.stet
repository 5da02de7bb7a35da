// How far apart the true means of machines that run one release could be, for one measure.
import big { Integer }
import ./means { Range }
import ./tolerances { parts_per_one }

// A bound on a machine's mean, which is `total / count` units.
type Bound { total: i128 = 0, count: Int = 1 } where count > 0

// Returns this bound minus the other, multiplied by both counts.
fn Bound.minus(self, other: Bound) -> Integer {
  means.product(@total, other.count).sub(means.product(other.total, @count))
}

pub type Spread {
  pub readonly machine_count: Size = 0,
  lowest: Bound = Bound {},
  highest: Bound = Bound {},
}

pub fn Spread.new() -> Spread { Spread {} }

// Adds a machine, unless it has no records or stored an infinity.
pub fn Spread.add(edit self, machine: Range) {
  high = machine.high else return
  if machine.count <= 0 { return }
  lower = Bound { total: machine.low, count: machine.count }
  upper = Bound { total: high, count: machine.count }
  if @machine_count == 0 or lower.minus(@lowest).negative { @lowest = lower }
  if @machine_count == 0 or @highest.minus(upper).negative { @highest = upper }
  @machine_count += 1
}

// Returns the least number of two significant digits that's above the spread, in parts.
pub fn Spread.amount(self) -> i128 {
  require @machine_count > 0

  // A spread is at least one unit, which is many parts, so a fraction of a part changes no digit.
  dividend = @highest.minus(@lowest).mul(Integer.from_i128(parts_per_one))
  divisor = means.product(i128(@highest.count) * @lowest.count, means.units_per_one)
  division = dividend.div_rem_floor(divisor) else panic("a mean needs a record")
  parts = division.quotient.to_i128() else panic("a spread is at most 65,520")

  var step = i128(1)
  while parts / step >= 100 { step *= 10 }
  (parts / step + 1) * step
}
