// The table of silica limits, and the rule that judges a sample by it.
import ./amounts { Amount, Level, Number }

// One row of the table: the most silica that's allowed at a drum pressure.
pub data Point { pressure: Amount, limit: Amount }

pub type Table { pub readonly points: List<Point> }
  claim @points.size >= 1
  claim every i in 0..@points.size {
    every j in 0..i { @points[j].pressure < @points[i].pressure }
  }

pub type TableError = empty | repeated_pressure(Amount)

// The points may come in any order.
pub fn Table.new(points: [Point]) -> Table {
  claim succeeds == (points.size > 0 and points.all_distinct(point => point.pressure))
  claim if succeeds { is_permutation(result.points, points) }

  if points.is_empty() { fail TableError.empty }
  sorted = points.sorted_by(point => point.pressure)
  for i in 1..sorted.size {
    pressure = sorted[i].pressure
    if pressure == sorted[i - 1].pressure { fail TableError.repeated_pressure(pressure) }
  }

  Table { points: sorted }
}

pub fn Table.lowest_pressure(self) -> Amount {
  claim @points.map(point => point.pressure).min() == result

  @points[0].pressure
}

pub fn Table.highest_pressure(self) -> Amount {
  claim @points.map(point => point.pressure).max() == result

  @points[@points.size - 1].pressure
}

// The exact limit may have more places than a reading. A reading exceeds it exactly when it exceeds
// `rounded_down`, and reaches it exactly when it reaches `rounded_up`. Rounding to the nearest
// would lose that.
pub data Limit { rounded_down: Amount, rounded_up: Amount }

// Has the sign of how far `silica` is above the straight line from `low` to `high`, in exact
// arithmetic.
spec fn height_over_line(low: Point, high: Point, pressure: Amount, silica: Amount) -> Int {
  (silica.units - low.limit.units) * (high.pressure.units - low.pressure.units)
    - (high.limit.units - low.limit.units) * (pressure.units - low.pressure.units)
}

spec fn is_between(limit: Limit, low: Point, high: Point) -> Bool {
  low.limit <= limit.rounded_down <= limit.rounded_up <= high.limit
    or high.limit <= limit.rounded_down <= limit.rounded_up <= low.limit
}

spec fn is_on_line(limit: Limit, low: Point, high: Point, pressure: Amount) -> Bool {
  every silica: Amount {
    (silica > limit.rounded_down) == (height_over_line(low, high, pressure, silica) > 0)
      and (silica >= limit.rounded_up) == (height_over_line(low, high, pressure, silica) >= 0)
  }
}

fn interpolate(low: Point, high: Point, pressure: Amount) -> Limit {
  require low.pressure < high.pressure, low.pressure <= pressure <= high.pressure
  claim is_between(result, low, high)
  claim is_on_line(result, low, high, pressure)

  past_low = i128(pressure.units - low.pressure.units)
  before_high = i128(high.pressure.units - pressure.units)
  weighted = i128(low.limit.units) * before_high + i128(high.limit.units) * past_low
  width = past_low + before_high
  millionths = Int(weighted / width)
  Limit {
    rounded_down: Number.units(millionths),
    rounded_up: Number.units(if weighted % width == 0 { millionths } else { millionths + 1 }),
  }
}

// Returns none if the pressure is outside the table.
pub fn Table.limit_at(self, pressure: Amount) -> Limit? {
  claim (result is none)
    == (@points.all(point => pressure < point.pressure)
      or @points.all(point => pressure > point.pressure))
  claim every point in @points {
    if point.pressure == pressure {
      result == Limit { rounded_down: point.limit, rounded_up: point.limit }
    }
  }

  claim every i in 1..@points.size {
    if @points[i - 1].pressure < pressure < @points[i].pressure {
      result is some(limit)
        and is_between(limit, @points[i - 1], @points[i])
        and is_on_line(limit, @points[i - 1], @points[i], pressure)
    }
  }

  at = try @points.find_where(point => point.pressure >= pressure)
  high = @points[at]
  if high.pressure == pressure {
    return Limit { rounded_down: high.limit, rounded_up: high.limit }
  }

  if at == 0 { return none }
  interpolate(@points[at - 1], high, pressure)
}

// A verdict has the limit as it's shown, which is rounded down.
pub type Verdict =
  | within_limit
  | at_risk(limit: Amount)
  | either_side(limit: Amount)  // a bound that allows levels on both sides of the limit
  | outside_table

pub spec fn is_surely_over(silica: Level, limit: Limit) -> Bool {
  silica.sign == :exactly and silica.amount > limit.rounded_down
    or silica.sign == :above and silica.amount >= limit.rounded_up
}

pub spec fn is_surely_within(silica: Level, limit: Limit) -> Bool {
  silica.sign != :above and silica.amount <= limit.rounded_down
}

pub fn Table.judge(self, pressure: Amount, silica: Level) -> Verdict {
  claim match result {
    :within_limit => @limit_at(pressure) is some(limit) and is_surely_within(silica, limit)
    :at_risk(shown) => @limit_at(pressure) is some(limit)
      and shown == limit.rounded_down
      and is_surely_over(silica, limit)
    :either_side(shown) => @limit_at(pressure) is some(limit)
      and shown == limit.rounded_down
      and not is_surely_within(silica, limit)
      and not is_surely_over(silica, limit)
    :outside_table => @limit_at(pressure) is none
  }

  // Silica that the table allows at no pressure never passes, and silica that it allows at every
  // pressure never raises an alarm.
  claim if @points.all(point => silica.amount > point.limit) { result is not :within_limit }
  claim if silica.sign != :above and @points.all(point => silica.amount <= point.limit) {
    result is not :at_risk(_)
  }

  limit = @limit_at(pressure) else return :outside_table
  shown = limit.rounded_down
  match silica.sign {
    :exactly | :below if silica.amount <= limit.rounded_down => :within_limit
    :exactly => :at_risk(shown)
    :above if silica.amount >= limit.rounded_up => :at_risk(shown)
    :below | :above => :either_side(shown)
  }
}

// A true level can be finer than any reading, so here it's `count / parts` millionths.
spec fn allows(silica: Level, count: Int, parts: Int) -> Bool {
  parts > 0 and count >= 0 and match silica.sign {
    :exactly => count == silica.amount.units * parts
    :below => count < silica.amount.units * parts
    :above => count > silica.amount.units * parts
  }
}

spec fn width(low: Point, high: Point) -> Int { high.pressure.units - low.pressure.units }

// The exact limit is this many millionths, divided by the width.
spec fn weighted_limit(low: Point, high: Point, pressure: Amount) -> Int {
  low.limit.units * (high.pressure.units - pressure.units)
    + high.limit.units * (pressure.units - low.pressure.units)
}

spec fn exceeds_line(count: Int, parts: Int, low: Point, high: Point, pressure: Amount) -> Bool {
  count * width(low, high) > parts * weighted_limit(low, high, pressure)
}

proof fn verdict_by_weight(limits: Table, i: Int, pressure: Amount, silica: Level) {
  require 1 <= i < limits.points.size
  require limits.points[i - 1].pressure <= pressure <= limits.points[i].pressure

  spec low = limits.points[i - 1]
  spec high = limits.points[i]
  spec excess = silica.amount.units * width(low, high) - weighted_limit(low, high, pressure)
  claim width(low, high) > 0
  claim 0
    <= weighted_limit(low, high, pressure)
    <= (low.limit.units + high.limit.units) * width(low, high)
  claim match limits.judge(pressure, silica) {
    :at_risk(_) => silica.sign == :exactly and excess > 0 or silica.sign == :above and excess >= 0
    :within_limit => silica.sign != :above and excess <= 0
    :either_side(_) => silica.sign == :below and excess > 0 or silica.sign == :above and excess < 0
    :outside_table => false
  }

  prove excess == height_over_line(low, high, pressure, silica.amount)
}

// Whatever the true level is, a sample that's flagged is over the line between rows `i - 1` and
// `i`, and one that's counted safe isn't.
pub proof fn a_verdict_holds_for_every_level(
  limits: Table,
  i: Int,
  pressure: Amount,
  silica: Level,
  count: Int,
  parts: Int,
) {
  require 1 <= i < limits.points.size, allows(silica, count, parts)
  require limits.points[i - 1].pressure <= pressure <= limits.points[i].pressure

  spec is_over = exceeds_line(count, parts, limits.points[i - 1], limits.points[i], pressure)
  claim if limits.judge(pressure, silica) is :at_risk(_) { is_over }
  claim if limits.judge(pressure, silica) is :within_limit { not is_over }

  verdict_by_weight(limits, i, pressure, silica)
}

// A sample is only left to a person if its true level could be on either side.
pub proof fn doubt_has_a_level_on_each_side(
  limits: Table,
  i: Int,
  pressure: Amount,
  silica: Level,
) {
  require 1 <= i < limits.points.size
  require limits.points[i - 1].pressure <= pressure <= limits.points[i].pressure

  spec low = limits.points[i - 1]
  spec high = limits.points[i]
  spec parts = 2 * width(low, high)
  spec bound = silica.amount.units * parts
  spec under = if silica.sign == :below { 0 } else { bound + 1 }
  spec over = if silica.sign == :below {
    bound - 1
  } else {
    bound + 1 + parts * (low.limit.units + high.limit.units)
  }

  claim if limits.judge(pressure, silica) is :either_side(_) {
    allows(silica, under, parts)
      and not exceeds_line(under, parts, low, high, pressure)
      and allows(silica, over, parts)
      and exceeds_line(over, parts, low, high, pressure)
  }

  verdict_by_weight(limits, i, pressure, silica)
}
