// The table of silica limits, and the rule that judges a sample by it.
import ./amounts { Amount, Number }

// One row of the table: the most silica that's allowed at a drum pressure.
pub data Point { pressure: Amount, limit: Amount }

pub type Table { pub readonly points: List<Point> }
  claim @points.size >= 1
  claim every i in 0..@points.size {
    every j in 0..i { @points[j].pressure < @points[i].pressure }
  }

pub type TableError = empty | repeated_pressure(Amount)

// The points may come in any order.
pub fn Table.new(points: [Point]) -> Table {
  claim succeeds == (points.size > 0 and points.all_distinct(point => point.pressure))
  claim if succeeds { is_permutation(result.points, points) }

  if points.is_empty() { fail TableError.empty }
  sorted = points.sorted_by(point => point.pressure)
  for i in 1..sorted.size {
    pressure = sorted[i].pressure
    if pressure == sorted[i - 1].pressure { fail TableError.repeated_pressure(pressure) }
  }

  Table { points: sorted }
}

pub fn Table.lowest_pressure(self) -> Amount {
  claim @points.map(point => point.pressure).min() == result

  @points[0].pressure
}

pub fn Table.highest_pressure(self) -> Amount {
  claim @points.map(point => point.pressure).max() == result

  @points[@points.size - 1].pressure
}

// Whether `silica` is above the straight line from `low` to `high`, in exact arithmetic.
spec fn is_above_line(low: Point, high: Point, pressure: Amount, silica: Amount) -> Bool {
  (silica.units - low.limit.units) * (high.pressure.units - low.pressure.units)
    > (high.limit.units - low.limit.units) * (pressure.units - low.pressure.units)
}

spec fn is_between(limit: Amount, low: Point, high: Point) -> Bool {
  low.limit <= limit <= high.limit or high.limit <= limit <= low.limit
}

// Rounds down. A reading has no more places than the result, so it exceeds the result exactly when
// it exceeds the unrounded limit. Rounding to the nearest would lose that.
fn interpolate(low: Point, high: Point, pressure: Amount) -> Amount {
  require low.pressure < high.pressure, low.pressure <= pressure <= high.pressure
  claim is_between(result, low, high)
  claim every silica: Amount {
    (silica > result) == is_above_line(low, high, pressure, silica)
  }

  past_low = i128(pressure.units - low.pressure.units)
  before_high = i128(high.pressure.units - pressure.units)
  weighted = i128(low.limit.units) * before_high + i128(high.limit.units) * past_low
  Number.units(Int(weighted / (past_low + before_high)))
}

// Returns none if the pressure is outside the table.
pub fn Table.limit_at(self, pressure: Amount) -> Amount? {
  claim (result is none)
    == (@points.all(point => pressure < point.pressure)
      or @points.all(point => pressure > point.pressure))
  claim every point in @points {
    if point.pressure == pressure { result == point.limit }
  }

  claim every i in 1..@points.size {
    if @points[i - 1].pressure < pressure < @points[i].pressure {
      result is some(limit)
        and is_between(limit, @points[i - 1], @points[i])
        and every silica: Amount {
          (silica > limit) == is_above_line(@points[i - 1], @points[i], pressure, silica)
        }
    }
  }

  at = try @points.find_where(point => point.pressure >= pressure)
  if @points[at].pressure == pressure { return @points[at].limit }
  if at == 0 { return none }
  interpolate(@points[at - 1], @points[at], pressure)
}

pub type Verdict = within_limit | at_risk(limit: Amount) | outside_table

pub fn Table.judge(self, pressure: Amount, silica: Amount) -> Verdict {
  claim match result {
    :within_limit => @limit_at(pressure) is some(limit) and silica <= limit
    :at_risk(limit) => @limit_at(pressure) == limit and silica > limit
    :outside_table => @limit_at(pressure) is none
  }

  // Silica that the table allows at no pressure never passes, and silica that it allows at every
  // pressure never raises an alarm.
  claim if @points.all(point => silica > point.limit) { result is not :within_limit }
  claim if @points.all(point => silica <= point.limit) { result is not :at_risk(_) }

  limit = @limit_at(pressure) else return :outside_table
  if silica > limit { :at_risk(limit) } else { :within_limit }
}
