import ./amounts { Sign }

fn point(pressure: Amount, limit: Amount) -> Point { Point { pressure, limit } }

fn exactly(limit: Amount) -> Limit { Limit { rounded_down: limit, rounded_up: limit } }

fn plant_table() -> Table { Table.new([point(900, 20), point(300, 150), point(600, 40)]) }

fn plant_verdict(pressure: Amount, silica: Amount) -> Verdict {
  plant_table().judge(pressure, Level { amount: silica })
}

test plant_verdict {
  300, 150         => :within_limit
  300, 150.000001  => :at_risk(150)
  900, 20          => :within_limit
  900, 21          => :at_risk(20)
  750, 30          => :within_limit
  750, 30.000001   => :at_risk(30)
  700, 33.333333   => :within_limit
  700, 33.333334   => :at_risk(33.333333)
  800, 26.666667   => :at_risk(26.666666)
  299.999999, 1000 => :outside_table
  900.000001, 0    => :outside_table
}

fn bound_verdict(pressure: Amount, sign: Sign, amount: Amount) -> Verdict {
  plant_table().judge(pressure, Level { amount, sign })
}

test bound_verdict {
  900, :below, 20        => :within_limit
  900, :below, 20.000001 => :either_side(20)
  900, :below, 1000      => :either_side(20)
  900, :above, 20        => :at_risk(20)
  900, :above, 19.999999 => :either_side(20)
  900, :above, 0         => :either_side(20)
  750, :above, 30        => :at_risk(30)
  700, :below, 33.333333 => :within_limit
  700, :below, 33.333334 => :either_side(33.333333)
  700, :above, 33.333333 => :either_side(33.333333)
  700, :above, 33.333334 => :at_risk(33.333333)
  950, :above, 1000      => :outside_table
}

test "a table needs a row, and one limit for each pressure" {
  expect Table.new([]) fails :empty
  expect Table.new([point(5, 1), point(7, 2), point(5, 1)]) fails :repeated_pressure(_)
}

test "a table with one row covers just that pressure" {
  single = Table.new([point(600, 40)])
  expect single.limit_at(600) == exactly(40)
  expect single.limit_at(each(599, 601)) is none
}

test "limits may rise with pressure" {
  expect Table.new([point(0, 1), point(10, 2)]).limit_at(2.5) == exactly(1.25)
}

test "the largest amounts don't overflow" {
  most: Amount = Number.units(Int.max_value())
  expect Table.new([point(0, most), point(most, most)]).limit_at(1) == exactly(most)
  expect Table.new([point(0, 0), point(most, most)]).limit_at(1) == exactly(1)
}
