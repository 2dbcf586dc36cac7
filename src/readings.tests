import ./amounts { Amount, Number, show, show_level }
import ./spellings { readable_spellings }

fn converted(text: Str, wanted: Unit) -> Amount { read_amount(text, "", wanted).level.amount }

test converted {
  "900 psig", :psi           => 900
  " 900.50PSI ", :psi        => 900.5
  "1,500 psi", :psi          => 1500
  "1,500.5", :psi            => 1500.5
  "6.2 MPa", :bar            => 62
  "6,200 kPa", :mpa          => 6.2
  "62 bar(g)", :kpa          => 6200
  "62,5 barg", :bar          => 62.5
  "0,125 ppm", :ppm          => 0.125
  ".5\u{a0}mg/l", :ppm       => 0.5
  "12 mg/L as SiO2", :ppb    => 12000
  "250 \u{b5}g/L SiO2", :ppm => 0.25
  "250 \u{3bc}g/L", :ppm     => 0.25
  "250 ug/L", :ppb           => 250
}

test "what isn't clear is refused" {
  expect converted(
    each("", "n/a", "<0.5", ">200", "-3", ".", "1.2.3", "1,2,3", "1.500,5"),
    :ppm,
  ) fails :not_a_number
  expect converted("1,500 mg/L", :ppm) fails :unclear_comma
  expect converted(each("0.0000001", "0.0001 ppb", "9999999999999"), :ppm) fails :does_not_fit
  expect converted(
    each("12 mg/L as Si", "12 14", "12-14", "1e3", "12 g/L"),
    :ppm,
  ) fails :unknown_unit
  expect converted(each("900 psia", "62 bar(a)", "1 500 psi"), :psi) fails :unknown_unit
  expect converted(each("62 bar", "62 ppm"), :psi) fails :other_family
}

test "the unit may be in the label, and is otherwise the table's" {
  expect read_amount("250", "ppb", :ppm) == Reading { level: Level { amount: 0.25 }, unit: :ppb }
  expect read_amount("250 ug/L", "ppb", :ppm)
    == Reading { level: Level { amount: 0.25 }, unit: :ppb }
  expect read_amount("250", each("", "as SiO2"), :ppm)
    == Reading { level: Level { amount: 250 }, unit: :ppm, is_unit_assumed: true }
  expect read_amount("250 ppm", "ppb", :ppm) fails :two_units
  expect read_amount("250 ppm", "feedwater", :ppm) fails :unknown_unit
}

test "an amount that's shown reads back the same" (amount: Amount, unit: Unit) {
  expect converted("{show(amount)} {unit.symbol}", unit) == amount
}

fn level_in_ppm(text: Str) -> Text { show_level(read_level(text, "", :ppm).level) }

test level_in_ppm {
  "0.5"             => "0.5"
  "<0.5"            => "<0.5"
  " < 500 ppb"      => "<0.5"
  ">\u{a0}0,5 mg/L" => ">0.5"
  "<.000001"        => "<0.000001"
  ">0"              => ">0"
}

test "other signs, and a bound that allows no level, are refused" {
  expect level_in_ppm(
    each("<=5", ">=5", "\u{2264}5", "ND", "<", "<<5", "<>5", "<-5", "<LOQ")
  ) fails :not_a_number
  expect level_in_ppm(each("<0", "< 0.00 ppb", "<0,0", "<0 g/L", "<0 2")) fails :not_a_number
  expect level_in_ppm("<0.0001 ppb") fails :does_not_fit
  expect level_in_ppm("<1,500 ppb") fails :unclear_comma
  expect level_in_ppm(each("5<", "<5 g/L", ">5 <10")) fails :unknown_unit
}

test "a level that's shown reads back the same" (level: Level, is_ppb: Bool) {
  unit: Unit = if is_ppb { :ppb } else { :ppm }
  expect read_level(show_level(level), unit.symbol, unit).level == level
}

test "only the converted amount has to fit" {
  expect converted("0.000000001 MPa", :kpa) == 0.000001
  expect converted("9223372036854775.807 ppb", :ppm) == Number.units(Int.max_value())
  expect converted("{"0".repeat(50)}12.{"0".repeat(50)} ppm", :ppb) == 12000
  expect converted(
    each("0.0000000001 MPa", "9223372036855 kPa", "9".repeat(50)),
    :kpa,
  ) fails :does_not_fit
}

// Writes a number of thousandths with its point moved to the left.
fn with_point_moved(thousandths: u32, places: Int) -> Text {
  digits = Int(thousandths).zero_pad(7)
  point = digits.size - 3 - places
  "{digits[..point]}.{digits[point..]}"
}

test "every spelling converts to every unit of its kind, and no other" (thousandths: u32) {
  for (spelling, kind, places) in readable_spellings {
    number = with_point_moved(thousandths, places)
    for (wanted_spelling, wanted_kind, wanted_places) in readable_spellings {
      wanted = read_unit(wanted_spelling) else panic("that's a unit")
      if kind == wanted_kind {
        expected = Number.read(with_point_moved(thousandths, wanted_places))
        expect converted("{number} {spelling}", wanted) == expected
        expect read_amount(number, spelling, wanted).level.amount == expected
      } else {
        expect converted("{number} {spelling}", wanted) fails :other_family
      }
    }
  }
}
