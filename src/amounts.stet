// Pressures and silica levels as exact numbers: reading their digits, and converting their units.
import ./refusals { Refusal }

// Pressures and silica levels are exact decimals, so that a reading at its limit is never flagged
// by a rounding error.
pub type Number = Decimal(6)
pub type Amount = Number where it >= 0

pub fn show(amount: Amount) -> Text { amount.text().without_trailing_zeros() }

pub table Sign | mark: Str {
  exactly      | ""
  below        | "<"
  above        | ">"
}

// A silica result. A lab gives a bound, such as "<0.5", when the level is out of its range. No
// level is below zero, so "<0" says nothing.
pub data Level { amount: Amount, sign: Sign = :exactly } where sign != :below or amount > 0

pub fn show_level(level: Level) -> Text { "{level.sign.mark}{show(level.amount)}" }

// The units of one family differ by powers of ten, so they convert without rounding.
pub table Family | is_pressure: Bool {
  psi            | true
  pascal         | true
  concentration  | false
}

// `size` is in the family's base unit. Where `runs_to_thousands`, 1,500 can only mean 1500.
// Elsewhere it might be 1.5.
pub table Unit | symbol: Str | family: Family | size: Int | runs_to_thousands: Bool {
  psi          | "psig"      | :psi           | 1         | true
  kpa          | "kPa"       | :pascal        | 1_000     | true
  bar          | "bar"       | :pascal        | 100_000   | false
  mpa          | "MPa"       | :pascal        | 1_000_000 | false
  ppb          | "µg/L"      | :concentration | 1         | false
  ppm          | "mg/L"      | :concentration | 1_000     | false
}

// Whether the mark between these digits could be the one in 1,500 or 1.500.
fn could_mark_thousands(before: Str, after: Str) -> Bool {
  1 <= before.size <= 3 and not before.starts_with("0") and not before.has('.') and after.size == 3
}

// How many digits a real reading could have before a point that marks thousands. No drum runs at
// 600,000 psig, so 600.000 is 600.
table most_digits_of_thousands(unit: Unit) -> Int {
  :ppb                 => 3
  :psi or :kpa         => 2
  :bar or :mpa or :ppm => 0
}

// Whether the digits are like those of "1.200 ppb", which a European lab would write for 1200.
pub fn has_unclear_point(digits: Str, unit: Unit) -> Bool {
  digits.cut('.') is (whole, some(fraction))
    and could_mark_thousands(whole, fraction)
    and whole.size <= most_digits_of_thousands(unit)
}

// Returns the digits with no commas, and with a point as their decimal mark.
fn without_commas(digits: Str, unit: Unit) -> Text {
  (whole, some(rest)) = digits.cut(',') else return digits
  if rest.has(',') { fail Refusal.not_a_number }
  if not could_mark_thousands(whole, rest.cut('.').0) { return "{whole}.{rest}" }
  if not unit.runs_to_thousands { fail Refusal.unclear_comma }
  whole + rest
}

// A number as it was written, in billionths. No unit is over 1,000 times another of its family, so
// a number with more than 9 places is too fine for an Amount in any of them.
type Billionths = i128 where 0 <= it < 10_000_000_000_000_000_000_000_000_000
type Fraction = Decimal(9)

fn read_billionths(digits: Str, unit: Unit) -> Billionths {
  plain = without_commas(digits, unit)
  if plain.count(".") > 1 { fail Refusal.not_a_number }
  (before_point, after_point) = plain.cut('.')
  whole = "0{before_point}".to_int() else fail Refusal.does_not_fit
  fraction = Fraction.read("0.{after_point else ""}") else fail Refusal.does_not_fit
  i128(whole) * 1_000_000_000 + fraction.units
}

// What each unit is by definition. The claims use this and not Unit's columns, to check those too.
spec fn definition(unit: Unit) -> (Int, Str) {
  match unit {
    :psi => (1, "psi")
    :kpa => (1_000, "Pa")
    :bar => (100_000, "Pa")
    :mpa => (1_000_000, "Pa")
    :ppb => (1, "µg/L")
    :ppm => (1_000, "µg/L")
  }
}

spec fn is_same_quantity(written: Int, unit: Unit, amount: Amount, wanted: Unit) -> Bool {
  (unit_size, unit_base) = definition(unit)
  (wanted_size, wanted_base) = definition(wanted)
  unit_base == wanted_base and written * unit_size == amount.units * 1_000 * wanted_size
}

// Never rounds, and fails only if no Amount is exactly right.
fn convert(written: Billionths, unit: Unit, wanted: Unit) -> Amount {
  claim if succeeds { is_same_quantity(written, unit, result, wanted) }
  claim if fails {
    every amount: Amount { not is_same_quantity(written, unit, amount, wanted) }
  }

  if unit.family != wanted.family { fail Refusal.other_family }
  in_base_units = written * unit.size
  millionth = 1_000 * wanted.size
  if in_base_units % millionth != 0 { fail Refusal.does_not_fit }
  Number.units(Int.of(in_base_units / millionth) else fail Refusal.does_not_fit)
}

// Reads digits that are in `unit`, with any commas and points, and converts them to `wanted`.
pub fn read_digits(digits: Str, unit: Unit, wanted: Unit) -> Amount {
  convert(read_billionths(digits, unit), unit, wanted)
}
