// Reads pressures and silica levels as people write them, and converts them between units.
import unicode
import ./spellings { read_unit }

// Pressures and silica levels are exact decimals, so that a reading at its limit is never flagged
// by a rounding error.
pub type Number = Decimal(6)
pub type Amount = Number where it >= 0

pub fn show(amount: Amount) -> Text { amount.text().without_trailing_zeros() }

pub table Sign | mark: Str {
  exactly      | ""
  below        | "<"
  above        | ">"
}

// A silica result. A lab gives a bound, such as "<0.5", when the level is out of its range. No
// level is below zero, so "<0" says nothing.
pub data Level { amount: Amount, sign: Sign = :exactly } where sign != :below or amount > 0

pub fn show_level(level: Level) -> Text { "{level.sign.mark}{show(level.amount)}" }

// The units of one family differ by powers of ten, so they convert without rounding.
pub table Family | is_pressure: Bool {
  psi            | true
  pascal         | true
  concentration  | false
}

// `size` is in the family's base unit. Where `runs_to_thousands`, 1,500 can only mean 1500.
// Elsewhere it might be 1.5.
pub table Unit | symbol: Str | family: Family | size: Int | runs_to_thousands: Bool {
  psi          | "psig"      | :psi           | 1         | true
  kpa          | "kPa"       | :pascal        | 1_000     | true
  bar          | "bar"       | :pascal        | 100_000   | false
  mpa          | "MPa"       | :pascal        | 1_000_000 | false
  ppb          | "µg/L"      | :concentration | 1         | false
  ppm          | "mg/L"      | :concentration | 1_000     | false
}

pub table AmountError | message: Str {
  not_a_number        | "isn't a plain number of zero or more"
  unclear_comma       | "has a comma that could mark thousands or decimals"
  does_not_fit        | "is too large, or has more than 6 decimal places in the table's unit"
  unknown_unit        | "has an unknown unit"
  two_units           | "isn't in the unit that its label names"
  other_family        | "can't be converted exactly to the table's unit"
}

// Whether the mark between these digits could be the one in 1,500 or 1.500.
fn could_mark_thousands(before: Str, after: Str) -> Bool {
  1 <= before.size <= 3 and not before.starts_with("0") and not before.has('.') and after.size == 3
}

// How many digits a real reading could have before a point that marks thousands. No drum runs at
// 600,000 psig, so 600.000 is 600.
table most_digits_of_thousands(unit: Unit) -> Int {
  :ppb                 => 3
  :psi or :kpa         => 2
  :bar or :mpa or :ppm => 0
}

// Returns the digits with no commas, and with a point as their decimal mark.
fn without_commas(digits: Str, unit: Unit) -> Text {
  (whole, some(rest)) = digits.cut(',') else return digits
  if rest.has(',') { fail AmountError.not_a_number }
  if not could_mark_thousands(whole, rest.cut('.').0) { return "{whole}.{rest}" }
  if not unit.runs_to_thousands { fail AmountError.unclear_comma }
  whole + rest
}

// A number as it was written, in billionths. No unit is over 1,000 times another of its family, so
// a number with more than 9 places is too fine for an Amount in any of them.
type Billionths = i128 where 0 <= it < 10_000_000_000_000_000_000_000_000_000
type Fraction = Decimal(9)

fn read_billionths(digits: Str, unit: Unit) -> Billionths {
  plain = without_commas(digits, unit)
  if plain.count(".") > 1 { fail AmountError.not_a_number }
  (before_point, after_point) = plain.cut('.')
  whole = "0{before_point}".to_int() else fail AmountError.does_not_fit
  fraction = Fraction.read("0.{after_point else ""}") else fail AmountError.does_not_fit
  i128(whole) * 1_000_000_000 + fraction.units
}

// What each unit is by definition. The claims use this and not Unit's columns, to check those too.
spec fn definition(unit: Unit) -> (Int, Str) {
  match unit {
    :psi => (1, "psi")
    :kpa => (1_000, "Pa")
    :bar => (100_000, "Pa")
    :mpa => (1_000_000, "Pa")
    :ppb => (1, "µg/L")
    :ppm => (1_000, "µg/L")
  }
}

spec fn is_same_quantity(written: Int, unit: Unit, amount: Amount, wanted: Unit) -> Bool {
  (unit_size, unit_base) = definition(unit)
  (wanted_size, wanted_base) = definition(wanted)
  unit_base == wanted_base and written * unit_size == amount.units * 1_000 * wanted_size
}

// Never rounds, and fails only if no Amount is exactly right.
fn convert(written: Billionths, unit: Unit, wanted: Unit) -> Amount {
  claim if succeeds { is_same_quantity(written, unit, result, wanted) }
  claim if fails {
    every amount: Amount { not is_same_quantity(written, unit, amount, wanted) }
  }

  if unit.family != wanted.family { fail AmountError.other_family }
  in_base_units = written * unit.size
  millionth = 1_000 * wanted.size
  if in_base_units % millionth != 0 { fail AmountError.does_not_fit }
  Number.units(Int.of(in_base_units / millionth) else fail AmountError.does_not_fit)
}

pub data Reading {
  level: Level,
  unit: Unit,  // the one that it was converted from
  is_unit_assumed: Bool = false,
  has_unclear_point: Bool = false,  // as in "1.200 ppb", which a European lab would write for 1200
}

const number_characters = ascii_set("0123456789.,")

// Reads a text such as "12.5 mg/L", and converts it to `wanted`. `label_unit` is what was in
// brackets after its label. If neither names a unit, it's taken to be in `wanted` already.
pub fn read_amount(text: Str, label_unit: Str, wanted: Unit) -> Reading {
  trimmed = unicode.trim(text)
  digits_end = trimmed.skip(0, number_characters)
  digits = trimmed[..digits_end]
  if not digits.bytes.any(byte => byte.is_digit()) { fail AmountError.not_a_number }

  own_unit = read_unit(unicode.trim(trimmed[digits_end..]))
  labeled_unit = read_unit(label_unit)
  if own_unit is some(own) and labeled_unit is some(labeled) and own != labeled {
    fail AmountError.two_units
  }

  stated_unit = own_unit else labeled_unit
  unit = stated_unit else wanted
  amount = convert(read_billionths(digits, unit), unit, wanted)
  has_unclear_point = digits.cut('.') is (whole, some(fraction))
    and could_mark_thousands(whole, fraction)
    and whole.size <= most_digits_of_thousands(unit)
  Reading { level: Level { amount }, unit, is_unit_assumed: stated_unit is none, has_unclear_point }
}

// Like `read_amount`, but the text may also be a bound, such as "<0.5 mg/L" or "> 200".
pub fn read_level(text: Str, label_unit: Str, wanted: Unit) -> Reading {
  trimmed = unicode.trim(text)
  sign: Sign = match trimmed.get(0) {
    some('<') => :below
    some('>') => :above
    else => return read_amount(trimmed, label_unit, wanted)
  }

  number = unicode.trim(trimmed[1..])
  is_zero = not number[..number.skip(0, number_characters)].bytes.any(byte => byte is '1'..='9')
  if sign == :below and is_zero { fail AmountError.not_a_number }
  reading = read_amount(number, label_unit, wanted)
  Reading { ..reading, level: Level { amount: reading.level.amount, sign } }
}
