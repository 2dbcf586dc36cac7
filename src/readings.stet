// Reads a pressure or a silica level as people write it, and decides which unit it's in.
//
// A number's unit is the one beside it or in its label. If it has neither, the table's is assumed.
// Nothing else gives it a unit, but its hints and the rest of its message can put one in doubt.
import unicode
import ./amounts { Level, Sign, Unit }
import ./refusals { Refusal }
import ./spellings { NamedUnit, read_unit, units_named_in }

pub data Reading {
  level: Level,
  unit: Unit,  // the one that it was converted from
  is_unit_assumed: Bool = false,
  has_unclear_point: Bool = false,
}

const number_characters = ascii_set("0123456789.,")

// Reads a text such as "12.5 mg/L", and converts it to `wanted`. `qualifier` is its label's.
pub fn read_amount(text: Str, qualifier: Str, wanted: Unit) -> Reading {
  trimmed = unicode.trim(text)
  digits = trimmed[..trimmed.skip(0, number_characters)]
  if not digits.bytes.any(byte => byte.is_digit()) { fail Refusal.not_a_number }

  stated = stated_unit(unicode.trim(trimmed[digits.size..]), qualifier)
  unit = stated else wanted
  Reading {
    level: Level { amount: amounts.read_digits(digits, unit, wanted) },
    unit,
    is_unit_assumed: stated is none,
    has_unclear_point: amounts.has_unclear_point(digits, unit),
  }
}

fn stated_unit(beside_number: Str, qualifier: Str) -> Unit? {
  match (read_unit(beside_number), read_unit(qualifier)) {
    (some(own), some(labeled)) if own != labeled => fail Refusal.two_units
    (own, labeled) => own else labeled
  }
}

// Like `read_amount`, but the text may also be a bound, such as "<0.5 mg/L" or "> 200".
pub fn read_level(text: Str, qualifier: Str, wanted: Unit) -> Reading {
  trimmed = unicode.trim(text)
  sign: Sign = match trimmed.get(0) {
    some('<') => :below
    some('>') => :above
    else => return read_amount(trimmed, qualifier, wanted)
  }

  number = unicode.trim(trimmed[1..])
  is_zero = not number[..number.skip(0, number_characters)].bytes.any(byte => byte is '1'..='9')
  if sign == :below and is_zero { fail Refusal.not_a_number }
  reading = read_amount(number, qualifier, wanted)
  Reading { ..reading, level: Level { amount: reading.level.amount, sign } }
}

// What a table says of a silica reading's unit, outside the reading's own text and label.
pub data UnitHints {
  result_heading: Text = "",    // the qualifier of a heading above it such as "Result (ppb)"
  unit_cells: List<Text> = [],  // what its row has in the unit columns
}

// Fails if a report's reading can't be trusted. `named` has all the units that its message names,
// as it might in its subject, a column of units or a footnote.
pub fn Reading.check(self, hints: UnitHints, named: Set<NamedUnit>) {
  if @is_unit_assumed {
    if hints.unit_cells.first_where(cell => is_unknown_unit(cell)) is some(cell) {
      fail Refusal.unknown_unit_cell(cell)
    }

    for unit in named {
      if unit.symbol != @unit.symbol and unit.is_pressure == @unit.family.is_pressure {
        fail Refusal.rival_in_message(unit.symbol)
      }
    }
  }

  if names_other_silica_unit(hints.result_heading, @unit) {
    fail Refusal.rival_hint(hints.result_heading)
  }

  if hints.unit_cells.first_where(cell => names_other_silica_unit(cell, @unit)) is some(cell) {
    fail Refusal.rival_hint(cell)
  }

  if @has_unclear_point { fail Refusal.unclear_point }
}

// No list of spellings is complete, so any word in a unit column may be a unit.
fn is_unknown_unit(cell: Str) -> Bool {
  cell.char_list().any(character => unicode.is_letter(character))
    and units_named_in(cell).is_empty()
}

fn names_other_silica_unit(hint: Str, unit: Unit) -> Bool {
  units_named_in(hint).any(named => not named.is_pressure and named.symbol != unit.symbol)
}
