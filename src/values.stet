// The checks that turn a report's id, pressure and silica into a sample, whatever its layout.
import unicode
import ./amounts { Unit }
import ./labels { Field, Label }
import ./limits_file { Units }
import ./readings { Reading, UnitHints }
import ./refusals { Refusal }
import ./results { Item, Readable, Unreadable }
import ./review { Sample }
import ./spellings { NamedUnit }
import ./texts { excerpt, stroke, without_strokes }

// What a document says for one field, and that field's label.
pub data Value {
  field: Field,
  text: Text,
  label: Label,
  is_struck: Bool = false,
  hints: UnitHints = UnitHints {},
}

pub fn cell_value(field: Field, label: Label, cell: Str) -> Value {
  Value {
    field,
    text: unicode.trim(without_strokes(cell)),
    label,
    is_struck: cell.contains(stroke),
  }
}

// Every layout passes on its hints here. They only count for silica.
pub fn Value.add_hints(edit self, take hints: UnitHints) {
  if @field == :silica { @hints = hints }
}

// The table's units, and all those that the message names.
pub data UnitContext { wanted: Units, named: Set<NamedUnit> }

// Returns the sample that the values describe, or else why they can't be read.
pub fn read_report(values: [Value], units: UnitContext) -> Item {
  // A report with a field that's missing or repeated never becomes a sample.
  claim if result is :readable(_) {
    every field: Field { values.count(value => value.field == field) == 1 }
  }

  has_reading = values.any(value => value.field != :id and not value.text.is_empty())
  id = read_id(values) catch e {
    return Item.of_problem(e.reason, if has_reading { :nothing } else { :unnamed })
  }

  (pressure, silica) = (
    read_field(values, :pressure, units.wanted.pressure, units.named),
    read_field(values, :silica, units.wanted.silica, units.named),
  ) catch e {
    reason = "sample {excerpt(id)}: {e.reason}"
    return Item.of_problem(reason, if has_reading { :nothing } else { :sample(id) })
  }

  sample = Sample { id, pressure: pressure.level.amount, silica: silica.level }
  :readable(Readable {
    sample,
    is_unit_assumed: pressure.is_unit_assumed or silica.is_unit_assumed,
  })
}

fn only_value(values: [Value], field: Field) -> Value {
  match values.filter(value => value.field == field) {
    [value] if value.is_struck => fail value.unreadable("is struck out")
    [value] if not value.text.is_empty() => value
    [] | [_] => fail Unreadable { reason: "the {field.title} is missing" }
    else => fail Unreadable { reason: "the {field.title} is given more than once" }
  }
}

pub fn read_id(values: [Value]) -> Text {
  value = only_value(values, :id)
  if not value.label.is_surely_id() { fail value.unreadable("may not be an id") }

  // With a column for each sample, the readings could belong to any of them.
  if value.text.has('\t') {
    columns = excerpt(value.text.replace("\t", " | "))
    fail Unreadable { reason: "the sample id \"{columns}\" takes up several columns" }
  }

  value.text
}

fn read_field(values: [Value], field: Field, wanted: Unit, named: Set<NamedUnit>) -> Reading {
  // A bare number is only taken to be in the table's unit if the message names no rival to it.
  claim if succeeds and result.is_unit_assumed {
    every unit in named {
      if unit.is_pressure == wanted.family.is_pressure { unit.symbol == wanted.symbol }
    }
  }

  // Silica is never read in one unit if a Result heading or a unit cell names another.
  claim if succeeds and field == :silica {
    every value in values.filter(value => value.field == :silica) {
      every text in [value.hints.result_heading] + value.hints.unit_cells {
        every unit in spellings.units_named_in(text) {
          unit.is_pressure or unit.symbol == result.unit.symbol
        }
      }
    }
  }

  // A bound on the pressure is never taken for the pressure.
  claim if succeeds and field != :silica { result.level.sign == :exactly }

  value = only_value(values, field)
  reading = (if field == :silica {
    readings.read_level(value.text, value.label.qualifier, wanted)
  } else {
    readings.read_amount(value.text, value.label.qualifier, wanted)
  }) catch e {
    fail value.refused(e)
  }

  reading.check(value.hints, named) catch e { fail value.refused(e) }
  reading
}

fn Value.unreadable(self, complaint: Str) -> Unreadable {
  Unreadable { reason: "{quoted(@field, @label.qualifier, @text)} {complaint}" }
}

// A hint that's at fault is shown after the number, unless it's there already. If the number has a
// unit of its own there, the hint goes in the label's brackets.
fn Value.refused(self, refusal: Refusal) -> Unreadable {
  shown = match refusal {
    :rival_hint(hint) if not spellings.units_named_in(@text).is_empty() =>
      quoted(@field, hint, @text)
    :rival_hint(hint) | :unknown_unit_cell(hint) if not @text.ends_with(" {hint}") =>
      quoted(@field, @label.qualifier, "{@text} {hint}")
    else => quoted(@field, @label.qualifier, @text)
  }

  Unreadable { reason: "{shown} {refusal.complaint()}" }
}

fn quoted(field: Field, qualifier: Str, text: Str) -> Text {
  brackets = if qualifier.is_empty() { "" } else { " ({excerpt(qualifier)})" }
  "the {field.title}{brackets} \"{excerpt(text)}\""
}

pub fn is_sign(cell: Str) -> Bool {
  unicode.trim(without_strokes(cell)) is "<" | ">" | "<=" | ">=" | "\u{2264}" | "\u{2265}"
}

// Such a sign may belong to a reading, which then isn't the number in its own cell.
pub fn lone_sign_problem(values: [Value]) -> Item {
  id = read_id(values) catch e { return :unreadable(e) }
  Item.of_problem("sample {excerpt(id)}: a sign is in a cell of its own")
}
