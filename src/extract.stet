// Pulls samples out of one document, such as a message's text, and describes what it can't read.
import unicode
import ./amounts { Reading, Unit }
import ./labels { Field }
import ./limits_file { Units }
import ./review { Sample }

pub data Extracted {
  samples: List<Sample> = [],
  assumed_unit_count: Size = 0,  // how many of the samples had a reading with no unit
  problems: List<Text> = [],
}

pub fn Extracted.is_empty(self) -> Bool { @samples.is_empty() and @problems.is_empty() }

pub fn Extracted.append(edit self, take other: Extracted) {
  @samples.extend(other.samples)
  @assumed_unit_count += other.assumed_unit_count
  @problems.extend(other.problems)
}

// What a document says for one field, and the unit in that field's label.
data Value { field: Field, text: Text, label_unit: Text }

data Unreadable { reason: Text }

const max_excerpt_bytes = 80

// Shortens a sender's text for display.
pub fn excerpt(text: Str) -> Text {
  if text.size <= max_excerpt_bytes { text } else { "{text.first_bytes(max_excerpt_bytes)}..." }
}

fn only_value(values: [Value], field: Field) -> Value {
  match values.filter(value => value.field == field) {
    [value] if not value.text.is_empty() => value
    [] | [_] => fail Unreadable { reason: "the {field.title} is missing" }
    else => fail Unreadable { reason: "the {field.title} is given more than once" }
  }
}

fn read_field(values: [Value], field: Field, unit: Unit) -> Reading {
  value = only_value(values, field)
  amounts.read_amount(value.text, value.label_unit, unit) catch e {
    label_unit = if value.label_unit.is_empty() { "" } else { " ({excerpt(value.label_unit)})" }
    fail Unreadable {
      reason: "the {field.title}{label_unit} \"{excerpt(value.text)}\" {e.message}",
    }
  }
}

// Adds the sample that the values describe, or else a problem.
fn Extracted.add_report(edit self, values: [Value], units: Units) {
  id = only_value(values, :id).text catch e {
    @problems.push(e.reason)
    return
  }

  (pressure, silica) = (
    read_field(values, :pressure, units.pressure),
    read_field(values, :silica, units.silica),
  ) catch e {
    @problems.push("sample {excerpt(id)}: {e.reason}")
    return
  }

  @samples.push(Sample { id, pressure: pressure.amount, silica: silica.amount })
  if pressure.is_unit_assumed or silica.is_unit_assumed { @assumed_unit_count += 1 }
}

const quote_and_bullet_marks = ascii_set("> \t-*")
const label_ends = ascii_set(":=")

// Reads a line such as "> Silica (mg/L): 12".
fn labeled_value(line: Str) -> Value? {
  content = line[line.skip(0, quote_and_bullet_marks)..].trim_prefix("\u{2022}")
  label_end = try content.find_in(label_ends)
  label = labels.read_label(content[..label_end])
  text = unicode.trim(content[label_end + 1..].trim_chars("*"))
  Value { field: try label.field(), text, label_unit: label.unit }
}

// Each of several reports has to begin with its id. If the ids came last, splitting at them would
// give each sample its neighbor's readings, so such a text is refused whole.
fn Extracted.add_labeled_reports(edit self, values: [Value], units: Units) {
  if values.is_empty() { return }
  id_count = values.count(value => value.field == :id)
  if id_count <= 1 {
    @add_report(values, units)
  } else if values[0].field != :id {
    @problems.push("none of {id_count} samples was read, as a reading comes before the first id")
  } else {
    var start = 0
    for end in 1..=values.size {
      if end == values.size or values[end].field == :id {
        @add_report(values[start..end], units)
        start = end
      }
    }
  }
}

pub fn from_text(text: Str, units: Units) -> Extracted {
  var extracted = Extracted {}
  extracted.add_labeled_reports(text.lines().filter_map(line => labeled_value(line)), units)
  extracted
}
