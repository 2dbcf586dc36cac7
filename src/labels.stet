// Recognizes the labels and column headings that name a sample's id, pressure and silica.
import unicode
import ./amounts

pub table Field | title: Str {
  id            | "sample id"
  pressure      | "pressure"
  silica        | "silica"
}

// "Drum_Pressure (psig):" has the name "drum pressure" and the unit "psig".
pub data Label { name: Text, unit: Text }

const opening_brackets = ascii_set("([")
const word_breaks = ascii_set(" \t\r\n_-.,*")

pub fn read_label(text: Str) -> Label {
  label = unicode.trim(text).trim_suffix(":").trim()
  unit_start = label.find_in(opening_brackets) else label.size
  words =
    label[..unit_start].lower_ascii().split_in(word_breaks).filter(word => not word.is_empty())
  if unit_start == label.size {
    // With no brackets, the unit may be the last words, as in "pressure_bar" or "silica_mg_l".
    for name_end in max(words.size - 2, 1)..words.size {
      unit = words[name_end..].join("/")
      if amounts.is_unit(unit) { return Label { name: words[..name_end].join(" "), unit } }
    }
  }

  Label { name: words.join(" "), unit: inside_brackets(label[unit_start..]) }
}

fn inside_brackets(text: Str) -> Str {
  if text.starts_with("(") and text.ends_with(")")
      or text.starts_with("[") and text.ends_with("]") {
    text[1..text.size - 1]
  } else {
    text
  }
}

// Whole names are compared, because "feedwater silica" and "steam pressure" are other readings.
table field_named(name: Str) -> Field? {
  "sample" or "sample id" or "sampleid" or "sample no" or "sample number" or "sample #" => :id
  "pressure" or "drum pressure" or "boiler pressure" => :pressure
  "silica" or "sio2" or "silica as sio2" or "boiler silica" or "boiler water silica" => :silica
  else => none
}

// A quick test that rules out most lines. Each name above has to contain one of these words.
pub fn may_have_label(line: Str) -> Bool {
  lower = line.lower_ascii()
  ["sample", "pressure", "silica", "sio2"].any(word => lower.contains(word))
}

// "Silica (ppb): 500" is a label and its value, and so doesn't count as a label.
pub fn Label.field(self) -> Field? {
  if @unit.has(':') { none } else { field_named(@name) }
}

// "Sample ID (lab)" names an id, but "Sample (mL)" is something else about the sample. A bracket
// that's left open means that the label was cut short, as at the colon in "(taken 10:30)".
pub fn Label.is_surely_id(self) -> Bool {
  @unit.is_empty() or @name != "sample" and @unit.find_in(opening_brackets) != 0
}
