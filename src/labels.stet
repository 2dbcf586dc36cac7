// Recognizes the labels and column headings that name a sample's id, pressure and silica.
import unicode
import ./amounts

pub table Field | title: Str {
  id            | "sample id"
  pressure      | "pressure"
  silica        | "silica"
}

// The last three only count in the header of a table that has one analyte to a row.
pub table Meaning | field: Field? {
  sample          | :id
  pressure        | :pressure
  silica          | :silica
  analyte         | none
  result          | none
  unit            | none
}

// "Drum_Pressure (psig):" has the name "drum pressure" and the unit "psig". `added_as` is what the
// chemist has said that the name means.
pub data Label { name: Text, unit: Text, added_as: Meaning? = none }

const opening_brackets = ascii_set("([")
const word_breaks = ascii_set(" \t\r\n_-.,*")

pub fn read_label(text: Str) -> Label {
  label = unicode.trim(text).trim_suffix(":").trim()
  unit_start = label.find_in(opening_brackets) else label.size
  words =
    label[..unit_start].lower_ascii().split_in(word_breaks).filter(word => not word.is_empty())
  if unit_start == label.size {
    // With no brackets, the unit may be the last words, as in "pressure_bar" or "silica_mg_l".
    for name_end in max(words.size - 2, 1)..words.size {
      unit = words[name_end..].join("/")
      if amounts.is_unit(unit) { return Label { name: words[..name_end].join(" "), unit } }
    }
  }

  Label { name: words.join(" "), unit: inside_brackets(label[unit_start..]) }
}

fn inside_brackets(text: Str) -> Str {
  if text.starts_with("(") and text.ends_with(")")
      or text.starts_with("[") and text.ends_with("]") {
    text[1..text.size - 1]
  } else {
    text
  }
}

// Whole names are compared, because "feedwater silica" and "steam pressure" are other readings.
table known_meaning(name: Str) -> Meaning? {
  "sample" or "sample id" or "sampleid" or "sample no" or "sample number" or "sample #" => :sample
  "pressure" or "drum pressure" or "boiler pressure" => :pressure
  "silica" or "sio2" or "silica as sio2" or "boiler silica" or "boiler water silica" => :silica
  "analyte" or "parameter" or "test" => :analyte
  "result" or "value"                => :result
  "unit" or "units"                  => :unit
  else                               => none
}

// "Silica (ppb): 500" is a label and its value, and so doesn't count as a label.
pub fn Label.meaning(self) -> Meaning? {
  if @unit.has(':') { none } else { known_meaning(@name) else @added_as }
}

pub fn Label.field(self) -> Field? { @meaning()?.field }

// "Sample ID (lab)" names an id, but "Sample (mL)" is something else about the sample. A bracket
// that's left open means that the label was cut short, as at the colon in "(taken 10:30)".
pub fn Label.is_surely_id(self) -> Bool {
  @unit.is_empty() or @name != "sample" and @unit.find_in(opening_brackets) != 0
}

// The labels that count in the mail: the known ones, and those that the chemist has added.
pub type Vocabulary {
  added: Map<Text, Meaning> = Map(),  // by the name in one case
  // Each name of a field has to contain one of these words.
  keywords: Set<Text> = Set.of(["sample", "pressure", "silica", "sio2"]),
}

pub fn Vocabulary.new() -> Vocabulary { Vocabulary {} }

// The known names are all ASCII, but "KIESELSÄURE" has to match "Kieselsäure" too.
fn in_one_case(text: Str) -> Text {
  if text.is_ascii() { text.lower_ascii() } else { unicode.name_key(text) }
}

pub fn Vocabulary.read(self, text: Str) -> Label {
  var label = read_label(text)
  if not @added.is_empty() { label.added_as = @added.get(in_one_case(label.name)) }
  label
}

// A quick test that rules out most lines.
pub fn Vocabulary.may_have_label(self, line: Str) -> Bool {
  lower = if @added.is_empty() { line.lower_ascii() } else { in_one_case(line) }
  @keywords.any(word => lower.contains(word))
}

pub type LabelError = blank | has_brackets | has_unit | already_means(Meaning)

const brackets = ascii_set("()[]")

pub fn Vocabulary.add(edit self, text: Str, meaning: Meaning) {
  if text.find_in(brackets) is not none { fail LabelError.has_brackets }
  label = @read(text)
  name = in_one_case(label.name)
  longest_word = name.words().list().max_by(word => word.size) else fail LabelError.blank

  // A bar code is a usual kind of id.
  if not label.unit.is_empty()
      or not amounts.units_named_in(name.replace("bar code", "")).is_empty() {
    fail LabelError.has_unit
  }

  if label.meaning() is some(earlier) and earlier != meaning {
    fail LabelError.already_means(earlier)
  }

  if meaning.field is not none { @keywords.add(longest_word) }
  @added[name] = meaning
}
