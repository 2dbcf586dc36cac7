// Recognizes the labels and column headings that name a sample's id, pressure and silica.
import unicode
import ./spellings

pub table Field | title: Str {
  id            | "sample id"
  pressure      | "pressure"
  silica        | "silica"
}

// The last three give no field of a report. They head the columns of a table that has one analyte
// to a row. In other tables, a unit column or a Result heading can still name silica's unit.
pub table Meaning | field: Field? {
  sample          | :id
  pressure        | :pressure
  silica          | :silica
  analyte         | none
  result          | none
  unit            | none
}

// "Drum_Pressure (psig):" has the name "drum pressure" and the qualifier "psig". A qualifier is
// whatever is in brackets, even "lab", or else a unit at the label's end. `added_as` is what the
// chemist has said that the name means.
pub data Label { name: Text, qualifier: Text, added_as: Meaning? = none }

const opening_brackets = ascii_set("([")
const word_breaks = ascii_set(" \t\r\n_-.,*")

pub fn read_label(text: Str) -> Label {
  label = unicode.trim(text).trim_suffix(":").trim()
  bracket = label.find_in(opening_brackets) else label.size
  words = label[..bracket].lower_ascii().split_in(word_breaks).filter(word => not word.is_empty())
  if bracket == label.size {
    // With no brackets, the unit may be the last words, as in "pressure_bar" or "silica_mg_l".
    for name_end in max(words.size - 2, 1)..words.size {
      unit = words[name_end..].join("/")
      if spellings.is_readable(unit) {
        return Label { name: words[..name_end].join(" "), qualifier: unit }
      }
    }
  }

  Label { name: words.join(" "), qualifier: inside_brackets(label[bracket..]) }
}

fn inside_brackets(text: Str) -> Str {
  if text.starts_with("(") and text.ends_with(")")
      or text.starts_with("[") and text.ends_with("]") {
    text[1..text.size - 1]
  } else {
    text
  }
}

// Whole names are compared, because "feedwater silica" and "steam pressure" are other readings.
table known_meaning(name: Str) -> Meaning? {
  "sample" or "sample id" or "sampleid" or "sample no" or "sample number" or "sample #" => :sample
  "pressure" or "drum pressure" or "boiler pressure" => :pressure
  "silica" or "sio2" or "silica as sio2" or "boiler silica" or "boiler water silica" => :silica
  "analyte" or "parameter" or "test" => :analyte
  "result" or "value"                => :result
  "unit" or "units"                  => :unit
  else                               => none
}

// "Silica (ppb): 500" is a label and its value, and so doesn't count as a label.
pub fn Label.meaning(self) -> Meaning? {
  if @qualifier.has(':') { none } else { known_meaning(@name) else @added_as }
}

pub fn Label.field(self) -> Field? { @meaning()?.field }

// "sample_id" is the same label as "Sample ID", but "Sample ID (lab)" is another.
pub data LabelKey { name: Text, qualifier: Text }

pub fn Label.key(self) -> LabelKey {
  LabelKey { name: in_one_case(@name), qualifier: in_one_case(@qualifier) }
}

// An added label such as "Pressure, sample" could otherwise pass for two.
pub fn Label.is_label_and_no_more(self) -> Bool {
  _ = spellings.read_unit(@qualifier) catch _ { return false }
  @meaning() is not none
}

// "Sample ID (lab)" names an id, but "Sample (mL)" is something else about the sample. A bracket
// that's left open means that the label was cut short, as at the colon in "(taken 10:30)".
pub fn Label.is_surely_id(self) -> Bool {
  @qualifier.is_empty() or @name != "sample" and @qualifier.find_in(opening_brackets) != 0
}

data Phrase { words: List<Text>, size: Size, meaning: Meaning }

// Returns what's left of a text that begins with the phrase.
fn Phrase.rest_after(self, text: Str) -> Str? {
  var rest = try text.strip_prefix(@words[0])
  for word in @words[1..] {
    gap = rest.skip(0, word_breaks)
    if gap == 0 { return none }
    rest = try rest[gap..].strip_prefix(word)
  }

  rest
}

// Puts the known label with the same meaning wherever the phrase is.
fn Phrase.replaced_in(self, text: Str) -> Text {
  var replaced = "", rest = text
  while rest.find_bytes(@words[0]) is some(start) {
    after = @rest_after(rest[start..])
    replaced.add(rest[..start])
    replaced.add(if after is none { @words[0][..] } else { @meaning.name })
    rest = after else rest[start + @words[0].size..]
  }

  replaced + rest
}

// The labels that count in the mail: the known ones, and those that the chemist has added.
pub type Vocabulary {
  added: Map<Text, Meaning> = Map(),  // by the name in one case
  // Each name of a field has to contain one of these words.
  keywords: Set<Text> = Set.of(["sample", "pressure", "silica", "sio2"]),
  // The fields' added names that are more than one plain word, with the longest first.
  phrases: List<Phrase> = [],
  most_inner_ends: Int = 0,  // how many of `label_ends` there can be in one name
}

pub fn Vocabulary.new() -> Vocabulary { Vocabulary {} }

// The known names are all ASCII, but "KIESELSÄURE" has to match "Kieselsäure" too.
fn in_one_case(text: Str) -> Text {
  if text.is_ascii() { text.lower_ascii() } else { unicode.name_key(text) }
}

pub fn Vocabulary.read(self, text: Str) -> Label {
  var label = read_label(text)
  if not @added.is_empty() { label.added_as = @added.get(in_one_case(label.name)) }
  label
}

// A quick test that rules out most lines.
pub fn Vocabulary.may_have_label(self, line: Str) -> Bool {
  lower = if @added.is_empty() { line.lower_ascii() } else { in_one_case(line) }
  @keywords.any(word => lower.contains(word))
}

// A search for labels cuts a line at its marks and numbers, which would break up "Si, reactive" or
// "Drum 1". So it also looks at a copy that has known labels in their place, if there are any.
pub fn Vocabulary.wordings(self, line: Str) -> List<Text> {
  if @phrases.is_empty() { return [line] }
  lower = in_one_case(line)
  var reworded = copy lower
  for phrase in @phrases {
    if reworded.contains(phrase.words[0]) { reworded = phrase.replaced_in(reworded) }
  }

  if reworded == lower { [line] } else { [line, reworded] }
}

pub const label_ends = ascii_set(":=")

// Returns where a line's label ends, if it's an added one such as "Si:total", which goes on past
// the first of `label_ends`. `gap` is the line's first gap.
pub fn Vocabulary.late_label_end(self, line: Str, gap: Int?) -> Int? {
  if @most_inner_ends == 0 { return none }
  var ends = List<Int>(), end = try line.find_in(label_ends)
  if gap is some(at) { ends.push(at) }
  for _ in 0..@most_inner_ends {
    end += 1 + (line[end + 1..].find_in(label_ends) else break)
    ends.push(end)
  }

  ends.last_where(at => {
    label = @read(line[..at])
    label.field() is not none and label.name.find_in(label_ends) is not none
  })
}

pub type LabelError = blank | has_brackets | has_unit | already_means(Meaning)

const brackets = ascii_set("()[]")

pub fn Vocabulary.add(edit self, text: Str, meaning: Meaning) {
  if text.find_in(brackets) is not none { fail LabelError.has_brackets }
  label = @read(text)
  name = in_one_case(label.name)
  longest_word = name.words().list().max_by(word => word.size) else fail LabelError.blank

  // A bar code is a usual kind of id.
  if not label.qualifier.is_empty()
      or not spellings.units_named_in(name.replace("bar code", "")).is_empty() {
    fail LabelError.has_unit
  }

  if label.meaning() is some(earlier) and earlier != meaning {
    fail LabelError.already_means(earlier)
  }

  @added[name] = meaning
  if meaning.field is none { return }
  @keywords.add(longest_word)
  @most_inner_ends = max(@most_inner_ends, name.bytes.count(byte => label_ends.has(byte)))
  if name.char_list().any(character => not unicode.is_letter(character)) {
    at = @phrases.partition_point(other => other.size >= name.size)
    @phrases.insert(at, Phrase {
      words: name.words().map(word => Text(word)),
      size: name.size,
      meaning,
    })
  }
}
