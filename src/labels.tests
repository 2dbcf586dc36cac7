import ./documents { Document }
import ./helpers { from_csv, from_text, just_problem, reports_in, sample, vocabulary_of }

fn field_of(text: Str) -> Field? { read_label(text).field() }

test field_of {
  "Sample ID"                => :id
  "sample_no."               => :id
  " Drum  Pressure (psig): " => :pressure
  "*SiO2*"                   => :silica
  "Feedwater silica"         => none
  "Silica limit"             => none
  ""                         => none
}

test read_label {
  "silica_mg_l"             => Label { name: "silica", qualifier: "mg/l", added_as: none }
  "Drum pressure, bar"      => Label { name: "drum pressure", qualifier: "bar", added_as: none }
  "Drum_Pressure (bar(g)):" => Label { name: "drum pressure", qualifier: "bar(g)", added_as: none }
  "Silica [mg/L]"           => Label { name: "silica", qualifier: "mg/L", added_as: none }
  "Silica (mg/L) steam"     => Label { name: "silica", qualifier: "(mg/L) steam", added_as: none }
  "Silica ("                => Label { name: "silica", qualifier: "(", added_as: none }
}

test "every label in README.md is known, and gets past the quick test" {
  (field, names) = each(
    (Field.id, "Sample,Sample ID,Sample no,Sample number,Sample #"),
    (Field.pressure, "Pressure,Drum pressure,Boiler pressure"),
    (Field.silica, "Silica,SiO2,Silica as SiO2,Boiler silica,Boiler water silica"),
  )
  for name in names.split(',') {
    expect field_of(name) == field and Vocabulary.new().may_have_label(name)
  }
}

test "an added label is matched as a known one is" {
  var vocabulary = Vocabulary.new()
  vocabulary.add("Kieselsäure, gelöst", :silica)
  text = each(
    "kieselsäure_gelöst_mg_l",
    " *KIESELSÄURE  GELÖST* [mg/l]:",
    "Kieselsa\u{308}ure-gelöst (mg/l)",
  )

  label = vocabulary.read(text)
  expect label.field() == :silica and label.qualifier == "mg/l" and vocabulary.may_have_label(text)
  expect vocabulary.read(each("Kieselsäure", "Kieselsäure gelöst Dampf")).meaning() is none
}

test "a label for the analyte, the result or the unit isn't a field's" {
  var vocabulary = Vocabulary.new()
  meaning = each(Meaning.analyte, :result, :unit)
  vocabulary.add("Final", meaning)
  expect vocabulary.read("Final").meaning() == meaning and vocabulary.read("Final").field() is none
}

// Each has a label for the id, the pressure and the silica.
pub const own_labels: List<[Str; 3]> = [
  ["Bottle", "P", "Si"],
  ["Client ID", "Steam drum", "Kieselsäure"],
  ["Lab #", "Drum 1", "Si, reactive"],
  ["Lab: ID", "P=drum", "Si:total:wet"],
  ["N\u{b0} d'échantillon", "Pressure, sample", "00955"],
]

fn with_labels(layout: Str, names: [Str]) -> Text {
  layout.replace("$1", names[0]).replace("$2", names[1]).replace("$3", names[2])
}

test "an added label counts wherever a known one does" {
  names = own_labels[each(0..own_labels.size)]
  (is_csv, layout) = each(
    (false, "$1: A\n> *$2:* 600 psig\n$3 (ppb) = <500\n$1: B: 2\n$3: 3"),
    (false, "$1   A\n$2\t600\n$3 [ppm]  3"),
    (false, "$1  $2  $3 (ppm)\nA  600  3"),
    (false, "| $1 | $2 | $3 |"),
    (false, "$2 600 psig\n$3 99 ppm"),
    (false, "$1 \u{2013} B\n$3 \u{2013} high"),
    (false, "The $2 and the $3 are fine."),
    (true, "\"$3 (ppb)\",\"$1\",\"$2\"\n500,A,600\n,B,600"),
    (true, "\"$1\",A\n\"$2:\",600,psig\n\"$3\",500,ppb"),
    (true, "Sample,Pressure,Silica\nA,600,3\n\"$1\",Conductivity,pH\nA,900,9"),
    (true, "Sample,Pressure,Silica,Note\nA,600,3,\"$1: B\n$3: 99\""),
  )

  known = with_labels(layout, ["Sample ID", "Pressure", "Silica"])
  written = with_labels(layout, names)
  own = each(written, unicode.upper(written).replace("(PPB)", "(ppb)"))
  document = if is_csv { Document.of_csv(own) } else { Document.of_text(own) }
  expect reports_in(document, vocabulary: vocabulary_of(names))
    == if is_csv { from_csv(known) } else { from_text(known) }
}

test "an added label may begin like a known label's line" {
  vocabulary = vocabulary_of(["Sample: ID", "P", "Silica:total:wet"])
  id_line = each("Sample: ID: A", "Sample: ID   A", "Sample: A")
  readings = each("P: 600\nSilica:total:wet = 3", "P: 600\nSilica: 3")
  expect reports_in(Document.of_text("{id_line}\n{readings}"), vocabulary: vocabulary).samples()
    == [sample("A", 600, 3)]

  // With nothing after the added label to end it, this is the known label's line.
  expect reports_in(
    Document.of_text("{id_line}\nP: 600\nSilica:total:wet 3"),
    vocabulary: vocabulary,
  ) == just_problem(`sample A: the silica "total:wet 3" isn't a plain number of zero or more`)
}
