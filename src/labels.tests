fn field_of(text: Str) -> Field? { read_label(text).field() }

test field_of {
  "Sample ID"                => :id
  "sample_no."               => :id
  " Drum  Pressure (psig): " => :pressure
  "*SiO2*"                   => :silica
  "Feedwater silica"         => none
  "Silica limit"             => none
  ""                         => none
}

test read_label {
  "silica_mg_l"             => Label { name: "silica", qualifier: "mg/l", added_as: none }
  "Drum pressure, bar"      => Label { name: "drum pressure", qualifier: "bar", added_as: none }
  "Drum_Pressure (bar(g)):" => Label { name: "drum pressure", qualifier: "bar(g)", added_as: none }
  "Silica [mg/L]"           => Label { name: "silica", qualifier: "mg/L", added_as: none }
  "Silica (mg/L) steam"     => Label { name: "silica", qualifier: "(mg/L) steam", added_as: none }
  "Silica ("                => Label { name: "silica", qualifier: "(", added_as: none }
}

test "every label in README.md is known, and gets past the quick test" {
  (field, names) = each(
    (Field.id, "Sample,Sample ID,Sample no,Sample number,Sample #"),
    (Field.pressure, "Pressure,Drum pressure,Boiler pressure"),
    (Field.silica, "Silica,SiO2,Silica as SiO2,Boiler silica,Boiler water silica"),
  )
  for name in names.split(',') {
    expect field_of(name) == field and Vocabulary.new().may_have_label(name)
  }
}

test "an added label is matched as a known one is" {
  var vocabulary = Vocabulary.new()
  vocabulary.add("Kieselsäure, gelöst", :silica)
  text = each(
    "kieselsäure_gelöst_mg_l",
    " *KIESELSÄURE  GELÖST* [mg/l]:",
    "Kieselsa\u{308}ure-gelöst (mg/l)",
  )

  label = vocabulary.read(text)
  expect label.field() == :silica and label.qualifier == "mg/l" and vocabulary.may_have_label(text)
  expect vocabulary.read(each("Kieselsäure", "Kieselsäure gelöst Dampf")).meaning() is none
}

test "a label for the analyte, the result or the unit isn't a field's" {
  var vocabulary = Vocabulary.new()
  meaning = each(Meaning.analyte, :result, :unit)
  vocabulary.add("Final", meaning)
  expect vocabulary.read("Final").meaning() == meaning and vocabulary.read("Final").field() is none
}
