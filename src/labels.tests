fn field_of(text: Str) -> Field? { read_label(text).field() }

test field_of {
  "Sample ID"                => :id
  "sample_no."               => :id
  " Drum  Pressure (psig): " => :pressure
  "*SiO2*"                   => :silica
  "Feedwater silica"         => none
  "Silica limit"             => none
  ""                         => none
}

test read_label {
  "silica_mg_l"             => Label { name: "silica", unit: "mg/l" }
  "Drum pressure, bar"      => Label { name: "drum pressure", unit: "bar" }
  "Drum_Pressure (bar(g)):" => Label { name: "drum pressure", unit: "bar(g)" }
  "Silica [mg/L]"           => Label { name: "silica", unit: "mg/L" }
  "Silica (mg/L) steam"     => Label { name: "silica", unit: "(mg/L) steam" }
  "Silica ("                => Label { name: "silica", unit: "(" }
}

test "every label in README.md is known, and gets past the quick test" {
  (field, names) = each(
    (Field.id, "Sample,Sample ID,Sample no,Sample number,Sample #"),
    (Field.pressure, "Pressure,Drum pressure,Boiler pressure"),
    (Field.silica, "Silica,SiO2,Silica as SiO2,Boiler silica,Boiler water silica"),
  )
  for name in names.split(',') { expect field_of(name) == field and may_have_label(name) }
}
