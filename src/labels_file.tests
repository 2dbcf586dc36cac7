fn refusal(rows: Str) -> Text {
  _ = parse("label,means\nClient ID,sample\n{rows}\n") catch e { return e.message }
  "accepted"
}

test refusal {
  ",silica"                => `line 3: the label "" is blank`
  " _-: ,silica"           => `line 3: the label " _-: " is blank`
  "Si (total),silica"      => `line 3: the label "Si (total)" has brackets`
  "Si],silica"             => `line 3: the label "Si]" has brackets`
  "si_mg_l,silica"         => `line 3: the label "si_mg_l" has a unit`
  "ppb Si,silica"          => `line 3: the label "ppb Si" has a unit`
  "Drum psia,pressure"     => `line 3: the label "Drum psia" has a unit`
  "bar,unit"               => `line 3: the label "bar" has a unit`
  "BOILER_SILICA,pressure" => `line 3: the label "BOILER_SILICA" already means silica`
  "Test,sample"            => `line 3: the label "Test" already means analyte`
  "\nclient-id:,result"    => `line 4: the label "client-id:" already means sample`
  "Ä,silica\nä,pressure"   => `line 4: the label "ä" already means silica`
  "Si"                     => "line 3: a row needs a label and its meaning"
  "Si, reactive,silica"    => "line 3: a row needs a label and its meaning"
  "Bar code,sample"        => "accepted"
  "CLIENT_ID, Sample\n,\n" => "accepted"
  "SiO\u{2082},silica"     => "accepted"
}

test "an unknown meaning and a broken quote name their line" {
  expect refusal("Si,{each("", "id", "silica limit")}").starts_with("line 3: the meaning")
  expect refusal("\"Si,silica").contains("line 3")
}

test "the file needs its header, and nothing more" {
  expect parse(each("", "Si,silica\n", "means,label\n", "label,means,note\n")) fails InvalidFile {
    message: `line 1: the header has to be "label,means"`,
  }

  expect parse("\u{feff}Label, Means\r\n") == Vocabulary.new()
}

test "a label is typeset as plainly as mail is" {
  vocabulary = parse("label,means\nTotal\u{a0}SiO\u{2082},silica\n")
  expect vocabulary.read("Total SiO2").field() == :silica
}
