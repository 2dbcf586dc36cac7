import unicode

// Each spelling that's read, with how many places the point moves to the left from kPa or ppb.
pub const readable_spellings: List<(Text, Unit, Int)> = [
  ("psi", :psi, 0),
  ("psig", :psi, 0),
  ("kPa", :kpa, 0),
  ("kPag", :kpa, 0),
  ("bar", :kpa, 2),
  ("barg", :kpa, 2),
  ("MPa", :kpa, 3),
  ("MPag", :kpa, 3),
  ("ppb", :ppb, 0),
  ("ug/L", :ppb, 0),
  ("\u{b5}g/L", :ppb, 0),
  ("\u{3bc}g/L", :ppb, 0),
  ("ppm", :ppb, 3),
  ("mg/L", :ppb, 3),
]

fn names(text: Str, unit: Unit) -> Bool {
  units_named_in(text).any(named => named.symbol == unit.symbol)
}

fn symbols_in(text: Str) -> List<Text> {
  Set.of(units_named_in(text).map(named => named.symbol)).keys()
}

test "a unit is noticed between any marks, and however its parts are joined" (
  before: Char,
  after: Char,
) {
  marks = [before, after].map(mark => if unicode.is_letter(mark) { ' ' } else { mark })
  for (spelling, _, _) in readable_spellings {
    unit = read_unit(spelling) else panic("that's a unit")
    for slash in ["/", " / ", "_", " per ", " SiO2/", " as SiO2 / ", "\u{b7}"] {
      expect names("in{marks[0]}{spelling.replace("/", slash)}{marks[1]}only", unit)
    }
  }
}

test "a unit that's spelled out is noticed" {
  expect names(each("mg/litre", "Milligrams per liter", "mg L-1", "parts per million"), :ppm)
  expect names(each("\u{b5}g/litre", "micrograms per liter", "parts per billion"), :ppb)
}

test "a mass in a litre names its unit, however each part is written" {
  (mass, unit) = each(("mg", Unit.ppm), ("\u{b5}g", Unit.ppb))
  substance = each("", "SiO2", " SiO2", "SiO\u{2082}", " as SiO2")
  litre = each("L", "\u{2113}", "Ltr", "litre", "dm3", "dm\u{b3}", "dm^3", "dm 3")
  expect symbols_in("in {mass}{substance}{each("/", " per ", "_")}{litre}.") == [unit.symbol]
}

test "a unit's other spellings name just that unit, but aren't read beside a number" (
  before: Char,
  after: Char,
) {
  marks = [before, after].map(mark => if unicode.is_letter(mark) { ' ' } else { mark })
  for (symbol, others) in [
    ("mg/L", "mgSiO2/L mg/dm3 mg/dm\u{b3} g/m3 g/m\u{b3} g_m3 \u{b5}g/mL ug/ml mg/\u{2113} mg/Ltr"),
    ("mg/L", "ppmw p.p.m. P.P.M.3"),
    ("\u{b5}g/L", "ppbw p.p.b."),
    ("bar", "bars"),
    ("kPa", "kilopascals kilopascal"),
    ("MPa", "N/mm2 N/mm\u{b2} megapascals"),
    ("kg/cm", "kg/sq.cm kg/cm2"),
  ] {
    for spelling in others.words() {
      expect symbols_in("in{marks[0]}{spelling}{marks[1]}only") == [symbol]
      expect read_unit(spelling) fails :unknown_unit
    }
  }
}

test "a unit that's joined to SiO2 is named, and is read beside a number" {
  (spelling, unit) = each(("ppmSiO2", Unit.ppm), ("ppbSiO2", Unit.ppb))
  expect symbols_in(spelling) == [unit.symbol] and read_unit(spelling) == unit
}

test "other words aren't taken for units" {
  expect units_named_in(each("G. L. Barton", "a million parts", "see barcode/log")).is_empty()
}

test "a mass on an area or a length isn't a concentration" {
  expect symbols_in(each("80 g/m2", "g/m\u{b2}", "mg/dm2", "5 g/m", "N/mm", "N/mm3")).is_empty()
}
