// How units are spelled. A unit beside a number or in its label is read, and the number is
// converted from it. A unit anywhere else is only noticed, so that a reading can be doubted.
import ./amounts { Unit }
import ./refusals { Refusal }

type Spelling =
  | readable(Unit)              // it's read beside a number, and noticed anywhere
  | noticed(Unit)               // it's only noticed
  | foreign(is_pressure: Bool)  // it's only noticed, and its unit can't be converted

// Each is in lower case, with no spaces. The micro sign and the Greek letter mu look alike, but are
// different characters.
table known_spelling(text: Str) -> Spelling? {
  "psi" or "psig"                          => :readable(:psi)
  "kpa" or "kpag"                          => :readable(:kpa)
  "bar" or "barg"                          => :readable(:bar)
  "mpa" or "mpag"                          => :readable(:mpa)
  "ppb" or "ug/l" or "\u{b5}g/l" or "\u{3bc}g/l" => :readable(:ppb)
  "ppm" or "mg/l"                          => :readable(:ppm)

  // A file's name has to do without the slash, as in "mgl".
  "kilopascal" or "kilopascals"            => :noticed(:kpa)
  "bars"                                   => :noticed(:bar)
  "megapascal" or "megapascals" or "n/mm2" => :noticed(:mpa)
  "parts/billion" or "ppbw" or "ugl" or "ug/dm3" => :noticed(:ppb)
  "parts/million" or "ppmw" or "mgl" or "mg/dm3" or "g/m3" or "ug/ml" => :noticed(:ppm)

  // The limits are for gauge pressures, so absolute ones such as psia are foreign on purpose.
  "psia" or "kpaa" or "bara" or "mpaa" or "atm" or "mbar" => :foreign(is_pressure: true)
  "kg/cm" or "kgf/cm"                      => :foreign(is_pressure: true)
  "g/l" or "mg/dl" or "mg/kg" or "ug/kg" or "mmol/l" or "umol/l" => :foreign(is_pressure: false)
  else                                     => none
}

pub fn is_readable(spelling: Str) -> Bool { known_spelling(spelling) is some(:readable(_)) }

// Reads what's beside a number or in its label. Returns none if that names no unit, as when it's
// empty or is only "as SiO2".
pub fn read_unit(text: Str) -> Unit? {
  squeezed = text.lower_ascii().words().list().join("").replace("(g)", "g")
  spelling = squeezed.trim_suffix("assio2").trim_suffix("sio2")
  if spelling.is_empty() { return none }
  some(:readable(unit)) = known_spelling(spelling) else fail Refusal.unknown_unit
  unit
}

pub data NamedUnit { symbol: Text, is_pressure: Bool }

// Notices the units that a text names anywhere, as "All results are in ppb" does.
pub fn units_named_in(text: Str) -> List<NamedUnit> {
  if text.is_empty() { return [] }
  words = words_and_slashes(text)
  var named = words.filter_map(word => unit_named(word))
  for at in 0..words.size {
    spelling = match words[at..] {
      ["p", "p", last, ..] => "pp{last}"
      [above, "/", below, power, ..] if is_power(power) => "{above}/{below}{power}"
      [above, below, power, ..] if is_power(power) => "{above}/{below}{power}"
      [above, "/", below, ..] => "{above}/{below}"
      // "mg L-1" has no slash, but "G. L." is someone's initials.
      [above, below, ..] if above.size > 1 => "{above}/{below}"
      else => continue
    }

    if unit_named(spelling) is some(unit) { named.push(unit) }
  }

  named
}

fn unit_named(spelling: Str) -> NamedUnit? {
  match try known_spelling(spelling) {
    :readable(unit) | :noticed(unit) => NamedUnit {
      symbol: unit.symbol,
      is_pressure: unit.family.is_pressure,
    }
    :foreign(is_pressure) => NamedUnit { symbol: spelling, is_pressure }
  }
}

// Returns a text's words in lower case, its slashes, and the powers that tell g/m3 from g/m2. Any
// other character just ends a word.
fn words_and_slashes(text: Str) -> List<Text> {
  var spaced = ""
  for character in text.lower_ascii().replace("(a)", "a ").chars {
    match character {
      'a'..='z' => spaced.push_char(character)
      '\u{b5}' | '\u{3bc}' => spaced.push('u')
      '\u{2113}' => spaced.push('l')
      '2' | '\u{b2}' => spaced.add(" 2 ")
      '3' | '\u{b3}' => spaced.add(" 3 ")
      '/' => spaced.add(" / ")
      else => spaced.push(' ')
    }
  }

  var words = List<Text>()
  for word in spaced.words() {
    if is_power(word) and words.last() is not some("m" | "dm" | "mm") { continue }

    // "SiO2" has lost its 2 by now. It may be joined to a unit, as in "mgSiO2/L" or "ppmSiO2".
    if abbreviated(word.trim_suffix("sio")) is some(short) { words.push(short) }
  }

  words
}

// Returns none for a word that can be left out, as in "mg as SiO2/L" or "kg/sq.cm".
table abbreviated(word: Str) -> Str? {
  "" or "as" or "sq"          => none
  "per"                       => "/"
  "litre" or "liter" or "litres" or "liters" or "ltr" => "l"
  "gram" or "grams"           => "g"
  "milligram" or "milligrams" => "mg"
  "microgram" or "micrograms" => "ug"
  else                        => word
}

fn is_power(word: Str) -> Bool { word is "2" | "3" }
