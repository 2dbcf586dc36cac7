// Generated tables and mailboxes, and a plain model of what labmail prints for them. It's written
// from SPEC.md and NOTES.md in whole numbers, and shares no code with the program.
import codec

// There are few values, so that copies, conflicts and ties are common.
type Few = Int where 0 <= it <= 2
type PressureStep = Int where 0 <= it <= 8
type SilicaStep = Int where 0 <= it <= 3

// The model counts in psi or kPa, and in ppb. `places` is how far the point moves from those.
data Scale { symbol: Text, places: Int }

const metric_scales: List<Scale> = [
  Scale { symbol: "kPa", places: 0 },
  Scale { symbol: "bar", places: 2 },
  Scale { symbol: "MPa", places: 3 },
]

const silica_scales: List<Scale> = [
  Scale { symbol: "mg/L", places: 3 },
  Scale { symbol: "µg/L", places: 0 },
]

fn decimal_text(number: Int, places: Int) -> Text {
  digits = number.zero_pad(places + 1)
  point = digits.size - places
  "{digits[..point]}.{digits[point..]}0".without_trailing_zeros()
}

fn Scale.write(self, number: Int) -> Text { decimal_text(number, @places) }

data UnitChoice { pressure: Few, is_ppb: Bool }
type Bound = under | over

data Readings {
  pressure_step: PressureStep,
  silica_step: SilicaStep,
  is_just_over: Bool,
  bound: Bound?,
}

table mark(bound: Bound?) -> Str {
  none         => ""
  some(:under) => "<"
  some(:over)  => ">"
}

fn pressure_at(step: Int) -> Int { 450 + 150 * step }
fn silica_at(step: Int) -> Int { 10_000 * (step + 1) }
fn Readings.pressure(self) -> Int { pressure_at(@pressure_step) }

fn Readings.silica(self) -> Int {
  silica_at(@silica_step) + if @is_just_over { 1 } else { 0 }
}

// `readings` is a position in the World's list of them. With none, the report is incomplete.
data Written { id: Few, readings: Few? }
type SomeWritten = List<Written> where 1 <= it.size <= 3

// The last two have one analyte to a row. The CSV file has rows for the pressures, and the page has
// a column.
type Layout = lines | csv | html | analyte_csv | analyte_html

type Quirk =
  | bare_silica      // in the table's unit, which isn't written
  | thousands_point  // if the silica is in µg/L
  | ditto_marks      // for the notes of a CSV file's first two rows
  | flowed           // if it's in lines
  | lone_sign        // in the last report's note, if there's a silica column
  | pressure_point   // marks the thousands, if the pressure is in psi or kPa
  | second_id        // below the first report's id, if it's in lines

data Document {
  layout: Layout,
  units: UnitChoice,
  reports: SomeWritten,
  quirk: Quirk?,
  prefers_own_labels: Bool,
  has_wrong_unit: Bool,  // in the last report's unit cell, if there's a silica column
}

// Beside bare silica it's an unknown unit, and otherwise the one that the heading doesn't have.
fn Document.unit_cell(self, position: Int) -> Str {
  if not (@has_wrong_unit and @layout is :csv | :html and position == @reports.size - 1) {
    return ""
  }

  if @quirk == :bare_silica { "mval" } else if @units.is_ppb { "g/m3" } else { "ppbw" }
}

fn Document.has_second_id(self, position: Int) -> Bool {
  @quirk == :second_id and @layout == :lines and position == 0
}

fn Document.has_ditto_marks(self) -> Bool {
  @quirk == :ditto_marks and @layout == :csv and @reports.size >= 2
}

fn Document.has_lone_sign(self, position: Int) -> Bool {
  @quirk == :lone_sign and @layout is :csv | :html and position == @reports.size - 1
}

type Body = single(Document) | plain_and_html(Document) | cover_note
type Attachment = file(Document) | forwarded(Document) | pdf | logo
type Attachments = List<Attachment> where it.size <= 2

// Mail is sent an hour before, at or an hour after the start of 4 January in UTC.
const times_in_utc: List<Str> = ["2027-01-03 23:00", "2027-01-04 00:00", "2027-01-04 01:00"]

// Dates that are written in this form sort as text.
fn is_shown(hour: Int?, since: Str?) -> Bool {
  not (hour is some(known) and since is some(day) and times_in_utc[known] < day)
}

data Mail {
  hour: Few?,
  is_in_paris: Bool,
  subject_units: UnitChoice?,
  body: Body,
  attachments: Attachments,
}

type Mailbox = List<Mail> where it.size <= 8

data LimitRow { pressure_step: PressureStep, silica_step: SilicaStep }
type LimitRows = List<LimitRow> where it.size <= 4

pub data World {
  is_metric: Bool,
  has_own_labels: Bool,
  table_units: UnitChoice,
  first_row: LimitRow,
  other_rows: LimitRows,
  readings: [Readings; 3],
  mailbox: Mailbox,
}

fn World.scales(self, units: UnitChoice) -> (Scale, Scale) {
  (
    if @is_metric { metric_scales[units.pressure] } else { Scale { symbol: "psig", places: 0 } },
    silica_scales[if units.is_ppb { 1 } else { 0 }],
  )
}

// Returns each row's pressure and limit, in no order.
fn World.rows(self) -> List<(Int, Int)> {
  var rows = List<(Int, Int)>()
  for row in @other_rows + [@first_row] {
    pressure = pressure_at(row.pressure_step)
    if rows.all(other => other.0 != pressure) { rows.push((pressure, silica_at(row.silica_step))) }
  }

  rows
}

pub fn World.limits_file(self) -> Text {
  (pressure, silica) = @scales(@table_units)
  rows = @rows().map(row => "{pressure.write(row.0)},{silica.write(row.1)}\n")
  "pressure ({pressure.symbol}),limit ({silica.symbol})\n{rows.join("")}"
}

// Each has a known label, the lab's own and its meaning.
const own_labels: List<(Str, Str, Str)> = [
  ("Sample ID", "Bottle", "sample"),
  ("sample", "LAB_REF", "sample"),
  ("Pressure", "Steam drum", "pressure"),
  ("SiO2", "Si reactive", "silica"),
  ("Parameter", "Determinand", "analyte"),
  ("Value", "Final", "result"),
  ("Units", "UoM", "unit"),
]

pub fn World.labels_file(self) -> Text? {
  if not @has_own_labels { return none }
  "label,means\n{own_labels.map(label => "{label.1},{label.2}\n").join("")}"
}

fn part(content_type: Str, body: Str) -> Text { "Content-Type: {content_type}\n\n{body}" }

fn multipart(kind: Str, parts: [Text]) -> Text {
  body = parts.map(inner => "--{kind}\n{inner}\n").join("")
  part("multipart/{kind}; boundary={kind}", "{body}--{kind}--\n")
}

fn World.subject(self, mail: Mail) -> Text {
  if mail.subject_units is some(units) { "Results in {@scales(units).1.symbol}" } else { "Results" }
}

fn World.has_pressure_point(self, document: Document, readings: Readings) -> Bool {
  document.quirk == :pressure_point
    and @scales(document.units).0.symbol is "psig" | "kPa"
    and readings.pressure() >= 1000
}

fn World.pressure_text(self, document: Document, readings: Readings) -> Text {
  if @has_pressure_point(document, readings) {
    readings.pressure().with_commas().replace(",", ".")
  } else {
    @scales(document.units).0.write(readings.pressure())
  }
}

fn World.silica_text(self, document: Document, readings: Readings) -> Text {
  silica = readings.silica()
  mark(readings.bound) + match document.quirk {
    some(:bare_silica) => @scales(@table_units).1.write(silica)
    some(:thousands_point) if document.units.is_ppb =>
      "{silica / 1000}.{(silica % 1000).zero_pad(3)}"
    else => @scales(document.units).1.write(silica)
  }
}

// Returns the content type and the text.
fn World.write(self, document: Document) -> (Text, Text) {
  var (content_type, text) = @write_in_known_labels(document)
  if @has_own_labels and document.prefers_own_labels {
    for (known, own, _) in own_labels { text = text.replace(known, own) }
  }

  (content_type, text)
}

fn World.write_in_known_labels(self, document: Document) -> (Text, Text) {
  (pressure_scale, silica_scale) = @scales(document.units)
  pressure_label = "Pressure ({pressure_scale.symbol})"
  silica_label = if document.quirk == :bare_silica {
    "SiO2"
  } else {
    "SiO2 ({silica_scale.symbol})"
  }

  var rows = "", last_rows = ""
  for position, report in document.reports {
    readings = @readings[report.readings else 0]
    pressure = @pressure_text(document, readings)
    silica = if report.readings is none { "" } else { @silica_text(document, readings) }
    sign = if document.has_lone_sign(position) { ">" } else { "" }
    note = if document.has_ditto_marks() and position < 2 { "\"" } else { sign }
    unit = document.unit_cell(position)
    second_id = if document.has_second_id(position) { "Sample no: 1\n" } else { "" }
    escaped = silica.replace("<", "&lt;")
    last_rows = "S{report.id},pH,9.4,\nS{report.id},{silica_label},{silica},\n{last_rows}"
    rows.add(match document.layout {
      :lines => "Sample ID: S{report.id}\n{second_id}Pressure: {pressure} {pressure_scale.symbol}\n{silica_label}: {silica}\n"
      :csv => "{silica},{unit},S{report.id},{pressure},{note}\n"
      :html => "<tr><td>S{report.id}<td>{pressure}<td>{escaped}<td>{unit}<td>{note}"
      :analyte_csv => "S{report.id},Pressure,{pressure},{pressure_scale.symbol}\n"
      :analyte_html => "<tr><td>{silica_label}<td>{escaped}<td>S{report.id}<td>{pressure}"
    })
  }

  match document.layout {
    // A blank reading ends in a space, which a sender of flowed mail takes off.
    :lines if document.quirk == :flowed =>
      ("text/plain; format=flowed; delsp=yes", rows.replace(" \n", "\n").replace("0", " \n0"))
    :lines => ("text/plain", rows)
    :csv => ("text/csv", "{silica_label},Units,sample,{pressure_label},note\n{rows}")
    :html => (
      "text/html",
      "<table><tr><th>Sample<th>{pressure_label}<th>{silica_label}<th>Units<th>note{rows}</table>",
    )
    :analyte_csv => ("text/csv", "Sample ID,Parameter,Value,Units\n{rows}{last_rows}")
    :analyte_html =>
      ("text/html", "<table><tr><th>Parameter<th>Value<th>sample<th>{pressure_label}{rows}</table>")
  }
}

fn World.document_part(self, document: Document) -> Text {
  (content_type, text) = @write(document)
  part(content_type, text)
}

// Both versions of a body say the same, so neither has what the other can't, or would word
// otherwise.
fn Document.as_version(self, layout: Layout) -> Document {
  is_shared = @quirk is not some(:lone_sign | :pressure_point | :second_id)
  Document { ..self, layout, quirk: if is_shared { @quirk } else { none }, has_wrong_unit: false }
}

fn World.message(self, mail: Mail) -> Text {
  body = match mail.body {
    :single(document) => @document_part(document)
    :plain_and_html(document) => multipart("alternative", [
      @document_part(document.as_version(:lines)),
      @document_part(document.as_version(:html)),
    ])
    :cover_note => part("text/plain", "Please see the attachments.")
  }

  attachments = mail.attachments.map(attachment => match attachment {
    :file(document) => {
      (content_type, text) = @write(document)
      "Content-Transfer-Encoding: base64\n{part("{content_type}; name=results", codec.base64(text))}"
    }
    :forwarded(document) =>
      part("message/rfc822; name=mail", "Date: 1 Jan 2020 00:00 +0000\n{@document_part(document)}")
    :pdf => part("application/pdf; name=scan.pdf", "%PDF")
    :logo => "Content-ID: <logo>\n{part("image/png", "PNG")}"
  })

  date = match mail.hour {
    none => ""
    some(hour) if mail.is_in_paris => "Date: 4 Jan 2027 0{hour}:00 +0100\n"
    some(0) => "Date: 3 Jan 2027 23:00 +0000\n"
    some(hour) => "Date: 4 Jan 2027 0{hour - 1}:00 +0000\n"
  }

  content = if attachments.is_empty() { body } else { multipart("mixed", [body] + attachments) }
  "From lab@lab.example\nSubject: {@subject(mail)}\n{date}{content}\n\n"
}

pub fn World.mailbox_file(self) -> Text { @mailbox.map(mail => @message(mail)).join("") }

data Found { message: Int, hour: Int?, id: Int, pressure: Int, silica: Int, bound: Bound? }
data Contents { reports: List<Found> = [], bare_count: Int = 0, problems: List<Text> = [] }

// A CSV body counts as an attachment with no name.
fn Document.prefix_as_body(self) -> Str {
  if @layout is :csv | :analyte_csv { "attachment text/csv: " } else { "" }
}

// Returns a unit of silica that the mail names anywhere, and that isn't the table's.
fn World.other_unit(self, mail: Mail) -> Text? {
  var documents = List<Document>()
  if mail.body is :single(document) { documents.push(document) }
  if mail.body is :plain_and_html(document) { documents.push(document.as_version(:lines)) }
  for attachment in mail.attachments {
    if attachment is :file(document) | :forwarded(document) { documents.push(document) }
  }

  var named = List<UnitChoice>()
  for document in documents.filter(document => document.quirk != :bare_silica) {
    named.push(document.units)
    if not document.unit_cell(document.reports.size - 1).is_empty() {
      named.push(UnitChoice { ..document.units, is_ppb: not document.units.is_ppb })
    }
  }

  if mail.subject_units is some(units) { named.push(units) }
  @scales(try named.first_where(units => units.is_ppb != @table_units.is_ppb)).1.symbol
}

// Returns the positions of the written reports that are read as one with this one.
fn Document.joined_with(self, position: Int) -> List<Int> {
  if @layout is not :analyte_csv | :analyte_html { return [position] }
  List
    .filled_by(@reports.size, at => Int(at))
    .filter(at => @reports[at].id == @reports[position].id)
}

fn World.refusal(self, mail: Mail, document: Document, position: Int) -> Text? {
  if document.has_ditto_marks() and position == 0 { return "a quoted cell may hide other rows" }
  if document.has_lone_sign(position) { return "a sign is in a cell of its own" }
  if document.joined_with(position).size > 1 { return "the pressure is given more than once" }
  (pressure_scale, silica_scale) = @scales(document.units)
  readings = @readings[document.reports[position].readings else 0]
  if @has_pressure_point(document, readings) {
    pressure = @pressure_text(document, readings)
    shown = if document.layout is :lines | :analyte_csv {
      "\"{pressure} {pressure_scale.symbol}\""
    } else {
      "({pressure_scale.symbol}) \"{pressure}\""
    }

    return "the pressure {shown} has a point that could mark thousands or decimals"
  }

  if document.reports[position].readings is none { return "the silica is missing" }
  silica = @silica_text(document, readings)
  unit_cell = document.unit_cell(position)
  if unit_cell == "mval" { return "the silica \"{silica} mval\" has an unknown unit" }
  if not unit_cell.is_empty() {
    shown = "({silica_scale.symbol}) \"{silica} {unit_cell}\""
    return "the silica {shown} isn't in the unit that its label names"
  }

  if document.quirk == :bare_silica and @other_unit(mail) is some(unit) {
    return "the silica \"{silica}\" has no unit, and may be in {unit}"
  }

  if document.quirk == :thousands_point and document.units.is_ppb {
    return "the silica (µg/L) \"{silica}\" has a point that could mark thousands or decimals"
  }

  none
}

fn World.add_problem(self, edit contents: Contents, message: Int, reason: Str) {
  contents.problems.push("#{message} {@subject(@mailbox[message - 1])} {reason}")
}

fn World.add_document(
  self,
  edit contents: Contents,
  message: Int,
  document: Document,
  prefix: Str,
) {
  mail = @mailbox[message - 1]
  for position, report in document.reports {
    if document.has_ditto_marks() and position == 1 { continue }
    if document.joined_with(position)[0] != position { continue }
    if document.has_second_id(position) {
      @add_problem(edit contents, message, "{prefix}the sample id is given more than once")
      continue
    }

    if @refusal(mail, document, position) is some(reason) {
      @add_problem(edit contents, message, "{prefix}sample S{report.id}: {reason}")
      continue
    }

    readings = @readings[report.readings else panic("it would have been refused")]
    if document.quirk == :bare_silica { contents.bare_count += 1 }
    contents.reports.push(Found {
      message,
      hour: mail.hour.map(hour => Int(hour)),
      id: report.id,
      pressure: readings.pressure(),
      silica: readings.silica(),
      bound: readings.bound,
    })
  }
}

// Returns all the reports, but counts and lists only what's in recent mail.
fn World.contents(self, since: Str?) -> Contents {
  var contents = Contents {}
  for position, mail in @mailbox {
    message = position + 1
    before = copy contents
    match mail.body {
      :single(document) =>
        @add_document(edit contents, message, document, document.prefix_as_body())
      :plain_and_html(document) =>
        @add_document(edit contents, message, document.as_version(:lines), "")
      :cover_note => if mail.attachments.all(attachment => attachment is :logo) {
        @add_problem(edit contents, message, "no report was found")
      }
    }

    for attachment in mail.attachments {
      match attachment {
        :file(document) => @add_document(edit contents, message, document, "attachment results: ")
        :forwarded(document) => @add_document(
          edit contents,
          message,
          document,
          "attachment mail: {document.prefix_as_body()}",
        )
        :pdf => @add_problem(
          edit contents,
          message,
          "attachment scan.pdf: this kind of file can't be read",
        )
        :logo => {}
      }
    }

    if not is_shown(mail.hour, since) {
      contents = Contents { ..before, reports: contents.reports }
    }
  }

  contents
}

// Returns the limit as a fraction: a numerator and a denominator.
fn World.limit(self, pressure: Int) -> (Int, Int)? {
  (low, low_limit) = try @rows().filter(row => row.0 <= pressure).max()
  (high, high_limit) = try @rows().filter(row => row.0 >= pressure).min()
  if low == high { return (low_limit, 1) }
  (low_limit * (high - low) + (high_limit - low_limit) * (pressure - low), high - low)
}

// Returns whether each of the levels that the report allows is above the limit. The limit is a
// fraction, so the levels nearest to a bound are taken at half of its smallest step.
fn Found.is_above(self, numerator: Int, denominator: Int) -> List<Bool> {
  half_steps = 2 * @silica * denominator
  levels: List<Int> = match @bound {
    none => [half_steps]
    some(:under) => [0, half_steps - 1]
    some(:over) => [half_steps + 1, 1_000_000_000_000]
  }

  levels.map(level => level > 2 * numerator)
}

fn section(title: Str, headings: Str, rows: [Text]) -> Text {
  if rows.is_empty() { "" } else { "\n{title}\n{headings}\n{rows.join("\n")}\n" }
}

fn counted(count: Int, noun: Str) -> Text { "{count} {noun}{if count == 1 { "" } else { "s" }}" }

// Returns the exit code, and the output with one space between its columns.
pub fn World.expected(self, since: Str?) -> (Int, Text) {
  (pressure, silica) = @scales(@table_units)
  Contents { reports, bare_count, problems } = @contents(since)
  var at_risk = List<Text>()
  var conflicts = List<Text>()
  var outside = List<Text>()
  var unsure = List<Text>()
  var copies = List<Text>()
  var earlier = List<Found>()
  for hour in [some(0), some(1), some(2), none] {
    sent = if hour is some(known) { times_in_utc[known] } else { "unknown" }
    for found in reports.filter(report => report.hour == hour) {
      row = "#{found.message} {sent} S{found.id} {pressure.write(found.pressure)} {mark(found.bound)}{silica.write(found.silica)}"
      same_id = earlier.filter(other => other.id == found.id)
      earlier.push(found)
      if not is_shown(hour, since) { continue }
      if same_id.first_where(
        other => other.pressure == found.pressure
          and other.silica == found.silica
          and other.bound == found.bound
      ) is some(kept) {
        copies.push("{row} #{kept.message}")
        continue
      }

      if same_id.first() is some(first) {
        conflicts.push(
          "{row} {pressure.write(first.pressure)} and {mark(first.bound)}{silica.write(first.silica)} in #{first.message}"
        )
      }

      match @limit(found.pressure) {
        none => outside.push(row)
        some((numerator, denominator)) => {
          limit = decimal_text(numerator * 10.pow(6 - silica.places) / denominator, 6)
          is_above = found.is_above(numerator, denominator)
          if not is_above.has(false) {
            at_risk.push("{row} {limit}")
          } else if is_above.has(true) {
            unsure.push("{row} {limit}")
          }
        }
      }
    }
  }

  pressures = @rows().map(row => row.0).sorted().map(number => pressure.write(number))
  range = "{pressures[0]} to {pressures[pressures.size - 1]} {pressure.symbol}"
  headings = "Message Sent (UTC) Sample Pressure ({pressure.symbol}) Silica ({silica.symbol})"
  notice = "In {counted(bare_count, "report")}, a reading had no unit and was taken to be in the table's.\n"
  report_count = reports.count(report => is_shown(report.hour, since))
  message_count = @mailbox.count(mail => is_shown(mail.hour, since))
  older = counted(@mailbox.size - message_count, "message")
  not_shown = "Not shown: {older} sent before {since else ""}.\n"
  output = "Found {counted(report_count, "report")} in {counted(message_count, "message")}: "
    + "{report_count - copies.size} kept, {at_risk.size} at risk.\n"
    + (if message_count == @mailbox.size { "" } else { not_shown })
    + (if bare_count == 0 { "" } else { notice })
    + section("At risk of steam carryover", "{headings} Limit ({silica.symbol})", at_risk)
    + section("Conflicts", "{headings} First reported as", conflicts)
    + section("Not checked: pressure outside {range}", headings, outside)
    + section(
      "Not checked: silica may be on either side of its limit",
      "{headings} Limit ({silica.symbol})",
      unsure,
    )
    + section("Not checked: couldn't be read", "Message Subject Reason", problems)
    + section("Duplicates dropped", "{headings} Copy of", copies)
  needs_a_look =
    report_count == 0 or conflicts.size + outside.size + unsure.size + problems.size > 0
  (if not at_risk.is_empty() { 1 } else if needs_a_look { 3 } else { 0 }, output)
}
