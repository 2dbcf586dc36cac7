import codec
import time
import ./amounts

fn report(id: Str) -> Text { "Sample ID: {id}\nPressure: 600 psig\nSilica: 12 mg/L\n" }

fn part(content_type: Str, body: Str) -> Text { "Content-Type: {content_type}\n\n{body}" }

fn encoded_part(content_type: Str, encoding: Str, body: Str) -> Text {
  "Content-Transfer-Encoding: {encoding}\n{part(content_type, body)}"
}

fn multipart(kind: Str, parts: [Text]) -> Text {
  body = parts.map(each_part => "--{kind}\n{each_part}\n").join("")
  part("multipart/{kind}; boundary={kind}", "{body}--{kind}--\n")
}

fn plain_and_html(plain: Str, rich: Str) -> Text {
  multipart("alternative", [part("text/plain", plain), part("text/html", "<pre>{rich}</pre>")])
}

fn received(message: [u8], received_at: Moment? = none) -> Inbox {
  var inbox = Inbox.new(Units { pressure: :psi, silica: :ppm })
  inbox.add(mbox.Message { bytes: concat([message, "\n"]), received_at })
  inbox
}

// Returns the id of each report, and then the reason for each problem.
fn contents(message: [u8]) -> List<Text> {
  inbox = received(message)
  inbox.reports.map(found => found.sample.id) + inbox.problems.map(problem => problem.reason)
}

// Messages and their dates

test "a message keeps its date and its count of assumed units, even if it has no report" {
  (body, assumed_unit_count) = each(("Call me", 0), ("Sample: A\nPressure: 600\nSilica: 3", 1))
  inbox = received("Date: 4 Jan 2027 10:00 +0100\n\n{body}", received_at: Moment.epoch())
  expect inbox.messages
    == [Message { sent_at: time.parse("2027-01-04T09:00:00Z"), assumed_unit_count }]
}

test "a folder's own data is passed over only at the start of the mailbox" {
  var inbox = Inbox.new(Units { pressure: :psi, silica: :ppm })
  for header in ["X-IMAP: 1 2", "Subject: Results", "X-IMAP: 1 2"] {
    inbox.add(mbox.Message { bytes: concat(["{header}\n\n", report("A")]) })
  }

  expect inbox.messages.size == 2 and inbox.reports.size == 2
}

fn sent_at(header: Str) -> Text {
  inbox = received("{header}\n\n{report("A")}", received_at: time.parse("2027-01-06T00:00:00Z"))
  time.format(inbox.reports[0].sent_at else panic("it has a date"))
}

test sent_at {
  "Date: Tue, 5 Jan 2027 10:00:00 +0200" => "2027-01-05T08:00:00.000Z"
  "Date: Tue, 5 Jan 2027 10:00:00"       => "2027-01-06T00:00:00.000Z"
  "Date: soon"                           => "2027-01-06T00:00:00.000Z"
  "Subject: no date"                     => "2027-01-06T00:00:00.000Z"
}

// Bodies and attachments

test "a body is decoded" {
  expect contents(encoded_part("text/plain", "base64", codec.base64(report("A")))) == ["A"]
  latin1 = "Sample: K=F6ln\nPressure: 600\nSilica: 1=\n20 =B5g/L\n"
  content_type = each("text/plain; charset=iso-8859-1", "text/plain")
  [found] = received(encoded_part(content_type, "quoted-printable", latin1)).reports
    else panic("there's one report")
  expect found.sample
    == review.Sample { id: "Köln", pressure: 600, silica: amounts.Level { amount: 0.12 } }
}

test "the body, attached text and forwarded mail are each read once" {
  message = multipart("mixed", [
    part("text/plain", report("A")),
    part("text/plain; name=b", report("B")),
    part("application/octet-stream; name=C.TXT", report("C")),
    part("message/rfc822", multipart("related", [part("text/plain", report("D"))])),
  ])
  expect contents(message) == ["A", "B", "C", "D"]
}

test "a CSV file is known by its name or its type" {
  content_type = each("text/csv", "application/vnd.ms-excel; name=a.CSV", "text/plain; name=a.csv")
  message = multipart("mixed", [
    part("text/plain", "See the attachment."),
    part(content_type, "\u{feff}Sample,Pressure,Silica\nA,600,3\n"),
  ])
  expect contents(message) == ["A"]
}

test "whatever might hide a report is listed" {
  expect contents("Subject: Lunch\n\nAt noon?\n") == ["no report was found"]
  message = multipart("mixed", [
    part("text/plain", report("A")),
    part("application/pdf; name=b.pdf", "%PDF"),
    part("image/png; name=scan.png", "PNG"),
    "Content-ID: <logo>\n{part("image/png; name=logo.png", "PNG")}",
    part("application/pgp-signature", "signed"),
    part("application/octet-stream; name=c.txt", "All is well"),
  ])
  expect contents(message) == [
    "A",
    "attachment b.pdf: this kind of file can't be read",
    "attachment scan.png: this kind of file can't be read",
    "attachment c.txt: no report was found",
  ]
}

test "a picture is passed over only if it's embedded in the body" {
  picture = "Content-ID: <scan>\n{part("image/png; name=scan.png", "PNG")}"
  body = part("text/plain", report("A"))
  expect contents(multipart("mixed", [body, "Content-Disposition: inline\n{picture}"])) == ["A"]
  expect contents(multipart("mixed", [body, "Content-Disposition: Attachment\n{picture}"]))
    == ["A", "attachment scan.png: this kind of file can't be read"]
}

test "damage is listed" {
  damaged = encoded_part("text/plain", "base64", "{codec.base64(report("A"))}!?x")
  expect contents(damaged) == ["a part's Base64, quoted-printable or uuencode is damaged"]
  cut_short = multipart("mixed", [part("text/plain", report("A"))]).trim_suffix("--mixed--\n")
  expect contents(cut_short) is ["A", reason] and reason.starts_with("the message is malformed")
}

type Place = plain_body | html_body | both_bodies | text_file | html_file | csv_file | forwarded

test "a report is checked or listed once, wherever it is in a message" (
  reports: List<(Place, Bool)>,
) {
  var plain = "", rich = "", attachments = List<Text>(), readable = List<Text>()
  for number, (place, is_readable) in reports {
    id = "S{number}"
    if is_readable { readable.push(id) }
    silica = if is_readable { "12 mg/L" } else { "pending" }
    lines = report(id).replace("12 mg/L", silica)
    if place is :plain_body | :both_bodies { plain.add(lines) }
    if place is :html_body | :both_bodies { rich.add(lines) }
    match place {
      :text_file => attachments.push(part("text/plain; name=a", lines))
      :html_file =>
        attachments.push(part("application/octet-stream; name=a.htm", lines.replace("\n", "<h3>")))
      :csv_file => attachments.push(
        encoded_part(
          "text/csv",
          "base64",
          codec.base64("Sample,Pressure,Silica\n{id},600,{silica}"),
        )
      )
      :forwarded => attachments.push(part("message/rfc822", plain_and_html("See below.", lines)))
      :plain_body | :html_body | :both_bodies => {}
    }
  }

  inbox = received(multipart("mixed", [plain_and_html(plain, rich)] + attachments))
  expect inbox.reports.map(found => found.sample.id).sorted() == readable.sorted()
  expect inbox.problems.size == if reports.is_empty() { 1 } else { reports.size - readable.size }
  for number, (_, is_readable) in reports {
    expect inbox.problems.any(problem => problem.reason.contains("sample S{number}:"))
      != is_readable
  }
}

// Versions of a body

test "a report is counted once, whichever versions of the body have it" {
  plain = part("text/plain", each(report("A"), "Please view this as HTML.", "Sample: A\n600 12"))
  rich = part("text/html", report("A").replace("\n", "<br>"))
  expect contents(multipart("alternative", [plain, rich])) == ["A"]
  expect contents(rich) == ["A"]
}

test "a bad report that's only in the HTML version is listed" {
  rich = part("text/html", "<pre>{report("A")}Sample: B</pre>")
  expect contents(multipart("alternative", [part("text/plain", report("A")), rich]))
    == ["A", "sample B: the pressure is missing"]
}

test "a report that's in only one version is checked" {
  expect contents(plain_and_html(report("A"), report("B"))) == ["A", "B"]
  expect contents(plain_and_html(report("A"), report("A").replace("12", "99"))) == ["A", "A"]
  two_bodies = [plain_and_html(report("A"), "Hello"), plain_and_html("Hello", report("B"))]
  expect contents(multipart("mixed", two_bodies)) == ["A", "B"]
  three_versions = ["A", "B", "C"].map(id => part("text/plain", report(id)))
  expect contents(multipart("alternative", three_versions)) == ["A", "B", "C"]
}

test "what's unreadable in the lesser version is listed, unless the other has read it" {
  both = report("A") + report("C")
  expect contents(plain_and_html("{report("A")}Sample: B", both))
    == ["A", "C", "sample B: the pressure is missing"]
  expect contents(plain_and_html("Sample  Pressure  Silica\nA  600  12\nC  600  12", both))
    == ["A", "C"]
  damaged = encoded_part("text/plain", "base64", "{codec.base64(report("A"))}!?x")
  expect contents(multipart("alternative", [damaged, part("text/html", "<pre>{both}")]))
    == ["A", "C", "a part's Base64, quoted-printable or uuencode is damaged"]
}

test "a reading that can't be read isn't explained away by the other version's" {
  for silica in ["&ge;200 mg/L", "<s>12 mg/L</s>"] {
    expect contents(plain_and_html(report("A"), report("A").replace("12 mg/L", silica)))
        is ["A", reason]
      and reason.starts_with("sample A: the silica")
  }
}

test "a plain version with each cell on a line of its own is a mangled copy" {
  cells = report("A").replace(": ", each(":\n\n", "\n\n"))
  expect contents(plain_and_html(cells, report("A"))) == ["A"]
}

// What a line or a cell has for one field.
type Entry = absent | blank | usual | higher | over_range

fn Entry.text(self, usual: Int) -> Text {
  match self {
    :absent | :blank => ""
    :usual => "{usual}"
    :higher => "{usual + 87}"
    :over_range => ">{usual}"
  }
}

type Silicas = List<Entry> where 1 <= it.size <= 2

test "a version with another silica reading never passes unseen" (
  has_id: Bool,
  pressure: Entry,
  silicas: Silicas,
  is_table: Bool,
) {
  if not silicas.any(silica => silica is :higher | :over_range) { return }
  id = if has_id { "A" } else { "" }
  var other = ""
  if is_table {
    other.add("<table><tr><th>Sample<th>Pressure<th>Silica<tr><td>{id}")
    if pressure != :absent { other.add("<td>{pressure.text(600)}") }
    for silica in silicas { other.add("<td>{silica.text(12)}") }
  } else {
    if has_id { other.add("Sample: A\n") }
    if pressure != :absent { other.add("Pressure: {pressure.text(600)}\n") }
    for silica in silicas { other.add("Silica: {silica.text(12)}\n") }
  }

  inbox = received(plain_and_html(report("A"), other))

  // With one cell missing and one added, the row lines up, and its 99 is a pressure.
  if is_table and has_id and pressure == :absent and silicas == [:higher, :usual] {
    expect inbox.reports.map(found => found.sample.pressure) == [600, 99]
    return
  }

  expect not inbox.problems.is_empty()
    or inbox.reports.any(found => amounts.show_level(found.sample.silica) is "99" | ">12")
}

// Uuencoded files

// A file with the report "Sample: U", "Pressure: 600" and "Silica: 99".
const uuencoded = "begin 644 u.txt\nC4V%M<&QE.B!5\"E!R97-S=7)E.B`V,#`*4VEL:6-A.B`Y.0H`\n`\nend\n"

test "text with a uuencoded file in it is read once" {
  text = "{report("B")}begin 644 c.pdf\n$)5!$1@``\n`\nend\n{report("D")}"
  expect contents(part("text/plain", text))
    == ["B", "D", "attachment c.pdf: this kind of file can't be read"]
  attached = [part("text/plain", report("A")), part("text/plain; name=b.txt", text)]
  expect contents(multipart("mixed", attached))
    == ["A", "B", "D", "attachment b.txt: a uuencoded file in it can't be read"]
}

test "a uuencoded file in a text attachment is listed" {
  attachment = part("text/plain; name=a.txt", report("A") + uuencoded)
  expect contents(multipart("mixed", [part("text/plain", "Hello"), attachment]))
    == ["A", "attachment a.txt: a uuencoded file in it can't be read"]
}

test "a uuencoded file is read or listed, in any kind of text" {
  content_type = each(
    "text/plain",
    "text/plain; name=a.txt",
    "application/octet-stream; name=a.txt",
    "text/csv",
    "text/html",
  )

  quoted = uuencoded.lines().map(line => "> {line}\n").join("")
  var text = report("A") + each(uuencoded, quoted)
  if content_type == "text/html" {
    text = "<pre>{text.replace("&", "&amp;").replace("<", "&lt;")}"
  }

  document = each(
    part(content_type, text),
    encoded_part(content_type, "base64", codec.base64(text)),
    encoded_part(content_type, "quoted-printable", text.replace("=", "=3D")),
  )

  found = contents(
    each(
      document,
      multipart("mixed", [part("text/plain", "Hello"), document]),
      multipart("alternative", [document, part("text/plain", report("A") + report("B"))]),
      part("message/rfc822", document),
    )
  )
  expect found.has("A") and found.any(item => item == "U" or item.contains("uuencoded"))
}

// Forwarded mail

test "a forwarded message that's cut off is listed" {
  whole = multipart("related", [part("text/plain", "Sample: A\nPressure: 600\nSilica: 125")])
  found = contents(multipart("mixed", [part("message/rfc822", whole.cut_text("5\n--").0)]))
  expect found is ["A", reason] and reason.contains("the message is malformed")
}

test "a forwarded message is read if it's in Base64" {
  forwarded =
    encoded_part("message/rfc822", "base64", codec.base64(part("text/plain", report("A"))))
  expect contents(multipart("mixed", [forwarded])) == ["A"]
}

test "a message gives the same reports and problems when it's forwarded" {
  whole = multipart("related", [part("text/plain", report("A")), part("text/html", report("B"))])
  lines = whole.lines()
  message = "{lines[..each(1..=lines.size)].join("\n")}\n"
  forwarded = each(
    part("message/rfc822; name=a.eml", message),
    encoded_part("message/rfc822; name=a.eml", "base64", codec.base64(message)),
    encoded_part("message/global; name=a.eml", "quoted-printable", message.replace("=", "=3D")),
    encoded_part("application/octet-stream; name=a.eml", "base64", codec.base64(message)),
  )

  found = contents(multipart("mixed", [forwarded]))
  expect Set.of(found.map(item => Text(item.trim_prefix("attachment a.eml: "))))
    == Set.of(contents(message))
}

test "mail that's forwarded without end is listed" {
  found = contents("{"Content-Type: message/rfc822\n\n".repeat(120)}\n{report("A")}")
  expect found.any(item => item.ends_with("it's forwarded too many times"))
}

// Markup in an id

test "markup doesn't change an id" {
  expect contents(plain_and_html(report("*B-1*"), report("<b>B-1</b>"))) == ["B-1"]
  expect contents(part("text/plain", report("B-1*"))) == ["B-1*"]
  wrapped = "<p>Sample ID: Boiler\n    1<p>Pressure: 600<p>Silica: 12"
  expect contents(part("text/html", wrapped)) == ["Boiler 1"]
}

test "an id reads as it looks, however the lines are set in bold" {
  id = each("B-1", "Boiler 1", "B-1*", "4*5")
  (bullet, star) = (each("", "* ", "> * ", "\u{2022} "), each("*", "**"))
  form = each("L: V", "*L*: V", "*L:* V", "*L: *V", "L: *V*", "L:* V*", "*L: V*", "*L:* *V*")

  // An id's own star can't be told from those around it.
  if id.has('*') and form.ends_with("*") { return }
  lines = [("Sample", id), ("Pressure", "600"), ("Silica", "12")].map(((label, value)) => {
    bullet + form.replace("*", star).replace("L", label).replace("V", value)
  })

  inbox = received(part("text/plain", "{lines.join("\n")} ppm"))
  expect inbox.reports.map(found => found.sample)
    == [review.Sample { id, pressure: 600, silica: amounts.Level { amount: 12 } }]
}

test "an id reads as it looks, however its HTML is written" {
  space = each(" ", "\n", " \n    ", "\n\t", "&#13;\n", "\n  <b>\n  </b>", "\n\n")
  joint = each("", "<wbr>", "<b>", "<code>", "<nobr>", "<!-- -->")
  id = "Boiler{space}B-{joint}1"
  block = each("p", "div", "li", "section", "center", "address")
  lines = ["Sample{space}ID: {id}", "Sample{space}date: 4 Jan", "Pressure: 600", "Silica: 12"]
  source = each(
    lines.map(line => "<{block}>{line}</{block}>").join(""),
    "<table><tr><th>Sample<th>Pressure<th>Silica<tr><td>{space}{id}{space}<td>600<td>12</table>",
  )
  expect contents(part("text/html", source)) == ["Boiler B-1"]
}

// Units that a message names

// The outer message forwards the second and the third, and the third forwards the fourth.
type Level = Int where 0 <= it <= 3
type Spot = subject | file_name | type_name | picture_name | text(Place)
data Mention { level: Level, spot: Spot, unit: amounts.Unit }
type Mentions = List<Mention> where it.size <= 3

data Draft { subject: Text = "", plain: Text = "", rich: Text = "", files: List<Text> = [] }

fn Draft.add(edit self, place: Place, text: Str) {
  if place is :plain_body | :both_bodies { @plain.add(text) }
  if place is :html_body | :both_bodies { @rich.add(text) }
  match place {
    :text_file => @files.push(part("text/plain; name=a", text))
    :html_file => @files.push(part("text/html; name=a", "<pre>{text}"))
    :csv_file => @files.push(part("text/csv", text))
    :forwarded => @files.push(part("message/rfc822", part("text/plain", text)))
    :plain_body | :html_body | :both_bodies => {}
  }
}

fn Draft.mention(edit self, spot: Spot, unit: Str) {
  pdf = part("application/pdf", "%PDF")
  match spot {
    // That's past what's shown of a subject.
    :subject => @subject.add(" {"Results ".repeat(10)}=?utf-8?B?{codec.base64("({unit})")}?=")
    :file_name => @files.push("Content-Disposition: attachment; filename=\"in {unit}.pdf\"\n{pdf}")
    :type_name => @files.push(part("application/pdf; name=r_{unit.replace("/", "")}.pdf", "%PDF"))
    :picture_name => @files.push("Content-ID: <a>\n{part("image/png; name=\"{unit}\"", "PNG")}")
    :text(place) => @add(place, "Some results are in {unit}.\n")
  }
}

fn nested(drafts: [Draft], level: Int) -> Text {
  draft = drafts[level]
  forwards: List<Int> = if level == 0 { [1, 2] } else if level == 2 { [3] } else { [] }
  parts = [plain_and_html(draft.plain, draft.rich)]
    + draft.files
    + forwards.map(inner => part("message/rfc822", nested(drafts, inner)))
  body = parts.map(inner => "--m{level}\n{inner}\n").join("")
  "Subject:{draft.subject}\n{part("multipart/mixed; boundary=m{level}", "{body}--m{level}--\n")}"
}

test "a bare number is judged exactly when no part of its message names another unit" (
  mentions: Mentions,
  level: Level,
  place: Place,
  is_pressure_bare: Bool,
  is_silica_bare: Bool,
) {
  var drafts = List.filled(4, Draft {}), text = report("A")
  if is_pressure_bare { text = text.replace(" psig", "") }
  if is_silica_bare { text = text.replace(" mg/L", "") }
  drafts[level].add(place, text)
  for mention in mentions {
    drafts[mention.level].mention(mention.spot, mention.unit.symbol)
  }

  refusals = mentions.filter_map(mention => match mention.unit {
    :kpa | :bar | :mpa if is_pressure_bare =>
      some("sample A: the pressure \"600\" has no unit, and may be in {mention.unit.symbol}")
    :ppb if is_silica_bare => some("sample A: the silica \"12\" has no unit, and may be in µg/L")
    else => none
  })

  found = contents(nested(drafts, 0)).filter(item => item == "A" or item.contains("sample A"))
  if refusals.is_empty() {
    expect found == ["A"]
  } else {
    expect not found.is_empty()
    expect found.all(item => refusals.any(refusal => item.ends_with(refusal)))
  }
}

test "the reason gives the unit that the report's own text names" {
  (own, other) = each(("bar", "kPa"), ("kPa", "bar"))
  text = "{report("A").replace(" psig", "")}Gauge: {own}"
  parts = [part("text/plain", other), part("text/plain; name=a", text)]
  expect contents("Subject: {other}\n{multipart("mixed", parts)}")
    == [`attachment a: sample A: the pressure "600" has no unit, and may be in ` + own]
}

test "a bare number is listed even if another version gives it a unit" {
  (stated, bare) = (report("A"), report("A").replace(" mg/L", ""))
  expect contents(
    "Subject: ppb\n{each(plain_and_html(stated, bare), plain_and_html(bare, stated))}"
  ) == ["A", `sample A: the silica "12" has no unit, and may be in µg/L`]
}

test "a uuencoded file's name may name a unit" {
  text = report("A").replace(" mg/L", "") + uuencoded.replace("u.txt", "ppb.pdf")
  expect contents(part("text/plain", text)) == [
    `sample A: the silica "12" has no unit, and may be in µg/L`,
    "attachment ppb.pdf: this kind of file can't be read",
  ]
}

test "markup and a message's other headers don't name units" {
  rich = "<p class=bar>{report("A").replace(" psig", "").replace("\n", "<br>")}"
  expect contents("From: lab@bar.example\n{part("text/html", rich)}") == ["A"]
}

// Flowed mail

const flowed_type = "text/plain; format=flowed"

type Width = Int where 1 <= it <= 40
type Depth = Int where 0 <= it <= 2

// Wraps a line as an RFC 3676 sender does. Without delsp=yes, it can only break after a space.
fn wrapped(line: Str, width: Width, depth: Depth, deletes_space: Bool) -> Text {
  var pieces: List<Text> = [""]
  for character in line.chars {
    last = pieces[pieces.size - 1]
    if last.size >= width and (deletes_space or last.ends_with(" ")) { pieces.push("") }
    pieces[pieces.size - 1].push_char(character)
  }

  stuffed = pieces.map(piece => {
    needs_stuffing = piece.starts_with(" ") or piece.starts_with(">") or depth == 1
    ">".repeat(depth) + (if needs_stuffing { " " } else { "" }) + piece
  })

  stuffed.join(if deletes_space { " \n" } else { "\n" })
}

// These could pass for a label, a quote mark, a bullet or a reading at the start of a line.
const id_words: List<Text> = ["B-1", "bottle", "sample", "silica", ">", "-", "45", "Köln", "at:"]
type IdWord = Int where 0 <= it <= 8
type IdWords = List<IdWord> where 1 <= it.size <= 6

test "the width at which flowed mail was wrapped never changes a sample" (
  reports: List<(IdWords, u16, u16)>,
  width: Width,
  depth: Depth,
  deletes_space: Bool,
  is_csv: Bool,
) {
  if reports.is_empty() { return }
  samples = reports.map(((words, pressure, silica)) => review.Sample {
    id: words.map(word => id_words[word]).join(" "),
    pressure: amounts.Number.units(Int(pressure) * 100_000),
    silica: amounts.Level { amount: amounts.Number.units(Int(silica) * 10_000) },
  })

  lines = if is_csv {
    [Text("Sample,Pressure (psig),Silica (mg/L)")]
      + samples.map(sample => "\"{sample.id}\",{sample.pressure},{sample.silica.amount}")
  } else {
    samples.flat_map(sample => [
      "Sample ID: {sample.id}",
      "Drum pressure: {sample.pressure} psig",
      "Silica (mg/L): {sample.silica.amount}",
    ])
  }

  text = lines.map(line => wrapped(line, width, if is_csv { 0 } else { depth }, deletes_space))
  content_type = flowed_type
    + (if deletes_space { "; delsp=yes" } else { "" })
    + (if is_csv { "; name=a.csv" } else { "" })
  inbox = received(part(content_type, text.join(each("\n", "\r\n"))))

  // In a table, an id that's just ">" is a sign in a cell of its own.
  judged = samples.filter(sample => not (is_csv and sample.id == ">"))
  expect inbox.reports.map(found => found.sample) == judged
  expect inbox.problems.count(problem => problem.reason.ends_with("a sign is in a cell of its own"))
    == samples.size - judged.size

  // A cell such as "sample > silica" is listed as well as read, whether or not it's wrapped.
  expect inbox.problems
    == received(part(content_type.replace("flowed", "fixed"), lines.join("\n"))).problems
}

test "stray spaces at the ends of flowed lines never lose a report" (has_space: [Bool; 8]) {
  (name, mark) = each(("a.txt", ": "), ("a.txt", " = "), ("a.txt", "\t"), ("a.csv", ","))
  lines = [
    "Hello",
    "Sample~A",
    "Pressure~600",
    "SiO\u{2082}~3",
    "",
    "Sample\u{a0}ID~B",
    "Pressure~900",
    "Silica~4",
  ]
  var text = ""
  for number, line in lines {
    text.add("{line.replace("~", mark)}{if has_space[number] { " " } else { "" }}\n")
  }

  inbox = received(part("{flowed_type}; name={name}{each("", "; delsp=yes")}", text))
  expect inbox.problems.is_empty()
  expect inbox.reports.map(found => found.sample) == [
    review.Sample { id: "A", pressure: 600, silica: amounts.Level { amount: 3 } },
    review.Sample { id: "B", pressure: 900, silica: amounts.Level { amount: 4 } },
  ]
}

test "flowed text is joined wherever it is and however it's encoded" {
  text = report("B- \n1")
  content_type = each("{flowed_type}; delsp=yes", `TEXT/Plain; DelSp="Yes"; Format=Flowed`)
  document = each(
    part(content_type, text),
    encoded_part(content_type, "base64", codec.base64(text)),
    encoded_part(content_type, "quoted-printable", text.replace(" \n", "=20\n")),
    part("application/octet-stream; name=a.txt; format=flowed; delsp=yes", text),
  )
  message = each(
    document,
    multipart("mixed", [part("text/plain", "Hello"), document]),
    part("message/rfc822", document),
  )
  expect contents(message) == ["B-1"]
}

test "only plain text that's marked as flowed is joined" {
  content_type =
    each("text/plain; delsp=yes", "text/plain; format=fixed", "text/csv; format=flowed")
  expect contents(part(content_type, report("B- \n1"))) == ["B-"]
  expect contents(part("{flowed_type}; delsp=no", report("B- \n1"))) == ["B- 1"]
}

test "a unit is noticed even if it was wrapped" {
  text = "{report("A").replace(" mg/L", "")}All in p \npb"
  expect contents(part("{flowed_type}; delsp=yes", text))
    == [`sample A: the silica "12" has no unit, and may be in µg/L`]
}

test "a stray space in flowed mail doesn't hide a pasted table or a uuencoded file" {
  (other, reason) = each(
    ("Sample,Pressure,Silica\nB,600,99", "a table in plain text can't be read"),
    (uuencoded, "a uuencoded file in it can't be read"),
  )
  text = "{report("A")}See below \n{other}"
  expect contents(encoded_part(flowed_type, "base64", codec.base64(text))) == ["A", reason]
}

test "a wrapped CSV row is joined even if its id ends in a label" {
  rows = each("Drum \nsample,600,3", "\"Drum \nsample\",600,3")
  expect contents(part("{flowed_type}; name=a.csv", "Sample,Pressure,Silica\n{rows}"))
    == ["Drum sample"]
}

test "a CSV header is joined even if all its labels come after the wrap" {
  text = "Date,Lab \nref,Sample,Pressure,Silica\n4 Jan,7,A,600,3"
  expect contents(part("{flowed_type}; name=a.csv", text)) == ["A"]
}
