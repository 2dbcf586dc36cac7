// Collects the reports in a mailbox's messages, and lists whatever might hide one.
import zone
import extra/mbox
import extra/mime { Part }
import ./documents { Document }
import ./flowed
import ./html_rows
import ./labels { Vocabulary }
import ./limits_file { Units }
import ./results { Extracted }
import ./review { Report }
import ./spellings { NamedUnit }
import ./texts
import ./values { UnitContext }
import ./versions

// `message` is a position in the mailbox, from 0.
pub data Problem { message: Size, subject: Text, reason: Text }

// `assumed_unit_count` is how many of its reports had a reading with no unit.
pub data Message { sent_at: Moment?, assumed_unit_count: Size }

pub type Inbox {
  pub readonly units: Units,
  vocabulary: Vocabulary,
  pub readonly messages: List<Message> = [],
  pub readonly reports: List<Report> = [],
  pub readonly problems: List<Problem> = [],
}
  // The reports are in the mailbox's order, which decides between copies that have the same date.
  claim every i, report in @reports {
    report.message < @messages.size and every j in 0..i { @reports[j].message <= report.message }
  }

  // A report has its message's date, and each problem has a message to take a date from.
  claim every report in @reports {
    @messages.get(report.message) is some(message) and report.sent_at == message.sent_at
  }
  claim every problem in @problems { problem.message < @messages.size }

  // No message goes by without a trace.
  claim every message in 0..@messages.size {
    @reports.any(report => report.message == message)
      or @problems.any(problem => problem.message == message)
  }

pub fn Inbox.new(units: Units, take vocabulary: Vocabulary = Vocabulary.new()) -> Inbox {
  Inbox { units, vocabulary }
}

pub fn Inbox.add(edit self, mail: mbox.Message) {
  claim if not mail.is_folder_data() { @messages.size == old @messages.size + 1 }

  if @messages.is_empty() and mail.is_folder_data() { return }

  (root, flaws) = mime.parse(mail.bytes, mime.Limits {})
  content = decode_message(root, flaws, depth: 0, @vocabulary)
  units = UnitContext { wanted: @units, named: Set.of(content.named_units()) }
  var extracted = read_content(content, units, @vocabulary)

  // If an export stops partway through a line, 125 can look like 12.
  if not mail.bytes.ends_with("\n") { extracted.add_problem("the message may be cut short") }
  if extracted.is_empty() { extracted.add_problem("no report was found") }

  subject = texts.excerpt(root.headers.get_text("subject") else "")
  @record(extracted, subject, header_date(root) else mail.received_at)
}

// Adds all that was found in the next message.
fn Inbox.record(edit self, extracted: Extracted, subject: Str, sent_at: Moment?) {
  proved require not extracted.is_empty()
  claim @messages
    == old @messages + [Message { sent_at, assumed_unit_count: extracted.assumed_unit_count() }]
  claim @reports.map(report => report.sample)
    == (old @reports).map(report => report.sample) + extracted.samples()
  claim @problems.map(problem => problem.reason)
    == (old @problems).map(problem => problem.reason)
      + extracted.problems.map(problem => problem.reason)

  message = @messages.size
  @reports.append(extracted.readable.map(found => Report {
    sample: found.sample,
    message,
    sent_at,
  }))

  @problems.append(extracted.problems.map(problem => Problem {
    message,
    subject,
    reason: problem.reason,
  }))

  @messages.push(Message { sent_at, assumed_unit_count: extracted.assumed_unit_count() })
}

fn header_date(message: Part) -> Moment? {
  zone.parse_email_date(try message.headers.get_text("date"))?.moment()
}

// A message or a part of one, decoded but not yet searched for reports.
type Content =
  | document(Document)
  | title(Text)  // a subject or a file's name, which has no reports but may name a unit
  | unreadable(reason: Text)
  | pieces(List<Content>)
  | versions(List<Content>)
  | attachment(name: Text, Content)

fn Content.named_units(self) -> List<NamedUnit> {
  match self {
    :document(document) => document.named.keys()
    :title(title) => spellings.units_named_in(title)
    :unreadable(_) => []
    :pieces(parts) | :versions(parts) => parts.flat_map(part => part.named_units())
    :attachment(_, file) => file.named_units()
  }
}

fn read_content(content: Content, units: UnitContext, vocabulary: Vocabulary) -> Extracted {
  var extracted = Extracted {}
  match content {
    :document(document) => extracted = document.reports(units, vocabulary)
    :title(_) => {}
    :unreadable(reason) => extracted.add_problem(reason)
    :pieces(pieces) => for piece in pieces {
      extracted.append(read_content(piece, units, vocabulary))
    }
    :versions(all) => for version in all {
      extracted = versions.merge(extracted, read_content(version, units, vocabulary))
    }
    :attachment(name, file) => extracted = read_attachment(name, file, units, vocabulary)
  }

  extracted
}

fn read_attachment(
  name: Str,
  file: Content,
  units: UnitContext,
  vocabulary: Vocabulary,
) -> Extracted {
  claim result.item_count() > 0

  var extracted = read_content(file, units, vocabulary)
  if extracted.is_empty() { extracted.add_problem("no report was found") }

  for edit problem in extracted.problems { problem.reason = "attachment {name}: {problem.reason}" }
  extracted
}

// `depth` counts the messages that this one is forwarded inside.
fn decode_message(
  message: Part,
  flaws: [mime.RecoverableError],
  depth: Size,
  vocabulary: Vocabulary,
) -> Content {
  attachments = message.attachments()
  var pieces: List<Content> = [
    :title(message.headers.get_text("subject") else ""),
    decode_body(message, Set.of(attachments.map(part => part.start)), vocabulary),
  ]

  for part in attachments {
    // `file_name` would cut "in mg/L.csv" at its slash.
    pieces.push(:title(part.headers.param_lossy("content-disposition", "filename") else ""))
    pieces.push(:title(part.headers.param_lossy("content-type", "name") else ""))
    if not is_decoration(part) { pieces.push(decode_attachment(part, depth, vocabulary)) }
  }

  for flaw in flaws { pieces.push(:unreadable("the message is malformed: {flaw}")) }

  :pieces(pieces)
}

// Text that has a file name can be both a body part and an attachment, and is read as the latter.
fn decode_body(part: Part, attachment_starts: Set<Size>, vocabulary: Vocabulary) -> Content {
  if attachment_starts.has(part.start) { return :pieces([]) }

  // Text comes in several pieces if there are uuencoded files in it.
  if not part.is_multipart {
    return :pieces(part.body_parts("text/plain").map(text => decode_document(text, vocabulary)))
  }

  parts = part.parts.map(inner => decode_body(inner, attachment_starts, vocabulary))
  if part.headers.content_type() == "multipart/alternative" {
    :versions(parts)
  } else {
    :pieces(parts)
  }
}

// Logos, signatures and contact cards hold no reports, but an attached picture may be a scan.
fn is_decoration(part: Part) -> Bool {
  content_type = part.headers.content_type()
  if content_type.starts_with("image/") {
    disposition = (part.headers.get_text("content-disposition") else "").lower_ascii()
    return part.headers.get("content-id") is not none and not disposition.starts_with("attachment")
  }

  content_type.ends_with("-signature") or content_type.ends_with("vcard")
}

fn is_forwarded(part: Part) -> Bool {
  part.headers.content_type() is "message/rfc822" | "message/global" or extension(part) == "eml"
}

// The message is parsed afresh, since the outer parse neither decodes it nor says if it's cut off.
fn decode_forwarded(part: Part, depth: Size, vocabulary: Vocabulary) -> Content {
  limits = mime.Limits {}
  if depth >= limits.max_depth { return :unreadable("it's forwarded too many times") }
  bytes = part.decoded_body_strict() catch e { return :unreadable(e.message) }
  (message, flaws) = mime.parse(bytes, limits)
  decode_message(message, flaws, depth + 1, vocabulary)
}

fn decode_attachment(part: Part, depth: Size, vocabulary: Vocabulary) -> Content {
  name = texts.excerpt(part.headers.file_name() else part.headers.content_type())
  :attachment(
    name,
    if is_forwarded(part) {
      decode_forwarded(part, depth, vocabulary)
    } else {
      decode_document(part, vocabulary)
    },
  )
}

type Format = text | csv | html

// Mail programs often give a file the wrong content type, so its name comes first.
table format_of(extension: Str, content_type: Str) -> Format? {
  "csv" or "tsv"  | _                                         => :csv
  _               | "text/csv" or "text/tab-separated-values" => :csv
  "html" or "htm" | _                                         => :html
  _               | "text/html"                               => :html
  "txt"           | _                                         => :text
  _               | "text/plain"                              => :text
  _               | _                                         => none
}

fn extension(part: Part) -> Text {
  ((part.headers.file_name() else "").cut_last('.').1 else "").lower_ascii()
}

fn has_type_parameter(part: Part, name: Str, value: Str) -> Bool {
  part.headers.param_lossy("content-type", name)?.lower_ascii() == value
}

// A CSV file or a page that was sent as plain text is wrapped like any other.
fn unwrapped_text(part: Part, format: Format, vocabulary: Vocabulary) -> Text {
  text = part.text_lossy()
  is_flowed = has_type_parameter(part, "format", "flowed")
    and (format == :text or part.headers.content_type() == "text/plain")
  if not is_flowed { return text }
  deletes_space = has_type_parameter(part, "delsp", "yes")
  flowed.unwrap(
    text,
    deletes_space,
    line => flowed.stands_alone(line, is_csv: format == :csv, vocabulary),
  )
}

fn decode_document(part: Part, vocabulary: Vocabulary) -> Content {
  format = format_of(extension(part), part.headers.content_type())
    else return :unreadable("this kind of file can't be read")

  // A damaged transfer encoding can lose a digit unnoticed. A wrong charset can't, so it's let by.
  _ = part.decoded_body_strict() catch e { return :unreadable(e.message) }
  text = unwrapped_text(part, format, vocabulary)
  document = match format {
    :text => Document.of_text(text)
    :csv => Document.of_csv(text) catch e { return :unreadable(e.reason) }
    :html => Document.of_rows(html_rows.parse(text))
  }

  :document(document)
}
