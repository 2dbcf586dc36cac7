// Collects the reports in a mailbox's messages, and lists whatever might hide one.
import zone
import extra/mbox
import extra/mime { Part }
import ./extract { Extracted }
import ./html_rows
import ./limits_file { Units }
import ./review { Report }
import ./versions

// `message` is a position in the mailbox, from 0.
pub data Problem { message: Size, subject: Text, reason: Text }

pub type Inbox {
  pub readonly units: Units,
  pub readonly message_count: Size = 0,
  pub readonly reports: List<Report> = [],
  pub readonly assumed_unit_count: Size = 0,
  pub readonly problems: List<Problem> = [],
}
  // The reports are in the mailbox's order, which decides between copies that have the same date.
  claim every i, report in @reports {
    report.message < @message_count and every j in 0..i { @reports[j].message <= report.message }
  }

  // No message goes by without a trace.
  claim every message in 0..@message_count {
    @reports.any(report => report.message == message)
      or @problems.any(problem => problem.message == message)
  }

pub fn Inbox.new(units: Units) -> Inbox { Inbox { units } }

pub fn Inbox.add(edit self, mail: mbox.Message) {
  claim if not mail.is_folder_data() { @message_count == old @message_count + 1 }

  if @message_count == 0 and mail.is_folder_data() { return }

  (root, flaws) = mime.parse(mail.bytes, mime.Limits {})
  var extracted = read_message(root, flaws, @units, depth: 0)

  // If an export stops partway through a line, 125 can look like 12.
  if not mail.bytes.ends_with("\n") { extracted.add_problem("the message may be cut short") }
  if extracted.is_empty() { extracted.add_problem("no report was found") }

  subject = extract.excerpt(root.headers.get_text("subject") else "")
  @record(extracted, subject, header_date(root) else mail.received_at)
}

// Adds all that was found in the next message.
fn Inbox.record(edit self, extracted: Extracted, subject: Str, sent_at: Moment?) {
  proved require not extracted.is_empty()
  claim @reports.map(report => report.sample)
    == (old @reports).map(report => report.sample) + extracted.samples
  claim @problems.map(problem => problem.reason)
    == (old @problems).map(problem => problem.reason)
      + extracted.problems.map(problem => problem.reason)

  message = @message_count
  @reports.append(extracted.samples.map(sample => Report { sample, message, sent_at }))
  @problems.append(extracted.problems.map(problem => Problem {
    message,
    subject,
    reason: problem.reason,
  }))

  @assumed_unit_count += extracted.with_assumed_unit.size
  @message_count += 1
}

fn header_date(message: Part) -> Moment? {
  zone.parse_email_date(try message.headers.get_text("date"))?.moment()
}

// `depth` counts the messages that this one is forwarded inside.
fn read_message(
  message: Part,
  flaws: [mime.RecoverableError],
  units: Units,
  depth: Size,
) -> Extracted {
  attachments = message.attachments()
  var extracted = read_body(message, Set.of(attachments.map(part => part.start)), units)
  for part in attachments {
    if not is_decoration(part) { extracted.append(read_attachment(part, units, depth)) }
  }

  for flaw in flaws { extracted.add_problem("the message is malformed: {flaw}") }

  extracted
}

// Text that has a file name can be both a body part and an attachment, and is read as the latter.
fn read_body(part: Part, attachment_starts: Set<Size>, units: Units) -> Extracted {
  var extracted = Extracted {}
  if attachment_starts.has(part.start) { return extracted }
  if not part.is_multipart {
    // Text comes in several pieces if there are uuencoded files in it.
    for text in part.body_parts("text/plain") { extracted.append(read_document(text, units)) }
  } else if part.headers.content_type() == "multipart/alternative" {
    for version in part.parts {
      extracted = versions.merge(extracted, read_body(version, attachment_starts, units))
    }
  } else {
    for inner in part.parts { extracted.append(read_body(inner, attachment_starts, units)) }
  }

  extracted
}

// Logos, signatures and contact cards hold no reports, but an attached picture may be a scan.
fn is_decoration(part: Part) -> Bool {
  content_type = part.headers.content_type()
  if content_type.starts_with("image/") {
    disposition = (part.headers.get_text("content-disposition") else "").lower_ascii()
    return part.headers.get("content-id") is not none and not disposition.starts_with("attachment")
  }

  content_type.ends_with("-signature") or content_type.ends_with("vcard")
}

fn is_forwarded(part: Part) -> Bool {
  part.headers.content_type() is "message/rfc822" | "message/global" or extension(part) == "eml"
}

// The message is parsed afresh, since the outer parse neither decodes it nor says if it's cut off.
fn read_forwarded(part: Part, units: Units, depth: Size) -> Extracted {
  limits = mime.Limits {}
  if depth >= limits.max_depth { return Extracted.of_problem("it's forwarded too many times") }
  bytes = part.decoded_body_strict() catch e { return Extracted.of_problem(e.message) }
  (message, flaws) = mime.parse(bytes, limits)
  read_message(message, flaws, units, depth + 1)
}

fn read_attachment(part: Part, units: Units, depth: Size) -> Extracted {
  claim result.item_count() > 0

  var extracted = if is_forwarded(part) {
    read_forwarded(part, units, depth)
  } else {
    read_document(part, units)
  }

  if extracted.is_empty() { extracted.add_problem("no report was found") }

  name = extract.excerpt(part.headers.file_name() else part.headers.content_type())
  for edit problem in extracted.problems { problem.reason = "attachment {name}: {problem.reason}" }
  extracted
}

type Format = text | csv | html

// Mail programs often give a file the wrong content type, so its name comes first.
table format_of(extension: Str, content_type: Str) -> Format? {
  "csv" or "tsv"  | _                                         => :csv
  _               | "text/csv" or "text/tab-separated-values" => :csv
  "html" or "htm" | _                                         => :html
  _               | "text/html"                               => :html
  "txt"           | _                                         => :text
  _               | "text/plain"                              => :text
  _               | _                                         => none
}

fn extension(part: Part) -> Text {
  ((part.headers.file_name() else "").cut_last('.').1 else "").lower_ascii()
}

fn read_document(part: Part, units: Units) -> Extracted {
  format = format_of(extension(part), part.headers.content_type())
    else return Extracted.of_problem("this kind of file can't be read")

  // A damaged transfer encoding can lose a digit unnoticed. A wrong charset can't, so it's let by.
  _ = part.decoded_body_strict() catch e { return Extracted.of_problem(e.message) }
  text = part.text_lossy()
  match format {
    :text => extract.from_text(text, units)
    :csv => extract.from_csv(text, units)
    :html => extract.from_rows(html_rows.parse(text), units)
  }
}
