// Lays out what was found for the chemist, and sums it up as an outcome.
import time { Date }
import unicode { Align }
import ./amounts { Unit, show, show_level }
import ./inbox { Inbox, Problem }
import ./limits { Table, is_surely_over }
import ./limits_file { Units }
import ./recent { Recent, is_older }
import ./review { Entry, Report }
import ./texts

pub table Outcome | exit_code: u8 {
  all_clear       | 0
  at_risk         | 1
  needs_a_look    | 3
}

// A dropped copy's verdict doesn't count, since the report that it copies may not be shown.
pub fn outcome(entries: [Entry], problem_count: Size) -> Outcome {
  claim (result.exit_code == 1)
    == any entry in entries { entry.is_kept() and entry.verdict is :at_risk(_) }
  claim (result.exit_code == 0)
    == (entries.size > 0 and problem_count == 0 and every entry in entries {
      if entry.is_kept() {
        entry.verdict is :within_limit and entry.standing is not :conflict(_)
      }
    })

  if entries.any(entry => entry.standing is not :duplicate(_) and entry.verdict is :at_risk(_)) {
    return :at_risk
  }

  has_doubt = entries.any(entry => match entry.standing {
    :first => entry.verdict is not :within_limit
    :conflict(_) => true
    :duplicate(_) => false
  })

  if has_doubt or problem_count > 0 or entries.is_empty() { :needs_a_look } else { :all_clear }
}

type OutputRow = List<Text>

// Whether a row begins with the report's message, and has its id and readings in their columns.
spec fn shows(row: OutputRow, report: Report) -> Bool {
  row.size >= 5
    and row[0] == "#{report.message + 1}"
    and row[2] == texts.excerpt(report.sample.id)
    and row[3] == show(report.sample.pressure)
    and row[4] == show_level(report.sample.silica)
}

// Whether there's one row for each entry, in order, and no other.
spec fn lists(rows: [OutputRow], entries: [Entry]) -> Bool {
  rows.size == entries.size and every i, row in rows { shows(row, entries[i].report) }
}

fn at_risk_rows(entries: [Entry]) -> List<OutputRow> {
  spec flagged = entries.filter(entry => entry.is_kept() and entry.verdict is :at_risk(_))
  claim lists(result, flagged)
  claim every i, row in result {
    flagged[i].verdict is :at_risk(limit) and row[5..] == [show(limit)]
  }

  entries.filter_map(entry => {
    if entry.standing is :duplicate(_) { return none }
    :at_risk(limit) = entry.verdict else return none
    report_cells(entry.report) + [show(limit)]
  })
}

fn outside_rows(entries: [Entry]) -> List<OutputRow> {
  claim lists(result, entries.filter(entry => entry.is_kept() and entry.verdict is :outside_table))

  entries.filter_map(entry => {
    if entry.standing is :duplicate(_) or entry.verdict is not :outside_table { return none }
    report_cells(entry.report)
  })
}

fn either_side_rows(entries: [Entry]) -> List<OutputRow> {
  spec unsure = entries.filter(entry => entry.is_kept() and entry.verdict is :either_side(_))
  claim lists(result, unsure)
  claim every i, row in result {
    unsure[i].verdict is :either_side(limit) and row[5..] == [show(limit)]
  }

  entries.filter_map(entry => {
    if entry.standing is :duplicate(_) { return none }
    :either_side(limit) = entry.verdict else return none
    report_cells(entry.report) + [show(limit)]
  })
}

fn conflict_rows(entries: [Entry], all_entries: [Entry]) -> List<OutputRow> {
  claim lists(result, entries.filter(entry => entry.standing is :conflict(_)))

  entries.filter_map(entry => {
    :conflict(first) = entry.standing else return none
    report_cells(entry.report) + [earlier_readings(all_entries[first].report)]
  })
}

fn duplicate_rows(entries: [Entry], all_entries: [Entry]) -> List<OutputRow> {
  claim lists(result, entries.filter(entry => not entry.is_kept()))

  entries.filter_map(entry => {
    :duplicate(kept) = entry.standing else return none
    report_cells(entry.report) + [message_number(all_entries[kept].report.message)]
  })
}

fn problem_rows(problems: [Problem]) -> List<OutputRow> {
  claim result.size == problems.size
  claim every i, problem in problems {
    result[i] == ["#{problem.message + 1}", problem.subject, problem.reason]
  }

  problems.map(problem => [message_number(problem.message), problem.subject, problem.reason])
}

// From the reports to the list: no sample above its limit is left off, whatever became of its
// copies, and no other sample is on it.
pub proof fn exactly_those_above_their_limits_are_listed(reports: [Report], limits: Table) {
  spec rows = at_risk_rows(review.review(reports, limits))
  claim every report in reports {
    if limits.limit_at(report.sample.pressure) is some(limit)
        and is_surely_over(report.sample.silica, limit) {
      any row in rows {
        row[2..] == [
          texts.excerpt(report.sample.id),
          show(report.sample.pressure),
          show_level(report.sample.silica),
          show(limit.rounded_down),
        ]
      }
    }
  }

  claim every row in rows {
    any report in reports {
      shows(row, report)
        and limits.limit_at(report.sample.pressure) is some(limit)
        and is_surely_over(report.sample.silica, limit)
        and row[5..] == [show(limit.rounded_down)]
    }
  }
}

// A date never hides a new risk. A recent sample above its limit is on the list, and the run exits
// with 1, unless older mail had the very same id and readings.
pub proof fn a_new_risk_is_never_hidden(inbox: Inbox, limits: Table, since: Date?) {
  spec shown = recent.select(inbox, review.review(inbox.reports, limits), since)
  claim every report in inbox.reports {
    if limits.limit_at(report.sample.pressure) is some(limit)
        and is_surely_over(report.sample.silica, limit)
        and not inbox.reports.any(
          other => other.sample == report.sample and is_older(other.sent_at, since)
        ) {
      outcome(shown.entries, shown.problems.size).exit_code == 1
        and any row in at_risk_rows(shown.entries) {
          row[2..] == [
            texts.excerpt(report.sample.id),
            show(report.sample.pressure),
            show_level(report.sample.silica),
            show(limit.rounded_down),
          ]
        }
    }
  }

  proof recent.new_readings_are_shown(inbox, limits, since)
}

// If the whole mailbox is shown, a dropped copy's verdict counts through the report that it copies.
pub proof fn every_verdict_counts_if_all_is_shown(
  reports: [Report],
  limits: Table,
  problem_count: Size,
) {
  spec entries = review.review(reports, limits)
  spec exit_code = outcome(entries, problem_count).exit_code
  claim (exit_code == 1) == any entry in entries { entry.verdict is :at_risk(_) }
  claim (exit_code == 0)
    == (entries.size > 0 and problem_count == 0 and every entry in entries {
      entry.verdict is :within_limit and entry.standing is not :conflict(_)
    })
}

pub proof fn the_exit_code_fits_the_lists(shown: Recent, all_entries: [Entry]) {
  spec exit_code = outcome(shown.entries, shown.problems.size).exit_code
  claim (exit_code == 1) == (at_risk_rows(shown.entries).size > 0)
  claim if conflict_rows(shown.entries, all_entries) returns conflicts {
    (exit_code == 0)
      == (shown.entries.size > 0
        and at_risk_rows(shown.entries).is_empty()
        and conflicts.is_empty()
        and outside_rows(shown.entries).is_empty()
        and either_side_rows(shown.entries).is_empty()
        and problem_rows(shown.problems).is_empty())
  }
}

data Heading { title: Text, alignment: Align }

fn text_heading(title: Str) -> Heading { Heading { title, alignment: :left } }

fn amount_heading(quantity: Str, unit: Unit) -> Heading {
  Heading { title: "{quantity} ({unit.symbol})", alignment: :right }
}

data Section { title: Text, headings: List<Heading>, rows: List<OutputRow> }

fn Section.new(title: Str, headings: [Heading], take rows: List<OutputRow>) -> Section {
  Section { title, headings, rows }
}

// An empty section is left out.
fn Section.text(self) -> Text {
  claim result.is_empty() == @rows.is_empty()

  if @rows.is_empty() { return "" }
  titles = @headings.map(heading => heading.title)
  alignments = @headings.map(heading => heading.alignment)
  "\n{@title}\n{unicode.format_table([titles] + @rows, alignments)}"
}

data Findings {
  kept_count: Int,
  at_risk: Section,
  conflicts: Section,
  outside: Section,
  either_side: Section,
  unreadable: Section,
  duplicates: Section,
}

fn findings(shown: Recent, all_entries: [Entry], units: Units, limits: Table) -> Findings {
  claim result.kept_count == shown.entries.count(entry => entry.is_kept())
  claim result.at_risk.rows == at_risk_rows(shown.entries)
  claim result.conflicts.rows == conflict_rows(shown.entries, all_entries)
  claim result.outside.rows == outside_rows(shown.entries)
  claim result.either_side.rows == either_side_rows(shown.entries)
  claim result.unreadable.rows == problem_rows(shown.problems)
  claim result.duplicates.rows == duplicate_rows(shown.entries, all_entries)

  headings: List<Heading> = [
    text_heading("Message"),
    text_heading("Sent (UTC)"),
    text_heading("Sample"),
    amount_heading("Pressure", units.pressure),
    amount_heading("Silica", units.silica),
  ]

  with_limit = headings + [amount_heading("Limit", units.silica)]
  table_range =
    "{show(limits.lowest_pressure())} to {show(limits.highest_pressure())} {units.pressure.symbol}"
  Findings {
    kept_count: shown.entries.count(entry => entry.standing is not :duplicate(_)),
    at_risk: Section("At risk of steam carryover", with_limit, at_risk_rows(shown.entries)),
    conflicts: Section(
      "Conflicts",
      headings + [text_heading("First reported as")],
      conflict_rows(shown.entries, all_entries),
    ),
    outside: Section(
      "Not checked: pressure outside {table_range}",
      headings,
      outside_rows(shown.entries),
    ),
    either_side: Section(
      "Not checked: silica may be on either side of its limit",
      with_limit,
      either_side_rows(shown.entries),
    ),
    unreadable: Section(
      "Not checked: couldn't be read",
      [text_heading("Message"), text_heading("Subject"), text_heading("Reason")],
      problem_rows(shown.problems),
    ),
    duplicates: Section(
      "Duplicates dropped",
      headings + [text_heading("Copy of")],
      duplicate_rows(shown.entries, all_entries),
    ),
  }
}

// The most urgent section comes first.
pub fn render(shown: Recent, all_entries: [Entry], units: Units, limits: Table) -> Text {
  // A list that's proved right is no use unless it's shown.
  claim if findings(shown, all_entries, units, limits) returns all {
    result
      == totals(shown, all.kept_count, all.at_risk.rows.size)
        + all.at_risk.text()
        + all.conflicts.text()
        + all.outside.text()
        + all.either_side.text()
        + all.unreadable.text()
        + all.duplicates.text()
  }

  found = findings(shown, all_entries, units, limits)
  totals(shown, found.kept_count, found.at_risk.rows.size)
    + found.at_risk.text()
    + found.conflicts.text()
    + found.outside.text()
    + found.either_side.text()
    + found.unreadable.text()
    + found.duplicates.text()
}

fn totals(shown: Recent, kept_count: Int, at_risk_count: Int) -> Text {
  reports = shown.entries.size.with_noun("report", "reports")
  messages = shown.messages.size.with_noun("message", "messages")
  kept = kept_count.with_commas()
  var text = "Found {reports} in {messages}: {kept} kept, {at_risk_count.with_commas()} at risk.\n"
  if shown.since is some(first_day) and shown.older_message_count > 0 {
    older = shown.older_message_count.with_noun("message", "messages")
    text.add("Not shown: {older} sent before {first_day}.\n")
  }

  assumed_unit_count = shown.messages.sum(message => message.assumed_unit_count)
  if assumed_unit_count > 0 {
    assumed = assumed_unit_count.with_noun("report", "reports")
    text.add("In {assumed}, a reading had no unit and was taken to be in the table's.\n")
  }

  text
}

fn report_cells(report: Report) -> OutputRow {
  sample = report.sample
  sent = if report.sent_at is some(moment) { to_the_minute(moment) } else { "unknown" }
  [
    message_number(report.message),
    sent,
    texts.excerpt(sample.id),
    show(sample.pressure),
    show_level(sample.silica),
  ]
}

fn earlier_readings(report: Report) -> Text {
  sample = report.sample
  "{show(sample.pressure)} and {show_level(sample.silica)} in {message_number(report.message)}"
}

fn message_number(position: Size) -> Text { "#{position + 1}" }

fn to_the_minute(moment: Moment) -> Text { time.format(moment).cut_last(':').0.replace("T", " ") }
