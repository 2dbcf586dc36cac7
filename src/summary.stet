// Lays out what was found for the chemist, and sums it up as an outcome.
import time
import unicode { Align }
import ./amounts { show }
import ./extract
import ./inbox { Inbox, Problem }
import ./limits { Table }
import ./review { Entry, Report }

pub table Outcome | exit_code: u8 {
  all_clear       | 0
  at_risk         | 1
  needs_a_look    | 3
}

pub fn outcome(entries: [Entry], problem_count: Size) -> Outcome {
  claim (result == :at_risk) == any entry in entries { entry.verdict is :at_risk(_) }
  claim (result == :all_clear)
    == (entries.size > 0 and problem_count == 0 and every entry in entries {
      entry.verdict is :within_limit and entry.standing is not :conflict(_)
    })

  if entries.any(entry => entry.verdict is :at_risk(_)) { return :at_risk }
  has_doubt =
    entries.any(entry => entry.verdict is :outside_table or entry.standing is :conflict(_))
  if has_doubt or problem_count > 0 or entries.is_empty() { :needs_a_look } else { :all_clear }
}

type Row = List<Text>

// Whether a row begins with the report's message, and has its id and readings in their columns.
spec fn shows(row: Row, report: Report) -> Bool {
  row.size >= 5
    and row[0] == "#{report.message + 1}"
    and row[2] == extract.excerpt(report.sample.id)
    and row[3] == show(report.sample.pressure)
    and row[4] == show(report.sample.silica)
}

// Whether there's one row for each entry, in order, and no other.
spec fn lists(rows: [Row], entries: [Entry]) -> Bool {
  rows.size == entries.size and every i, row in rows { shows(row, entries[i].report) }
}

fn at_risk_rows(entries: [Entry]) -> List<Row> {
  spec flagged = entries.filter(entry => entry.is_kept() and entry.verdict is :at_risk(_))
  claim lists(result, flagged)
  claim every i, row in result {
    flagged[i].verdict is :at_risk(limit) and row[5..] == [show(limit)]
  }

  entries.filter_map(entry => {
    if entry.standing is :duplicate(_) { return none }
    :at_risk(limit) = entry.verdict else return none
    report_cells(entry.report) + [show(limit)]
  })
}

fn outside_rows(entries: [Entry]) -> List<Row> {
  claim lists(result, entries.filter(entry => entry.is_kept() and entry.verdict is :outside_table))

  entries.filter_map(entry => {
    if entry.standing is :duplicate(_) or entry.verdict is not :outside_table { return none }
    report_cells(entry.report)
  })
}

fn conflict_rows(entries: [Entry]) -> List<Row> {
  claim lists(result, entries.filter(entry => entry.standing is :conflict(_)))

  entries.filter_map(entry => {
    :conflict(first) = entry.standing else return none
    report_cells(entry.report) + [earlier_readings(entries[first].report)]
  })
}

fn duplicate_rows(entries: [Entry]) -> List<Row> {
  claim lists(result, entries.filter(entry => not entry.is_kept()))

  entries.filter_map(entry => {
    :duplicate(kept) = entry.standing else return none
    report_cells(entry.report) + [message_number(entries[kept].report.message)]
  })
}

fn problem_rows(problems: [Problem]) -> List<Row> {
  claim result.size == problems.size
  claim every i, problem in problems {
    result[i] == ["#{problem.message + 1}", problem.subject, problem.reason]
  }

  problems.map(problem => [message_number(problem.message), problem.subject, problem.reason])
}

// From the reports to the list: no sample above its limit is left off, whatever became of its
// copies, and no other sample is on it.
pub proof fn exactly_those_above_their_limits_are_listed(reports: [Report], limits: Table) {
  spec rows = at_risk_rows(review.review(reports, limits))
  claim every report in reports {
    if limits.limit_at(report.sample.pressure) is some(limit) and report.sample.silica > limit {
      any row in rows {
        row[2..] == [
          extract.excerpt(report.sample.id),
          show(report.sample.pressure),
          show(report.sample.silica),
          show(limit),
        ]
      }
    }
  }

  claim every row in rows {
    any report in reports {
      shows(row, report)
        and limits.limit_at(report.sample.pressure) is some(limit)
        and report.sample.silica > limit
        and row[5..] == [show(limit)]
    }
  }
}

// The most urgent section comes first. An empty one is left out.
pub fn render(inbox: Inbox, entries: [Entry], limits: Table) -> Text {
  at_risk = at_risk_rows(entries)
  conflicts = conflict_rows(entries)
  outside = outside_rows(entries)
  problems = problem_rows(inbox.problems)
  duplicates = duplicate_rows(entries)

  pressure_unit = inbox.units.pressure.symbol
  silica_unit = inbox.units.silica.symbol
  headings: Row = [
    "Message",
    "Sent (UTC)",
    "Sample",
    "Pressure ({pressure_unit})",
    "Silica ({silica_unit})",
  ]
  table_range =
    "{show(limits.lowest_pressure())} to {show(limits.highest_pressure())} {pressure_unit}"

  totals(inbox, duplicates.size, at_risk.size)
    + section("At risk of steam carryover", headings + ["Limit ({silica_unit})"], at_risk, 3)
    + section("Conflicts", headings + ["First reported as"], conflicts, 2)
    + section("Not checked: pressure outside {table_range}", headings, outside, 2)
    + section("Not checked: couldn't be read", ["Message", "Subject", "Reason"], problems, 0)
    + section("Duplicates dropped", headings + ["Copy of"], duplicates, 2)
}

fn totals(inbox: Inbox, duplicate_count: Int, at_risk_count: Int) -> Text {
  reports = inbox.reports.size.with_noun("report", "reports")
  messages = inbox.message_count.with_noun("message", "messages")
  kept = (inbox.reports.size - duplicate_count).with_commas()
  var text = "Found {reports} in {messages}: {kept} kept, {at_risk_count.with_commas()} at risk.\n"
  if inbox.assumed_unit_count > 0 {
    assumed = inbox.assumed_unit_count.with_noun("report", "reports")
    text.add("In {assumed}, a reading had no unit and was taken to be in the table's.\n")
  }

  text
}

// The columns of amounts, which come after the third, are aligned right.
fn section(title: Str, headings: Row, rows: [Row], amount_columns: Size) -> Text {
  if rows.is_empty() { return "" }
  alignments = List.filled(3, Align.left) + List.filled(amount_columns, Align.right)
  "\n{title}\n{unicode.format_table([headings] + rows, alignments)}"
}

fn report_cells(report: Report) -> Row {
  sample = report.sample
  sent = if report.sent_at is some(moment) { to_the_minute(moment) } else { "unknown" }
  [
    message_number(report.message),
    sent,
    extract.excerpt(sample.id),
    show(sample.pressure),
    show(sample.silica),
  ]
}

fn earlier_readings(report: Report) -> Text {
  "{show(report.sample.pressure)} and {show(report.sample.silica)} in {message_number(report.message)}"
}

fn message_number(position: Size) -> Text { "#{position + 1}" }

fn to_the_minute(moment: Moment) -> Text { time.format(moment).cut_last(':').0.replace("T", " ") }
