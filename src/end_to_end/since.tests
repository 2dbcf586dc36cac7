// Showing only recent mail, with --since.
import server/scenarios { run_command }
import ../main { expect_output, mail, report, with_tool }

fn older_mail() -> List<Text> {
  [
    mail([report("B-1", "900 psig", "45 mg/L"), report("B-2", "1000 psig", "5 mg/L")], day: 3),
    mail(["Lunch at noon?"], subject: "Lunch"),
  ]
}

test "older mail is counted, but doesn't affect the lists or the exit code" with scenarios {
  mailbox = older_mail() + [mail([report("B-3", "600 psig", "10 mg/L")], day: 5)]
  output = """
    Found 1 report in 1 message: 1 kept, 0 at risk.
    Not shown: 2 messages sent before 2027-01-05.
    """
  expect_output(mailbox, 0, output, since: "2027-01-05")
}

test "a mailbox with no recent mail needs a look" with scenarios {
  output = """
    Found 0 reports in 0 messages: 0 kept, 0 at risk.
    Not shown: 2 messages sent before 2027-01-05.
    """
  expect_output(older_mail(), 3, output, since: "2027-01-05")
  expect_output([], 3, "Found 0 reports in 0 messages: 0 kept, 0 at risk.", since: "2027-01-05")
}

test "if all mail is recent, nothing is said about older mail" with scenarios {
  output = """
    Found 1 report in 1 message: 1 kept, 1 at risk.

    At risk of steam carryover
    Message  Sent (UTC)        Sample  Pressure (psig)  Silica (mg/L)  Limit (mg/L)
    #1       2027-01-04 09:00  B-1                 750             31            30
    """
  mailbox = [mail([report("B-1", "750 psig", "31 mg/L")])]
  expect_output(mailbox, 1, output, since: each("2024-02-29", "2027-01-04", "0000-01-01"))
}

test "mail is recent from midnight in UTC, or if it has no date" with scenarios {
  starts = [
    " Mon Jan  4 09:00:00 2027\nDate: 5 Jan 2027 00:59:59 +0100",
    "",
    " Mon Jan  4 09:00:00 2027\nDate: 4 Jan 2027 19:00:00 -0500",
    " Mon Jan  4 09:00:00 2027",
    " Wed Jan  6 10:00:00 2027",
  ]

  mailbox = List.filled_by(starts.size, at => {
    body = report("B-{at + 1}", "900 psig", "{41 + at} mg/L")
    "From lab@lab.example{starts[at]}\nSubject: Results\n\n{body}\n\n"
  })

  output = """
    Found 3 reports in 3 messages: 3 kept, 3 at risk.
    Not shown: 2 messages sent before 2027-01-05.

    At risk of steam carryover
    Message  Sent (UTC)        Sample  Pressure (psig)  Silica (mg/L)  Limit (mg/L)
    #3       2027-01-05 00:00  B-3                 900             43            20
    #5       2027-01-06 10:00  B-5                 900             45            20
    #2       unknown           B-2                 900             42            20
    """
  expect_output(mailbox, 1, output, since: "2027-01-05")
}

test "every list and count has only recent mail, which keeps its numbers" with scenarios {
  mailbox = [
    mail([report("B-1", "900 psig", "10 mg/L"), report("B-2", "750", "12")], day: 5),
    mail([report("B-9", "900", "45"), report("B-8", "900 psig", "ND")], day: 2),
    mail([report("B-1", "900 psig", "10 mg/L"), report("B-2", "750 psig", "13 mg/L")], day: 6),
    mail(
      [
        report("B-3", "1000 psig", "5 mg/L"),
        report("B-4", "900 psig", "<25 mg/L"),
        report("B-5", "900 psig", "ND"),
      ],
      day: 7,
    ),
  ]

  output = """
    Found 6 reports in 3 messages: 5 kept, 0 at risk.
    Not shown: 1 message sent before 2027-01-05.
    In 1 report, a reading had no unit and was taken to be in the table's.

    Conflicts
    Message  Sent (UTC)        Sample  Pressure (psig)  Silica (mg/L)  First reported as
    #3       2027-01-06 09:00  B-2                 750             13  750 and 12 in #1

    Not checked: pressure outside 300 to 900 psig
    Message  Sent (UTC)        Sample  Pressure (psig)  Silica (mg/L)
    #4       2027-01-07 09:00  B-3                1000              5

    Not checked: silica may be on either side of its limit
    Message  Sent (UTC)        Sample  Pressure (psig)  Silica (mg/L)  Limit (mg/L)
    #4       2027-01-07 09:00  B-4                 900            <25            20

    Not checked: couldn't be read
    Message  Subject  Reason
    #4       Results  sample B-5: the silica "ND" isn't a plain number of zero or more

    Duplicates dropped
    Message  Sent (UTC)        Sample  Pressure (psig)  Silica (mg/L)  Copy of
    #3       2027-01-06 09:00  B-1                 900             10  #1
    """
  expect_output(mailbox, 3, output, since: "2027-01-05")
}

test "a recent copy of an older report is dropped, whatever its verdict" with scenarios {
  reports = [
    report("B-1", "900 psig", "45 mg/L"),
    report("B-2", "1000 psig", "5 mg/L"),
    report("B-3", "900 psig", "<25 mg/L"),
  ]

  output = """
    Found 3 reports in 1 message: 0 kept, 0 at risk.
    Not shown: 1 message sent before 2027-01-05.

    Duplicates dropped
    Message  Sent (UTC)        Sample  Pressure (psig)  Silica (mg/L)  Copy of
    #1       2027-01-06 09:00  B-1                 900             45  #2
    #1       2027-01-06 09:00  B-2                1000              5  #2
    #1       2027-01-06 09:00  B-3                 900            <25  #2
    """
  expect_output([mail(reports, day: 6), mail(reports, day: 3)], 0, output, since: "2027-01-05")
}

test "a recent copy stays dropped even if a correction came between" with scenarios {
  mailbox = [(3, "45 mg/L"), (4, "5 mg/L"), (6, "45 mg/L")].map(
    ((day, silica)) => mail([report("B-1", "900 psig", silica)], day)
  )
  output = """
    Found 1 report in 1 message: 0 kept, 0 at risk.
    Not shown: 2 messages sent before 2027-01-05.

    Duplicates dropped
    Message  Sent (UTC)        Sample  Pressure (psig)  Silica (mg/L)  Copy of
    #3       2027-01-06 09:00  B-1                 900             45  #1
    """
  expect_output(mailbox, 0, output, since: "2027-01-05")
}

test "a recent report conflicts with an older one, and is still checked" with scenarios {
  mailbox = older_mail() + [mail([report("B-2", "900 psig", "21 mg/L")], day: 5)]
  output = """
    Found 1 report in 1 message: 1 kept, 1 at risk.
    Not shown: 2 messages sent before 2027-01-05.

    At risk of steam carryover
    Message  Sent (UTC)        Sample  Pressure (psig)  Silica (mg/L)  Limit (mg/L)
    #3       2027-01-05 09:00  B-2                 900             21            20

    Conflicts
    Message  Sent (UTC)        Sample  Pressure (psig)  Silica (mg/L)  First reported as
    #3       2027-01-05 09:00  B-2                 900             21  1000 and 5 in #1
    """
  expect_output(mailbox, 1, output, since: "2027-01-05")
}

test "a date in another form, or that isn't in the calendar, stops the run" with scenarios {
  day = each("2027-02-29", "2027-13-01", "05/01/2027", "2027-1-5", "20270105", "2027-01-05T00:00Z")
  with_tool(() => {
    run = run_command("inbox limits --since {day}")
    expect run.exit_code == 2 and run.stdout.is_empty() and run.stderr.contains("--since")
  })
}
