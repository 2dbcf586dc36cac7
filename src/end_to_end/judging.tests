// Verdicts, copies and conflicts.
import server/scenarios
import ../main {
  error_result, expect_output, mail, mail_with_csv, ppm_limits, report, run_on, with_tool,
}

test "a bound is safe, at risk or in need of a look" with scenarios {
  rows = [
    "Sample ID,Drum pressure (psig),Silica (mg/L)",
    "B-1,900,<20",
    "B-2,900,<20.1",
    "B-3,900,> 20",
    "B-4,900,>19.9",
    "B-5,950,>100",
    "B-6,900,<0",
    "B-7,>900,10",
  ]

  output = """
    Found 5 reports in 1 message: 5 kept, 1 at risk.

    At risk of steam carryover
    Message  Sent (UTC)        Sample  Pressure (psig)  Silica (mg/L)  Limit (mg/L)
    #1       2027-01-04 09:00  B-3                 900            >20            20

    Not checked: pressure outside 300 to 900 psig
    Message  Sent (UTC)        Sample  Pressure (psig)  Silica (mg/L)
    #1       2027-01-04 09:00  B-5                 950           >100

    Not checked: silica may be on either side of its limit
    Message  Sent (UTC)        Sample  Pressure (psig)  Silica (mg/L)  Limit (mg/L)
    #1       2027-01-04 09:00  B-2                 900          <20.1            20
    #1       2027-01-04 09:00  B-4                 900          >19.9            20

    Not checked: couldn't be read
    Message  Subject  Reason
    #1       Results  attachment r.csv: sample B-6: the silica (mg/L) "<0" isn't a plain number of zero or more
    #1       Results  attachment r.csv: sample B-7: the pressure (psig) ">900" isn't a plain number of zero or more
    """
  expect_output([mail_with_csv(rows)], 1, output)
}

test "a bound is judged by the exact limit, and not the one that's shown" with scenarios {
  reports = [
    report("B-1", "400 psig", ">113.333333 mg/L"),
    report("B-2", "400 psig", "<113.333333 mg/L"),
    report("B-3", "400 psig", "<113.333334 mg/L"),
  ]

  output = """
    Found 3 reports in 1 message: 3 kept, 0 at risk.

    Not checked: silica may be on either side of its limit
    Message  Sent (UTC)        Sample  Pressure (psig)  Silica (mg/L)  Limit (mg/L)
    #1       2027-01-04 09:00  B-1                 400    >113.333333    113.333333
    #1       2027-01-04 09:00  B-3                 400    <113.333334    113.333333
    """
  expect_output([mail(reports)], 3, output)
}

test "a copy has the same sign, and appears only among the duplicates" with scenarios {
  var mailbox = List<Text>()
  for number, silica in ["<0.5 mg/L", "< 500 ppb", "0.5 mg/L", ">0.5 mg/L", ">0.5 ppm"] {
    mailbox.push(mail([report("B-1", "900 psig", silica)], day: 4 + number))
  }

  output = """
    Found 5 reports in 5 messages: 3 kept, 0 at risk.

    Conflicts
    Message  Sent (UTC)        Sample  Pressure (psig)  Silica (mg/L)  First reported as
    #3       2027-01-06 09:00  B-1                 900            0.5  900 and <0.5 in #1
    #4       2027-01-07 09:00  B-1                 900           >0.5  900 and <0.5 in #1

    Not checked: silica may be on either side of its limit
    Message  Sent (UTC)        Sample  Pressure (psig)  Silica (mg/L)  Limit (mg/L)
    #4       2027-01-07 09:00  B-1                 900           >0.5            20

    Duplicates dropped
    Message  Sent (UTC)        Sample  Pressure (psig)  Silica (mg/L)  Copy of
    #2       2027-01-05 09:00  B-1                 900           <0.5  #1
    #5       2027-01-08 09:00  B-1                 900           >0.5  #4
    """
  expect_output(mailbox, 3, output)
}

test "long ids are cut for display, but compared whole" with scenarios {
  with_tool(() => {
    prefix = "x".repeat(80)
    mailbox = ["1", "2"].map(last => mail(["Sample: {prefix}{last}\nPressure: 600\nSilica: 99"]))
    output = run_on(mailbox.join("")).stdout
    expect output.starts_with("Found 2 reports in 2 messages: 2 kept, 2 at risk.")
    expect output.count(" {prefix}... ") == 2 and not output.contains("Conflicts")
  })
}

test "the earliest copy is kept, whatever its units or bold type, but an id's case counts"
    with scenarios {
  mailbox = [
    mail([report("B-1", "750 psig", "31 mg/L")], day: 6),
    mail([report("*B-1*", "750 psi", "31000 ppb")]),
    mail([report("b-1", "450 psig", "95 ppm")], day: 5),
  ]

  output = """
    Found 3 reports in 3 messages: 2 kept, 1 at risk.

    At risk of steam carryover
    Message  Sent (UTC)        Sample  Pressure (psig)  Silica (mg/L)  Limit (mg/L)
    #2       2027-01-04 09:00  B-1                 750             31            30

    Duplicates dropped
    Message  Sent (UTC)        Sample  Pressure (psig)  Silica (mg/L)  Copy of
    #1       2027-01-06 09:00  B-1                 750             31  #2
    """
  expect_output(mailbox, 1, output)
}

test "a pressure that's twice in the table of limits stops the run" with scenarios {
  with_tool(() => {
    scenarios.write_file("limits", "{ppm_limits}600.0,35\n")
    expect run_on(mail([report("B-1", "600 psig", "5 mg/L")]))
      == error_result(`"limits": the pressure 600 is listed twice`)
  })
}
