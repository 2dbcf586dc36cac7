// Which unit a reading is in, and when that's too doubtful for it to be judged.
import server/scenarios
import ../main { expect_output, mail, mail_with_csv, ppb_limits, report, run_on, with_tool }

test "an assumed unit is pointed out" with scenarios {
  with_tool(() => {
    expect run_on(mail([report("A", "600 psig", "4")])).stdout
      .ends_with("In 1 report, a reading had no unit and was taken to be in the table's.\n")
  })
}

test "a covering note's unit keeps a file's bare number from passing" with scenarios {
  rows = ["Sample ID,Drum pressure (psig),Silica", "B-1,2000,1.2"]
  mailbox = [mail_with_csv(rows, note: "All silica results are in mg/L.")]
  output = """
    Found 0 reports in 1 message: 0 kept, 0 at risk.

    Not checked: couldn't be read
    Message  Subject  Reason
    #1       Results  attachment r.csv: sample B-1: the silica "1.2" has no unit, and may be in mg/L
    """
  expect_output(mailbox, 3, output, limits: ppb_limits)
}

test "a unit in a subject, a name or a file counts, but not in another message" with scenarios {
  header = "Sample ID,Drum pressure (psig),Silica"
  mailbox = [
    mail([report("B-1", "2000 psig", "1.2")], subject: "Results (mg/L)"),
    mail_with_csv([header, "B-2,2000,1.2"], day: 5, name: "results_ppm.csv"),
    mail_with_csv(
      ["{header} (mg/L)", "B-4,2000,0.2"],
      day: 6,
      note: report("B-3", "2000 psig", "1.2"),
    ),
    mail([report("B-5", "2000 psig", "600")], day: 7, subject: "Results (ppb)"),
  ]

  output = """
    Found 2 reports in 4 messages: 2 kept, 1 at risk.
    In 1 report, a reading had no unit and was taken to be in the table's.

    At risk of steam carryover
    Message  Sent (UTC)        Sample  Pressure (psig)  Silica (µg/L)  Limit (µg/L)
    #4       2027-01-07 09:00  B-5                2000            600           500

    Not checked: couldn't be read
    Message  Subject         Reason
    #1       Results (mg/L)  sample B-1: the silica "1.2" has no unit, and may be in mg/L
    #2       Results         attachment results_ppm.csv: sample B-2: the silica "1.2" has no unit, and may be in mg/L
    #3       Results         sample B-3: the silica "1.2" has no unit, and may be in mg/L
    """
  expect_output(mailbox, 1, output, limits: ppb_limits)
}

test "a note's unit of pressure only affects bare pressures" with scenarios {
  rows = ["Sample ID,Drum pressure,Silica (mg/L)", "B-1,310,45", "B-2,900 psig,45"]
  mailbox = [mail_with_csv(rows, note: "The gauges read in bar unless marked.")]
  output = """
    Found 1 report in 1 message: 1 kept, 1 at risk.

    At risk of steam carryover
    Message  Sent (UTC)        Sample  Pressure (psig)  Silica (mg/L)  Limit (mg/L)
    #1       2027-01-04 09:00  B-2                 900             45            20

    Not checked: couldn't be read
    Message  Subject  Reason
    #1       Results  attachment r.csv: sample B-1: the pressure "310" has no unit, and may be in bar
    """
  expect_output(mailbox, 1, output)
}

const header_with_units = "Sample ID,Pressure (psig),Silica,Units"

test "a unit's spelling doesn't let a bare number pass in the table's unit" with scenarios {
  mailbox = [
    mail_with_csv([header_with_units, "B-1,1500,9,mgSiO2/L"]),
    mail([report("B-2", "1500 psig", "9"), "All results in mg/dm3."]),
    mail(["Sample ID: B-3\nPressure: 1600\nSilica: 90 ppb\nPressures are in bars."]),
    mail_with_csv([header_with_units, "B-4,1500,9,mval"]),
  ]

  output = """
    Found 0 reports in 4 messages: 0 kept, 0 at risk.

    Not checked: couldn't be read
    Message  Subject  Reason
    #1       Results  attachment r.csv: sample B-1: the silica "9" has no unit, and may be in mg/L
    #2       Results  sample B-2: the silica "9" has no unit, and may be in mg/L
    #3       Results  sample B-3: the pressure "1600" has no unit, and may be in bar
    #4       Results  attachment r.csv: sample B-4: the silica "9 mval" has an unknown unit
    """
  expect_output(mailbox, 3, output, limits: ppb_limits)
}

test "a unit column may give the table's own unit, or the plant's" with scenarios {
  mailbox = [
    mail_with_csv([header_with_units, "B-1,600,41,mg/dm3"]),
    mail_with_csv(["Unit,Sample ID,Pressure (psig),Silica", "2,B-2,600,42"]),
    mail_with_csv(["Unit,Sample ID,Pressure (psig),Silica (mg/L)", "HRSG 2,B-3,600,43"]),
  ]

  output = """
    Found 3 reports in 3 messages: 3 kept, 3 at risk.
    In 2 reports, a reading had no unit and was taken to be in the table's.

    At risk of steam carryover
    Message  Sent (UTC)        Sample  Pressure (psig)  Silica (mg/L)  Limit (mg/L)
    #1       2027-01-04 09:00  B-1                 600             41            40
    #2       2027-01-04 09:00  B-2                 600             42            40
    #3       2027-01-04 09:00  B-3                 600             43            40
    """
  expect_output(mailbox, 1, output)
}

test "silica isn't judged if its heading and its row name different units" with scenarios {
  mailbox = [
    mail_with_csv([
      "Sample ID,Pressure (psig),Silica (ug/L),Units",
      "B-1,1500,9,mg/L",
      "B-2,1500,2500,ppb",
      "B-3,1500,9,",
    ]),
    mail_with_csv([
      "Sample ID,Analyte,Result (mg/L),Units",
      "B-4,Pressure,1500,psig",
      "B-4,Silica,45,ppb",
      "B-5,Pressure,1500,psig",
      "B-5,Silica,9,ppm",
      "B-5,Iron,5,ppb",
    ]),
  ]

  output = """
    Found 3 reports in 2 messages: 3 kept, 2 at risk.

    At risk of steam carryover
    Message  Sent (UTC)        Sample  Pressure (psig)  Silica (µg/L)  Limit (µg/L)
    #1       2027-01-04 09:00  B-2                1500           2500          2000
    #2       2027-01-04 09:00  B-5                1500           9000          2000

    Not checked: couldn't be read
    Message  Subject  Reason
    #1       Results  attachment r.csv: sample B-1: the silica (ug/L) "9 mg/L" isn't in the unit that its label names
    #2       Results  attachment r.csv: sample B-4: the silica (mg/L) "45 ppb" isn't in the unit that its label names
    """
  expect_output(mailbox, 1, output, limits: ppb_limits)
}

test "a European lab's 1.200 ppb doesn't pass as 1.2" with scenarios {
  reports = [
    report("B-1", "2000 psig", "1.200 ppb"),
    report("B-2", "2000 psig", "0.125 ppb"),
    report("B-3", "2000 psig", "12.50 ppb"),
    report("B-4", "2000 psig", "1200.000 ppb"),
    report("B-5", "2000 psig", "1.200 mg/L"),
  ]

  mailbox = [mail(reports), mail([report("B-6", "2000 psig", "99.000")], day: 5)]

  output = """
    Found 4 reports in 2 messages: 4 kept, 2 at risk.

    At risk of steam carryover
    Message  Sent (UTC)        Sample  Pressure (psig)  Silica (µg/L)  Limit (µg/L)
    #1       2027-01-04 09:00  B-4                2000           1200           500
    #1       2027-01-04 09:00  B-5                2000           1200           500

    Not checked: couldn't be read
    Message  Subject  Reason
    #1       Results  sample B-1: the silica "1.200 ppb" has a point that could mark thousands or decimals
    #2       Results  sample B-6: the silica "99.000" has a point that could mark thousands or decimals
    """
  expect_output(mailbox, 1, output, limits: ppb_limits)
}

test "a European lab's 10.000 kPa doesn't pass as 10" with scenarios {
  mailbox = [
    mail([
      report("B-1", "10.000 kPa", "99 mg/L"),
      report("B-2", "10.000 MPa", "99 mg/L"),
      report("B-3", "600.000 kPa", "140 mg/L"),
    ]),
    mail([report("B-4", "4.000", "99 mg/L")]),
  ]

  output = """
    Found 2 reports in 2 messages: 2 kept, 2 at risk.

    At risk of steam carryover
    Message  Sent (UTC)        Sample  Pressure (kPa)  Silica (mg/L)  Limit (mg/L)
    #1       2027-01-04 09:00  B-2              10000             99             2
    #1       2027-01-04 09:00  B-3                600            140         133.5

    Not checked: couldn't be read
    Message  Subject  Reason
    #1       Results  sample B-1: the pressure "10.000 kPa" has a point that could mark thousands or decimals
    #2       Results  sample B-4: the pressure "4.000" has a point that could mark thousands or decimals
    """
  expect_output(
    mailbox,
    1,
    output,
    limits: "pressure (kPa),silica limit (mg/L)\n0,150\n4000,40\n10000,2\n",
  )
}

test "metric pressures are converted, and a comma is read by its unit" with scenarios {
  rows = [
    "Sample;Pressure;Silica (mg/L)",
    "B-1;4050 kPa;40,5",
    "B-2;6 MPa;20",
    "B-3;600 psig;5",
    "B-4;1,500 bar;5",
    "B-5;4,050 kPa;40",
  ]

  limits = "pressure (bar);silica limit (mg/L)\n60;20\n20;150\n40,5;40\n"
  output = """
    Found 3 reports in 1 message: 3 kept, 1 at risk.

    At risk of steam carryover
    Message  Sent (UTC)        Sample  Pressure (bar)  Silica (mg/L)  Limit (mg/L)
    #1       2027-01-04 09:00  B-1               40.5           40.5            40

    Not checked: couldn't be read
    Message  Subject  Reason
    #1       Results  attachment r.csv: sample B-3: the pressure "600 psig" can't be converted exactly to the table's unit
    #1       Results  attachment r.csv: sample B-4: the pressure "1,500 bar" has a comma that could mark thousands or decimals
    """
  expect_output([mail_with_csv(rows)], 1, output, limits)
}

test "a reading with several faults is listed for the first of them" with scenarios {
  rows = [
    header_with_units,
    "B-1,1500,9,mval",
    "B-2,1500,1.200,",
    "B-3,1500,1.200 ppb,mg/L",
    "B-4,1.500,ND,",
    "B-5,1500,9 ppm,mval",
  ]

  labels_down = ["Sample ID,B-6", "Test,Result (mg/L),Units", "Pressure,1500,psig", "Silica,45,ppb"]
  mailbox = [mail_with_csv(rows, note: "All results in mg/L."), mail_with_csv(labels_down)]
  output = """
    Found 1 report in 2 messages: 1 kept, 1 at risk.

    At risk of steam carryover
    Message  Sent (UTC)        Sample  Pressure (psig)  Silica (µg/L)  Limit (µg/L)
    #1       2027-01-04 09:00  B-5                1500           9000          2000

    Not checked: couldn't be read
    Message  Subject  Reason
    #1       Results  attachment r.csv: sample B-1: the silica "9 mval" has an unknown unit
    #1       Results  attachment r.csv: sample B-2: the silica "1.200" has no unit, and may be in mg/L
    #1       Results  attachment r.csv: sample B-3: the silica (mg/L) "1.200 ppb" isn't in the unit that its label names
    #1       Results  attachment r.csv: sample B-4: the pressure (psig) "1.500" has a point that could mark thousands or decimals
    #2       Results  attachment r.csv: sample B-6: the silica (mg/L) "45 ppb" isn't in the unit that its label names
    """
  expect_output(mailbox, 1, output, limits: ppb_limits)
}
