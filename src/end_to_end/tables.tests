// Reports in CSV and HTML tables, with a silica column or with one analyte to a row.
import server/scenarios
import ../main { expect_output, mail, mail_with_csv, report }

test "a sign beside a silica column doesn't end all clear" with scenarios {
  rows = [
    "Sample ID,Drum pressure (psig),Prefix,Silica (mg/L)",
    "B-1,900,,10",
    "B-2,900,>,15",
    "B-3,900,,<0.5",
  ]

  output = """
    Found 2 reports in 1 message: 2 kept, 0 at risk.

    Not checked: couldn't be read
    Message  Subject  Reason
    #1       Results  attachment r.csv: sample B-2: a sign is in a cell of its own
    """
  expect_output([mail_with_csv(rows)], 3, output)
}

test "a sample's rows make one report wherever they stand, and its copy is dropped" with scenarios {
  rows = [
    "Sample ID,Analyte,Result,Units,Limit",
    "B-2,pH,9.4,,11",
    "B-1,Silica,45000,ppb,50",
    "B-1,Drum pressure,900,psig,",
    "B-3,Drum pressure,600,psig,",
    "B-2,Drum pressure,750,psig,",
    "B-1,Iron,<5,ppb,20",
    "B-3,Silica,40,mg/L,50",
    "B-2,Silica (mg/L),30.5,,50",
  ]

  mailbox = [mail_with_csv(rows), mail([report("B-1", "900 psig", "45 mg/L")], day: 5)]

  output = """
    Found 4 reports in 2 messages: 3 kept, 2 at risk.

    At risk of steam carryover
    Message  Sent (UTC)        Sample  Pressure (psig)  Silica (mg/L)  Limit (mg/L)
    #1       2027-01-04 09:00  B-2                 750           30.5            30
    #1       2027-01-04 09:00  B-1                 900             45            20

    Duplicates dropped
    Message  Sent (UTC)        Sample  Pressure (psig)  Silica (mg/L)  Copy of
    #2       2027-01-05 09:00  B-1                 900             45  #1
    """
  expect_output(mailbox, 1, output)
}

test "a silica row may have its pressure in a column" with scenarios {
  page = """
    <table>
    <tr><th>Parameter<th>Sample<th>Pressure (psig)<th>Value<th>Unit
    <tr><td>Silica<td>B-1<td>900<td>&lt;0.5<td>mg/L
    <tr><td>pH<td>B-1<td>900<td>9.4<td>
    <tr><td>SiO2<td>B-2<td>600<td>12<td>ppm
    </table>
    """
  output = "Found 2 reports in 1 message: 2 kept, 0 at risk."
  expect_output([mail([page], content_type: "text/html")], 0, output)
}

test "an id whose rows don't give each reading once is listed" with scenarios {
  rows = [
    "Sample ID,Test,Prefix,Result,Units",
    "B-1,Pressure,,900,psig",
    "B-1,Silica,,10,mg/L",
    "B-1,Iron,<,5,ppb",
    "B-2,Pressure,,900,psig",
    "B-2,Silica,,10,mg/L",
    "B-2,Silica,,45,mg/L",
    "B-3,Pressure,,900,psig",
    "B-3,Silica,>,15,mg/L",
    "B-4,Pressure,,900,psig",
    "B-4,Silica,,12,",
    "B-5,Hardness,,2,mg/L",
    "B-6,Pressure,,900,psig",
    ",Silica,,45,mg/L",
  ]

  output = """
    Found 1 report in 1 message: 1 kept, 0 at risk.

    Not checked: couldn't be read
    Message  Subject  Reason
    #1       Results  attachment r.csv: sample B-2: the silica is given more than once
    #1       Results  attachment r.csv: sample B-3: a sign is in a cell of its own
    #1       Results  attachment r.csv: sample B-4: the silica "12" has no unit, and may be in µg/L
    #1       Results  attachment r.csv: sample B-5: the pressure is missing
    #1       Results  attachment r.csv: sample B-6: the silica is missing
    #1       Results  attachment r.csv: the sample id is missing
    """
  expect_output([mail_with_csv(rows)], 3, output)
}

test "a file's tables of both kinds give their reports and problems in order" with scenarios {
  (by_sample, by_analyte) =
    ("Sample ID,Pressure (psig),Silica (mg/L)", "Sample ID,Analyte,Result,Units")
  rows = [
    by_sample,
    "B-1,600,41",
    by_sample,
    "B-2,600",
    by_analyte,
    "B-3,Pressure,600,psig",
    "B-4,Pressure,600,psig",
    "B-3,Iron,1",
    by_analyte,
    "B-5,Silica,5,mg/L",
    "B-3,Silica,43,mg/L",
    "Silica (ppb),Sample ID,Pressure (psig)",
    "44000,B-6,600",
  ]

  output = """
    Found 3 reports in 1 message: 3 kept, 3 at risk.

    At risk of steam carryover
    Message  Sent (UTC)        Sample  Pressure (psig)  Silica (mg/L)  Limit (mg/L)
    #1       2027-01-04 09:00  B-1                 600             41            40
    #1       2027-01-04 09:00  B-3                 600             43            40
    #1       2027-01-04 09:00  B-6                 600             44            40

    Not checked: couldn't be read
    Message  Subject  Reason
    #1       Results  attachment r.csv: the row "B-2 | 600" doesn't line up with its header
    #1       Results  attachment r.csv: sample B-4: the silica is missing
    #1       Results  attachment r.csv: the row "B-3 | Iron | 1" doesn't line up with its header
    #1       Results  attachment r.csv: sample B-5: the pressure is missing
    """
  expect_output([mail_with_csv(rows)], 1, output)
}
