// Quotes that may have joined several rows, in a lab's CSV file or in the table of limits.
import server/scenarios
import ../main { error_result, expect_output, mail, mail_with_csv, report, run_on, with_tool }

test "a row between two ditto marks doesn't vanish" with scenarios {
  rows = [
    "Sample ID,Drum pressure (psig),Silica (mg/L),Note",
    "B-1,900,10,routine",
    `B-2,900,12,"`,
    `B-3,900,45,"`,
  ]

  output = """
    Found 1 report in 1 message: 1 kept, 0 at risk.

    Not checked: couldn't be read
    Message  Subject  Reason
    #1       Results  attachment r.csv: sample B-2: a quoted cell may hide other rows
    """
  expect_output([mail_with_csv(rows)], 3, output)
}

test "stray quotes don't give a sample the next one's readings, and real notes are read"
    with scenarios {
  rows = [
    "Sample ID,Note,Drum pressure (psig),Silica (mg/L)",
    `B-1,"cloudy,900,45`,
    `B-2,valve 1",900,10`,
    "B-3,\"cloudy, warm,\nfiltered first\",750,31",
    `B-4,"cloudy, warm, late, filtered",600,41`,
  ]

  output = """
    Found 2 reports in 1 message: 2 kept, 2 at risk.

    At risk of steam carryover
    Message  Sent (UTC)        Sample  Pressure (psig)  Silica (mg/L)  Limit (mg/L)
    #1       2027-01-04 09:00  B-3                 750             31            30
    #1       2027-01-04 09:00  B-4                 600             41            40

    Not checked: couldn't be read
    Message  Subject  Reason
    #1       Results  attachment r.csv: sample B-1: a quoted cell may hide other rows
    """
  expect_output([mail_with_csv(rows)], 1, output)
}

fn limits_with_sources(rows: [Str]) -> Text {
  "pressure (psig),silica limit (mg/L),source\n{rows.join("\n")}\n"
}

test "ditto marks in the table of limits stop the run" with scenarios {
  with_tool(() => {
    rows = ["300,150,ASME", `450,90,"`, `600,40,"`, "750,30,OEM"]
    scenarios.write_file("limits", limits_with_sources(rows))
    expect run_on(mail([report("A", "600 psig", "50 mg/L")]))
      == error_result(`"limits": line 3: a quoted cell may hide other rows`)
  })
}

test "a note in the table of limits may have a line break, a separator or a quote" with scenarios {
  rows = ["300,150,\"ASME\ntable 1\"", `450,90,"ASME, table 1"`, `600,40,""""`, "750,30,OEM"]
  output = """
    Found 1 report in 1 message: 1 kept, 1 at risk.

    At risk of steam carryover
    Message  Sent (UTC)        Sample  Pressure (psig)  Silica (mg/L)  Limit (mg/L)
    #1       2027-01-04 09:00  B-1                 600             50            40
    """
  expect_output(
    [mail([report("B-1", "600 psig", "50 mg/L")])],
    1,
    output,
    limits: limits_with_sources(rows),
  )
}
