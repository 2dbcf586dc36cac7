// The parts of a message, and those that can't be read.
import codec
import server/scenarios
import ../main { expect_output, mail, report, run_on, with_tool }

test "a report in both versions of a body counts once, and so does its assumed unit"
    with scenarios {
  parts: List<Text> = [
    "--a\nContent-Type: text/plain",
    report("B-1", "600 psig", "41"),
    report("B-2", "600 psig", "5"),
    "--a\nContent-Type: text/html",
    "<table><tr><th>Sample ID<th>Pressure (psig)<th>Silica"
      + "<tr><td>B-1<td>600<td>41<tr><td>B-2<td>600<td>7 mg/L<tr><td>B-3<td>750<td>31</table>",
    "--a--",
  ]

  output = """
    Found 4 reports in 1 message: 4 kept, 2 at risk.
    In 3 reports, a reading had no unit and was taken to be in the table's.

    At risk of steam carryover
    Message  Sent (UTC)        Sample  Pressure (psig)  Silica (mg/L)  Limit (mg/L)
    #1       2027-01-04 09:00  B-1                 600             41            40
    #1       2027-01-04 09:00  B-3                 750             31            30

    Conflicts
    Message  Sent (UTC)        Sample  Pressure (psig)  Silica (mg/L)  First reported as
    #1       2027-01-04 09:00  B-2                 600              5  600 and 7 in #1
    """
  expect_output([mail(parts, content_type: "multipart/alternative; boundary=a")], 1, output)
}

test "forwarded and attached reports have the date of the message that carries them"
    with scenarios {
  attached = "Content-Disposition: attachment; filename"
  parts: List<Text> = [
    "--cut\nContent-Type: text/plain\n\nFor your attention.",
    "--cut\nContent-Type: message/rfc822\n\nDate: 1 Jan 2027 08:00:00 +0000\nSubject: Drum",
    report("B-1", "600 psig", "41 mg/L"),
    "--cut\nContent-Type: application/octet-stream\n{attached}=\"r.csv\"\nContent-Transfer-Encoding: base64",
    codec.base64("Sample ID,Pressure (psig),Silica (mg/L)\nB-2,900,21\n"),
    "--cut\nContent-Type: image/png\nContent-ID: <logo>\nContent-Transfer-Encoding: base64",
    "iVBORw0KGgo=",
    "--cut\nContent-Type: application/pdf\n{attached}=\"B-3.pdf\"\n\n%PDF-1.4",
    "--cut--",
  ]

  mailbox = [
    mail(parts, day: 5, subject: "Fwd: Drum", content_type: "multipart/mixed; boundary=cut"),
  ]
  output = """
    Found 2 reports in 1 message: 2 kept, 2 at risk.

    At risk of steam carryover
    Message  Sent (UTC)        Sample  Pressure (psig)  Silica (mg/L)  Limit (mg/L)
    #1       2027-01-05 09:00  B-1                 600             41            40
    #1       2027-01-05 09:00  B-2                 900             21            20

    Not checked: couldn't be read
    Message  Subject    Reason
    #1       Fwd: Drum  attachment B-3.pdf: this kind of file can't be read
    """
  expect_output(mailbox, 1, output)
}

test "a strike, an unknown layout and a cut each need a look" with scenarios {
  struck = report("B-1", "600 psig", "<del>5 mg/L</del>").replace("\n", "<br>")
  mailbox = [
    mail(["<p>{struck}</p>"], content_type: "text/html"),
    mail(["Sample ID  Pressure  Silica\nB-2  600  99"]),
    mail([report("B-3", "600 psig", "5 mg/L"), "1. Sample: B-4\n2. Pressure: 600\n3. Silica: 99"]),
    Text(mail(["Sample ID: B-5\nPressure: 600 psig\nSilica (mg/L): 12"]).trim_end()),
  ]

  output = """
    Found 2 reports in 4 messages: 2 kept, 0 at risk.

    Not checked: couldn't be read
    Message  Subject  Reason
    #1       Results  sample B-1: the silica "5 mg/L" is struck out
    #2       Results  a table in plain text can't be read
    #3       Results  there may be a report in a layout that can't be read
    #4       Results  the message may be cut short
    """
  expect_output(mailbox, 3, output)
}

test "an export that stops partway through a reading isn't all clear" with scenarios {
  with_tool(() => {
    run = run_on(mail([report("A", "600 psig", "125")]).trim_suffix("5\n\n"))
    expect run.exit_code == 3 and run.stdout.contains("the message may be cut short")
  })
}
