// These tests run the real main on a simulated machine. So do those in end_to_end/, which has a
// file for each subject, and uses the helpers here.
import server/scenarios { CommandResult, run_command }
import ./model { World }

const example_inbox: [u8] = embed "../examples/inbox.mbox"
const example_limits: [u8] = embed "../examples/limits.csv"
const example_output: [u8] = embed "../examples/output.txt"

pub fn with_tool(scene: fn()) {
  scenarios.run(
    main,
    autostart: false,
    files: [("inbox", example_inbox), ("limits", example_limits)],
    scene,
  )
}

pub const ppb_limits = "pressure (psig),silica limit (ppb)\n1500,2000\n2000,500\n"
pub const ppm_limits = "pressure (psig),silica limit (mg/L)\n300,150\n600,40\n900,20\n"

pub fn report(id: Str, pressure: Str, silica: Str) -> Text {
  "Sample ID: {id}\nDrum pressure: {pressure}\nSilica: {silica}"
}

// It's sent at 09:00 UTC on that day of January 2027.
pub fn mail(
  paragraphs: [Text],
  day: Int = 4,
  subject: Str = "Results",
  content_type: Str = "text/plain",
) -> Text {
  "From lab@lab.example Mon Jan  4 09:00:00 2027\nDate: {day} Jan 2027 09:00:00 +0000\n"
    + "Subject: {subject}\nMIME-Version: 1.0\nContent-Type: {content_type}\n\n"
    + "{paragraphs.join("\n\n")}\n\n"
}

pub fn mail_with_csv(
  rows: [Str],
  day: Int = 4,
  note: Str = "See attached.",
  name: Str = "r.csv",
) -> Text {
  parts: List<Text> = [
    "--cut\nContent-Type: text/plain",
    note,
    "--cut\nContent-Type: text/csv\nContent-Disposition: attachment; filename=\"{name}\"",
    rows.join("\n"),
    "--cut--",
  ]

  mail(parts, day, content_type: "multipart/mixed; boundary=cut")
}

pub fn expect_output(
  mailbox: [Text],
  exit_code: u8,
  output: Str,
  limits: Str = ppm_limits,
  since: Str? = none,
) {
  with_tool(() => {
    scenarios.write_file("limits", limits)
    option = if since is some(day) { " --since {day}" } else { "" }
    expect run_command("- limits{option}", input: mailbox.join(""))
      == CommandResult { exit_code, stdout: "{output}\n" }
  })
}

pub fn run_on(mailbox: Str) -> CommandResult { run_command("- limits", input: mailbox) }

pub fn error_result(message: Str) -> CommandResult {
  CommandResult { exit_code: 2, stderr: "labmail: {message}\n" }
}

test "the example has every section" with scenarios {
  with_tool(() => {
    expect run_command("inbox limits")
      == CommandResult { exit_code: 1, stdout: example_output.utf8_lossy() }
  })
}

test "the exit code says whether anything needs a look" with scenarios {
  with_tool(() => {
    safe = mail([report("A", "600 psig", "40 ppm")])
    expect run_on(safe)
      == CommandResult { stdout: "Found 1 report in 1 message: 1 kept, 0 at risk.\n" }
    expect run_on(safe + safe).exit_code == 0
    expect run_on(mail([report("A", "600 psig", "40.1 ppm")])).exit_code == 1
    expect run_on(safe + mail([report("A", "600 psig", "39 ppm")])).exit_code == 3
    expect run_on(mail([report("A", "299 psig", "1 ppm")])).exit_code == 3
    expect run_on(safe + mail(["Call me"])).exit_code == 3
    expect run_on("").exit_code == 3
  })
}

test "an export that stops partway through a reading isn't all clear" with scenarios {
  with_tool(() => {
    run = run_on(mail([report("A", "600 psig", "125")]).trim_suffix("5\n\n"))
    expect run.exit_code == 3 and run.stdout.contains("the message may be cut short")
  })
}

test "a sender can't put control characters on the terminal" with scenarios {
  with_tool(() => {
    output = run_on(
      mail(["Sample: \u{1b}[2J\nPressure: 600\nSilica: 99"]) + mail([report("A", "\u{1b}[2J", "1")])
    ).stdout
    expect output.count("\u{fffd}[2J") == 2 and not output.contains("\u{1b}")
  })
}

test "long ids are cut for display, but compared whole" with scenarios {
  with_tool(() => {
    prefix = "x".repeat(80)
    mailbox = ["1", "2"].map(last => mail(["Sample: {prefix}{last}\nPressure: 600\nSilica: 99"]))
    output = run_on(mailbox.join("")).stdout
    expect output.starts_with("Found 2 reports in 2 messages: 2 kept, 2 at risk.")
    expect output.count(" {prefix}... ") == 2 and not output.contains("Conflicts")
  })
}

test "a file that can't be used stops the run" with scenarios {
  with_tool(() => {
    expect run_command("x limits") == error_result(`"x": no such file or folder`)
    expect run_command("inbox x") == error_result(`"x": no such file or folder`)
    expect run_command("limits limits") == error_result(
      `"limits": the file isn't an mbox, because it doesn't begin with a From line that ends in LF or CR LF`
    )
    scenarios.write_file("empty", "pressure (bar),limit (ppb)\n")
    expect run_command("inbox empty")
      == error_result(`"empty": there are no limits below the header`)
    expect run_command("inbox").exit_code == 2
  })
}

test "the output and the exit code match a plain model" (world: World) with scenarios {
  with_tool(() => {
    scenarios.write_file("limits", world.limits_file())
    var command = "- limits"
    if world.labels_file() is some(own_labels) {
      scenarios.write_file("labels", own_labels)
      command.add(" --labels labels")
    }

    for since in [none, some("2027-01-04"), some("2027-01-05")] {
      option = if since is some(day) { " --since {day}" } else { "" }
      run = run_command(command + option, input: world.mailbox_file())
      squeezed = run.stdout.lines().map(line => "{line.words().list().join(" ")}\n").join("")
      expect (run.exit_code, squeezed) == world.expected(since)
      expect run.stderr.is_empty()
    }
  })
}

test "long ids keep their ends in flowed mail" with scenarios {
  place = "Unit 2 north boiler continuous blowdown line at the cooler outlet"
  reports = ["A", "B"].map(bottle => {
    "Sample ID: {place} \nbottle {bottle}\nDrum pressure: 900 psig\nSilica: 45 mg/L"
  })

  mailbox = [mail(reports, content_type: "text/plain; format=flowed")]
  output = """
    Found 2 reports in 1 message: 2 kept, 2 at risk.

    At risk of steam carryover
    Message  Sent (UTC)        {"Sample".pad_end(74)}  Pressure (psig)  Silica (mg/L)  Limit (mg/L)
    #1       2027-01-04 09:00  {place} bottle A              900             45            20
    #1       2027-01-04 09:00  {place} bottle B              900             45            20
    """
  expect_output(mailbox, 1, output)
}

test "a wrapped reading is joined, but a labeled line or unmarked text isn't" with scenarios {
  wrapped = "> Sample ID: B-1\n> Drum pressure: 900 psig\n> Silica (mg/L): 4 \n> 5"
  padded = "Here they are. \nSample ID: B-2 \nDrum pressure: 900 psig \nSilica: 21 mg/L"
  unmarked = "Sample ID: B-3 \nThanks for sending it.\nDrum pressure: 900 psig\nSilica: 22 mg/L"
  mailbox = [
    mail([wrapped], content_type: "text/plain; format=flowed; delsp=yes"),
    mail([padded], day: 5, content_type: "text/plain; format=flowed"),
    mail([unmarked], day: 6),
  ]

  output = """
    Found 3 reports in 3 messages: 3 kept, 3 at risk.

    At risk of steam carryover
    Message  Sent (UTC)        Sample  Pressure (psig)  Silica (mg/L)  Limit (mg/L)
    #1       2027-01-04 09:00  B-1                 900             45            20
    #2       2027-01-05 09:00  B-2                 900             21            20
    #3       2027-01-06 09:00  B-3                 900             22            20
    """
  expect_output(mailbox, 1, output)
}

test "a bound is safe, at risk or in need of a look" with scenarios {
  rows = [
    "Sample ID,Drum pressure (psig),Silica (mg/L)",
    "B-1,900,<20",
    "B-2,900,<20.1",
    "B-3,900,> 20",
    "B-4,900,>19.9",
    "B-5,950,>100",
    "B-6,900,<0",
    "B-7,>900,10",
  ]

  output = """
    Found 5 reports in 1 message: 5 kept, 1 at risk.

    At risk of steam carryover
    Message  Sent (UTC)        Sample  Pressure (psig)  Silica (mg/L)  Limit (mg/L)
    #1       2027-01-04 09:00  B-3                 900            >20            20

    Not checked: pressure outside 300 to 900 psig
    Message  Sent (UTC)        Sample  Pressure (psig)  Silica (mg/L)
    #1       2027-01-04 09:00  B-5                 950           >100

    Not checked: silica may be on either side of its limit
    Message  Sent (UTC)        Sample  Pressure (psig)  Silica (mg/L)  Limit (mg/L)
    #1       2027-01-04 09:00  B-2                 900          <20.1            20
    #1       2027-01-04 09:00  B-4                 900          >19.9            20

    Not checked: couldn't be read
    Message  Subject  Reason
    #1       Results  attachment r.csv: sample B-6: the silica (mg/L) "<0" isn't a plain number of zero or more
    #1       Results  attachment r.csv: sample B-7: the pressure (psig) ">900" isn't a plain number of zero or more
    """
  expect_output([mail_with_csv(rows)], 1, output)
}

test "a bound is judged by the exact limit, and not the one that's shown" with scenarios {
  reports = [
    report("B-1", "400 psig", ">113.333333 mg/L"),
    report("B-2", "400 psig", "<113.333333 mg/L"),
    report("B-3", "400 psig", "<113.333334 mg/L"),
  ]

  output = """
    Found 3 reports in 1 message: 3 kept, 0 at risk.

    Not checked: silica may be on either side of its limit
    Message  Sent (UTC)        Sample  Pressure (psig)  Silica (mg/L)  Limit (mg/L)
    #1       2027-01-04 09:00  B-1                 400    >113.333333    113.333333
    #1       2027-01-04 09:00  B-3                 400    <113.333334    113.333333
    """
  expect_output([mail(reports)], 3, output)
}

test "a copy has the same sign, and appears only among the duplicates" with scenarios {
  var mailbox = List<Text>()
  for number, silica in ["<0.5 mg/L", "< 500 ppb", "0.5 mg/L", ">0.5 mg/L", ">0.5 ppm"] {
    mailbox.push(mail([report("B-1", "900 psig", silica)], day: 4 + number))
  }

  output = """
    Found 5 reports in 5 messages: 3 kept, 0 at risk.

    Conflicts
    Message  Sent (UTC)        Sample  Pressure (psig)  Silica (mg/L)  First reported as
    #3       2027-01-06 09:00  B-1                 900            0.5  900 and <0.5 in #1
    #4       2027-01-07 09:00  B-1                 900           >0.5  900 and <0.5 in #1

    Not checked: silica may be on either side of its limit
    Message  Sent (UTC)        Sample  Pressure (psig)  Silica (mg/L)  Limit (mg/L)
    #4       2027-01-07 09:00  B-1                 900           >0.5            20

    Duplicates dropped
    Message  Sent (UTC)        Sample  Pressure (psig)  Silica (mg/L)  Copy of
    #2       2027-01-05 09:00  B-1                 900           <0.5  #1
    #5       2027-01-08 09:00  B-1                 900           >0.5  #4
    """
  expect_output(mailbox, 3, output)
}

test "a second id line doesn't take the readings, or make another sample a copy" with scenarios {
  reports = ["B-1", "B-2"].map(id => report("{id}\nSample: Boiler water", "600 psig", "99 mg/L"))
  page = "<table><tr><td>Sample no<td>1<tr><td>Sample ID<td>B-3"
    + "<tr><td>Pressure<td>600 psig<tr><td>Silica<td>99 mg/L</table>"
  output = """
    Found 0 reports in 2 messages: 0 kept, 0 at risk.

    Not checked: couldn't be read
    Message  Subject  Reason
    #1       Results  the sample id is given more than once
    #1       Results  the sample id is given more than once
    #2       Results  the sample id is given more than once
    """
  mailbox = [mail(reports), mail([page], content_type: "text/html")]
  expect_output(mailbox, 3, output)
}

test "an id line starts a new report after the same label, or after a reading" with scenarios {
  reports: List<Text> = [
    "Sample ID: B-1",
    report("B-2", "600 psig", "41 mg/L"),
    "Sample: B-3\nPressure: 600 psig\nSilica: 42 mg/L",
  ]

  output = """
    Found 2 reports in 1 message: 2 kept, 2 at risk.

    At risk of steam carryover
    Message  Sent (UTC)        Sample  Pressure (psig)  Silica (mg/L)  Limit (mg/L)
    #1       2027-01-04 09:00  B-2                 600             41            40
    #1       2027-01-04 09:00  B-3                 600             42            40

    Not checked: couldn't be read
    Message  Subject  Reason
    #1       Results  sample B-1: the pressure is missing
    """
  expect_output([mail(reports)], 1, output)
}
