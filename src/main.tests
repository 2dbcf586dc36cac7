// These tests run the real main on a simulated machine. So do those in end_to_end/, which has a
// file for each subject, and uses the helpers here.
import server/scenarios { CommandResult, run_command }
import ./model { World }

const example_inbox: [u8] = embed "../examples/inbox.mbox"
const example_limits: [u8] = embed "../examples/limits.csv"
const example_output: [u8] = embed "../examples/output.txt"

pub fn with_tool(scene: fn()) {
  scenarios.run(
    main,
    autostart: false,
    files: [("inbox", example_inbox), ("limits", example_limits)],
    scene,
  )
}

pub const ppb_limits = "pressure (psig),silica limit (ppb)\n1500,2000\n2000,500\n"
pub const ppm_limits = "pressure (psig),silica limit (mg/L)\n300,150\n600,40\n900,20\n"

pub fn report(id: Str, pressure: Str, silica: Str) -> Text {
  "Sample ID: {id}\nDrum pressure: {pressure}\nSilica: {silica}"
}

// It's sent at 09:00 UTC on that day of January 2027.
pub fn mail(
  paragraphs: [Text],
  day: Int = 4,
  subject: Str = "Results",
  content_type: Str = "text/plain",
) -> Text {
  "From lab@lab.example Mon Jan  4 09:00:00 2027\nDate: {day} Jan 2027 09:00:00 +0000\n"
    + "Subject: {subject}\nMIME-Version: 1.0\nContent-Type: {content_type}\n\n"
    + "{paragraphs.join("\n\n")}\n\n"
}

pub fn mail_with_csv(
  rows: [Str],
  day: Int = 4,
  note: Str = "See attached.",
  name: Str = "r.csv",
) -> Text {
  parts: List<Text> = [
    "--cut\nContent-Type: text/plain",
    note,
    "--cut\nContent-Type: text/csv\nContent-Disposition: attachment; filename=\"{name}\"",
    rows.join("\n"),
    "--cut--",
  ]

  mail(parts, day, content_type: "multipart/mixed; boundary=cut")
}

pub fn expect_output(
  mailbox: [Text],
  exit_code: u8,
  output: Str,
  limits: Str = ppm_limits,
  since: Str? = none,
) {
  with_tool(() => {
    scenarios.write_file("limits", limits)
    option = if since is some(day) { " --since {day}" } else { "" }
    expect run_command("- limits{option}", input: mailbox.join(""))
      == CommandResult { exit_code, stdout: "{output}\n" }
  })
}

pub fn run_on(mailbox: Str) -> CommandResult { run_command("- limits", input: mailbox) }

pub fn error_result(message: Str) -> CommandResult {
  CommandResult { exit_code: 2, stderr: "labmail: {message}\n" }
}

test "the example has every section" with scenarios {
  with_tool(() => {
    expect run_command("inbox limits")
      == CommandResult { exit_code: 1, stdout: example_output.utf8_lossy() }
  })
}

test "the exit code says whether anything needs a look" with scenarios {
  with_tool(() => {
    safe = mail([report("A", "600 psig", "40 ppm")])
    expect run_on(safe)
      == CommandResult { stdout: "Found 1 report in 1 message: 1 kept, 0 at risk.\n" }
    expect run_on(safe + safe).exit_code == 0
    expect run_on(mail([report("A", "600 psig", "40.1 ppm")])).exit_code == 1
    expect run_on(safe + mail([report("A", "600 psig", "39 ppm")])).exit_code == 3
    expect run_on(mail([report("A", "299 psig", "1 ppm")])).exit_code == 3
    expect run_on(safe + mail(["Call me"])).exit_code == 3
    expect run_on("").exit_code == 3
  })
}

test "a sender can't put control characters on the terminal" with scenarios {
  with_tool(() => {
    output = run_on(
      mail(["Sample: \u{1b}[2J\nPressure: 600\nSilica: 99"]) + mail([report("A", "\u{1b}[2J", "1")])
    ).stdout
    expect output.count("\u{fffd}[2J") == 2 and not output.contains("\u{1b}")
  })
}

test "a file that can't be used stops the run" with scenarios {
  with_tool(() => {
    expect run_command("x limits") == error_result(`"x": no such file or folder`)
    expect run_command("inbox x") == error_result(`"x": no such file or folder`)
    expect run_command("limits limits") == error_result(
      `"limits": the file isn't an mbox, because it doesn't begin with a From line that ends in LF or CR LF`
    )
    scenarios.write_file("empty", "pressure (bar),limit (ppb)\n")
    expect run_command("inbox empty")
      == error_result(`"empty": there are no limits below the header`)
    expect run_command("inbox").exit_code == 2
  })
}

test "the output and the exit code match a plain model" (world: World) with scenarios {
  with_tool(() => {
    scenarios.write_file("limits", world.limits_file())
    var command = "- limits"
    if world.labels_file() is some(own_labels) {
      scenarios.write_file("labels", own_labels)
      command.add(" --labels labels")
    }

    for since in [none, some("2027-01-04"), some("2027-01-05")] {
      option = if since is some(day) { " --since {day}" } else { "" }
      run = run_command(command + option, input: world.mailbox_file())
      squeezed = run.stdout.lines().map(line => "{line.words().list().join(" ")}\n").join("")
      expect (run.exit_code, squeezed) == world.expected(since)
      expect run.stderr.is_empty()
    }
  })
}
