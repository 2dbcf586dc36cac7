// These tests run the real main on a simulated machine.
import server/scenarios { CommandResult, run_command }
import ./model { World }

const example_inbox: [u8] = embed "../examples/inbox.mbox"
const example_limits: [u8] = embed "../examples/limits.csv"
const example_output: [u8] = embed "../examples/output.txt"

fn with_tool(scene: fn()) {
  scenarios.run(
    main,
    autostart: false,
    files: [("inbox", example_inbox), ("limits", example_limits)],
    scene,
  )
}

fn mail(body: Str) -> Text {
  "From lab@lab.example Mon Jan  4 09:00:00 2027\nSubject: Results\n\n{body}\n\n"
}

fn report(pressure: Str, silica: Str) -> Text {
  mail("Sample: A\nPressure: {pressure}\nSilica: {silica}")
}

fn run_on(mailbox: Str) -> CommandResult { run_command("- limits", input: mailbox) }

fn error_result(message: Str) -> CommandResult {
  CommandResult { exit_code: 2, stderr: "labmail: {message}\n" }
}

test "the example has every section" with scenarios {
  with_tool(() => {
    expect run_command("inbox limits")
      == CommandResult { exit_code: 1, stdout: example_output.utf8_lossy() }
  })
}

test "the exit code says whether anything needs a look" with scenarios {
  with_tool(() => {
    safe = report("600 psig", "40 ppm")
    expect run_on(safe)
      == CommandResult { stdout: "Found 1 report in 1 message: 1 kept, 0 at risk.\n" }
    expect run_on(safe + safe).exit_code == 0
    expect run_on(report("600 psig", "40.1 ppm")).exit_code == 1
    expect run_on(safe + report("600 psig", "39 ppm")).exit_code == 3
    expect run_on(report("299 psig", "1 ppm")).exit_code == 3
    expect run_on(safe + mail("Call me")).exit_code == 3
    expect run_on("").exit_code == 3
  })
}

test "an assumed unit is pointed out" with scenarios {
  with_tool(() => {
    expect run_on(report("600 psig", "4")).stdout
      .ends_with("In 1 report, a reading had no unit and was taken to be in the table's.\n")
  })
}

test "an export that stops partway through a reading isn't all clear" with scenarios {
  with_tool(() => {
    run = run_on(report("600 psig", "125").trim_suffix("5\n\n"))
    expect run.exit_code == 3 and run.stdout.contains("the message may be cut short")
  })
}

test "a sender can't put control characters on the terminal" with scenarios {
  with_tool(() => {
    output =
      run_on(mail("Sample: \u{1b}[2J\nPressure: 600\nSilica: 99") + report("\u{1b}[2J", "1")).stdout
    expect output.count("\u{fffd}[2J") == 2 and not output.contains("\u{1b}")
  })
}

test "long ids are cut for display, but compared whole" with scenarios {
  with_tool(() => {
    prefix = "x".repeat(80)
    mailbox = ["1", "2"].map(last => mail("Sample: {prefix}{last}\nPressure: 600\nSilica: 99"))
    output = run_on(mailbox.join("")).stdout
    expect output.starts_with("Found 2 reports in 2 messages: 2 kept, 2 at risk.")
    expect output.count(" {prefix}... ") == 2 and not output.contains("Conflicts")
  })
}

test "a file that can't be used stops the run" with scenarios {
  with_tool(() => {
    expect run_command("x limits") == error_result(`"x": no such file or folder`)
    expect run_command("inbox x") == error_result(`"x": no such file or folder`)
    expect run_command("limits limits") == error_result(
      `"limits": the file isn't an mbox, because it doesn't begin with a From line that ends in LF or CR LF`
    )
    scenarios.write_file("empty", "pressure (bar),limit (ppb)\n")
    expect run_command("inbox empty")
      == error_result(`"empty": there are no limits below the header`)
    expect run_command("inbox").exit_code == 2
  })
}

test "the output and the exit code match a plain model" (world: World) with scenarios {
  with_tool(() => {
    scenarios.write_file("limits", world.limits_file())
    run = run_on(world.mailbox_file())
    squeezed = run.stdout.lines().map(line => "{line.words().list().join(" ")}\n").join("")
    expect (run.exit_code, squeezed) == world.expected()
    expect run.stderr.is_empty()
  })
}
