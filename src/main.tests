// These tests run the real main on a simulated machine.
import server/scenarios { CommandResult, run_command }

const example_inbox: [u8] = embed "../examples/inbox.mbox"
const example_limits: [u8] = embed "../examples/limits.csv"
const example_output: [u8] = embed "../examples/output.txt"

fn with_tool(scene: fn()) {
  scenarios.run(
    main,
    autostart: false,
    files: [("inbox", example_inbox), ("limits", example_limits)],
    scene,
  )
}

fn mail(body: Str) -> Text {
  "From lab@lab.example Mon Jan  4 09:00:00 2027\nSubject: Results\n\n{body}\n\n"
}

fn report(pressure: Str, silica: Str) -> Text {
  mail("Sample: A\nPressure: {pressure}\nSilica: {silica}")
}

fn run_on(mailbox: Str) -> CommandResult { run_command("- limits", input: mailbox) }

fn error_result(message: Str) -> CommandResult {
  CommandResult { exit_code: 2, stderr: "labmail: {message}\n" }
}

test "the example has every section" with scenarios {
  with_tool(() => {
    expect run_command("inbox limits")
      == CommandResult { exit_code: 1, stdout: example_output.utf8_lossy() }
  })
}

test "the exit code says whether anything needs a look" with scenarios {
  with_tool(() => {
    safe = report("600 psig", "40 ppm")
    expect run_on(safe)
      == CommandResult { stdout: "Found 1 report in 1 message: 1 kept, 0 at risk.\n" }
    expect run_on(safe + safe).exit_code == 0
    expect run_on(report("600 psig", "40.1 ppm")).exit_code == 1
    expect run_on(safe + report("600 psig", "39 ppm")).exit_code == 3
    expect run_on(report("299 psig", "1 ppm")).exit_code == 3
    expect run_on(safe + mail("Call me")).exit_code == 3
    expect run_on("").exit_code == 3
  })
}

test "an assumed unit is pointed out" with scenarios {
  with_tool(() => {
    expect run_on(report("600 psig", "4")).stdout
      .ends_with("In 1 report, a reading had no unit and was taken to be in the table's.\n")
  })
}

test "an export that stops partway through a reading isn't all clear" with scenarios {
  with_tool(() => {
    run = run_on(report("600 psig", "125").trim_suffix("5\n\n"))
    expect run.exit_code == 3 and run.stdout.contains("the message may be cut short")
  })
}

test "a sender can't put control characters on the terminal" with scenarios {
  with_tool(() => {
    output =
      run_on(mail("Sample: \u{1b}[2J\nPressure: 600\nSilica: 99") + report("\u{1b}[2J", "1")).stdout
    expect output.count("\u{fffd}[2J") == 2 and not output.contains("\u{1b}")
  })
}

test "a file that can't be used stops the run" with scenarios {
  with_tool(() => {
    expect run_command("x limits") == error_result(`"x": no such file or folder`)
    expect run_command("inbox x") == error_result(`"x": no such file or folder`)
    expect run_command("limits limits") == error_result(
      `"limits": the file isn't an mbox, because it doesn't begin with a From line that ends in LF or CR LF`
    )
    scenarios.write_file("empty", "pressure (bar),limit (ppb)\n")
    expect run_command("inbox empty")
      == error_result(`"empty": there are no limits below the header`)
    expect run_command("inbox").exit_code == 2
  })
}

// The generated mail uses few values, so that copies, conflicts and ties are common.
type Few = Int where 0 <= it <= 2
type PressureStep = Int where 0 <= it <= 4
type Layout = lines | csv | html
data Mailed { id: Few, pressure_step: PressureStep, silica_step: Few, hour: Few, layout: Layout }

// The model's table allows 40 mg/L at 600 psig and 20 mg/L at 900 psig.
fn Mailed.pressure(self) -> Int { 450 + 150 * @pressure_step }
fn Mailed.silica(self) -> Int { 20 + 10 * @silica_step }
fn Mailed.limit(self) -> Int? { [none, some(40), some(30), some(20), none][@pressure_step] }

fn Mailed.message(self) -> Text {
  (content_type, body) = match @layout {
    :lines => ("plain", "Sample ID: S{@id}\nPressure: {@pressure()} psi\nSilica: {@silica()}.0 ppm")
    :csv => ("csv", "silica_ppb,sample,pressure_psig\n{@silica()}000,S{@id},{@pressure()}")
    :html => (
      "html",
      "<table><tr><th>Sample<th>Pressure (psi)<th>SiO2 (mg/L)<tr><td>S{@id}<td>{@pressure()}<td>{@silica()}</table>",
    )
  }

  "From lab@lab.example\nDate: 4 Jan 2027 0{@hour}:00 +0000\nContent-Type: text/{content_type}\n\n{body}\n\n"
}

// Works out each section's rows from the spec's words, as pairs of a title and a row.
fn model(mailbox: [Mailed]) -> List<(Text, Text)> {
  var rows = List<(Text, Text)>(), earlier = List<(Int, Mailed)>()
  for hour in 0..=2 {
    for position, sent in mailbox {
      if sent.hour != hour { continue }
      row = "#{position + 1} 2027-01-04 0{hour}:00 S{sent.id} {sent.pressure()} {sent.silica()}"
      same_id = earlier.filter(((_, other)) => other.id == sent.id)
      same_readings = same_id.filter(
        ((_, other)) => other.pressure() == sent.pressure() and other.silica() == sent.silica()
      )
      earlier.push((position + 1, sent))
      if same_readings.first() is some((number, _)) {
        rows.push(("Duplicates dropped", "{row} #{number}"))
        continue
      }

      if same_id.first() is some((number, other)) {
        rows.push(("Conflicts", "{row} {other.pressure()} and {other.silica()} in #{number}"))
      }

      match sent.limit() {
        none => rows.push(("Not checked: pressure outside 600 to 900 psig", row))
        some(limit) => if sent.silica() > limit {
          rows.push(("At risk of steam carryover", "{row} {limit}"))
        }
      }
    }
  }

  rows
}

fn printed_rows(output: Str) -> List<(Text, Text)> {
  var rows = List<(Text, Text)>()
  for section in output.split_text("\n\n")[1..] {
    lines = section.lines()
    for line in lines[2..] { rows.push((lines[0], line.words().list().join(" "))) }
  }

  rows
}

test "every printed row matches a simple model" (mailbox: List<Mailed>) with scenarios {
  with_tool(() => {
    scenarios.write_file("limits", "pressure (psig),limit (mg/L)\n900,20\n600,40\n")
    output = run_on(mailbox.map(sent => sent.message()).join("")).stdout
    expect output.starts_with("Found {mailbox.size} report")
    expect printed_rows(output).sorted_by(row => row.0) == model(mailbox).sorted_by(row => row.0)
  })
}
