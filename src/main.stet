// labmail MAILBOX LIMITS [--labels FILE] [--since DATE]
//
// Only this module reads files and prints. The others work on plain values.
import cli
import io
import system
import time
import extra/mbox
import ./inbox { Inbox }
import ./invalid_file { InvalidFile }
import ./labels { Vocabulary }
import ./labels_file
import ./limits_file { LimitsFile, Units }
import ./recent
import ./review
import ./summary { Outcome }

// Lists the boiler water samples in mailed lab reports that are at risk of steam carryover. Exits
// with 0 if all is clear, 1 if a sample is at risk, 2 on an error, and 3 if no sample is known to
// be at risk but something needs a look.
data Options {
  mailbox: cli.FileOrDash,  // the exported mail, in mbox format, or - for standard input
  limits: cli.File,         // a CSV file with the header "pressure (psig),silica limit (mg/L)"
  labels: cli.File?,        // a CSV file of the labs' own labels, with the header "label,means"
  since: time.Date?,        // show only mail sent on or after this day in UTC, such as 2027-01-05
}

Options is cli.Cli {
  mailbox as "MAILBOX", limits as "LIMITS", labels as "--labels FILE", since as "--since DATE"
}

data Failure { message: Text }

fn parse_file<T: Owned>(file: cli.File, parse: fn(Str) -> T fails InvalidFile) -> T {
  text = io.read_text(file.path()) catch e { fail Failure { message: "{e}" } }
  parse(text) catch e { fail Failure { message: "\"{file.text()}\": {e.message}" } }
}

fn read_limits(file: cli.File) -> LimitsFile { parse_file(file, limits_file.parse) }

fn read_vocabulary(labels_option: cli.File?) -> Vocabulary {
  file = labels_option else return Vocabulary.new()
  parse_file(file, labels_file.parse)
}

// Keeps one message in memory at a time.
fn read_mailbox(file: cli.FileOrDash, units: Units, take vocabulary: Vocabulary) -> Inbox {
  var inbox = Inbox.new(units, vocabulary), reader = mbox.Reader.new()
  reader.max_message_bytes = system.no_limit
  {
    var input = io.reader_or_stdin(file.path())
    while reader.next(() => input.next()) is some(mail) { inbox.add(mail) }
  } catch failure {
    message = match failure {
      io.Error(e) => "{e}"
      else => "\"{file.text()}\": {failure}"
    }

    fail Failure { message }
  }

  inbox
}

fn run(options: Options) -> Outcome {
  // What's printed, and the outcome, are those of the recent mail, once the whole mailbox has been
  // judged by the user's table.
  claim if succeeds {
    any read_limits(_) returned file {
      any read_mailbox(_, units, _) returned inbox {
        all_entries = review.review(inbox.reports, file.limits)
        shown = recent.select(inbox, all_entries, options.since)
        units == file.units
          and io.printed() == summary.render(shown, all_entries, units, file.limits).bytes
          and result == summary.outcome(shown.entries, shown.problems.size)
      }
    }
  }

  LimitsFile { limits, units } = read_limits(options.limits)
  inbox = read_mailbox(options.mailbox, units, read_vocabulary(options.labels))
  all_entries = review.review(inbox.reports, limits)
  shown = recent.select(inbox, all_entries, options.since)
  io.write_stdout(summary.render(shown, all_entries, units, limits)) catch e {
    fail Failure { message: "the output is incomplete: {e}" }
  }

  summary.outcome(shown.entries, shown.problems.size)
}

fn main() -> u8 {
  claim after cli.read<Options>(_, _, _, _, _) returned _ { run called }
  claim every run(_) returned outcome { result == outcome.exit_code }
  claim if run failed _ { result == 2 }

  options = cli.read<Options>("labmail") catch e { return cli.report(e) }
  outcome = run(options) catch e {
    return io.report(2, "labmail: {system.unquoted_line(e.message)}")
  }

  outcome.exit_code
}
