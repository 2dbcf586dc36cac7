// Chooses what to show of a mailbox that has been reviewed as a whole.
import time { Date }
import ./inbox { Inbox, Message, Problem }
import ./limits { Table }
import ./review { Entry }

const micros_in_a_day = 24 * 60 * 60 * 1_000_000

// Whether both dates are known, and the mail was sent before that day began in UTC.
pub spec fn is_older(sent_at: Moment?, since: Date?) -> Bool {
  sent_at is some(moment)
    and since is some(day)
    and moment.micros() < day.day_number() * micros_in_a_day
}

// With no `since`, all mail is recent.
fn is_recent(sent_at: Moment?, since: Date?) -> Bool {
  claim result == not is_older(sent_at, since)

  first_day = since else return true
  moment = sent_at else return true
  moment >= first_day.start_of_day()
}

// The recent part of a mailbox. An entry's standing still gives a position among all the entries.
pub data Recent {
  since: Date?,
  entries: List<Entry>,
  problems: List<Problem>,
  messages: List<Message>,
  older_message_count: Int,
}

pub fn select(inbox: Inbox, all_entries: [Entry], since: Date?) -> Recent {
  claim result.since == since
  claim result.entries == all_entries.filter(entry => not is_older(entry.report.sent_at, since))
  claim result.problems == inbox.problems.filter(
    problem => not is_older(inbox.messages[problem.message].sent_at, since)
  )
  claim result.messages == inbox.messages.filter(message => not is_older(message.sent_at, since))
  claim result.older_message_count
    == inbox.messages.count(message => is_older(message.sent_at, since))
  claim if since is none {
    result.entries == all_entries
      and result.problems == inbox.problems
      and result.messages == inbox.messages
      and result.older_message_count == 0
  }

  messages = inbox.messages.filter(message => is_recent(message.sent_at, since))
  Recent {
    since,
    entries: all_entries.filter(entry => is_recent(entry.report.sent_at, since)),
    problems: inbox.problems.filter(
      problem => is_recent(inbox.messages[problem.message].sent_at, since)
    ),
    older_message_count: inbox.messages.size - messages.size,
    messages,
  }
}

// A report is shown exactly when its message is recent, and stands as it does in the whole mailbox.
pub proof fn reports_go_by_their_messages(inbox: Inbox, limits: Table, since: Date?) {
  spec all_entries = review.review(inbox.reports, limits)
  claim select(inbox, all_entries, since).entries == all_entries.filter(
    entry => not is_older(inbox.messages[entry.report.message].sent_at, since)
  )
}

// A sample that no older mail has is shown as kept, with its verdict.
pub proof fn new_readings_are_shown(inbox: Inbox, limits: Table, since: Date?) {
  spec shown = select(inbox, review.review(inbox.reports, limits), since)
  claim every report in inbox.reports {
    if not inbox.reports.any(
      other => other.sample == report.sample and is_older(other.sent_at, since)
    ) {
      any entry in shown.entries {
        entry.is_kept()
          and entry.report.sample == report.sample
          and entry.verdict == limits.judge(report.sample.pressure, report.sample.silica)
      }
    }
  }
}
