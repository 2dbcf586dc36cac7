// Chooses what to show of a mailbox that has been reviewed as a whole.
import time { Date }
import ./inbox { Inbox, Message, Problem }
import ./review { Entry }

// With no `since`, all mail is recent.
pub fn is_recent(sent_at: Moment?, since: Date?) -> Bool {
  first_day = since else return true
  moment = sent_at else return true
  moment >= first_day.start_of_day()
}

// The recent part of a mailbox. An entry's standing still gives a position among all the entries.
pub data Recent {
  since: Date?,
  entries: List<Entry>,
  problems: List<Problem>,
  messages: List<Message>,
  older_message_count: Int,
}

pub fn select(inbox: Inbox, all_entries: [Entry], since: Date?) -> Recent {
  messages = inbox.messages.filter(message => is_recent(message.sent_at, since))
  Recent {
    since,
    entries: all_entries.filter(entry => is_recent(entry.report.sent_at, since)),
    problems: inbox.problems.filter(
      problem => is_recent(inbox.messages[problem.message].sent_at, since)
    ),
    older_message_count: inbox.messages.size - messages.size,
    messages,
  }
}
