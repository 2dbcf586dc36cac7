// Rejoins the lines that a sender wrapped in format=flowed mail (RFC 3676).

// `text` is what's left without the quote marks, and the one space that may be stuffed after them.
data FlowedLine { quote_depth: Size, text: Str, is_signature_mark: Bool }

fn read_line(source: Str) -> FlowedLine {
  quote_depth = source.skip(0, ">")
  text = source[quote_depth..].trim_prefix(" ")
  FlowedLine { quote_depth, text, is_signature_mark: text == "-- " and source != " -- " }
}

fn FlowedLine.flows_into(self, next: FlowedLine) -> Bool {
  @text.ends_with(" ")
    and @quote_depth == next.quote_depth
    and not @is_signature_mark
    and not next.is_signature_mark
}

// `deletes_space` is the mail's delsp=yes. A line that `stands_alone` is never joined to the one
// above it.
pub fn unwrap(text: Str, deletes_space: Bool, stands_alone: fn(Str) -> Bool) -> Text {
  var unwrapped = "", previous: FlowedLine? = none
  for source in text.lines() {
    line = read_line(source)
    if previous is some(above) and above.flows_into(line) and not stands_alone(line.text) {
      if deletes_space { _ = unwrapped.pop() }
      unwrapped.add(line.text)
    } else {
      if previous is not none { unwrapped.push('\n') }
      unwrapped.add(source)
    }

    previous = line
  }

  unwrapped
}
