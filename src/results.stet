// What's found in a message or a part of one: its samples, and what couldn't be read.
import ./review { Sample }

// A report that was read. Its unit is assumed if either of its readings had none.
pub data Readable { sample: Sample, is_unit_assumed: Bool = false }

// What a problem may be a mangled copy of, if another version of the body has read that.
pub type Topic =
  | sample(id: Text)  // a report with this id
  | unnamed           // any report
  | nothing           // it has readings or damage of its own, and so is always listed

pub data Unreadable { reason: Text, topic: Topic = :nothing }

// Every report gives just one of these, so none can go missing.
pub type Item = readable(Readable) | unreadable(Unreadable)

pub fn Item.of_problem(reason: Str, take topic: Topic = :nothing) -> Item {
  :unreadable(Unreadable { reason, topic })
}

pub data Extracted { readable: List<Readable> = [], problems: List<Unreadable> = [] }

pub fn Extracted.samples(self) -> List<Sample> { @readable.map(report => report.sample) }

pub fn Extracted.reasons(self) -> List<Text> { @problems.map(problem => problem.reason) }

pub fn Extracted.assumed_unit_count(self) -> Size {
  @readable.count(report => report.is_unit_assumed)
}

pub fn Extracted.is_empty(self) -> Bool { @readable.is_empty() and @problems.is_empty() }

pub spec fn Extracted.item_count(self) -> Int { @readable.size + @problems.size }

pub fn Extracted.add(edit self, take item: Item) {
  claim @item_count() == (old self).item_count() + 1
  claim (old @readable).is_prefix_of(@readable) and (old @problems).is_prefix_of(@problems)
  claim if old item is :unreadable(_) { @readable == old @readable }

  match take item {
    :readable(report) => @readable.push(report)
    :unreadable(problem) => @problems.push(problem)
  }
}

pub fn Extracted.add_problem(edit self, reason: Str, take topic: Topic = :nothing) {
  @problems.push(Unreadable { reason, topic })
}

pub fn Extracted.append(edit self, take other: Extracted) {
  claim @readable == old @readable + old other.readable
  claim @problems == old @problems + old other.problems

  @readable.append(take other.readable)
  @problems.append(take other.problems)
}
