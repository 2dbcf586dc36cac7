// Decides which reports are resent copies, which conflict, and which show a risk of carryover.
import ./amounts { Amount, Level }
import ./limits { Table, Verdict }

// Two reports are duplicates when their samples are equal.
pub data Sample { id: Text, pressure: Amount, silica: Level }

// `message` is the position in the mailbox of the message that held the report, from 0.
pub data Report { sample: Sample, message: Size, sent_at: Moment? }

// A report with no date comes after all the others.
fn Report.time_order(self) -> Int { @sent_at?.micros() else Int.max_value() }

// How a report stands to those before it. The positions are in the same list of reports.
pub type Standing =
  | first                        // no earlier report has its id
  | conflict(with_report: Size)  // its readings are new, but an earlier report has its id
  | duplicate(of_report: Size)   // an earlier report has the same id and readings

spec fn is_new_sample(reports: [Report], at: Int) -> Bool {
  every earlier in 0..at { reports[earlier].sample != reports[at].sample }
}

spec fn is_new_id(reports: [Report], at: Int) -> Bool {
  every earlier in 0..at { reports[earlier].sample.id != reports[at].sample.id }
}

spec fn stands_as(reports: [Report], at: Int, standing: Standing) -> Bool {
  match standing {
    :first => is_new_id(reports, at)
    :conflict(first) => first < at
      and reports[first].sample.id == reports[at].sample.id
      and is_new_id(reports, first)
      and is_new_sample(reports, at)
    :duplicate(kept) =>
      kept < at and reports[kept].sample == reports[at].sample and is_new_sample(reports, kept)
  }
}

fn find_standings(reports: [Report]) -> List<Standing> {
  claim result.size == reports.size
  claim every at, standing in result { stands_as(reports, at, standing) }

  var standings = List<Standing>()
  var first_with_sample = Map<Sample, Size>(), first_with_id = Map<Text, Size>()
  for at, report in reports {
    invariant standings.size == at
    invariant every i in 0..at {
      first_with_sample.has(reports[i].sample) and first_with_id.has(reports[i].sample.id)
    }

    invariant every sample, i in first_with_sample {
      i < at and reports[i].sample == sample and is_new_sample(reports, i)
    }

    invariant every id, i in first_with_id {
      i < at and reports[i].sample.id == id and is_new_id(reports, i)
    }

    if first_with_sample.get(report.sample) is some(kept) {
      standings.push(:duplicate(kept))
    } else if first_with_id.get(report.sample.id) is some(first) {
      standings.push(:conflict(first))
      first_with_sample[report.sample] = at
    } else {
      standings.push(:first)
      first_with_sample[report.sample] = at
      first_with_id[report.sample.id] = at
    }
  }

  standings
}

pub data Entry { report: Report, standing: Standing, verdict: Verdict }

pub spec fn Entry.is_kept(self) -> Bool { @standing is not :duplicate(_) }

spec fn is_no_later(report: Report, other: Report) -> Bool {
  other_time = other.sent_at else return true
  report.sent_at is some(time) and time <= other_time
}

// Returns an entry for each report, earliest first. Ties stay in the order given.
pub fn review(reports: [Report], limits: Table) -> List<Entry> {
  spec ordered = result.map(entry => entry.report)
  claim is_permutation(ordered, reports)
  claim every i in 1..ordered.size { is_no_later(ordered[i - 1], ordered[i]) }
  claim keeps_ties(ordered, reports, (report, other) => not is_no_later(other, report))
  claim every at, entry in result {
    stands_as(ordered, at, entry.standing)
      and entry.verdict == limits.judge(entry.report.sample.pressure, entry.report.sample.silica)
  }

  // No reading is lost with a dropped copy, and none is counted twice.
  claim every report in reports {
    any entry in result { entry.is_kept() and entry.report.sample == report.sample }
  }

  claim every i in 0..result.size {
    every j in 0..i {
      if result[i].is_kept() { result[i].report.sample != result[j].report.sample }
    }
  }

  // A copy is never kept in place of one that was sent earlier.
  claim every entry in result {
    every report in reports {
      if entry.is_kept() and report.sample == entry.report.sample {
        is_no_later(entry.report, report)
      }
    }
  }

  by_time = reports.sorted_by(report => report.time_order())
  standings = find_standings(by_time)
  List.filled_by(by_time.size, at => {
    report = by_time[at]
    verdict = limits.judge(report.sample.pressure, report.sample.silica)
    Entry { report, standing: standings[at], verdict }
  })
}
