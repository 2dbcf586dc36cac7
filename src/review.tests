import ./limits { Point }

fn plant_table() -> Table {
  Table.new([Point { pressure: 600, limit: 40 }, Point { pressure: 900, limit: 20 }])
}

// Each report is an id, a silica reading at 750 psig, and the second at which it was sent.
fn reviewed(sent: [(Str, Amount, Int?)]) -> List<Entry> {
  var reports = List<Report>()
  for message, (id, silica, second) in sent {
    sample = Sample { id, pressure: 750, silica: Level { amount: silica } }
    reports.push(Report { sample, message, sent_at: second.map(n => Moment.from_seconds(n)) })
  }

  review(reports, plant_table())
}

fn outcomes(sent: [(Str, Amount, Int?)]) -> List<(Int, Standing)> {
  reviewed(sent).map(entry => (Int(entry.report.message), entry.standing))
}

test "the earliest copy is kept, wherever it is in the mailbox" {
  expect outcomes([("A", 5, none), ("A", 5, 200_000_000_000), ("A", 5, -10)])
    == [(2, :first), (1, :duplicate(0)), (0, :duplicate(0))]
}

test "ties keep the mailbox's order" {
  second: Int? = each(some(7), none)
  expect outcomes([("A", 6, second), ("A", 5, second), ("A", 5, second)])
    == [(0, :first), (1, :conflict(0)), (2, :duplicate(1))]
}

test "a return to the first readings is a duplicate" {
  expect outcomes([("A", 5, 1), ("A", 6, 2), ("A", 5, 3)])
    == [(0, :first), (1, :conflict(0)), (2, :duplicate(0))]
}

test "equal readings of different samples are both kept" {
  expect outcomes([("A", 5, 1), ("B", 5, 2)]) == [(0, :first), (1, :first)]
}

test "both sides of a conflict are judged" {
  expect reviewed([("A", 31, 1), ("A", 5, 2), ("A", 32, 3)]).map(entry => entry.verdict)
    == [:at_risk(30), :within_limit, :at_risk(30)]
}

test "there may be no reports" { expect reviewed([]).is_empty() }

test "a microsecond decides which copy is earlier" {
  sample = Sample { id: "A", pressure: 750, silica: Level { amount: 5 } }
  later = Report { sample, message: 0, sent_at: Moment.epoch() + 3us }
  earlier = Report { sample, message: 1, sent_at: Moment.epoch() + 2us }
  expect review([later, earlier], plant_table())[0].report == earlier
}

test "the sign is part of a reading" {
  levels = [amounts.Sign.below, :exactly, :above, :above].map(sign => Level { amount: 5, sign })
  reports = levels.map(silica => Report {
    sample: Sample { id: "A", pressure: 750, silica },
    message: 0,
    sent_at: none,
  })

  expect review(reports, plant_table()).map(entry => entry.standing)
    == [:first, :conflict(0), :conflict(0), :duplicate(2)]
}
