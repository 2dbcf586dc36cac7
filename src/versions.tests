import ./amounts { Level }
import ./results { Readable }
import ./review { Sample }

// How one version of a body has a report.
type Presence = absent | readable | bare | mangled

fn version(copies: [Presence]) -> Extracted {
  var extracted = Extracted {}
  for number, kind in copies {
    sample = Sample { id: "S{number}", pressure: 600, silica: Level { amount: 12 } }
    if kind is :readable | :bare {
      extracted.readable.push(Readable { sample, is_unit_assumed: kind is :bare })
    }

    if kind is :mangled { extracted.add_problem(sample.id, :sample(sample.id)) }
  }

  extracted
}

test "each report is read once or else listed once" (reports: List<(Presence, Presence)>) {
  merged = merge(version(reports.map(pair => pair.0)), version(reports.map(pair => pair.1)))
  for number, (first, second) in reports {
    id = "S{number}"
    copies = [first, second]
    is_read = copies.has(:readable) or copies.has(:bare)
    expect merged.samples().count(sample => sample.id == id) == if is_read { 1 } else { 0 }
    if not is_read {
      expect merged.reasons().count(reason => reason == id)
        == if copies.has(:mangled) { 1 } else { 0 }
    }

    if not copies.has(:readable) or not copies.has(:bare) {
      expect merged.readable.count(report => report.is_unit_assumed and report.sample.id == id)
        == if copies.has(:bare) { 1 } else { 0 }
    }
  }
}

test "one report can't account for two that are unreadable" {
  var lesser = version([:mangled])
  expect merge(lesser, version([:readable])).problems.is_empty()
  lesser.add_problem("no id", :unnamed)
  expect merge(lesser, version([:readable])).reasons() == ["S0", "no id"]
  expect merge(lesser, version([:readable, :readable])).problems.is_empty()
}
