// Combines the versions of one body, such as a plain and an HTML one. They should say the same, but
// the plain one often mangles a table, and either may leave a report out.
import ./results { Extracted, Unreadable }

// Whether `other` has read a report that `version` hasn't, and that the problem could be about.
spec fn is_read_in_other(problem: Unreadable, version: Extracted, other: Extracted) -> Bool {
  any report in other.readable {
    not version.samples().has(report.sample)
      and (problem.topic is :unnamed or problem.topic == :sample(report.sample.id))
  }
}

// The order is that of the version with more readable reports, and then more unreadable ones.
pub fn merge(take first: Extracted, take second: Extracted) -> Extracted {
  // No reading is lost or made up, whichever version it's in.
  claim every sample in first.samples() { result.samples().has(sample) }
  claim every sample in second.samples() { result.samples().has(sample) }
  claim every sample in result.samples() {
    first.samples().has(sample) or second.samples().has(sample)
  }

  claim every problem in first.problems {
    result.problems.has(problem) or is_read_in_other(problem, first, second)
  }

  claim every problem in second.problems {
    result.problems.has(problem) or is_read_in_other(problem, second, first)
  }

  is_second_fuller =
    (second.readable.size, second.problems.size) > (first.readable.size, first.problems.size)
  var (fuller, lesser) = if is_second_fuller { (second, first) } else { (first, second) }
  fuller.append(what_it_adds(lesser, fuller))
  fuller
}

fn what_it_adds(lesser: Extracted, fuller: Extracted) -> Extracted {
  claim every problem in lesser.problems {
    result.problems.has(problem)
      or fuller.problems.has(problem)
      or is_read_in_other(problem, lesser, fuller)
  }

  in_fuller = Set.of(fuller.samples())
  listed = Set.of(fuller.problems)
  Extracted {
    readable: lesser.readable.filter(report => not in_fuller.has(report.sample)),
    problems: unexplained_problems(lesser, fuller).filter(problem => not listed.has(problem)),
  }
}

// Leaves out the problems that are just mangled copies of reports that only `fuller` has read.
fn unexplained_problems(lesser: Extracted, fuller: Extracted) -> List<Unreadable> {
  claim every problem in lesser.problems {
    result.has(problem) or is_read_in_other(problem, lesser, fuller)
  }

  in_lesser = Set.of(lesser.samples())
  only_in_fuller = fuller.readable.filter(report => not in_lesser.has(report.sample))
  ids = Set.of(only_in_fuller.map(report => report.sample.id))
  mangled = lesser.problems.filter(
    problem => problem.topic is :unnamed or problem.topic is :sample(id) and ids.has(id)
  )

  // Each needs a report of its own to be a copy of.
  if mangled.size > only_in_fuller.size { return copy lesser.problems }
  explained = Set.of(mangled)
  lesser.problems.filter(problem => not explained.has(problem))
}
