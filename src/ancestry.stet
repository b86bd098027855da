// Says which results are under which, from the order and the depths that they were delivered with.
// Only claims use this, so that they can judge the report without the code that builds it.

import ./events { TestResult }
import ./report { Failure, PathStep }

// Whether the result, and all that came between it and this later one, are deeper than that. It's
// then in that one's subtest, at some depth, unless it's in a subtest that never got a parent.
pub spec fn is_under(results: [TestResult], at: Int, parent: Int) -> Bool {
  0 <= at < parent < results.size
    and every between in at..parent { results[between].depth > results[parent].depth }
}

pub spec fn is_under_an_expected_failure(results: [TestResult], at: Int) -> Bool {
  any parent in 0..results.size {
    results[parent].outcome == :expected_failure and is_under(results, at, parent)
  }
}

pub spec fn is_entry_for(entry: Failure, result: TestResult) -> Bool {
  result.outcome == :failed and entry.line == result.line and entry.comments == result.comments
}

// Whether each entry is for a failed result, and each is for a later one than those before it.
pub spec fn has_only_failures(entries: [Failure], results: [TestResult]) -> Bool {
  (every entry in entries {
    any result in results { is_entry_for(entry, result) }
  })
    and every second in 0..entries.size {
      every first in 0..second {
        any later in 0..results.size {
          is_entry_for(entries[second], results[later])
            and any earlier in 0..later { is_entry_for(entries[first], results[earlier]) }
        }
      }
    }
}

pub spec fn loses_no_failure(entries: [Failure], results: [TestResult]) -> Bool {
  every at, result in results {
    result.outcome != :failed
      or is_under_an_expected_failure(results, at)
      or any entry in entries { is_entry_for(entry, result) }
  }
}

pub spec fn has_no_excused_failure(entries: [Failure], results: [TestResult]) -> Bool {
  every entry in entries {
    any at in 0..results.size {
      is_entry_for(entry, results[at]) and not is_under_an_expected_failure(results, at)
    }
  }
}

// Whether the test is this result itself, or one that it's under.
pub spec fn ran_in(results: [TestResult], at: Int, test: Int) -> Bool {
  test == at or is_under(results, at, test)
}

pub spec fn is_step_for(step: PathStep, result: TestResult) -> Bool {
  step is :test(name) and name.number == result.number and name.description == result.description
}

// Whether the step is for a test that the result ran in, or for a subtest that has no parent.
pub spec fn may_lead_to(step: PathStep, results: [TestResult], at: Int) -> Bool {
  step is :unfinished(_) or any test in 0..results.size {
    ran_in(results, at, test) and is_step_for(step, results[test])
  }
}

pub spec fn names_no_test_beside(entries: [Failure], results: [TestResult]) -> Bool {
  every entry in entries {
    any at in 0..results.size {
      is_entry_for(entry, results[at])
        and every step in entry.path { may_lead_to(step, results, at) }
    }
  }
}

pub spec fn names_every_test(entries: [Failure], results: [TestResult]) -> Bool {
  every entry in entries {
    any at in 0..results.size {
      is_entry_for(entry, results[at]) and every test in 0..results.size {
        not ran_in(results, at, test) or any step in entry.path { is_step_for(step, results[test]) }
      }
    }
  }
}
