// What a Reporter's fields say about the results that it has followed.

part of reporter

// Every result that has been delivered, and the position among them of each entry's.
pub spec data History { results: List<TestResult> = [], sources: List<Int> = [] }

// `start` is the first entry under the result.
spec fn History.after(self, result: TestResult, start: Int) -> History {
  sources = match result.outcome {
    :failed => @sources + [@results.size]
    :expected_failure => @sources[..start.clamp(0, @sources.size)]
    else => @sources
  }

  History { results: @results + [result], sources }
}

// Whether the entries are for failed results, in order, and only an excused failure has none.
spec fn History.accounts_for(self, entries: [Failure]) -> Bool {
  @sources.size == entries.size
    and (every at, source in @sources {
      0 <= source < @results.size and is_entry_for(entries[at], @results[source])
    })
    and (every later in 0..@sources.size {
      every earlier in 0..later { @sources[earlier] < @sources[later] }
    })
    and every at, result in @results {
      result.outcome != :failed or @sources.has(at) or is_under_an_expected_failure(@results, at)
    }
}

// The end of the last scope at this depth or above.
spec fn boundary(scopes: [Scope], depth: Int) -> Int {
  claim result == 0 or any scope in scopes { scope.end == result }

  last = scopes.last() else return 0
  if last.depth <= depth { last.end } else { boundary(scopes[..scopes.size - 1], depth) }
}

// Whether each result has put the entries before it out of the reach of those beside it.
spec fn History.is_bounded_by(self, scopes: [Scope]) -> Bool {
  every at, source in @sources {
    every later in max(source, 0)..@results.size { at < boundary(scopes, @results[later].depth) }
  }
}

// Whether only results have done so, and no entry is excused. A subtest with no parent does so too.
spec fn History.is_exact(self, scopes: [Scope]) -> Bool {
  (every source in @sources { not is_under_an_expected_failure(@results, source) })
    and every depth: Size {
      every at, source in @sources {
        at >= boundary(scopes, depth)
          or any later in max(source, 0)..@results.size { @results[later].depth <= depth }
      }
    }
}

spec fn Scope.covers(self, at: Int) -> Bool { @start <= at < @end }

spec fn end_in_order(scopes: [Scope]) -> Bool {
  every later in 0..scopes.size {
    every earlier in 0..later { scopes[earlier].end <= scopes[later].end }
  }
}

// Whether a scope only overlaps earlier ones that are deeper.
spec fn are_nested(scopes: [Scope]) -> Bool {
  every later in 0..scopes.size {
    every earlier in 0..later {
      scopes[earlier].end <= scopes[later].start or scopes[earlier].depth > scopes[later].depth
    }
  }
}

// Whether each scope covers only entries that ran in its test.
spec fn History.justifies(self, scopes: [Scope]) -> Bool {
  every scope in scopes {
    every at, source in @sources {
      not scope.covers(at) or ancestry.may_lead_to(scope.step, @results, source)
    }
  }
}

// Whether each test that an entry ran in has a scope that covers it.
spec fn History.is_covered_by(self, scopes: [Scope]) -> Bool {
  every at, source in @sources {
    every test, result in @results {
      not ancestry.ran_in(@results, source, test) or any scope in scopes {
        scope.covers(at) and ancestry.is_step_for(scope.step, result)
      }
    }
  }
}

// The steps that these scopes give an entry, outermost first.
spec fn path_at(scopes: [Scope], at: Int) -> [PathStep] {
  claim every step in result {
    any scope in scopes { scope.covers(at) and scope.step == step }
  }

  claim every scope in scopes { not scope.covers(at) or result.has(scope.step) }

  first = scopes.first() else return []
  path_at(scopes[1..], at) + if first.covers(at) { [first.step] } else { [] }
}

// Whether the entry is the bare one, with the path that these scopes give it.
spec fn has_path(entry: Failure, bare: Failure, scopes: [Scope], at: Int) -> Bool {
  entry == Failure { ..bare, path: entry.path } and entry.path == path_at(scopes, at)
}

// A new result leaves each step right for the entries that had it, and its own is right for those
// from `start` on.
proof fn steps_last(
  was: History,
  own: TestResult,
  start: Int,
  entries: [Failure],
  scopes: [Scope],
) {
  spec results = was.results + [own]

  require was.accounts_for(entries), was.is_bounded_by(scopes), was.justifies(scopes)
  require end_in_order(scopes), start == boundary(scopes, own.depth)

  claim every scope in scopes {
    every at, source in was.sources {
      not scope.covers(at) or ancestry.may_lead_to(scope.step, results, source)
    }
  }

  claim every at, source in was.sources {
    at < start or is_under(results, source, was.results.size)
  }
}
