// What a Reporter's fields say about the results that it has followed.

part of reporter

// Every result that has been delivered, and the position among them of each entry's.
pub spec data History { results: List<TestResult> = [], sources: List<Int> = [] }

// `start` is the first entry under the result.
spec fn History.after(self, result: TestResult, start: Int) -> History {
  sources = match result.outcome {
    :failed => @sources + [@results.size]
    :expected_failure => @sources[..start.clamp(0, @sources.size)]
    else => @sources
  }

  History { results: @results + [result], sources }
}

// Whether the entries are for failed results, in order, and only an excused failure has none.
spec fn History.accounts_for(self, entries: [Failure]) -> Bool {
  @sources.size == entries.size
    and (every at, source in @sources {
      0 <= source < @results.size and is_entry_for(entries[at], @results[source])
    })
    and (every later in 0..@sources.size {
      every earlier in 0..later { @sources[earlier] < @sources[later] }
    })
    and every at, result in @results {
      result.outcome != :failed or @sources.has(at) or is_under_an_expected_failure(@results, at)
    }
}

// The end of the last scope at this depth or above.
spec fn boundary(scopes: [Scope], depth: Int) -> Int {
  claim result == 0 or any scope in scopes { scope.end == result }

  last = scopes.last() else return 0
  if last.depth <= depth { last.end } else { boundary(scopes[..scopes.size - 1], depth) }
}

// Whether each result has put the entries before it out of the reach of those beside it.
spec fn History.is_bounded_by(self, scopes: [Scope]) -> Bool {
  every at, source in @sources {
    every later in max(source, 0)..@results.size { at < boundary(scopes, @results[later].depth) }
  }
}

// Whether only results have done so, and no entry is excused. A subtest with no parent does so too.
spec fn History.is_exact(self, scopes: [Scope]) -> Bool {
  (every source in @sources { not is_under_an_expected_failure(@results, source) })
    and every depth: Size {
      every at, source in @sources {
        at >= boundary(scopes, depth)
          or any later in max(source, 0)..@results.size { @results[later].depth <= depth }
      }
    }
}

spec fn are_the_same_but_for_paths(entries: [Failure], others: [Failure]) -> Bool {
  entries.size == others.size
    and every at, entry in entries { entry == Failure { ..others[at], path: entry.path } }
}
