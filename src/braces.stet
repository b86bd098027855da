// Keeps each result whose subtest follows it in braces, until that subtest ends.

must only panic explicitly

part proofs/braces

import ./events { Event, TestResult, items_in, plans_in, results_in }
import ./nesting { Nesting }
import ./tally { Item, is_in_order }

pub type Braces {
  // The results whose braces are open, outermost first. None of them has been counted.
  pub readonly parents: List<TestResult> = [],
}
  claim every later in 0..@parents.size {
    every earlier in 0..later { @parents[earlier].depth < @parents[later].depth }
  }

// Whether a line at this depth is inside all of them.
pub spec fn Braces.enclose(self, depth: Int) -> Bool {
  every parent in @parents { parent.depth < depth }
}

// Whether these results are the parents at this depth or deeper, innermost first, each as failed.
pub spec fn Braces.fail_as(self, results: [TestResult], depth: Int) -> Bool {
  opaque
  kept = @parents.size - results.size
  kept >= 0
    and (every at, parent in @parents { (at < kept) == (parent.depth < depth) })
    and every at, result in results { result.is_failure_of(@parents[@parents.size - 1 - at]) }
}

// Whether the items are in order, and would be with the parents after them, and all of those are
// from before this line.
pub spec fn Braces.keep_order(self, items: [Item], line: Int) -> Bool {
  opaque
  is_in_order(items)
    and (every item in items { item.line < line })
    and every at, parent in @parents {
      parent.line < line
        and (every outer in 0..at { @parents[outer].line < parent.line })
        and every item in items { item.precedes(parent.item()) }
    }
}

pub fn Braces.new() -> Braces { Braces {} }

// This stops at the first that's deep enough, so a short line can't cost a look at every level.
pub fn Braces.are_open_at(self, depth: Size) -> Bool {
  claim result == any parent in @parents { parent.depth == depth }

  @parents.first_where(parent => parent.depth >= depth)?.depth == depth
}

pub fn Braces.open(edit self, take parent: TestResult, edit suites: Nesting) {
  proved require @enclose(parent.depth) and suites.depth() == parent.depth < Size.largest()
  claim @parents == old @parents + [parent] and suites.follows(old suites, [])
  claim if (old self).keep_order(suites.items, parent.line) {
    @keep_order(suites.items, parent.line + 1)
  }

  suites.open_braces(parent)
  @parents.push(parent)
}

// Closes the innermost braces, and returns their parent.
pub fn Braces.close(edit self, edit suites: Nesting) -> TestResult {
  claim every line: Int {
    if (old self).keep_order((old suites).items, line) { @keep_order(suites.items, line) }
  }

  suites.close_braces(@parents.pop() else panic("no braces are open"))
}

// Fails the parents of the open braces at this depth or deeper, and returns them, innermost first.
pub fn Braces.fail_unclosed(edit self, depth: Int, edit suites: Nesting) -> List<Event> {
  claim (old self).fail_as(results_in(result), depth) and plans_in(result).is_empty()
  claim @parents.is_prefix_of(old @parents) and @enclose(depth)
  claim if (old self).enclose(depth) {
    result.is_empty() and identical(self, old self) and identical(suites, old suites)
  } else {
    (old @parents).get(@parents.size) is some(outermost)
      and outermost.depth >= depth
      and suites.has_failure_and_problem_at(outermost.depth)
  }

  claim suites.follows(old suites, items_in(result))
  claim every line: Int {
    if (old self).keep_order((old suites).items, line) { @keep_order(suites.items, line) }
  }

  var failed = List<Event>()
  while @parents.last() is some(last) and last.depth >= depth {
    invariant @parents.is_prefix_of(old @parents) and plans_in(failed).is_empty()
    invariant results_in(failed).size + @parents.size == (old @parents).size
    invariant every at, result in results_in(failed) {
      result.is_failure_of((old @parents)[(old @parents).size - 1 - at])
    }

    invariant if (old @parents).get(@parents.size) is some(outermost) {
      suites.has_failure_and_problem_at(outermost.depth)
    } else {
      failed.is_empty() and identical(suites, old suites)
    }

    failed.push(:result(suites.fail_unclosed(@parents.remove(@parents.size - 1))))
  }

  failed
}
