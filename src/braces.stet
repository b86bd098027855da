// Holds each result whose subtest follows it in braces, until that subtest ends.

must only panic explicitly

import ./events { TestResult }
import ./nesting { Nesting }

pub type Braces {
  // The results whose braces are open, outermost first. None of them has been counted.
  pub readonly parents: List<TestResult> = [],
}

pub fn Braces.new() -> Braces { Braces {} }

// This stops at the first that's deep enough, so a short line can't cost a look at every level.
pub fn Braces.are_open_at(self, depth: Size) -> Bool {
  @parents.first_where(parent => parent.depth >= depth)?.depth == depth
}

pub fn Braces.open(edit self, take parent: TestResult, edit suites: Nesting) {
  suites.open_braces(parent)
  @parents.push(parent)
}

// Closes the innermost braces, and returns their parent.
pub fn Braces.close(edit self, edit suites: Nesting) -> TestResult {
  suites.close_braces(@parents.pop() else panic("no braces are open"))
}

// Gives up on the braces at this depth or deeper, and returns their parents, innermost first.
pub fn Braces.abandon(edit self, depth: Int, edit suites: Nesting) -> List<TestResult> {
  var failed = List<TestResult>()
  while @parents.last() is some(last) and last.depth >= depth {
    failed.push(suites.abandon_braces(@parents.remove(@parents.size - 1)))
  }

  failed
}
