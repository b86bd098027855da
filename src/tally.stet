// Says what a list of results and plans amounts to. Only claims use this, so that they can judge
// the verdict without the code that reaches it.

import ./numbering
import ./summary { Outcome }

// A result or a plan, with just what counts toward the verdict.
pub data Entry { depth: Size, kind: EntryKind }
pub type EntryKind = result(Int, Outcome) | plan(Int)

// One suite's own plans and results, in the order that they came.
pub spec data Tally { plans: List<Int> = [], numbers: List<Int> = [], failed: List<Int> = [] }

pub spec fn Tally.is_empty(self) -> Bool { self == Tally {} }

// Whether it has one plan, and one result for each planned number and no other.
pub spec fn Tally.is_whole(self) -> Bool {
  @plans.size == 1 and numbering.fulfill(@numbers, @plans[0])
}

// What an entry makes of the suite that's open at this depth. A shallower result ends it.
pub spec fn Tally.after(self, entry: Entry, depth: Int) -> Tally {
  if entry.depth < depth and entry.kind is :result(_, _) { return Tally {} }
  if entry.depth != depth { return self }
  match entry.kind {
    :plan(count) => Tally { ..self, plans: @plans + [count] }
    :result(number, outcome) => Tally {
      ..self,
      numbers: @numbers + [number],
      failed: if outcome == :failed { @failed + [number] } else { @failed },
    }
  }
}

// Whether a result with this outcome can end this subtest, in a suite that may still pass.
pub spec fn Tally.fits_under(self, parent: Outcome) -> Bool {
  (@is_empty() or @is_whole()) and (@failed.is_empty() or parent is :failed | :expected_failure)
}
