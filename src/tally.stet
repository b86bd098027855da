// Says what a list of results and plans amounts to. Only claims use this, so that they can judge
// the verdict without the code that reaches it.

import ./numbering
import ./summary { Outcome }

// A result or a plan, with just what counts toward the verdict.
pub data Entry { line: Int, depth: Size, kind: EntryKind }
pub type EntryKind = result(Int, Outcome) | plan(Int)

// One suite's own plans and results, in the order that they came.
pub spec data Tally { plans: List<Int> = [], numbers: List<Int> = [], failed: List<Int> = [] }

pub spec fn Tally.is_empty(self) -> Bool { self == Tally {} }

// Whether it has one plan, and one result for each planned number and no other.
pub spec fn Tally.is_whole(self) -> Bool {
  @plans.size == 1 and numbering.fulfill(@numbers, @plans[0])
}

// What an entry makes of the suite that's open at this depth. A shallower result ends it.
pub spec fn Tally.after(self, entry: Entry, depth: Int) -> Tally {
  if entry.depth < depth and entry.kind is :result(_, _) { return Tally {} }
  if entry.depth != depth { return self }
  match entry.kind {
    :plan(count) => Tally { ..self, plans: @plans + [count] }
    :result(number, outcome) => Tally {
      ..self,
      numbers: @numbers + [number],
      failed: if outcome == :failed { @failed + [number] } else { @failed },
    }
  }
}

// Whether a result with this outcome can end this subtest, in a suite that may still pass.
pub spec fn Tally.fits_under(self, parent: Outcome) -> Bool {
  (@is_empty() or @is_whole()) and (@failed.is_empty() or parent is :failed | :expected_failure)
}

// Whether each entry is from a later line than the one before it, so that none is there twice.
pub spec fn is_in_order(entries: [Entry]) -> Bool {
  every at in 1..entries.size { entries[at - 1].line < entries[at].line }
}

// The suite that's open at this depth, after these entries.
pub spec fn tally_of(entries: [Entry], depth: Int) -> Tally {
  last = entries.last() else return Tally {}
  tally_of(entries[..entries.size - 1], depth).after(last, depth)
}

// Whether each subtest that has ended was whole, and passed on any failure to its parent.
pub spec fn subtests_fit(entries: [Entry]) -> Bool {
  last = entries.last() else return true
  earlier = entries[..entries.size - 1]
  subtests_fit(earlier) and every depth: Size {
    if depth > last.depth and last.kind is :result(_, outcome) {
      tally_of(earlier, depth).fits_under(outcome)
    }
  }
}

// Whether these are the entries of a suite that may pass. It and every subtest in it are whole,
// every subtest has its parent's result, and every failure is under an expected one.
pub spec fn is_sound(entries: [Entry]) -> Bool {
  top = tally_of(entries, 0)
  top.is_whole()
    and top.failed.is_empty()
    and subtests_fit(entries)
    and every depth: Size { depth == 0 or tally_of(entries, depth).is_empty() }
}
