// Says what a list of results and plans amounts to. Only claims use this, so that they can judge
// the verdict without the code that reaches it.

part proofs/tally

import ./numbering
import ./summary { Outcome }

// A result or a plan, with just what counts toward the verdict.
pub data Entry { line: Int, depth: Size, kind: EntryKind }
pub type EntryKind = result(Int, Outcome) | plan(Int)

// One suite's own plans and results, in the order that they came.
pub spec data Tally { plans: List<Int> = [], numbers: List<Int> = [], failed: List<Int> = [] }

pub spec fn Tally.is_empty(self) -> Bool { self == Tally {} }

// Whether it has one plan, and one result for each planned number and no other.
pub spec fn Tally.is_whole(self) -> Bool {
  @plans.size == 1 and numbering.fulfill(@numbers, @plans[0])
}

// What an entry makes of the suite that's open at this depth. A shallower result ends it.
pub spec fn Tally.after(self, entry: Entry, depth: Int) -> Tally {
  if entry.depth < depth and entry.kind is :result(_, _) { return Tally {} }
  if entry.depth != depth { return self }
  match entry.kind {
    :plan(count) => Tally { ..self, plans: @plans + [count] }
    :result(number, outcome) => Tally {
      ..self,
      numbers: @numbers + [number],
      failed: if outcome == :failed { @failed + [number] } else { @failed },
    }
  }
}

// Whether a result with this outcome can end this subtest, in a suite that may still pass.
pub spec fn Tally.fits_under(self, parent: Outcome) -> Bool {
  (@is_empty() or @is_whole()) and (@failed.is_empty() or parent is :failed | :expected_failure)
}

// Entries go by their lines, except that a parent follows what's in its braces.
pub spec fn Entry.precedes(self, other: Entry) -> Bool {
  @line < other.line
    or (@line > other.line and @depth > other.depth and other.kind is :result(_, _))
}

// No two entries that are in order have the same line, so none is there twice.
pub spec fn is_in_order(entries: [Entry]) -> Bool {
  every later in 0..entries.size {
    every earlier in 0..later { entries[earlier].precedes(entries[later]) }
  }
}

// The suite that's open at this depth, after these entries.
pub spec fn tally_of(entries: [Entry], depth: Int) -> Tally {
  last = entries.last() else return Tally {}
  tally_of(entries[..entries.size - 1], depth).after(last, depth)
}

// Whether each subtest that has ended was whole, and passed on any failure to its parent.
pub spec fn subtests_fit(entries: [Entry]) -> Bool {
  last = entries.last() else return true
  earlier = entries[..entries.size - 1]
  subtests_fit(earlier) and every depth: Size {
    if depth > last.depth and last.kind is :result(_, outcome) {
      tally_of(earlier, depth).fits_under(outcome)
    }
  }
}

// Whether these are the entries of a suite that may pass. It and every subtest in it are whole,
// every subtest has its parent's result, and every failure is under an expected one.
pub spec fn is_sound(entries: [Entry]) -> Bool {
  top = tally_of(entries, 0)
  top.is_whole()
    and top.failed.is_empty()
    and subtests_fit(entries)
    and every depth: Size { depth == 0 or tally_of(entries, depth).is_empty() }
}

// Whether a later, shallower result was expected to fail.
pub spec fn is_excused(entries: [Entry], at: Int) -> Bool {
  0 <= at < entries.size and any later in at + 1..entries.size {
    entries[later].depth < entries[at].depth
      and entries[later].kind is :result(_, :expected_failure)
  }
}

// The numbers of the results that aren't in a subtest.
pub spec fn top_numbers(entries: [Entry]) -> [Int] {
  entries.filter_map(entry => if entry.depth == 0 and entry.kind is :result(number, _) {
    number
  } else {
    none
  })
}

pub spec fn has_only_excused_failures(entries: [Entry]) -> Bool {
  every at, entry in entries {
    entry.kind is not :result(_, :failed) or is_excused(entries, at)
  }
}
