// Says what a list of results and plans amounts to. Only claims use this, so that they can judge
// the verdict without the code that reaches it.

part proofs/tally

import ./numbering
import ./summary { Outcome }

// A result or a plan, with just what counts toward the verdict.
pub data Item { line: Int, depth: Size, kind: ItemKind }
pub type ItemKind = result(Int, Outcome) | plan(Int)

// One suite's own plans and results, in the order that they came.
pub spec data Tally { plans: List<Int> = [], numbers: List<Int> = [], failed: List<Int> = [] }

pub spec fn Tally.is_empty(self) -> Bool { self == Tally {} }

// Whether it has one plan, and one result for each planned number and no other.
pub spec fn Tally.is_whole(self) -> Bool {
  @plans.size == 1 and numbering.fulfill(@numbers, @plans[0])
}

// What an item makes of the suite that's open at this depth. A shallower result ends it.
pub spec fn Tally.after(self, item: Item, depth: Int) -> Tally {
  if item.depth < depth and item.kind is :result(_, _) { return Tally {} }
  if item.depth != depth { return self }
  match item.kind {
    :plan(count) => Tally { ..self, plans: @plans + [count] }
    :result(number, outcome) => Tally {
      ..self,
      numbers: @numbers + [number],
      failed: if outcome == :failed { @failed + [number] } else { @failed },
    }
  }
}

// Whether a result with this outcome can end this subtest, in a suite that may still pass.
pub spec fn Tally.fits_under(self, parent: Outcome) -> Bool {
  (@is_empty() or @is_whole()) and (@failed.is_empty() or parent is :failed | :expected_failure)
}

// Items go by their lines, except that a parent follows what's in its braces.
pub spec fn Item.precedes(self, other: Item) -> Bool {
  @line < other.line
    or (@line > other.line and @depth > other.depth and other.kind is :result(_, _))
}

// No two items that are in order have the same line, so none is there twice.
pub spec fn is_in_order(items: [Item]) -> Bool {
  every later in 0..items.size {
    every earlier in 0..later { items[earlier].precedes(items[later]) }
  }
}

// The suite that's open at this depth, after these items.
pub spec fn tally_of(items: [Item], depth: Int) -> Tally {
  last = items.last() else return Tally {}
  tally_of(items[..items.size - 1], depth).after(last, depth)
}

// Whether each subtest that has ended was whole, and passed on any failure to its parent.
pub spec fn subtests_fit(items: [Item]) -> Bool {
  last = items.last() else return true
  earlier = items[..items.size - 1]
  subtests_fit(earlier) and every depth: Size {
    if depth > last.depth and last.kind is :result(_, outcome) {
      tally_of(earlier, depth).fits_under(outcome)
    }
  }
}

// Whether these are the items of a suite that may pass. It and every subtest in it are whole,
// every subtest has its parent's result, and every failure is under an expected one.
pub spec fn is_sound(items: [Item]) -> Bool {
  top = tally_of(items, 0)
  top.is_whole()
    and top.failed.is_empty()
    and subtests_fit(items)
    and every depth: Size { depth == 0 or tally_of(items, depth).is_empty() }
}

// Whether a later, shallower result was expected to fail.
pub spec fn is_excused(items: [Item], at: Int) -> Bool {
  0 <= at < items.size and any later in at + 1..items.size {
    items[later].depth < items[at].depth and items[later].kind is :result(_, :expected_failure)
  }
}

// The numbers of the results that aren't in a subtest.
pub spec fn top_numbers(items: [Item]) -> [Int] {
  items.filter_map(item => if item.depth == 0 and item.kind is :result(number, _) {
    number
  } else {
    none
  })
}

pub spec fn has_only_excused_failures(items: [Item]) -> Bool {
  every at, item in items {
    item.kind is not :result(_, :failed) or is_excused(items, at)
  }
}
