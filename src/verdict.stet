// How a suite's process ended, and whether the suite passed.

must only panic explicitly

import ./summary { Summary, subtest_label }

// How the suite's process ended.
pub type Exit =
  | code(Int)
  | signal(Int)
  | unknown  // For a saved log, which is judged by its text alone.

pub spec fn Exit.may_pass(self) -> Bool { self is :code(0) | :unknown }

pub data Verdict {
  passed: Bool,
  suite: Summary,
  // The subtests, at any depth, that have problems, in the order that they ended.
  broken_subtests: List<Summary>,
}

pub Verdict is Shown {
  fn text(self) -> Text {
    status = if @passed { "PASS" } else { "FAIL" }
    var text = "{status}: {@suite}"
    for subtest in @broken_subtests {
      text.add("\n  in {subtest_label(subtest.name, subtest.line)}: {subtest}")
    }

    text
  }
}
