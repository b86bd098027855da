// What's known about a suite once it has ended, and how to put that in words.

must only panic explicitly

import ./numbering { Span }

pub type Outcome =
  | passed
  | failed
  | skipped
  | expected_failure  // `not ok … # TODO`, or `ok … # TODO` if its subtest has a failure
  | unexpected_pass   // Any other `ok … # TODO`, which doesn't fail the suite

pub spec fn Outcome.is_todo(self) -> Bool { self is :expected_failure | :unexpected_pass }

// How many of a suite's own results had each outcome.
pub data Counts {
  passed: Int = 0,
  failed: Int = 0,
  skipped: Int = 0,
  expected_failures: Int = 0,
  unexpected_passes: Int = 0,
}

pub fn Counts.add(edit self, outcome: Outcome) {
  match outcome {
    :passed => @passed += 1
    :failed => @failed += 1
    :skipped => @skipped += 1
    :expected_failure => @expected_failures += 1
    :unexpected_pass => @unexpected_passes += 1
  }
}

// A subtest that has no parent, or whose braces were never closed, and the line that it began on.
pub data Unfinished { name: Text, line: Int }

// A reason why a suite can't pass, whatever its results say. Lines are counted from 1.
pub type Problem =
  | no_plan
  | extra_plan(Int)          // The line of a plan that isn't the suite's first.
  | plan_among_results(Int)  // The line of a plan that has results on both sides.
  | number_too_large(Int)    // The line of a plan or a result whose number is 2^63 or more.
  | missing(List<Span>)      // The numbers that have no result.
  | duplicates(List<Int>)    // The numbers that have several results.
  | unplanned(List<Int>)     // The numbers that are outside the plan.
  | unfinished_subtest(Unfinished)
  | misindented_failure(Int)  // The first line that says `not ok` off a level, with no TODO.
  | unclosed_block(Int)       // The line of a diagnostic block that the output ended in.
  | cut_off(Int)              // The last line, a result or a plan, which may not be whole.
  | bailed_out(Text)          // The reason that followed `Bail out!`.
  | exit_code(Int)            // The process exited with this code, which isn't 0.
  | killed(Int)               // The process was ended by this signal.

pub Problem is Shown {
  fn text(self) -> Text {
    match self {
      :no_plan => "no plan was printed"
      :extra_plan(line) => "another plan is on line {line}"
      :plan_among_results(line) => "the plan on line {line} is in the middle of the results"
      :number_too_large(line) => "the number on line {line} is too large"
      :missing(spans) => "no result for {listed(spans)}"
      :duplicates(numbers) => "more than one result for {listed(numbers)}"
      :unplanned(numbers) => "the plan doesn't include {listed(numbers)}"
      :unfinished_subtest(subtest) => "{subtest_label(subtest.name, subtest.line)} never finished"
      :misindented_failure(line) =>
        "the \"not ok\" on line {line} isn't indented by a multiple of four spaces"
      :unclosed_block(line) => "the diagnostic block on line {line} was never closed"
      :cut_off(line) => "the output stops in the middle of line {line}"
      :bailed_out(reason) => if reason == "" { "bailed out" } else { "bailed out: {reason}" }
      :exit_code(code) => "exited with code {code}"
      :killed(signal) => "killed by signal {signal}"
    }
  }
}

// A suite or a subtest that has ended.
pub data Summary {
  // A subtest's heading, or else its parent's description. The top suite's is empty.
  name: Text,
  // The line that it began on.
  line: Int,
  // How many tests the plan promised.
  planned: Int?,
  // What follows the `#` in the plan, such as why all the tests were skipped.
  plan_comment: Text,
  // How many results there were.
  ran: Int,
  counts: Counts,
  // The numbers of the results that failed unexpectedly.
  failed: List<Int>,
  problems: List<Problem>,
}

export fn Summary.passed(self) -> Bool { @failed.is_empty() and @problems.is_empty() }

// Whether, given the results' numbers, it says just which planned tests have none, if any do.
pub spec fn Summary.says_what_is_missing(self, numbers: [Int]) -> Bool {
  planned = @planned else return true
  (every number in 1..=planned { numbers.has(number) }) or any problem in @problems {
    problem is :missing(spans) and numbering.are_the_gaps(spans, numbers, planned)
  }
}

pub Summary is Shown {
  fn text(self) -> Text {
    var parts: List<Text> = [
      if @planned is some(planned) { "planned {planned}, ran {@ran}" } else { "ran {@ran}" },
    ]

    if not @failed.is_empty() { parts.push("{listed(@failed)} failed") }
    for problem in @problems { parts.push("{problem}") }
    parts.join("; ")
  }
}

pub fn subtest_label(name: Str, line: Int) -> Text {
  if name == "" { "the subtest on line {line}" } else { "subtest \"{name}\" on line {line}" }
}

fn listed<T: Shown>(items: [T]) -> Text { items.map(item => "#{item}").join(", ") }
