// What the reader hands to its caller while a suite is running. Lines are counted from 1.

import ./summary { Outcome, Summary }
import ./syntax { TestLine }
import ./tally { Item }

pub data TestResult {
  line: Int,
  // How many subtests it's inside.
  depth: Size,
  // The number on the line, or the result's position in its suite if it has none that's usable.
  number: Int,
  // This leaves out a `{` that opened its subtest.
  description: Text,
  // This is `failed` if its subtest failed or never finished, even where the line says `ok`. A TODO
  // whose subtest only has failures against it is an `expected_failure`.
  outcome: Outcome,
  // What follows SKIP or TODO, if the line has either.
  reason: Text?,
  // The subtest that it's the parent of.
  subtest: Summary?,
  // The comments that follow it, each without its `#`.
  comments: List<Text> = [],
  // The lines of its diagnostic block, without their margin. They're usually YAML, and begin with
  // anything that followed the `---`.
  block: Text? = none,
}

// Whether a subtest that came after its line would be its own. Until that's known, its outcome may
// change.
pub fn TestResult.may_open_braces(self, line: TestLine) -> Bool {
  @subtest is none and line.ends_in_brace
}

// The result once it has opened braces. A description that was cut ends with its mark, and stays.
pub fn TestResult.without_brace(self) -> TestResult {
  claim result == TestResult { ..self, description: result.description }
  claim if syntax.before_brace(@description) is some(name) { result.description == name }

  TestResult { ..self, description: syntax.before_brace(@description) else @description }
}

// A line such as `1..5`.
pub data Plan { line: Int, depth: Size, count: Int, comment: Text }

// A line such as `# Subtest: name`. The depth is that of the subtest's own results.
pub data Heading { line: Int, depth: Size, name: Text }

// Some text, and the line that it begins on.
pub data Excerpt { line: Int, text: Text }

pub type Event =
  | result(TestResult)
  | plan(Plan)
  | heading(Heading)
  | comment(Excerpt)   // A comment that belongs to no result, without its `#`.
  | block(Excerpt)     // A diagnostic block that belongs to no result.
  | stray(Excerpt)     // A line that isn't TAP, or that comes after a bail-out.
  | bail_out(Excerpt)  // The suite has given up for this reason, so its process can be stopped.

// The results that these events deliver.
pub spec fn results_in(events: [Event]) -> [TestResult] {
  events.filter_map(event => if event is :result(result) { result } else { none })
}

pub spec fn plans_in(events: [Event]) -> [Plan] {
  events.filter_map(event => if event is :plan(plan) { plan } else { none })
}

// How many stray lines, loose comments and comments of results that didn't fail say this.
pub spec fn times_loose(events: [Event], text: Text) -> Int {
  events.sum(event => match event {
    :stray(excerpt) | :comment(excerpt) if excerpt.text == text => 1
    :result(result) => result.times_loose(text)
    else => 0
  })
}

pub spec fn TestResult.times_loose(self, text: Text) -> Int {
  if @outcome is :failed | :expected_failure { 0 } else { @comments.count(each => each == text) }
}

// Whether a line with its `own` outcome may have come to this one. Only a subtest that didn't pass
// changes it, and only a TODO becomes an expected failure.
spec fn TestResult.may_come_from(self, own: Outcome) -> Bool {
  if @outcome == own { return true }
  summary = @subtest else return false
  (@outcome == :failed and not summary.passed())
    or (@outcome == :expected_failure and own.is_todo() and not summary.failed.is_empty())
}

// Whether this is the parent that opened braces, as its subtest left it.
pub spec fn TestResult.is_closing_of(self, parent: TestResult) -> Bool {
  self == TestResult { ..parent, outcome: @outcome, subtest: @subtest }
    and @subtest is not none
    and @may_come_from(parent.outcome)
}

// Whether this is the parent that opened braces, failed because they were never closed.
pub spec fn TestResult.is_failure_of(self, parent: TestResult) -> Bool {
  self == TestResult { ..parent, outcome: :failed, subtest: @subtest }
}

// Whether the two are the same, apart from their comments and blocks.
pub spec fn TestResult.is_same_result(self, other: TestResult) -> Bool {
  self == TestResult { ..other, comments: @comments, block: @block }
}

// Whether this result says what its line said, as its subtest left it.
pub spec fn TestResult.says(self, line: TestLine) -> Bool {
  own: Outcome = match line.directive {
    none => if line.is_ok { :passed } else { :failed }
    some(:skip(_)) => if line.is_ok { :skipped } else { :failed }
    some(:todo(_)) => if line.is_ok { :unexpected_pass } else { :expected_failure }
  }

  @may_come_from(own)
    and (line.number is not :given(number) or @number == number)
    and @description == line.description
    and if line.directive is some(:skip(why) | :todo(why)) {
      @reason == why
    } else {
      @reason is none
    }
}

pub spec fn TestResult.item(self) -> Item {
  Item { line: @line, depth: @depth, kind: :result(@number, @outcome) }
}

// The results and plans that these events deliver.
pub spec fn items_in(events: [Event]) -> [Item] {
  events.filter_map(event => match event {
    :result(result) => some(result.item())
    :plan(plan) => some(Item { line: plan.line, depth: plan.depth, kind: :plan(plan.count) })
    else => none
  })
}
