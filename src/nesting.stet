// Follows the subtests that are open, and carries their failures up to their parents.

must only panic explicitly

part proofs/nesting

import ./events { TestResult }
import ./suite { Ended, Suite, outcome_of }
import ./summary { Outcome, Problem, Unfinished }
import ./syntax { PlanLine, TestLine }
import ./tally { Item, Tally, subtests_fit, tally_of }

// A subtest that's unfinished because it has no parent, and the depth of the suite that it was left
// in, which may be several levels up.
pub data Parentless { subtest: Unfinished, outer_depth: Size }

pub type Nesting {
  pub readonly top: Suite = Suite.new("", 0, 1),
  // Outermost first. A level that has printed nothing yet is left out, so that one deeply indented
  // line can't open thousands of suites.
  pub readonly subtests: List<Suite> = [],
  pub readonly parentless: List<Parentless> = [],  // In the order that they ended.
  // Every result and plan that it has counted.
  pub readonly items: ProofOnly<List<Item>> = proof_only([]),
}
  claim @top.depth == 0 and every subtest in @subtests { subtest.depth > 0 }
  claim every later in 0..@subtests.size {
    every earlier in 0..later { @subtests[earlier].depth < @subtests[later].depth }
  }

// Whether there's a problem, at any depth, that no later line can mend.
pub spec fn Nesting.is_broken(self) -> Bool {
  @top.is_broken() or any subtest in @subtests { subtest.is_broken() }
}

// The plan and results of the suite that's open at this depth, which are empty if there's none.
pub spec fn Nesting.tally_at(self, depth: Int) -> Tally {
  if depth == 0 { @top.tally() } else { tally_among(@subtests, depth) }
}

spec fn tally_among(subtests: [Suite], depth: Int) -> Tally {
  last = subtests.last() else return Tally {}
  if last.depth > depth { return tally_among(subtests[..subtests.size - 1], depth) }
  if last.depth == depth { last.tally() } else { Tally {} }
}

// Whether nothing has been counted or forgotten since `before`. A subtest can be dropped, but only
// by breaking the whole suite.
pub spec fn Nesting.keeps(self, before: Nesting) -> Bool {
  opaque
  @items == before.items
    and @top.tally() == before.top.tally()
    and (@top.has_oversized_plan() or not before.top.has_oversized_plan())
    and (@is_broken()
      or (not before.is_broken()
        and every depth: Size { @tally_at(depth) == before.tally_at(depth) }))
}

// Whether just this item has been counted since `before`.
pub spec fn Nesting.adds(self, before: Nesting, item: Item) -> Bool {
  opaque
  @items == before.items + [item]
    and @top.agrees_with(before.top.tally().after(item, 0))
    and (@top.has_oversized_plan() or not before.top.has_oversized_plan())
    and (@is_broken()
      or (not before.is_broken() and every depth: Size {
        tally = before.tally_at(depth)
        @tally_at(depth) == tally.after(item, depth)
          and if depth > item.depth and item.kind is :result(_, outcome) {
            tally.fits_under(outcome)
          }
      }))
}

// Whether this is what its items amount to. Once it's broken, that's only so of the top suite.
pub spec fn Nesting.adds_up(self) -> Bool {
  opaque
  @top.agrees_with(tally_of(@items, 0))
    and (@is_broken()
      or (subtests_fit(@items)
        and every depth: Size { @tally_at(depth) == tally_of(@items, depth) }))
}

// Whether it has gone on from `before` by counting these items, and forgotten nothing.
pub spec fn Nesting.follows(self, before: Nesting, added: [Item]) -> Bool {
  @items == before.items + added
    and (@adds_up() or not before.adds_up())
    and (@is_broken() or not before.is_broken())
}

// Whether a subtest that's open below this depth has had an unexpected failure.
pub spec fn Nesting.has_failure_below(self, depth: Int) -> Bool {
  any subtest in @subtests { subtest.depth > depth and not subtest.failed.is_empty() }
}

// Whether one has a plan or results, and they don't match, or a subtest of its own was broken.
pub spec fn Nesting.has_bad_numbers_below(self, depth: Int) -> Bool {
  any subtest in @subtests {
    subtest.depth > depth
      and subtest.has_plan_or_results()
      and not (subtest.is_well_formed() and subtest.broken.is_empty())
  }
}

// Whether this parent's subtest, which is still open, ends with a problem in it or further down.
spec fn Nesting.has_problems_under(self, parent: TestResult) -> Bool {
  summary = parent.subtest else return false
  not summary.problems.is_empty() or any subtest in @subtests {
    subtest.depth > parent.depth and not subtest.broken.is_empty()
  }
}

// Whether the innermost suite is at this depth, and has a failure and a problem.
pub spec fn Nesting.has_failure_and_problem_at(self, depth: Int) -> Bool {
  @depth() == depth and not @innermost().failed.is_empty() and not @innermost().problems.is_empty()
}

pub fn Nesting.new() -> Nesting {
  claim result.adds_up()

  Nesting {}
}

// Opens the subtest that a heading names, and returns its depth. A heading is level with the
// subtest's parent, except that older producers indent it like the subtest itself.
pub fn Nesting.announce(edit self, name: Str, heading_depth: Size, line: Int) -> Size {
  claim @keeps(old self)

  var depth = heading_depth
  if heading_depth <= @depth() {
    @move_to(heading_depth, line)
    depth += 1
  }

  @subtests.push(Suite.new(name, depth, line))
  depth
}

pub fn Nesting.set_plan(edit self, plan: PlanLine, depth: Size, line: Int) {
  claim if plan.count is some(count) {
    @adds(old self, Item { line, depth, kind: :plan(count) })
  } else {
    @keeps(old self) and @is_broken()
  }

  @move_to(depth, line)
  @innermost().set_plan(plan, line)
  if plan.count is some(count) {
    @items = proof_only(@items + [Item { line, depth, kind: :plan(count) }])
  }
}

// Counts a result, which is the parent of the subtest before it, if there is one. A result that may
// open braces is left for `count`, `close_braces` or `fail_unclosed`.
pub fn Nesting.record(edit self, test_line: TestLine, depth: Size, line: Int) -> TestResult {
  spec is_todo = test_line.directive is some(:todo(_))

  claim if (old self).has_failure_below(depth) or not test_line.is_ok {
    result.outcome == :failed or (is_todo and result.outcome == :expected_failure)
  }

  claim if (old self).has_bad_numbers_below(depth) { result.outcome == :failed }

  // A line that says ok is only failed for a subtest that didn't pass.
  claim if test_line.is_ok and result.outcome == :failed {
    result.subtest is some(summary) and not summary.passed()
  }

  // A TODO is never failed for a failure, whether it says ok or not ok.
  claim if is_todo and result.outcome == :failed { (old self).has_problems_under(result) }

  // The result is counted in the suite at its depth, so a failure carries on upward.
  claim @depth() == depth
  claim if not result.may_open_braces(test_line) {
    @innermost().numbers.last() == result.number
      and (result.outcome != :failed or not @innermost().failed.is_empty())
  }

  claim if (old self).has_bad_numbers_below(depth) { not @innermost().broken.is_empty() }
  claim if result.may_open_braces(test_line) {
    @keeps(old self)
  } else {
    @adds(old self, result.item())
  }

  // It only has a subtest if one was open.
  claim if (old self).depth() <= depth { result.subtest is none }

  // It's recorded as it was read, and goes by its position if it has no number.
  claim result.says(test_line) and result.depth == depth and result.line == line
  claim test_line.number is :given(_)
    or result.number
      == @tally_at(depth).numbers.size + if result.may_open_braces(test_line) { 1 } else { 0 }
  claim result.comments.is_empty() and result.block is none
  claim if test_line.number is :too_large { @is_broken() }

  ended = @end_subtest_of(test_line, depth, line)

  // If this result's own suite isn't open yet, it began with that subtest.
  @move_to(depth, ended?.summary.line else line)
  own = TestResult {
    line,
    depth,
    number: @innermost().read_number(test_line.number, line),
    description: test_line.description,
    outcome: outcome_of(test_line.is_ok, test_line.directive),
    reason: if test_line.directive is some(:skip(reason) | :todo(reason)) { reason } else { none },
    subtest: none,
  }

  if take ended is some(subtest) { return @count_parent(own, subtest) }
  if not own.may_open_braces(test_line) { @count(own) }
  own
}

// Counts a result of the innermost suite.
pub fn Nesting.count(edit self, own: TestResult) {
  proved require @depth() == own.depth
  claim @adds(old self, own.item())

  @innermost().count(own.number, own.outcome)
  @items = proof_only(@items + [own.item()])
}

// Opens the subtest at once, so that a heading inside the braces can't name it.
pub fn Nesting.open_braces(edit self, parent: TestResult) {
  proved require @depth() == parent.depth < Size.largest()
  claim @keeps(old self)

  @subtests.push(Suite.new(parent.description, parent.depth + 1, parent.line))
}

pub fn Nesting.close_braces(edit self, take parent: TestResult) -> TestResult {
  claim result.is_closing_of(parent)
  claim if (old self).has_failure_below(parent.depth) {
    result.outcome is :failed | :expected_failure
  }

  claim if (old self).has_bad_numbers_below(parent.depth) { result.outcome == :failed }
  claim if parent.outcome.is_todo() and result.outcome == :failed {
    (old self).has_problems_under(result)
  }

  // Nothing is left of the subtest for the next result to take.
  claim @depth() == parent.depth
  claim @adds(old self, result.item())

  subtest = @leave_subtest_of(parent.depth, parent.line) else panic("its braces are open")
  @move_to(parent.depth, parent.line)
  @count_parent(parent, subtest.end())
}

// Fails a parent whose `}` never came, and ends all that's open inside its braces.
pub fn Nesting.fail_unclosed(edit self, take parent: TestResult) -> TestResult {
  claim result.is_failure_of(parent)
  claim @has_failure_and_problem_at(parent.depth)
  claim @adds(old self, result.item())

  while @depth() > parent.depth + 1 {
    @end_parentless(@subtests.pop() else panic("only the top suite is at depth 0"))
  }

  subtest = @leave_subtest_of(parent.depth, parent.line) else panic("its braces are open")
  @move_to(parent.depth, parent.line)
  summary = subtest.summarize()
  @end_unfinished(subtest)
  failed = TestResult { ..parent, outcome: :failed, subtest: summary }
  @count(failed)
  failed
}

// Notes a problem of the output as a whole.
pub fn Nesting.add_problem(edit self, take problem: Problem) {
  claim @top.problems == (old @top).problems + [problem] and @keeps(old self)

  @top.add_problem(problem)
}

// Ends the subtests that the output stopped in, even those that only printed a heading.
pub fn Nesting.end_open_subtests(edit self) {
  claim if (old @subtests).is_empty() {
    identical(self, old self)
  } else {
    not @top.problems.is_empty()
  }

  claim @keeps(old self)

  while @subtests.pop() is some(subtest) { @end_parentless(subtest) }
}

fn Nesting.count_parent(edit self, take parent: TestResult, take subtest: Ended) -> TestResult {
  proved require @depth() == parent.depth

  parent.outcome = outcome_with(parent.outcome, subtest)
  parent.subtest = take subtest.summary
  @count(parent)
  @innermost().add_broken(take subtest.broken)
  parent
}

// A failure in a subtest is only expected if the parent is a TODO, which some tools still print as
// `ok`. Nothing excuses a broken subtest, however far down it is.
fn outcome_with(own: Outcome, ended: Ended) -> Outcome {
  if not ended.broken.is_empty() { return :failed }
  if ended.summary.passed() { return own }
  if own is :expected_failure | :unexpected_pass { :expected_failure } else { :failed }
}

fn Nesting.end_subtest_of(edit self, parent: TestLine, depth: Size, line: Int) -> Ended? {
  spec has_failed = result is some(ended) and not ended.summary.passed()
  spec has_broken = result is some(ended) and not ended.broken.is_empty()

  claim if (old self).has_failure_below(depth) { has_failed }
  claim if (old self).has_bad_numbers_below(depth) { has_broken }
  claim if has_broken { has_failed }
  claim if has_broken and result is some(ended) and ended.summary.problems.is_empty() {
    any subtest in old @subtests { subtest.depth > depth and not subtest.broken.is_empty() }
  }

  claim @top.tally() == (old @top).tally()
    and @top.has_oversized_plan() == (old @top).has_oversized_plan()
  claim @is_broken()
    or has_broken
    or (not (old self).is_broken() and every at: Size {
      tally = (old self).tally_at(at)
      if at <= depth {
        @tally_at(at) == tally
      } else {
        @tally_at(at).is_empty()
          and (tally.is_empty() or tally.is_whole())
          and (tally.failed.is_empty() or has_failed)
      }
    })

  var subtest = try @leave_subtest_of(depth, line)
  if subtest.is_empty() { return none }

  subtest.name_if_unnamed(parent.description)
  subtest.end()
}

fn Nesting.leave_subtest_of(edit self, depth: Size, line: Int) -> Suite? {
  if @depth() <= depth { return none }
  @move_to(depth + 1, line)
  @subtests.pop()
}

// Whether each of these subtests that has begun, from this depth down, is still open as it was,
// or else has left a problem in one that is.
spec fn Nesting.keeps_track_of(self, before: [Suite], depth: Int) -> Bool {
  (any open in @subtests { open.depth >= depth and not open.problems.is_empty() })
    or depth == 0
    or every at in 0..before.size {
      if before[at].depth >= depth and before[at].has_plan_or_results() {
        at < @subtests.size and identical(@subtests[at], before[at])
      }
    }
}

// Whether each open subtest is as it was, or is new and empty, or has a problem.
spec fn Nesting.has_only_changed_by_problems(self, before: [Suite]) -> Bool {
  every at, open in @subtests {
    (at < before.size and identical(open, before[at]))
      or open.is_empty()
      or not open.problems.is_empty()
  }
}

// Makes the innermost suite one of this depth. Any deeper one has missed its parent's result.
fn Nesting.move_to(edit self, depth: Size, line: Int) {
  claim @depth() == depth
  claim @keeps_track_of(old @subtests, depth)
  claim @has_only_changed_by_problems(old @subtests)
  claim @keeps(old self)
  claim @top.has_oversized_plan() == (old @top).has_oversized_plan()

  while @depth() > depth {
    invariant @keeps(old self)
    invariant @has_only_changed_by_problems(old @subtests)

    subtest = @subtests.pop() else panic("only the top suite is at depth 0")
    @open_down_to(depth, subtest.line)
    if not subtest.is_empty() { @end_parentless(subtest) }
  }

  @open_down_to(depth, line)
}

fn Nesting.open_down_to(edit self, depth: Size, line: Int) {
  if @depth() < depth { @subtests.push(Suite.new("", depth, line)) }
}

fn Nesting.end_parentless(edit self, take subtest: Suite) {
  unfinished = Unfinished { name: subtest.name, line: subtest.line }
  @parentless.push(Parentless { subtest: unfinished, outer_depth: @depth() })
  @end_unfinished(subtest)
}

// Ends a subtest that has no parent or unclosed braces, which is a problem of the suite around it.
fn Nesting.end_unfinished(edit self, take subtest: Suite) {
  edit outer = @innermost()
  outer.add_problem(:unfinished_subtest(Unfinished { name: subtest.name, line: subtest.line }))
  outer.add_broken(subtest.end().broken)
}

pub fn Nesting.depth(self) -> Size { @subtests.last()?.depth else 0 }

fn Nesting.innermost(self) -> edit Suite {
  if @subtests.is_empty() { @top } else { @subtests[@subtests.size - 1] }
}
