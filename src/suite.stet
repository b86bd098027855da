// Keeps the plan and the results of one suite, and decides whether it passes.

must only panic explicitly

import ./numbering
import ./summary { Counts, Outcome, Problem, Summary }
import ./syntax { Directive, Number, PlanLine }
import ./tally { Tally }

// The only plan that a suite keeps, since any other is a problem.
data FirstPlan { count: Int?, comment: Text, line: Int, results_before: Size }

pub type Suite {
  pub readonly name: Text,
  pub readonly depth: Size,
  pub readonly line: Int,
  plan: FirstPlan? = none,
  pub readonly numbers: List<Int> = [],
  pub readonly failed: List<Int> = [],
  pub readonly problems: List<Problem> = [],
  // The subtests, at any depth below it, that have ended with problems.
  pub readonly broken: List<Summary> = [],
  counts: Counts = Counts {},
}
  claim @failed.size <= @numbers.size
  // A suite with a broken subtest can't pass.
  claim @broken.is_empty() or not @failed.is_empty() or not @problems.is_empty()
  // Nothing that counts against a suite is ever forgotten.
  claim every method {
    (old @numbers).is_prefix_of(@numbers)
      and (old @failed).is_prefix_of(@failed)
      and (old @problems).is_prefix_of(@problems)
      and (old @broken).is_prefix_of(@broken)
  }

// A subtest that has ended. The broken ones are those below it, and then itself if it has problems.
pub data Ended { summary: Summary, broken: List<Summary> }

pub fn Suite.new(name: Str, depth: Size, line: Int) -> Suite { Suite { name, depth, line } }

pub spec fn Suite.tally(self) -> Tally {
  plans: List<Int> = if @plan?.count is some(count) { [count] } else { [] }
  Tally { plans, numbers: @numbers, failed: @failed }
}

// Whether it has a problem that no later line can mend.
pub spec fn Suite.is_broken(self) -> Bool {
  not @problems.is_empty() or not @broken.is_empty() or @has_oversized_plan()
}

pub spec fn Suite.has_oversized_plan(self) -> Bool { @plan is some(plan) and plan.count is none }

// Whether it has the tally's results and its first plan, which is the only one that a suite keeps.
pub spec fn Suite.agrees_with(self, tally: Tally) -> Bool {
  @numbers == tally.numbers
    and @failed == tally.failed
    and (@has_oversized_plan() or @plan?.count == tally.plans.first())
}

// Node prints a heading for every test, so a heading alone doesn't make a subtest.
pub fn Suite.is_empty(self) -> Bool {
  @plan is none and @numbers.is_empty() and @problems.is_empty()
}

pub table outcome_of(is_ok: Bool, directive: Directive?) -> Outcome {
  true  | none           => :passed
  true  | some(:skip(_)) => :skipped
  true  | some(:todo(_)) => :unexpected_pass
  false | some(:todo(_)) => :expected_failure
  false | _              => :failed
}

// Names a subtest that had no heading to name it.
pub fn Suite.name_if_unnamed(edit self, name: Str) {
  if @name == "" { @name = name }
}

pub fn Suite.add_problem(edit self, take problem: Problem) { @problems.push(problem) }

// Takes over a subtest's broken ones, once it has the failure or the problem that they caused.
pub fn Suite.add_broken(edit self, take subtests: List<Summary>) {
  proved require subtests.is_empty() or not @failed.is_empty() or not @problems.is_empty()

  @broken.append(subtests)
}

pub fn Suite.set_plan(edit self, plan: PlanLine, line: Int) {
  // The first plan remembers where it came among the results, and a second is a problem.
  claim if old @plan is none {
    @plan is some(first) and first.count == plan.count and first.results_before == @numbers.size
  } else {
    @plan == old @plan and @is_broken()
  }

  if @plan is not none {
    @add_problem(:extra_plan(line))
    return
  }

  @plan = FirstPlan {
    count: plan.count,
    comment: plan.comment,
    line,
    results_before: @numbers.size,
  }
}

// Returns the next result's number. One with no usable number goes by its position.
pub fn Suite.read_number(edit self, written: Number, line: Int) -> Int {
  claim if written is :given(number) { result == number }

  if written is :too_large { @add_problem(:number_too_large(line)) }
  if written is :given(given) { given } else { @numbers.size + 1 }
}

pub fn Suite.count(edit self, number: Int, outcome: Outcome) {
  claim @numbers == old @numbers + [number]
  claim @failed == if outcome == :failed { old @failed + [number] } else { old @failed }

  @numbers.push(number)
  @counts.add(outcome)
  if outcome == :failed { @failed.push(number) }
}

pub spec fn Suite.has_plan_or_results(self) -> Bool { @plan is not none or not @numbers.is_empty() }

// Whether there's one plan, before or after the results, which has each of them exactly once.
pub spec fn Suite.is_well_formed(self) -> Bool { @is_well_formed_with(@numbers) }

// Whether it would be, if these were its results' numbers.
pub spec fn Suite.is_well_formed_with(self, numbers: [Int]) -> Bool {
  plan = @plan else return false
  count = plan.count else return false
  @problems.is_empty()
    and numbering.fulfill(numbers, count)
    and (plan.results_before == 0 or plan.results_before >= numbers.size)
}

pub fn Suite.summarize(self) -> Summary {
  claim result.problems.is_empty() == @is_well_formed()
  claim result.failed == @failed
  claim result.ran == @numbers.size and result.planned == @tally().plans.first()
  claim if @has_oversized_plan() { result.problems.first() is some(:number_too_large(_)) }
  claim result.says_what_is_missing(@numbers)

  planned = @plan?.count
  Summary {
    name: @name,
    line: @line,
    planned,
    plan_comment: @plan?.comment else "",
    ran: @numbers.size,
    counts: @counts,
    failed: @failed,
    problems: @plan_problems() + @number_problems(planned) + @problems,
  }
}

pub fn Suite.end(take self) -> Ended {
  summary = @summarize()
  var broken = take @broken
  if not summary.problems.is_empty() { broken.push(summary) }
  Ended { summary, broken }
}

fn Suite.plan_problems(self) -> List<Problem> {
  plan = @plan else return [:no_plan]
  if plan.count is none { return [:number_too_large(plan.line)] }
  if 0 < plan.results_before < @numbers.size { return [:plan_among_results(plan.line)] }
  []
}

// With no plan to go by, the numbers below the highest one can still be missing.
fn Suite.number_problems(self, planned: Int?) -> List<Problem> {
  claim if planned is some(count) { result.is_empty() == numbering.fulfill(@numbers, count) }

  mismatch = numbering.compare(@numbers, planned else (@numbers.max() else 0))
  var problems = List<Problem>()
  if not mismatch.missing.is_empty() { problems.push(:missing(mismatch.missing)) }
  if not mismatch.duplicates.is_empty() { problems.push(:duplicates(mismatch.duplicates)) }
  if not mismatch.unplanned.is_empty() { problems.push(:unplanned(mismatch.unplanned)) }
  problems
}
