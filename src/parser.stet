// Turns whole lines of output into events, and keeps what the verdict needs.

must only panic explicitly

import ./events { Event, Excerpt, Plan, TestResult }
import ./suite { Suite, outcome_of }
import ./summary { Summary }
import ./syntax { PlanLine, TestLine }

// How the suite's process ended.
pub type Exit =
  | code(Int)
  | signal(Int)
  | unknown  // For a saved log, which is judged by its text alone.

pub data Verdict { passed: Bool, suite: Summary }

pub Verdict is Shown {
  fn text(self) -> Text { "{if @passed { "PASS" } else { "FAIL" }}: {@suite}" }
}

pub type Parser { line: Int = 0, suite: Suite = Suite.new(), bail_out_reason: Text? = none }

pub fn Parser.new() -> Parser { Parser {} }

// Reads one line, which doesn't include its line ending.
pub fn Parser.read_line(edit self, text: Str, edit events: List<Event>) {
  @line += 1
  if @bail_out_reason is not none {
    events.push(:stray(@excerpt(text)))
    return
  }

  match syntax.parse(text).kind {
    :test_line(test_line) => @read_result(test_line, edit events)
    :plan(plan) => @read_plan(plan, edit events)
    :comment(comment) => events.push(:comment(@excerpt(comment)))
    :bail_out(reason) => {
      @bail_out_reason = reason
      events.push(:bail_out(@excerpt(reason)))
    }
    :stray | :heading(_) | :block_start | :block_end => events.push(:stray(@excerpt(text)))
    :version | :blank => {}
  }
}

pub fn Parser.finish(edit self, exit: Exit) -> Verdict {
  if @bail_out_reason is some(reason) { @suite.add_problem(:bailed_out(reason)) }
  match exit {
    :code(code) => if code != 0 { @suite.add_problem(:exit_code(code)) }
    :signal(signal) => @suite.add_problem(:killed(signal))
    :unknown => {}
  }

  summary = @suite.summarize()
  Verdict { passed: summary.passed(), suite: summary }
}

fn Parser.read_result(edit self, test_line: TestLine, edit events: List<Event>) {
  outcome = outcome_of(test_line.is_ok, test_line.directive)
  number = @suite.record(test_line.number, outcome, @line)
  events.push(:result(TestResult {
    line: @line,
    number,
    description: test_line.description,
    outcome,
    reason: if test_line.directive is some(:skip(reason) | :todo(reason)) { reason } else { none },
  }))
}

fn Parser.read_plan(edit self, plan: PlanLine, edit events: List<Event>) {
  @suite.set_plan(plan, @line)
  if plan.count is some(count) {
    events.push(:plan(Plan { line: @line, count, comment: plan.comment }))
  }
}

fn Parser.excerpt(self, text: Str) -> Excerpt { Excerpt { line: @line, text } }
