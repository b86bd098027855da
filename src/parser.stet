// Turns whole lines of output into events, and keeps what the verdict needs.

must only panic explicitly

part parser_terms, line_rules, proofs/parser

import ./block { Block }
import ./braces { Braces }
import ./events { Event, Excerpt, Heading, Plan, TestResult, items_in, plans_in, results_in }
import ./nesting { Nesting, Parentless }
import ./replay { parse_source }
import ./role { Role }
import ./source { Source }
import ./suite { Suite }
import ./syntax { Kind, Line, PlanLine, TestLine, block_indent, indent_per_level }
import ./tally { Item, is_sound, tally_of }
import ./verdict { Exit, Verdict }

pub type Parser {
  line: Size = 0,
  suites: Nesting = Nesting.new(),
  braces: Braces = Braces.new(),
  // A result that may get more diagnostics. It has been counted, unless it may open braces.
  pub readonly pending: TestResult? = none,
  may_open_braces: Bool = false,  // Whether a subtest that came next would be the pending result's.
  block: Block? = none,           // It belongs to the pending result, if there is one.
  bail_out_reason: Text? = none,
  misindented_failure: Int? = none,  // The line of the first one.
}
  claim if @pending is some(result) { @braces.enclose(result.depth) }
  claim if @may_open_braces { @pending is some(result) and @suites.depth() == result.depth }

pub fn Parser.new() -> Parser {
  claim result.line == 0 and result.is_reading_tap() and result.pending is none
  claim not result.is_broken() and result.suites.subtests.is_empty()
  claim result.braces.parents.is_empty() and result.accounts_for([])

  Parser {}
}

// The subtests that have ended with no parent, which no event tells of.
pub fn Parser.parentless(self) -> [Parentless] { @suites.parentless }

// Reads one line, which doesn't include its line ending.
pub fn Parser.read_line(edit self, source: Source, edit events: List<Event>) -> Role {
  // Each rule that's named here is stated in line_rules.stet, in the same order.
  spec read = LineRead { was: old self, source, earlier: old events }

  // These are about blocks.
  claim read.opens_a_block_only_at_its_start(self)
  claim read.counts_nothing_in_a_block(self)
  claim read.keeps_a_block_until_its_end(self, events)

  // These are about what's delivered, and when.
  claim (old events).is_prefix_of(events)
  claim read.delivers_what_it_completes(events)
  claim read.delivers_it_before_unclosed_parents(events)
  claim read.leaves_the_right_result_pending(self)
  claim read.delivers_its_plan(self, events)

  // These are about braces.
  claim read.lets_only_its_own_result_open_braces(self)
  claim read.keeps_the_parents_of_open_braces(self)
  claim read.is_broken_by_unclosed_braces(self)
  claim read.leaves_nothing_in_braces_for_the_next_test(self)

  // These are about counting. What's delivered or pending is counted, and nothing else.
  claim @line == old @line + 1 and @follows(events, old self, old events)
  claim read.changes_suites_only_for_tap(self)
  claim read.is_broken_by_too_large_a_number(self)

  // These are about failures.
  claim read.fails_the_parent_of_a_bad_subtest(self)
  claim read.misses_no_failure(self)
  claim read.notes_a_bail_out(self)
  claim if (old self).is_broken() { @is_broken() }

  // These are about lines that aren't TAP, and what the reporter is told.
  claim read.passes_on_stray_text(self, events)
  claim read.notes_a_misindented_failure(self, events)
  claim result == read.role(self)

  // These helpers only claim what's hard to prove from here, so the rest is read from their code.
  proof unfold Parser.read_outside_block
  proof unfold Parser.make_way_at
  proof unfold Parser.read_result
  proof unfold Parser.read_plan
  proof unfold Parser.end_block

  @line += 1
  prove @is_in_order_before(@line + 1) or not (old self).is_in_order_before(@line)
  if edit @block is some(block) {
    if block.is_closed_by(source.text) {
      @end_block(edit events)
    } else if source.cut is none {
      block.add_line(source.text)  // `shown` would copy it.
    } else {
      block.add_line(source.shown())
    }
  } else if @bail_out_reason is not none {
    events.push(:stray(@excerpt(source.shown())))
  } else {
    return @read_outside_block(source, edit events)
  }

  :other
}

// Reads a last line that has no line ending. Unless the process exited cleanly, the rest of it may
// have been lost, so that `okay` would read as a result, or `1..12` as a plan for one test.
pub fn Parser.read_unended_line(
  edit self,
  source: Source,
  exit: Exit,
  edit events: List<Event>,
) -> Role {
  spec was = old self
  spec text = source.text

  // Inside a block or after a bail-out, it's no more TAP than any other line is.
  claim if not was.is_reading_tap() {
    (identical(@suites, was.suites) or (was.is_completed_by(text) and was.uncounted() is not none))
      and identical(@braces, was.braces)
      and @bail_out_reason == was.bail_out_reason
      and @misindented_failure == was.misindented_failure
  }

  claim @line == was.line + 1 and @follows(events, was, old events)
  claim if was.is_stray(text) { self == Parser { ..was, line: @line } }
  claim if was.counts(text) and exit is not :code(0) {
    @suites.top.problems.last() == :cut_off(@line)
  }

  is_counted = @block is none
    and @bail_out_reason is none
    and syntax.parse(source.text).kind is :test_line(_) | :plan(_)
  role = @read_line(source, edit events)
  if is_counted and exit is not :code(0) { @suites.add_problem(:cut_off(@line)) }
  role
}

pub fn Parser.finish(edit self, exit: Exit, edit events: List<Event>) -> Verdict {
  // A suite passes exactly when its output is whole and sound, and its process ended well.
  claim result.passed == ((old self).is_complete_and_passing() and exit.may_pass())

  // So a break that was noted on any line fails it, and the verdict reports what was counted.
  claim if result.passed { not (old self).is_broken() }
  claim if (old @suites).adds_up() {
    top = tally_of(@suites.items, 0)
    suite = result.suite
    suite.ran == top.numbers.size
      and suite.failed == top.failed
      and (suite.planned == top.plans.first()
        or suite.problems.first() is some(:number_too_large(_)))
      and suite.says_what_is_missing(top.numbers)
      and (not result.passed or (is_sound(@suites.items) and suite.planned == top.plans.first()))
  }

  // The result that was pending is delivered, with as much of its block as there is, and then each
  // parent whose braces are open, as failed.
  claim (old events).is_prefix_of(events)
  claim (old self).delivers(results_in(events), results_in(old events), 0)
  claim plans_in(events) == plans_in(old events)
  claim @pending is none and @follows(events, old self, old events)

  unclosed_block = @block?.line
  @end_block(edit events)
  prove @follows(events, old self, old events)
  spec ended = self
  @deliver_from(0, edit events)
  prove @line == ended.line
  prove @is_in_order_before(@line + 1) or not ended.is_in_order_before(@line + 1)
  prove @braces.parents.is_empty()
  prove @is_complete_and_passing() == (old self).is_complete_and_passing()
    or unclosed_block is not none
  prove @follows(events, old self, old events)
  spec counted = @suites
  @suites.end_open_subtests()
  if @misindented_failure is some(line) { @suites.add_problem(:misindented_failure(line)) }
  if unclosed_block is some(line) { @suites.add_problem(:unclosed_block(line)) }
  if @bail_out_reason is some(reason) { @suites.add_problem(:bailed_out(reason)) }
  match exit {
    :code(code) => if code != 0 { @suites.add_problem(:exit_code(code)) }
    :signal(signal) => @suites.add_problem(:killed(signal))
    :unknown => {}
  }

  prove @suites.follows(counted, [])
  suite = @suites.top.summarize()
  prove if suite.passed() { not @suites.is_broken() and @suites.subtests.is_empty() }
  prove if suite.passed() { @suites.top.tally().is_whole() }
  Verdict { passed: suite.passed(), suite, broken_subtests: @suites.top.broken }
}

// Stray text leaves a result pending, since it can come between a result and its diagnostics.
fn Parser.read_outside_block(edit self, source: Source, edit events: List<Event>) -> Role {
  proved require @block is none
  claim @counts_up(events, old self, old events)
  claim @is_in_order_before(@line + 1) or not (old self).is_in_order_before(@line)

  line = syntax.read(source)
  match line.kind {
    :test_line(test_line) => {
      @make_way_at(line.depth(), edit events)
      @read_result(test_line, line.depth())
      return :result
    }
    :plan(plan) => {
      @make_way_at(line.depth(), edit events)
      @read_plan(plan, line.depth(), edit events)
      return :divider
    }
    :heading(name) => {
      @make_way_at(line.depth(), edit events)
      depth = @suites.announce(name, line.depth(), @line)
      events.push(:heading(Heading { line: @line, depth, name }))
      return :divider
    }
    :bail_out(reason) => {
      @deliver_from(0, edit events)
      @bail_out_reason = reason
      events.push(:bail_out(@excerpt(reason)))
      return :divider
    }
    :closing_brace if @braces.are_open_at(line.depth()) => {
      @deliver_from(line.depth() + 1, edit events)
      @pending = @braces.close(edit @suites)
      return :closing_brace
    }
    :comment(comment) => return @read_comment(comment, line.depth(), edit events)
    :block_start(header) => @read_block_start(source, header, line.indent, edit events)
    :misindented_failure => {
      if @misindented_failure is none { @misindented_failure = @line }
      events.push(:stray(@excerpt(source.shown())))
    }
    :stray | :closing_brace => events.push(:stray(@excerpt(source.shown())))
    :version | :blank => {}
  }

  :other
}

// Prepares for a result, a plan or a heading, which may be the first line in braces.
fn Parser.make_way_at(edit self, depth: Size, edit events: List<Event>) {
  proved require @block is none
  claim @pending is none and @braces.enclose(depth) and @counts_up(events, old self, old events)
  claim @is_in_order_before(@line) or not (old self).is_in_order_before(@line)
  claim plans_in(events) == plans_in(old events) and (old events).is_prefix_of(events)
  claim if (old @braces).are_open_at(depth)
      or ((old @braces).enclose(depth) and (old @suites).depth() <= depth) {
    @suites.depth() <= depth
  }

  claim if (old self).opens_braces_at(depth) {
    events == old events
  } else {
    (old self).delivers(results_in(events), results_in(old events), depth)
  }

  if @pending is some(parent) and parent.depth < depth and @may_open_braces {
    @braces.open(parent.without_brace(), edit @suites)
    @pending = none
    @may_open_braces = false
  } else {
    @deliver_from(depth, edit events)
  }
}

fn Parser.read_comment(edit self, comment: Str, depth: Size, edit events: List<Event>) -> Role {
  if edit @pending is some(result) and result.depth == depth {
    result.comments.push(comment)
    :own_comment(@line)
  } else {
    events.push(:comment(@excerpt(comment)))
    :comment(depth)
  }
}

// A block that has no result is still a block if it's indented as TAP's blocks are. Any other
// `---` is someone's separator.
fn Parser.read_block_start(
  edit self,
  source: Source,
  header: Str,
  indent: Size,
  edit events: List<Event>,
) {
  if @pending is some(result) and indent > result.depth * indent_per_level {
    @block = Block.new(@line, source.text, header)
  } else if indent % indent_per_level == block_indent {
    @deliver_pending(edit events)
    @block = Block.new(@line, source.text, header)
  } else {
    events.push(:stray(@excerpt(source.shown())))
  }
}

// A result has at most one block, so the end of that block completes it.
fn Parser.end_block(edit self, edit events: List<Event>) {
  claim @counts_up(events, old self, old events) and plans_in(events) == plans_in(old events)
  claim every line: Int {
    @is_in_order_before(line) or not (old self).is_in_order_before(line)
  }

  claim @block is none and (old events).is_prefix_of(events)
  claim if old @block is not none {
    @pending is none
      and results_in(events) == results_in(old events) + (old self).pending_with_block()
  } else {
    identical(self, old self) and events == old events
  }

  block = @block.take() else return
  if edit @pending is some(own) {
    own.block = block.text
    @deliver_pending(edit events)
  } else {
    events.push(:block(Excerpt { line: block.line, text: block.text }))
  }
}

fn Parser.deliver_pending(edit self, edit events: List<Event>) {
  spec was = old self

  claim @pending is none and @counts_up(events, was, old events)
  claim every line: Int {
    @is_in_order_before(line) or not was.is_in_order_before(line)
  }

  claim every depth: Size {
    @suites.has_failure_below(depth) or not was.has_failure_below(depth)
  }

  claim every depth: Size {
    @suites.has_bad_numbers_below(depth) or not was.has_bad_numbers_below(depth)
  }

  claim if was.pending is some(own) {
    events == old events + [:result(own)]
  } else {
    events == old events
  }

  claim @is_complete_and_passing() == was.is_complete_and_passing()
  claim @suites.depth() == was.suites.depth()
  claim was.uncounted() is not none or identical(@suites, was.suites)

  own = @pending.take() else return
  if replace(edit @may_open_braces, false) { @suites.count(own) }
  events.push(:result(own))
}

// Delivers the pending result, and then each parent at this depth or deeper, which has missed its
// `}`.
fn Parser.deliver_from(edit self, depth: Int, edit events: List<Event>) {
  spec was = old self

  proved require @block is none
  claim (old events).is_prefix_of(events) and plans_in(events) == plans_in(old events)
  claim was.delivers(results_in(events), results_in(old events), depth)
  claim @pending is none and @counts_up(events, was, old events)
  claim every line: Int {
    @is_in_order_before(line) or not was.is_in_order_before(line)
  }

  claim @is_complete_and_passing() == was.is_complete_and_passing()
  claim @braces.parents.is_prefix_of(was.braces.parents)
    and every at, parent in was.braces.parents {
      (at < @braces.parents.size) == (parent.depth < depth)
    }

  claim if was.braces.enclose(depth) {
    identical(@braces, was.braces)
      and @suites.depth() == was.suites.depth()
      and (was.uncounted() is not none or identical(@suites, was.suites))
  } else {
    @suites.is_broken()
  }

  claim every parent in was.braces.parents {
    parent.depth < depth or @suites.depth() <= parent.depth
  }

  // What would have failed a result that's above all of those parents still will.
  claim every above: Size {
    if every parent in was.braces.parents { parent.depth < depth or parent.depth > above } {
      (@suites.has_failure_below(above) or not was.has_failure_below(above))
        and (@suites.has_bad_numbers_below(above) or not was.has_bad_numbers_below(above))
    }
  }

  @deliver_pending(edit events)
  spec first = results_in(events)
  failed = @braces.fail_unclosed(depth, edit @suites)
  spec last = results_in(failed)
  events.append(failed)
  prove first == results_in(old events) + was.pending_with_block()
  prove results_in(events)[first.size..] == last
}

fn Parser.read_result(edit self, test_line: TestLine, depth: Size) {
  proved require @pending is none and @braces.enclose(depth)
  claim @counts_up([], old self, [])
  claim @is_in_order_before(@line + 1) or not (old self).is_in_order_before(@line)

  claim if (old @suites).depth() <= depth { @pending is some(own) and own.subtest is none }

  own = @suites.record(test_line, depth, @line)
  proof braces.order_extends(@braces, (old @suites).items, own.item())
  @may_open_braces = own.may_open_braces(test_line)
  @pending = own
}

fn Parser.read_plan(edit self, plan: PlanLine, depth: Size, edit events: List<Event>) {
  proved require @pending is none and @braces.enclose(depth)
  claim @counts_up(events, old self, old events)
  claim @is_in_order_before(@line + 1) or not (old self).is_in_order_before(@line)
  claim results_in(events) == results_in(old events)
  claim if plan.count is some(count) {
    plans_in(events)
      == plans_in(old events) + [Plan { line: @line, depth, count, comment: plan.comment }]
  } else {
    events == old events
  }

  proof if plan.count is some(count) {
    braces.order_extends(@braces, @suites.items, Item { line: @line, depth, kind: :plan(count) })
  }

  @suites.set_plan(plan, depth, @line)
  if plan.count is some(count) {
    events.push(:plan(Plan { line: @line, depth, count, comment: plan.comment }))
  }
}

fn Parser.excerpt(self, take text: Text) -> Excerpt { Excerpt { line: @line, text } }
