// Turns whole lines of output into events, and keeps what the verdict needs.

must only panic explicitly

import ./block { Block }
import ./braces { Braces }
import ./events { Event, Excerpt, Heading, Plan, TestResult, entries_in, results_in }
import ./nesting { Nesting }
import ./summary { Summary, subtest_label }
import ./syntax { Kind, Line, PlanLine, TestLine, block_indent, indent_per_level }
import ./tally { Entry, is_in_order }

// How the suite's process ended.
pub type Exit =
  | code(Int)
  | signal(Int)
  | unknown  // For a saved log, which is judged by its text alone.

pub spec fn Exit.may_pass(self) -> Bool { self is :code(0) | :unknown }

pub data Verdict {
  passed: Bool,
  suite: Summary,
  // The subtests, at any depth, that have problems, in the order that they ended.
  broken_subtests: List<Summary>,
}

pub Verdict is Shown {
  fn text(self) -> Text {
    status = if @passed { "PASS" } else { "FAIL" }
    var text = "{status}: {@suite}"
    for subtest in @broken_subtests {
      text.add("\n  in {subtest_label(subtest.name, subtest.line)}: {subtest}")
    }

    text
  }
}

pub type Parser {
  line: Int = 0,
  suites: Nesting = Nesting.new(),
  braces: Braces = Braces.new(),
  // A result that may get more diagnostics. It has been counted, unless it may open braces.
  pub readonly pending: TestResult? = none,
  block: Block? = none,  // It belongs to the pending result, if there is one.
  bail_out_reason: Text? = none,
  misindented_failure: Int? = none,  // The line of the first one.
}

pub fn Parser.new() -> Parser {
  claim result.line == 0 and result.is_reading_tap() and result.pending is none
  claim not result.is_broken() and result.suites.subtests.is_empty()

  Parser {}
}

// Whether the next line will be read as TAP.
pub spec fn Parser.is_reading_tap(self) -> Bool { @block is none and @bail_out_reason is none }

// Whether the suite will fail, whatever comes next, for a reason other than a result that failed.
pub spec fn Parser.is_broken(self) -> Bool {
  @suites.is_broken() or @bail_out_reason is not none or @misindented_failure is not none
}

// Whether the line would be read as a result or a plan.
pub spec fn Parser.counts(self, text: Str) -> Bool {
  @is_reading_tap() and syntax.parse(text).kind is :test_line(_) | :plan(_)
}

// Whether the line is a `---` that's deeper than the pending result.
spec fn Parser.starts_its_block(self, line: Line) -> Bool {
  line.kind is :block_start(_) and @pending is some(result) and line.indent > 4 * result.depth
}

spec fn Parser.starts_a_block(self, line: Line) -> Bool {
  @starts_its_block(line) or (line.kind is :block_start(_) and line.indent % 4 == 2)
}

// Whether the line isn't TAP, or comes after a bail-out. A block's text isn't stray.
pub spec fn Parser.is_stray(self, text: Str) -> Bool {
  line = syntax.parse(text)
  is_separator = line.kind is :block_start(_) and not @starts_a_block(line)
  @block is none and (line.kind is :stray or is_separator or @bail_out_reason is not none)
}

// Whether the pending result can have no more diagnostics after this line.
spec fn Parser.is_completed_by(self, text: Str) -> Bool {
  if @block is some(block) { return block.is_closed_by(text) }
  line = syntax.parse(text)
  @is_reading_tap()
    and (line.kind is :test_line(_) | :plan(_) | :heading(_) | :bail_out(_)
      or (@starts_a_block(line) and not @starts_its_block(line)))
}

// The line's comment, if it's level with the pending result.
spec fn Parser.comments_on(self, line: Line) -> [Text] {
  is_level = @is_reading_tap() and @pending?.depth == line.indent / 4
  if is_level and line.kind is :comment(comment) { [comment] } else { [] }
}

// The pending result as it would be delivered now, with the block that's open. There's at most one.
pub spec fn Parser.held(self) -> [TestResult] {
  result = @pending else return []
  if @block is some(block) { [TestResult { ..result, block: block.text }] } else { [result] }
}

// Every result and plan that has been read, given the events that have been delivered.
pub spec fn Parser.entries(self, events: [Event]) -> [Entry] {
  entries_in(events) + if @pending is some(result) { [result.entry()] } else { [] }
}

// Whether what it has counted is what these events and the pending result amount to.
pub spec fn Parser.accounts_for(self, events: [Event]) -> Bool {
  entries = @entries(events)
  @suites.accounts_for(entries)
    and is_in_order(entries)
    and (entries.last() is not some(last) or last.line <= @line)
}

// Whether it has gone on from `was` by one line, and counted any entry that the line added.
pub spec fn Parser.follows(self, events: [Event], was: Parser, before: [Event]) -> Bool {
  entries = @entries(events)
  @line == was.line + 1
    and @suites.follows(was.suites, entries, was.entries(before))
    and (entries == was.entries(before) or entries.last()?.line == @line)
}

// Reads one line, which doesn't include its line ending.
pub fn Parser.read_line(edit self, text: Str, edit events: List<Event>) {
  spec was = old self
  spec line = syntax.parse(text)
  spec depth = line.indent / 4
  spec counted = if was.is_reading_tap() { line.kind } else { Kind.stray }

  // A block opens at a `---` that's deeper than the pending result, or that's indented by 2, 6, 10
  // and so on, and nowhere else.
  claim if was.block is none {
    (@block is not none) == (was.is_reading_tap() and was.starts_a_block(line))
  }

  claim if was.block is none and @block is some(block) {
    block.line == @line
      and block.margin == text.cut('-').0
      and line.kind is :block_start(header)
      and block.text == if header == "" { "" } else { header + "\n" }
  }

  // Text inside a block is never counted, never starts a result and never bails out.
  claim if old @block is not none {
    identical(@suites, old @suites)
      and @bail_out_reason == old @bail_out_reason
      and (identical(@pending, old @pending) or @pending is none)
  }

  // A block lasts until its closing line, and nothing is delivered before that.
  claim if old @block is some(block) and not block.is_closed_by(text) {
    @block is some(longer)
      and longer.margin == block.margin
      and longer.line == block.line
      and longer.text == block.text + text.trim_prefix(block.margin) + "\n"
      and identical(events, old events)
  }

  claim if was.block is some(block) and block.is_closed_by(text) { @block is none }

  // A result is delivered by the line that completes it, and by no other.
  claim (old events).is_prefix_of(events)
  claim results_in(events)
    == results_in(old events) + if was.is_completed_by(text) { was.held() } else { [] }

  // Then it's no longer pending, though the line's own result may be.
  claim if counted is :test_line(_) {
    @pending is some(own) and own.line == @line and own.comments.is_empty() and own.block is none
  } else if was.is_completed_by(text) or was.pending is none {
    @pending is none
  } else {
    @pending is some(now)
      and was.pending is some(before)
      and now.is_same_result(before)
      and now.block == before.block
      and now.comments == before.comments + was.comments_on(line)
  }

  // A result or a plan is counted as it was read, and no other line is counted.
  claim if counted is :test_line(test_line) {
    @pending is some(own)
      and own.says(test_line)
      and own.depth == depth
      and @entries(events) == was.entries(old events) + [own.entry()]
  } else if counted is :plan(PlanLine { count: some(count), .. }) {
    @entries(events) == was.entries(old events) + [Entry { line: @line, depth, kind: :plan(count) }]
  } else {
    @entries(events) == was.entries(old events)
  }

  claim @follows(events, was, old events)
  claim counted is :test_line(_) | :plan(_) | :heading(_) or identical(@suites, was.suites)

  // A number that's too large to count breaks the suite.
  claim if counted is :plan(PlanLine { count: none, .. })
      | :test_line(TestLine { number: :too_large, .. }) {
    @suites.is_broken()
  }

  // An unexpected failure in a subtest fails its parent, unless that says `not ok … # TODO`.
  claim if counted is :test_line(_) and was.suites.has_failure_below(depth) {
    @pending?.outcome is some(:failed | :expected_failure)
  }

  // Results that don't match their subtest's plan fail any parent, and each parent above that.
  claim if counted is :test_line(_) and was.suites.has_bad_numbers_below(depth) {
    @pending?.outcome == :failed
  }

  // No failure goes unseen, however it's indented. With no `#`, it can't be a TODO.
  claim if was.is_reading_tap() and syntax.says_not_ok(text) and not text.has('#') {
    @is_broken() or (@pending is some(own) and own.line == @line and own.outcome == :failed)
  }

  claim if was.is_broken() { @is_broken() }

  claim if counted is :bail_out(reason) {
    @bail_out_reason == reason
  } else {
    @bail_out_reason == was.bail_out_reason
  }

  // Stray text is passed on, and changes nothing but the line number.
  claim if was.is_stray(text) {
    self == Parser { ..was, line: @line }
      and events == old events + [:stray(Excerpt { line: @line, text })]
  }

  // So is a failure that isn't on a level, except that the first one's line is kept.
  claim if counted is :misindented_failure {
    self == Parser { ..was, line: @line, misindented_failure: was.misindented_failure else @line }
      and events == old events + [:stray(Excerpt { line: @line, text })]
  } else {
    @misindented_failure == was.misindented_failure
  }

  @line += 1
  if edit @block is some(block) {
    if block.is_closed_by(text) { @end_block(edit events) } else { block.add_line(text) }
  } else if @bail_out_reason is not none {
    events.push(:stray(@excerpt(text)))
  } else {
    @read_outside_block(text, edit events)
  }
}

// Reads a last line that has no line ending. Unless the process exited cleanly, the rest of it may
// have been lost, so that `okay` would read as a result, or `1..12` as a plan for one test.
pub fn Parser.read_unended_line(edit self, text: Str, exit: Exit, edit events: List<Event>) {
  spec was = old self

  // Inside a block or after a bail-out, it's no more TAP than any other line is.
  claim if not was.is_reading_tap() {
    identical(@suites, was.suites) and @bail_out_reason == was.bail_out_reason
  }

  claim @follows(events, was, old events)
  claim if was.is_stray(text) { self == Parser { ..was, line: @line } }
  claim if was.counts(text) and exit is not :code(0) {
    @suites.top.problems.last() == :cut_off(@line)
  }

  is_counted = @block is none
    and @bail_out_reason is none
    and syntax.parse(text).kind is :test_line(_) | :plan(_)
  @read_line(text, edit events)
  if is_counted and exit is not :code(0) { @suites.add_problem(:cut_off(@line)) }
}

pub spec fn Parser.is_complete_and_passing(self) -> Bool {
  @suites.top.is_well_formed()
    and @suites.top.failed.is_empty()
    and @suites.subtests.is_empty()
    and @suites.top.broken.is_empty()
    and @block is none
    and @bail_out_reason is none
    and @misindented_failure is none
}

pub fn Parser.finish(edit self, exit: Exit, edit events: List<Event>) -> Verdict {
  // A suite passes exactly when its output is whole and sound, and its process ended well.
  claim result.passed == ((old self).is_complete_and_passing() and exit.may_pass())

  // So a break that was noted on any line fails it, and the verdict reports what was counted.
  spec top = (old @suites).top.tally()
  claim if result.passed { not (old self).is_broken() and top.is_whole() }
  claim result.suite.planned == top.plans.first() and result.suite.ran == top.numbers.size
  claim result.suite.failed == top.failed and result.suite.says_what_is_missing(top.numbers)

  // The result that was pending is delivered, with as much of its block as there is.
  claim (old events).is_prefix_of(events)
  claim results_in(events) == results_in(old events) + (old self).held()
  claim entries_in(events) == (old self).entries(old events)

  unclosed_block = @block?.line
  @end_block(edit events)
  @deliver_from(0, edit events)
  @suites.abandon_all()
  if @misindented_failure is some(line) { @suites.add_problem(:misindented_failure(line)) }
  if unclosed_block is some(line) { @suites.add_problem(:unclosed_block(line)) }
  if @bail_out_reason is some(reason) { @suites.add_problem(:bailed_out(reason)) }
  match exit {
    :code(code) => if code != 0 { @suites.add_problem(:exit_code(code)) }
    :signal(signal) => @suites.add_problem(:killed(signal))
    :unknown => {}
  }

  suite = @suites.top.summarize()
  Verdict { passed: suite.passed(), suite, broken_subtests: @suites.top.broken }
}

// Stray text leaves a result pending, since it can come between a result and its diagnostics.
fn Parser.read_outside_block(edit self, text: Str, edit events: List<Event>) {
  line = syntax.parse(text)
  match line.kind {
    :test_line(test_line) => {
      @make_way_at(line.depth(), edit events)
      @pending = @suites.record(test_line, line.depth(), @line)
    }
    :plan(plan) => {
      @make_way_at(line.depth(), edit events)
      @read_plan(plan, line.depth(), edit events)
    }
    :heading(name) => {
      @make_way_at(line.depth(), edit events)
      depth = @suites.announce(name, line.depth(), @line)
      events.push(:heading(Heading { line: @line, depth, name }))
    }
    :bail_out(reason) => {
      @deliver_from(0, edit events)
      @bail_out_reason = reason
      events.push(:bail_out(@excerpt(reason)))
    }
    :closing_brace if @braces.are_open_at(line.depth()) => {
      @deliver_from(line.depth() + 1, edit events)
      @pending = @braces.close(edit @suites)
    }
    :comment(comment) => @read_comment(comment, line.depth(), edit events)
    :block_start(header) => @read_block_start(text, header, line.indent, edit events)
    :misindented_failure => {
      if @misindented_failure is none { @misindented_failure = @line }
      events.push(:stray(@excerpt(text)))
    }
    :stray | :closing_brace => events.push(:stray(@excerpt(text)))
    :version | :blank => {}
  }
}

// Prepares for a result, a plan or a heading, which may be the first line in braces.
fn Parser.make_way_at(edit self, depth: Size, edit events: List<Event>) {
  if @pending is some(result) and result.depth < depth and result.may_open_braces() {
    description = syntax.before_brace(result.description) else panic("it may open braces")
    @braces.open(TestResult { ..result, description }, edit @suites)
    @pending = none
  } else {
    @deliver_from(depth, edit events)
  }
}

fn Parser.read_comment(edit self, comment: Str, depth: Size, edit events: List<Event>) {
  if edit @pending is some(result) and result.depth == depth {
    result.comments.push(comment)
  } else {
    events.push(:comment(@excerpt(comment)))
  }
}

// A block that has no result is still a block if it's indented as TAP's blocks are. Any other
// `---` is someone's separator.
fn Parser.read_block_start(
  edit self,
  text: Str,
  header: Str,
  indent: Size,
  edit events: List<Event>,
) {
  if @pending is some(result) and indent > result.depth * indent_per_level {
    @block = Block.new(@line, text, header)
  } else if indent % indent_per_level == block_indent {
    @deliver_pending(edit events)
    @block = Block.new(@line, text, header)
  } else {
    events.push(:stray(@excerpt(text)))
  }
}

// A result has at most one block, so the end of that block completes it.
fn Parser.end_block(edit self, edit events: List<Event>) {
  block = @block.take() else return
  if edit @pending is some(result) {
    result.block = block.text
    @deliver_pending(edit events)
  } else {
    events.push(:block(Excerpt { line: block.line, text: block.text }))
  }
}

fn Parser.deliver_pending(edit self, edit events: List<Event>) {
  result = @pending.take() else return
  if result.may_open_braces() { @suites.count(result) }
  events.push(:result(result))
}

// Delivers the pending result, and then each parent at this depth or deeper that has missed its
// `}`.
fn Parser.deliver_from(edit self, depth: Int, edit events: List<Event>) {
  @deliver_pending(edit events)
  for parent in take @braces.abandon(depth, edit @suites) { events.push(:result(parent)) }
}

fn Parser.read_plan(edit self, plan: PlanLine, depth: Size, edit events: List<Event>) {
  @suites.set_plan(plan, depth, @line)
  if plan.count is some(count) {
    events.push(:plan(Plan { line: @line, depth, count, comment: plan.comment }))
  }
}

fn Parser.excerpt(self, text: Str) -> Excerpt { Excerpt { line: @line, text } }

// `before` and `events` are one push's, and `earlier` has the events of the pushes before it.
pub proof fn still_accounts(
  now: Parser,
  events: [Event],
  was: Parser,
  before: [Event],
  earlier: [Event],
) {
  require was.accounts_for(earlier + before)
  require now.follows(events, was, before)
  claim now.accounts_for(earlier + events)

  prove now.entries(earlier + events) == entries_in(earlier) + now.entries(events)

  nesting.following_accounts(
    now.suites,
    was.suites,
    now.entries(events),
    was.entries(before),
    entries_in(earlier),
  )
}
