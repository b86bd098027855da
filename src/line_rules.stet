// The rules that `Parser.read_line` is proved to follow, grouped by what they're about.

part of parser

// What one call of `read_line` is given. Each rule judges the parser `now`, or the `events`, as
// that call leaves them.
spec data LineRead { was: Parser, source: Source, earlier: List<Event> }

spec fn LineRead.line(self) -> Line { syntax.parse(@source.text) }

spec fn LineRead.depth(self) -> Int { @line().indent / 4 }

// What the line counts as, with only the text that's shown.
spec fn LineRead.kind(self) -> Kind {
  if @was.is_reading_tap() { syntax.read(@source).kind } else { Kind.stray }
}

spec fn LineRead.opens_braces(self) -> Bool { @was.is_reading_tap() and @was.opens_braces(@line()) }

spec fn LineRead.closes_braces(self) -> Bool {
  @was.is_reading_tap() and @was.closes_braces(@line())
}

spec fn LineRead.unclosed_from(self) -> Int? {
  if @was.is_reading_tap() { @was.leaves_unclosed_from(@line()) } else { none }
}

// The line's comment, if it's level with the pending result.
spec fn LineRead.own_comments(self) -> [Text] {
  if @kind() is :comment(comment) and @was.pending?.depth == @depth() { [comment] } else { [] }
}

spec fn LineRead.only_delivers_stray_text(self, now: Parser, events: [Event]) -> Bool {
  events == @earlier + [:stray(Excerpt { line: now.line, text: @source.shown() })]
}

// Blocks

// A block opens at a `---` that's deeper than the pending result, or that's indented by 2, 6, 10
// and so on, and nowhere else.
spec fn LineRead.opens_a_block_only_at_its_start(self, now: Parser) -> Bool {
  if @was.block is not none { return true }
  starts = @was.is_reading_tap() and @was.starts_a_block(@line())
  block = now.block else return not starts
  starts
    and block.line == now.line
    and block.margin == @source.text.cut('-').0
    and @kind() is :block_start(header)
    and block.text == if header == "" { "" } else { header + "\n" }
}

// Text inside a block is never counted, starts no result, closes no braces and never bails out.
spec fn LineRead.counts_nothing_in_a_block(self, now: Parser) -> Bool {
  block = @was.block else return true
  (identical(now.suites, @was.suites)
      or (block.is_closed_by(@source.text) and @was.uncounted() is not none))
    and identical(now.braces, @was.braces)
    and now.bail_out_reason == @was.bail_out_reason
    and (identical(now.pending, @was.pending) or now.pending is none)
}

// A block lasts until its closing line, and nothing is delivered before that.
spec fn LineRead.keeps_a_block_until_its_end(self, now: Parser, events: [Event]) -> Bool {
  block = @was.block else return true
  if block.is_closed_by(@source.text) { return now.block is none }
  now.block is some(longer)
    and longer.margin == block.margin
    and longer.line == block.line
    and longer.text == block.text + @source.shown().trim_prefix(block.margin) + "\n"
    and identical(events, @earlier)
}

// Delivery

// A result is delivered by the line that completes it, and by no other.
spec fn LineRead.delivers_what_it_completes(self, events: [Event]) -> Bool {
  if @unclosed_from() is not none { return true }
  completed = if @was.is_completed_by(@source.text) { @was.pending_with_block() } else { [] }
  results_in(events) == results_in(@earlier) + completed
}

// If that line could leave braces unclosed, each parent that has missed its `}` comes next, as
// failed.
spec fn LineRead.delivers_it_before_unclosed_parents(self, events: [Event]) -> Bool {
  from = @unclosed_from() else return true
  @was.delivers(results_in(events), results_in(@earlier), from)
}

// Then it's no longer pending, though the line's own result may be, or the parent of a `}`.
spec fn LineRead.leaves_the_right_result_pending(self, now: Parser) -> Bool {
  if @kind() is :test_line(test_line) {
    now.pending is some(own)
      and own.says(test_line)
      and own.line == now.line
      and own.depth == @depth()
      and own.comments.is_empty()
      and own.block is none
  } else if @closes_braces() {
    now.pending is some(own)
      and own.depth == @depth()
      and @was.braces.parents.get(now.braces.parents.size) is some(parent)
      and own.is_closing_of(parent)
  } else if @opens_braces() or @was.is_completed_by(@source.text) or @was.pending is none {
    now.pending is none
  } else {
    now.pending is some(own)
      and @was.pending is some(before)
      and own.is_same_result(before)
      and own.block == before.block
      and own.comments == before.comments + @own_comments()
  }
}

// A plan is delivered as it was read, and no other line delivers one.
spec fn LineRead.delivers_its_plan(self, now: Parser, events: [Event]) -> Bool {
  if @kind() is :plan(PlanLine { count: some(count), comment }) {
    plans_in(events)
      == plans_in(@earlier) + [Plan { line: now.line, depth: @depth(), count, comment }]
  } else {
    plans_in(events) == plans_in(@earlier)
  }
}

// Braces

spec fn LineRead.lets_only_its_own_result_open_braces(self, now: Parser) -> Bool {
  now.may_open_braces
    == if @kind() is :test_line(test_line) {
      now.pending is some(own) and own.may_open_braces(test_line)
    } else {
      @was.may_open_braces and now.pending is not none and not @closes_braces()
    }
}

// A result that opens braces is kept without its `{`, until a line closes them or leaves them
// unclosed.
spec fn LineRead.keeps_the_parents_of_open_braces(self, now: Parser) -> Bool {
  parents = now.braces.parents
  if @opens_braces() {
    @was.pending is some(parent) and parents == @was.braces.parents + [parent.without_brace()]
  } else if @unclosed_from() is some(from) {
    parents.is_prefix_of(@was.braces.parents) and every at, parent in @was.braces.parents {
      (at < parents.size) == (parent.depth < if @closes_braces() { @depth() } else { from })
    }
  } else {
    identical(now.braces, @was.braces)
  }
}

spec fn LineRead.is_broken_by_unclosed_braces(self, now: Parser) -> Bool {
  from = @unclosed_from() else return true
  @was.braces.enclose(from) or now.is_broken()
}

// What was in braces is never left for the test beside them, whether or not they were closed.
spec fn LineRead.leaves_nothing_in_braces_for_the_next_test(self, now: Parser) -> Bool {
  if @closes_braces() { return now.suites.depth() == @depth() }
  if @kind() is not :test_line(_) { return true }
  has_no_subtest = @was.braces.are_open_at(@depth())
    or (@was.braces.enclose(@depth()) and @was.suites.depth() <= @depth())
  not has_no_subtest or (now.pending is some(own) and own.subtest is none)
}

// Counting

// The suites only change for a result, a plan, a heading or braces, or to count a result that can
// no longer open braces.
spec fn LineRead.changes_suites_only_for_tap(self, now: Parser) -> Bool {
  identical(now.suites, @was.suites)
    or @kind() is :test_line(_) | :plan(_) | :heading(_)
    or not identical(now.braces, @was.braces)
    or (@was.is_completed_by(@source.text) and @was.uncounted() is not none)
}

spec fn LineRead.is_broken_by_too_large_a_number(self, now: Parser) -> Bool {
  is_too_large =
    @kind() is :plan(PlanLine { count: none, .. }) | :test_line(TestLine { number: :too_large, .. })
  not is_too_large or now.suites.is_broken()
}

// Failures

// An unexpected failure in a subtest fails its parent, unless that's a TODO. Results that don't
// match their subtest's plan fail any parent, and each parent above that.
spec fn LineRead.fails_the_parent_of_a_bad_subtest(self, now: Parser) -> Bool {
  ends_subtest =
    @closes_braces() or (@kind() is :test_line(_) and not @was.braces.are_open_at(@depth()))
  if not ends_subtest { return true }
  if @was.has_bad_numbers_below(@depth()) { return now.pending?.outcome == :failed }
  not @was.has_failure_below(@depth()) or now.pending?.outcome is some(:failed | :expected_failure)
}

// No failure goes unseen, however it's indented. With no `#`, it can't be a TODO.
spec fn LineRead.misses_no_failure(self, now: Parser) -> Bool {
  is_failure =
    @was.is_reading_tap() and syntax.says_not_ok(@source.text) and not @source.text.has('#')
  not is_failure
    or now.is_broken()
    or (now.pending is some(own) and own.line == now.line and own.outcome == :failed)
}

spec fn LineRead.notes_a_bail_out(self, now: Parser) -> Bool {
  if @kind() is :bail_out(reason) {
    now.bail_out_reason == reason
  } else {
    now.bail_out_reason == @was.bail_out_reason
  }
}

// Lines that aren't TAP, and what the reporter is told

// Stray text is passed on, and changes nothing but the line number.
spec fn LineRead.passes_on_stray_text(self, now: Parser, events: [Event]) -> Bool {
  not @was.is_stray(@source.text)
    or (now == Parser { ..@was, line: now.line } and @only_delivers_stray_text(now, events))
}

// So is a failure that isn't on a level, except that the first one's line is kept.
spec fn LineRead.notes_a_misindented_failure(self, now: Parser, events: [Event]) -> Bool {
  if @kind() is not :misindented_failure {
    return now.misindented_failure == @was.misindented_failure
  }

  first = @was.misindented_failure else now.line
  now == Parser { ..@was, line: now.line, misindented_failure: first }
    and @only_delivers_stray_text(now, events)
}

// The reporter is told of each result, closing brace, plan, heading, bail-out and comment.
spec fn LineRead.role(self, now: Parser) -> Role {
  match @kind() {
    :test_line(_) => :result
    :closing_brace if @closes_braces() => :closing_brace
    :plan(_) | :heading(_) | :bail_out(_) => :divider
    :comment(_) if @was.pending?.depth == @depth() => :own_comment(now.line)
    :comment(_) => :comment(@depth())
    else => :other
  }
}
