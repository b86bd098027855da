// The terms that claims use for a Parser's state, and for what a line means to it.

part of parser

// Whether the next line will be read as TAP.
pub spec fn Parser.is_reading_tap(self) -> Bool { @block is none and @bail_out_reason is none }

// Whether the suite will fail, whatever comes next, for a reason other than a result that failed.
pub spec fn Parser.is_broken(self) -> Bool {
  @suites.is_broken() or @bail_out_reason is not none or @misindented_failure is not none
}

// Whether the suite would pass if its output ended here, and its process ended well.
pub spec fn Parser.is_complete_and_passing(self) -> Bool {
  @suites.top.is_well_formed_with(@numbers_of(@suites.top))
    and @suites.top.failed.is_empty()
    and @uncounted()?.outcome != :failed
    and @braces.parents.is_empty()
    and @suites.subtests.is_empty()
    and @suites.top.broken.is_empty()
    and @block is none
    and @bail_out_reason is none
    and @misindented_failure is none
}

// Whether the line would be read as a result or a plan.
pub spec fn Parser.counts(self, text: Str) -> Bool {
  @is_reading_tap() and syntax.parse(text).kind is :test_line(_) | :plan(_)
}

// Whether the line is a `---` that's deeper than the pending result.
spec fn Parser.starts_its_block(self, line: Line) -> Bool {
  line.kind is :block_start(_) and @pending is some(result) and line.indent > 4 * result.depth
}

spec fn Parser.starts_a_block(self, line: Line) -> Bool {
  @starts_its_block(line) or (line.kind is :block_start(_) and line.indent % 4 == 2)
}

// Whether the line is the first result, plan or heading in the pending result's braces.
spec fn Parser.opens_braces(self, line: Line) -> Bool {
  line.kind is :test_line(_) | :plan(_) | :heading(_) and @opens_braces_at(line.indent / 4)
}

spec fn Parser.opens_braces_at(self, depth: Int) -> Bool {
  @pending is some(result) and @may_open_braces and result.depth < depth
}

spec fn Parser.closes_braces(self, line: Line) -> Bool {
  line.kind is :closing_brace and any parent in @braces.parents { parent.depth == line.indent / 4 }
}

// The depth from which the line leaves any open braces with no `}`.
spec fn Parser.leaves_unclosed_from(self, line: Line) -> Int? {
  if not @is_reading_tap() or @opens_braces(line) { return none }
  if line.kind is :test_line(_) | :plan(_) | :heading(_) { return line.indent / 4 }
  if line.kind is :bail_out(_) { return 0 }
  if @closes_braces(line) { line.indent / 4 + 1 } else { none }
}

// Whether the line isn't TAP, or comes after a bail-out. A block's text isn't stray.
pub spec fn Parser.is_stray(self, text: Str) -> Bool {
  line = syntax.parse(text)
  is_separator = line.kind is :block_start(_) and not @starts_a_block(line)
  is_unmatched = line.kind is :closing_brace and not @closes_braces(line)
  @block is none
    and (line.kind is :stray or is_separator or is_unmatched or @bail_out_reason is not none)
}

// Whether the pending result can have no more diagnostics after this line.
spec fn Parser.is_completed_by(self, text: Str) -> Bool {
  if @block is some(block) { return block.is_closed_by(text) }
  if not @is_reading_tap() { return false }
  line = syntax.parse(text)
  @leaves_unclosed_from(line) is not none or (@starts_a_block(line) and not @starts_its_block(line))
}

// The pending result as it would be delivered now, with the block that's open. There's at most one.
pub spec fn Parser.pending_with_block(self) -> [TestResult] {
  result = @pending else return []
  if @block is some(block) { [TestResult { ..result, block: block.text }] } else { [result] }
}

// Whether `after` is `before`, then the pending result, and then each parent at this depth or
// deeper, as failed.
pub spec fn Parser.delivers(self, after: [TestResult], before: [TestResult], depth: Int) -> Bool {
  first = before + @pending_with_block()
  first.is_prefix_of(after) and @braces.fail_as(after[first.size..], depth)
}

// The pending result, if it hasn't been counted.
spec fn Parser.uncounted(self) -> TestResult? {
  if @may_open_braces { @pending } else { none }
}

// The numbers of an open suite's results, with the pending one's even if it hasn't been counted.
spec fn Parser.numbers_of(self, suite: Suite) -> [Int] {
  if @uncounted() is some(result) and result.depth == suite.depth {
    suite.numbers + [result.number]
  } else {
    suite.numbers
  }
}

// Whether a subtest that's open below this depth has had an unexpected failure.
spec fn Parser.has_failure_below(self, depth: Int) -> Bool {
  @suites.has_failure_below(depth)
    or (@uncounted() is some(result) and result.depth > depth and result.outcome == :failed)
}

// Whether one has a plan or results, and they don't match, or a subtest of its own was broken.
spec fn Parser.has_bad_numbers_below(self, depth: Int) -> Bool {
  any subtest in @suites.subtests {
    subtest.depth > depth
      and (subtest.has_plan_or_results() or not @numbers_of(subtest).is_empty())
      and not (subtest.is_well_formed_with(@numbers_of(subtest)) and subtest.broken.is_empty())
  }
}

// Every result and plan that has been counted, given the events that have been delivered.
pub spec fn Parser.items(self, events: [Event]) -> [Item] {
  is_counted = @uncounted() is none
  items_in(events) + if is_counted and @pending is some(result) { [result.item()] } else { [] }
}

// Whether all that it has read is in order, and from before this line.
spec fn Parser.is_in_order_before(self, line: Int) -> Bool {
  limit = @uncounted()?.line else line
  (@uncounted() is none or limit < line) and @braces.keep_order(@suites.items, limit)
}

// Whether what it has counted is what these events and the pending result amount to.
pub spec fn Parser.accounts_for(self, events: [Event]) -> Bool {
  @suites.items == @items(events) and @suites.adds_up() and @is_in_order_before(@line + 1)
}

// Whether it has counted just what it has added to the events or the pending result since `was`.
spec fn Parser.counts_up(self, events: [Event], was: Parser, before: [Event]) -> Bool {
  if @suites.items.size < was.suites.items.size { return false }
  added = @suites.items[was.suites.items.size..]
  @suites.follows(was.suites, added) and @items(events) == was.items(before) + added
}

// Whether it has counted what it has added since `was`, and kept the items in order.
pub spec fn Parser.follows(self, events: [Event], was: Parser, before: [Event]) -> Bool {
  @counts_up(events, was, before)
    and (@is_in_order_before(@line + 1) or not was.is_in_order_before(was.line + 1))
}
