// Follows what the parser delivers, and keeps what the report needs.

must only panic explicitly

part proofs/reporter

import ./ancestry { is_entry_for, is_under, is_under_an_expected_failure }
import ./events { Event, Excerpt, TestResult, results_in, times_loose }
import ./nesting { Parentless }
import ./output { Output }
import ./pass_comments { PassComments }
import ./report { Failure, PathStep, Report, TestName }
import ./role { Role }

// Some tools print a test's whole log before its heading, where it seems late for the test before.
const max_late_comments = 50

// A step, and the run of entries that have it in their paths. The depth is that of the suite that
// the step is in.
data Scope { step: PathStep, depth: Size, start: Size, end: Size }

pub type Reporter {
  // The failures that haven't been excused yet. Their paths are empty until the end, since a
  // subtest's parent comes after it, and may excuse it.
  entries: List<Failure> = [],
  scopes: List<Scope> = [],  // Each comes after those inside it.
  parentless_seen: Size = 0,
  // The output of each result that has been read but not delivered. The parents whose braces are
  // open come first, and then the pending result, so the next to be delivered is always last.
  undelivered: List<Output> = [],
  unclaimed: Output = Output {},  // What has come since the last result or closing brace.
  pass_comments: PassComments = PassComments.new(),
  late_depth: Size? = none,  // The last entry's depth, while it can still get late comments.
  pub readonly history: ProofOnly<History> = proof_only(History {}),
}
  claim every entry in @entries { entry.path.is_empty() }
  claim @late_depth is none or not @entries.is_empty()
  claim every scope in @scopes { scope.start <= scope.end <= @entries.size }
  claim end_in_order(@scopes)
  // Of the lines that any test may have printed, no place keeps more than 50.
  claim every entry in @entries {
    entry.output.lines.size <= 50 and entry.late_comments.size <= 50
  }
  claim @unclaimed.lines.size <= 50 and every output in @undelivered { output.lines.size <= 50 }
  // No failure is lost, and no scope covers one that's beside its test.
  claim @history.accounts_for(@entries) and @history.is_bounded_by(@scopes)
  claim @history.justifies(@scopes)
  // While every subtest has had a parent, the results' depths say exactly what each one is under.
  claim @parentless_seen > 0 or @history.is_exact(@scopes)
  claim @parentless_seen > 0 or (are_nested(@scopes) and @history.is_covered_by(@scopes))

// How many times it has kept this text as output or as a late comment.
pub spec fn Reporter.times(self, text: Text) -> Int {
  @entries.sum(entry => entry.times(text))
    + @undelivered.sum(output => output.times(text))
    + @unclaimed.times(text)
}

pub fn Reporter.new() -> Reporter {
  claim every text: Text { result.times(text) == 0 }
  claim result.history.results.is_empty()

  Reporter {}
}

// Takes in the events of one line, or of the end of the output. `parentless` has all that the
// parser has found so far. A line ends results and subtests from the inside out, so their depths
// give the order between the two lists.
pub fn Reporter.follow(edit self, role: Role, events: [Event], parentless: [Parentless]) {
  claim @history.results == old @history.results + results_in(events)
  claim @parentless_seen <= max(old @parentless_seen, parentless.size)
  claim every text: Text {
    @times(text) <= (old self).times(text) + times_loose(events, text)
  }

  for at, event in events {
    invariant every text: Text {
      @times(text) <= (old self).times(text) + times_loose(events[..at], text)
    }

    match event {
      :result(result) => {
        @add_parentless_below(result.depth, parentless)
        @add_result(result)
        @pass_comments.add_to(edit @unclaimed, result)
      }
      :stray(stray) => @unclaimed.add(:stray(stray))
      :comment(comment) => @add_comment(comment, role)
      :plan(_) | :heading(_) | :block(_) | :bail_out(_) => {}
    }
  }

  @add_parentless_below(0, parentless)
  @pass_comments.follow(role)
  if role is :result | :closing_brace | :divider { @late_depth = none }
  match role {
    :result => @undelivered.push(replace(edit @unclaimed, Output {}))
    :closing_brace => {
      edit parent = @undelivered.last() else panic("the parent of a `}` is pending")
      parent.append(replace(edit @unclaimed, Output {}))
    }
    :divider | :comment(_) | :own_comment(_) | :other => {}
  }
}

pub fn Reporter.finish(take self, passed: Bool) -> Report {
  spec results = old @history.results

  claim if passed { result == Report {} }
  claim ancestry.has_only_failures(result.entries, results)
  claim passed or ancestry.loses_no_failure(result.entries, results)
  claim ancestry.names_no_test_beside(result.entries, results)

  // A failure in a subtest with no parent can seem to be under the result beside that subtest.
  claim old @parentless_seen > 0 or ancestry.has_no_excused_failure(result.entries, results)
  claim old @parentless_seen > 0 or ancestry.names_every_test(result.entries, results)

  claim every text: Text { result.times(text) <= (old self).times(text) }
  claim result.last_output.lines.size <= 50 and every entry in result.entries {
    entry.output.lines.size <= 50 and entry.late_comments.size <= 50
  }

  if passed { return Report {} }

  Report { entries: with_paths(take @entries, @scopes), last_output: @unclaimed }
}

fn with_paths(take entries: List<Failure>, scopes: [Scope]) -> List<Failure> {
  spec bare = old entries

  proved require every entry in entries { entry.path.is_empty() }
  proved require every scope in scopes { scope.end <= entries.size }
  claim result.size == bare.size
  claim every at, entry in result { has_path(entry, bare[at], scopes, at) }

  for done, scope in reverse scopes {
    // An outer scope comes after those inside it, so going backward puts its step first.
    invariant every at, entry in entries { has_path(entry, bare[at], scopes[done..], at) }

    for at in scope.start..scope.end {
      invariant every other, entry in entries {
        has_path(entry, bare[other], scopes[if other < at { done } else { done + 1 }..], other)
      }

      entries[at].path.push(scope.step)
    }
  }

  entries
}

fn Reporter.add_result(edit self, result: TestResult) {
  claim every text: Text { @times(text) <= (old self).times(text) }

  output = @undelivered.pop() else panic("a result is read before it's delivered")
  start = @first_entry_below(result.depth)
  @late_depth = none
  if result.outcome == :expected_failure {
    drop_scopes_below(edit @scopes, result.depth)
    @entries.truncate(start)
  } else if result.outcome == :failed {
    @entries.push(Failure {
      line: result.line,
      output,
      comments: result.comments,
      block: lines_of(result.block else ""),
    })

    @late_depth = result.depth
  }

  proof steps_last(@history, result, start, old @entries, old @scopes)
  @history = proof_only(@history.after(result, start))
  if start < @entries.size {
    name = TestName { number: result.number, description: result.description }
    @scopes.push(Scope { step: :test(name), depth: result.depth, start, end: @entries.size })
  }

  prove every depth: Size {
    boundary(@scopes, depth)
      == if depth >= result.depth { @entries.size } else { boundary(old @scopes, depth) }
  }
}

fn Reporter.add_comment(edit self, comment: Excerpt, role: Role) {
  claim every text: Text {
    @times(text) <= (old self).times(text) + if comment.text == text { 1 } else { 0 }
  }

  if role is :comment(depth) and @late_depth == depth {
    edit entry = @entries[@entries.size - 1]
    if entry.late_comments.size < max_late_comments {
      entry.late_comments.push(comment.text)
      return
    }

    entry.more_comments += 1
  }

  @unclaimed.add(:comment(comment))
}

fn Reporter.add_parentless_below(edit self, depth: Size, parentless: [Parentless]) {
  while parentless.get(@parentless_seen) is some(ended) and ended.outer_depth >= depth {
    @parentless_seen += 1
    start = @first_entry_below(ended.outer_depth)
    if start < @entries.size {
      step = PathStep.unfinished(ended.subtest)
      @scopes.push(Scope { step, depth: ended.outer_depth, start, end: @entries.size })
    }
  }
}

// Where the entries begin that are in the open subtests below this depth.
fn Reporter.first_entry_below(self, depth: Int) -> Size {
  claim result == boundary(@scopes, depth)

  @scopes.last_where(scope => scope.depth <= depth)?.end else 0
}

fn drop_scopes_below(edit scopes: List<Scope>, depth: Size) {
  claim scopes.is_prefix_of(old scopes)
    and (scopes.last()?.end else 0) == boundary(old scopes, depth)
  claim every other: Size {
    boundary(scopes, other) == boundary(old scopes, min(other, depth))
  }

  claim if are_nested(old scopes) {
    every at, scope in old scopes {
      at < scopes.size or scope.start >= boundary(old scopes, depth)
    }
  }

  while scopes.last() is some(scope) and scope.depth > depth {
    invariant every at, dropped in old scopes { at < scopes.size or dropped.depth > depth }
    invariant every other: Size {
      other > depth or boundary(scopes, other) == boundary(old scopes, other)
    }

    _ = scopes.pop()
  }
}

// `Str.lines` would cut a carriage return from the end of a line.
fn lines_of(block: Str) -> List<Text> {
  lines = block.strip_suffix("\n") else return []
  lines.split('\n').map(line => Text(line))
}
