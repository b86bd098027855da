// Works out the report of any sequence of lines slowly, by looking back and ahead from each one as
// the rules do, and compares it with the reader's.

import /src/events { Event, Excerpt, TestResult }
import /src/output { Output, OutputLine }
import /src/report { Failure, PathStep, TestName }
import /src/verdict { Exit }
import ./helpers { read_all, results, strays }

// Each `@` becomes the line's number, so no two lines that end in a digit are the same. A block is
// always closed, so no other line is inside one.
table Kind    | text: Str                    | is_result: Bool | divides: Bool {
  ok          | "ok - t@"                    | true            | false
  not_ok      | "not ok - t@"                | true            | false
  with_block  | "not ok\n  ---\n  b@\n  ..." | true            | false
  todo        | "not ok - t@ # TODO"         | true            | false
  skip        | "ok - t@ # SKIP"             | true            | false
  bonus       | "ok - t@ # TODO"             | true            | false
  parent      | `ok - t@ {`                  | true            | false
  todo_parent | `not ok - t@ { # TODO`       | true            | false
  brace       | "}"                          | false           | false
  plan        | "1..1 # p@"                  | false           | true
  heading     | "# Subtest: h@"              | false           | true
  bail_out    | "Bail out!"                  | false           | true
  comment     | "# c@"                       | false           | false
  block       | "  ---\n  b@\n  ...\n# c@"   | false           | false
  stray       | "s@"                         | false           | false
}

type Depth = Int where 0 <= it <= 3

// These add what lines that are picked one at a time seldom come to.
type Piece =
  | line(Depth, Kind)
  | flood               // 30 stray lines
  | notes(Depth, Kind)  // A line, and then 30 comments with a stray line among them.
  | log(Depth)          // A failure with a block, and then 49 comments.
  | excusable(Depth)    // A whole subtest with a failure, and then a TODO.
  // The start of a subtest in braces with a failure, and whether it's a TODO.
  | braces(Depth, Bool)
  // A whole subtest in braces, with comments before it and after its `}`, and whether it passes.
  | noted_braces(Depth, Bool)

type Pieces = List<Piece> where it.size <= 24

data Line { depth: Int, kind: Kind }

fn Piece.lines(self) -> List<Line> {
  match self {
    :line(depth, kind) => [Line { depth, kind }]
    :flood => List.filled(30, Line { depth: 0, kind: :stray })
    :notes(depth, kind) => {
      comments = List.filled(15, Line { depth, kind: :comment })
      [Line { depth, kind }] + comments + [Line { depth, kind: :stray }] + comments
    }
    :log(depth) =>
      [Line { depth, kind: :with_block }] + List.filled(49, Line { depth, kind: :comment })
    :excusable(depth) => [
      Line { depth: depth + 1, kind: :plan },
      Line { depth: depth + 1, kind: :with_block },
      Line { depth: depth + 1, kind: :comment },
      Line { depth, kind: :todo },
    ]
    :braces(depth, is_todo) => [
      Line { depth, kind: if is_todo { :todo_parent } else { :parent } },
      Line { depth: depth + 1, kind: :plan },
      Line { depth: depth + 1, kind: :not_ok },
      Line { depth, kind: :stray },
    ]
    :noted_braces(depth, passes) => [
      Line { depth, kind: :parent },
      Line { depth, kind: :comment },
      Line { depth: depth + 1, kind: :plan },
      Line { depth: depth + 1, kind: if passes { :ok } else { :not_ok } },
      Line { depth: depth + 1, kind: :comment },
      Line { depth, kind: :brace },
      Line { depth, kind: :comment },
    ]
  }
}

// Some output, and what the reader delivered for it. `lines` is keyed by number, in order, and has
// only the lines that weren't read as stray text.
data Run { output: Text, lines: Map<Int, Line>, events: List<Event>, results: List<TestResult> }

fn Run.of(pieces: [Piece]) -> Run {
  var output = "", lines = Map<Int, Line>()
  for line in pieces.flat_map(piece => piece.lines()) {
    for at, text in line.kind.text.lines() {
      number = lines.size + 1
      output.add("{"    ".repeat(line.depth)}{text.replace("@", "{number}")}\n")
      lines[number] = if at == 0 { line } else { Line { ..line, kind: :block } }
    }
  }

  stray_lines = Set.of(strays(output).map(stray => stray.line))
  lines.retain((number, _) => not stray_lines.has(number))
  Run { output, lines, events: read_all(output).events, results: results(output) }
}

// The result that a line stands for, if it's a result or a `}` that closed braces.
fn Run.result_at(self, number: Int) -> TestResult? {
  line = try @lines.get(number)
  if not line.kind.is_result and line.kind != :brace { return none }
  @results
    .filter(result => result.depth == line.depth and result.line <= number)
    .max_by(result => result.line)
}

// The line of the failed result that a loose comment is late for.
fn Run.late_for(self, comment: Excerpt) -> Int? {
  for number in reverse 1..comment.line {
    if @lines.get(number)?.kind.divides == true { return none }
    result = @result_at(number) else continue
    is_level = @lines.get(comment.line)?.depth == result.depth
    return if is_level and result.outcome == :failed { result.line } else { none }
  }

  none
}

// The comments that may be output, by the line of the failure that they're late for, if any.
fn Run.comments(self) -> Map<Int?, List<Excerpt>> {
  loose = @events.filter_map(event => if event is :comment(comment) { comment } else { none })
  (loose + @results.flat_map(result => @loosened(result))).group_by(comment => @late_for(comment))
}

// The line of the result that this line is output of, or none for the last output.
fn Run.owner_of(self, line: Int) -> Int? {
  for number, _ in @lines {
    if number > line and @result_at(number) is some(result) { return result.line }
  }

  none
}

// The comments of a result that count as if they were loose.
fn Run.loosened(self, result: TestResult) -> List<Excerpt> {
  if result.outcome is not :passed | :skipped | :unexpected_pass { return [] }
  opened_braces = result.subtest?.line == result.line
  result.comments.filter_map(text => {
    line = text.trim_prefix("c").to_int() else panic("a comment has its line's number")
    is_after_brace = @lines.any((at, each) => result.line < at < line and each.kind == :brace)
    if is_after_brace or not opened_braces { Excerpt { line, text } } else { none }
  })
}

// Every line of output, in order, with the line of the result that it goes to.
fn Run.output_lines(self) -> List<(Int?, OutputLine)> {
  var lines = strays(@output).map(stray => (stray.line, OutputLine.stray(stray)))
  for failure, comments in @comments() {
    for at, comment in comments {
      if failure is none or at >= 50 { lines.push((comment.line, OutputLine.comment(comment))) }
    }
  }

  lines.sorted_by(((number, _)) => number).map(((number, line)) => (@owner_of(number), line))
}

fn output_of(owner: Int?, all: [(Int?, OutputLine)]) -> Output {
  lines = all.filter_map(((its_owner, line)) => if its_owner == owner { line } else { none })
  Output { left_out: max(lines.size - 50, 0), lines: copy lines.last_items(50) }
}

// The parents of the result that this event delivers, outermost first. Each is the next result
// that's shallower than all that has come since.
fn Run.parents_of(self, at: Int, depth: Int) -> List<TestResult> {
  var parents = List<TestResult>(), level = depth
  for event in @events[at + 1..] {
    match event {
      :result(result) if result.depth < level => {
        parents.insert(0, result)
        level = result.depth
      }
      :plan(plan) => level = min(level, plan.depth)
      :heading(heading) => level = min(level, @lines[heading.line].depth)
      else => {}
    }
  }

  parents
}

// The entries, each with the results in its path, but not the subtests that have no parent.
fn Run.entries(self) -> List<(Failure, List<TestResult>)> {
  output_lines = @output_lines()
  comments = @comments()
  var entries = List<(Failure, List<TestResult>)>()
  for at, event in @events {
    :result(result) = event else continue
    if result.outcome != :failed { continue }
    tests = @parents_of(at, result.depth) + [result]
    if tests.any(each => each.outcome == :expected_failure) { continue }

    late = comments.get(result.line) else []
    failure = Failure {
      line: result.line,
      path: tests.map(each => {
        PathStep.test(TestName { number: each.number, description: each.description })
      }),
      output: output_of(result.line, output_lines),
      comments: result.comments,
      block: (result.block else "").lines().map(line => Text(line)),
      late_comments: late.first_items(50).map(comment => comment.text),
      more_comments: max(late.size - 50, 0),
    }

    entries.push((failure, tests))
  }

  entries
}

test "the report agrees with a slow model" (pieces: Pieces, exit: Exit) {
  run = Run.of(pieces)
  ending = read_all(run.output, exit)
  found = ending.report.entries.map(entry => {
    Failure { ..entry, path: entry.path.filter(step => step is :test(_)) }
  })

  expect found == run.entries().map(((failure, _)) => failure)
  expect ending.report.last_output
    == if ending.verdict.passed { Output {} } else { output_of(none, run.output_lines()) }
}

test "each level of a path that has no parent is a subtest that the verdict names" (
  pieces: Pieces,
) {
  run = Run.of(pieces)
  ending = read_all(run.output)
  for at, (_, tests) in run.entries() {
    // These are the steps before each result in the path, and then those after the last.
    gaps = ending.report.entries[at].path.split_where(step => step is :test(_)).list()
    expect gaps.size == tests.size + 1 and gaps[tests.size].is_empty()
    for position, result in tests {
      levels = result.depth - if position == 0 { 0 } else { tests[position - 1].depth + 1 }
      expect min(levels, 1) <= gaps[position].size <= levels
      for step in gaps[position] { expect "{ending.verdict}".contains("{step} never finished") }
    }
  }
}

test "no subtest begins after anything that's in it" (pieces: Pieces) {
  for entry in read_all(Run.of(pieces).output).report.entries {
    starts =
      entry.path.filter_map(step => if step is :unfinished(subtest) { subtest.line } else { none })
    expect (starts + [entry.line]).is_sorted()
  }
}

test "no line is shown in two places" (pieces: Pieces) {
  text = "{read_all(Run.of(pieces).output).report}"
  numbered = text.lines().filter(line => line.starts_with("  ") and line[line.size - 1].is_digit())
  shown = numbered.map(line => line[4..].trim())
  expect Set.of(shown.map(line => Text(line))).size == shown.size
}
