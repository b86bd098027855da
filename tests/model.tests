// Prints generated trees of tests as TAP, and compares what's read with what the tree itself says.

import /src/summary { Counts, Outcome }
import ./helpers { read_all, results }

table Status | words: Str | directive: Str | outcome: Outcome {
  ok         | "ok"       | ""             | :passed
  skip       | "ok"       | " # SKIP"      | :skipped
  todo       | "not ok"   | " # TODO"      | :expected_failure
  bonus      | "ok"       | " # TODO"      | :unexpected_pass
  not_ok     | "not ok"   | ""             | :failed
}

// Text that would change the verdict if it were read as TAP.
const baits: List<Text> = ["ok 1", "  not ok 1", "  1..7", "  Bail out!", "  ...", "---", "é", ""]

const strays: List<Text> = [
  "okay", "  not ok # TODO", "---", "  ...", "1..2..3", "    x = é", "  }", "};",
]

type Bait = Int where 0 <= it < 8
type Stray = Int where 0 <= it < 8
type Small = Int where 0 <= it <= 4
type Numbering = in_turn | absent | fixed(Small)
type Planning = first | last | absent | fixed(Small)
type Layout = before_parent | in_braces | in_unclosed_braces

// YAML lets a document's `---` be followed by a tag, an anchor, a block scalar's header and a
// comment, each of which is optional.
const header_parts: List<List<Text>> = [
  ["!run", "!!str", "!ruby/object:Run", "!<tag:yaml.org,2002:str>"],
  ["&1", "&id001", "&run-log", "&é"],
  ["|", ">-", "|2+", ">+1"],
  ["#", "#YAML:1.0", "# not ok 1", "# a | b"],
]

type Choice = Int where 0 <= it < 4
data Block { header: [Choice?; 4], baits: (Bait, Bait) }

fn Block.header_text(self) -> Text {
  [0, 1, 2, 3].filter_map(part => header_parts[part][try @header[part]]).join(" ")
}

fn Block.lines(self) -> List<Text> { [baits[@baits.0], baits[@baits.1]] }

fn Block.text(self) -> Text {
  header = @header_text()
  lines = if header == "" { @lines() } else { [header] + @lines() }
  lines.join("\n") + "\n"
}

data Case {
  status: Status,
  numbering: Numbering,
  stray: Stray?,
  has_comment: Bool,
  block: Block?,
  has_heading: Bool,
  subtest: Tree?,
  layout: Layout,
}

data Tree { planning: Planning, cases: List<Case> }

fn Case.number(self, position: Int) -> Int {
  if @numbering is :fixed(number) { number } else { position }
}

fn Case.is_well_formed(self) -> Bool {
  @layout != :in_unclosed_braces and (@subtest is not some(tree) or tree.is_well_formed())
}

fn Case.outcome(self) -> Outcome {
  subtest = @subtest else return @status.outcome
  if not @is_well_formed() { return :failed }
  if not subtest.has_failure() { return @status.outcome }
  if @status is :todo | :bonus { :expected_failure } else { :failed }
}

fn Tree.has_failure(self) -> Bool { @cases.any(case => case.outcome() == :failed) }

fn Tree.counts(self) -> Counts {
  outcomes = @cases.map(case => case.outcome())
  Counts {
    passed: outcomes.count(outcome => outcome == :passed),
    failed: outcomes.count(outcome => outcome == :failed),
    skipped: outcomes.count(outcome => outcome == :skipped),
    expected_failures: outcomes.count(outcome => outcome == :expected_failure),
    unexpected_passes: outcomes.count(outcome => outcome == :unexpected_pass),
  }
}

fn Tree.is_numbered_well(self) -> Bool {
  if @planning is :absent { return false }
  if @planning is :fixed(count) and count != @cases.size { return false }
  numbers = List.filled_by(@cases.size, at => @cases[at].number(at + 1))
  numbers.sorted() == List.filled_by(@cases.size, at => at + 1)
}

fn Tree.is_well_formed(self) -> Bool {
  @is_numbered_well() and @cases.all(case => case.is_well_formed())
}

// Drops the subtests that would print nothing. Most generated trees have a bad plan or number
// somewhere, or braces that are never closed, so this can mend those too.
fn Tree.tidy(edit self, mends_numbers: Bool, closes_braces: Bool) {
  if mends_numbers and @planning is :absent | :fixed(_) { @planning = :last }
  var is_in_braces = false
  for edit case in @cases {
    if mends_numbers and case.numbering is :fixed(_) { case.numbering = :in_turn }
    if closes_braces and case.layout == :in_unclosed_braces { case.layout = :in_braces }
    if edit case.subtest is some(tree) { tree.tidy(mends_numbers, closes_braces) }
    if case.subtest is some(Tree { planning: :absent, cases: [] }) { case.subtest = none }
    if case.subtest is none { case.layout = :before_parent }

    // With no heading, its subtest would be more of the one that was left open.
    if is_in_braces and case.subtest is not none and case.layout == :before_parent {
      case.has_heading = true
    }

    is_in_braces = case.layout == :in_unclosed_braces
    if is_in_braces {
      case.has_comment = false
      case.block = none
    }
  }
}

data Expected {
  line: Int,
  depth: Int,
  number: Int,
  description: Text,
  outcome: Outcome,
  comments: List<Text>,
  block: Text?,
  subtest: Counts?,
  subtest_line: Int?,
}

fn next_line(output: Str) -> Int { output.count("\n") + 1 }

// Unless a heading or braces have opened the tree, it takes a heading on its first line as its own.
fn Tree.print(self, depth: Int, is_open: Bool, edit output: Text, edit expected: List<Expected>) {
  margin = "    ".repeat(depth)
  first_line = next_line(output)
  if @planning is :first { output.add("{margin}1..{@cases.size}\n") }
  if @planning is :fixed(count) { output.add("{margin}1..{count}\n") }
  for at, case in @cases {
    keeps_heading = case.has_heading and (is_open or next_line(output) > first_line)
    if case.has_heading { output.add("{margin}# Subtest: case\n") }
    start = next_line(output) - if keeps_heading { 1 } else { 0 }
    if case.layout == :before_parent and case.subtest is some(tree) {
      tree.print(depth + 1, keeps_heading, edit output, edit expected)
    }

    line = next_line(output)
    number = case.number(at + 1)
    numeral = if case.numbering is :absent { "" } else { " {number}" }
    brace = if case.layout == :before_parent { "" } else { ` {` }
    output.add("{margin}{case.status.words}{numeral} - case{brace}{case.status.directive}\n")
    if case.stray is some(stray) { output.add("{strays[stray]}\n") }
    if case.layout != :before_parent and case.subtest is some(tree) {
      tree.print(depth + 1, true, edit output, edit expected)
    }

    if case.layout == :in_braces { output.add("{margin}}\n") }
    if case.has_comment { output.add("{margin}# not ok\n") }
    if case.block is some(block) {
      output.add("{margin}  {"--- {block.header_text()}".trim_end()}\n")
      for text in block.lines() + ["..."] { output.add("{margin}  {text}\n") }
    }

    expected.push(Expected {
      line,
      depth,
      number,
      description: "case",
      outcome: case.outcome(),
      comments: if case.has_comment { ["not ok"] } else { [] },
      block: case.block.map(block => block.text()),
      subtest: case.subtest.map(tree => tree.counts()),
      subtest_line: case.subtest.map(_ => if case.layout == :before_parent { start } else { line }),
    })
  }

  if @planning is :last { output.add("{margin}1..{@cases.size}\n") }
}

test "the reader agrees with the tree that was printed" (
  generated: Tree,
  mends_numbers: Bool,
  closes_braces: Bool,
) {
  var tree = copy generated, output = "", expected = List<Expected>()
  tree.tidy(mends_numbers, closes_braces)
  tree.print(0, true, edit output, edit expected)

  found = results(output).map(result => Expected {
    line: result.line,
    depth: result.depth,
    number: result.number,
    description: result.description,
    outcome: result.outcome,
    comments: result.comments,
    block: result.block,
    subtest: result.subtest?.counts,
    subtest_line: result.subtest?.line,
  })

  expect found == expected
  expect read_all(output).verdict.suite.counts == tree.counts()
  expect read_all(output).verdict.passed == (tree.is_well_formed() and not tree.has_failure())
}

test "output that stops before its last result or plan never passes" (generated: Tree, cut: u16) {
  var tree = copy generated, output = "", expected = List<Expected>()
  tree.tidy(true, true)
  tree.print(0, true, edit output, edit expected)

  lines = output.lines()
  last = lines.find_last_where(line => {
    line == "1..{tree.cases.size}" or (line.contains(" - case") and not line.starts_with(" "))
  }) else panic("every tree has a plan")

  before_last = lines[..last].sum(line => line.size + 1)
  expect not read_all(output.bytes[..Int(cut) % (before_last + 1)], :unknown).verdict.passed

  // A process that exits cleanly has written its last line in full.
  whole_lines = lines[..Int(cut) % (last + 1)].join("\n")
  expect not read_all(whole_lines, :code(0)).verdict.passed
}

test "output that stops inside braces fails their parent, even a TODO" (generated: Tree, cut: u16) {
  var tree = copy generated, subtest = "", expected = List<Expected>()
  tree.tidy(true, true)
  tree.print(1, true, edit subtest, edit expected)

  lines = subtest.lines()
  printed = lines[..Int(cut) % lines.size + 1].join("\n")
  opening = each(`ok 1 - a {`, `not ok 1 - a { # TODO`, `ok 1 - a { # TODO`)
  output = "1..1\n{opening}\n{printed}\n"
  expect results(output).last() is some(parent) and parent.line == 2 and parent.outcome == :failed
  expect not read_all(output).verdict.passed
}
