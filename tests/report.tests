// The report of what failed, which comes with the verdict.

import /src/events { Excerpt }
import ./helpers { read_all, report, results, verdict }

test "a failure has an entry with its path and diagnostics, and so has each parent" {
  output = """
    1..2
    ok 1 - loads
    # fine
        not ok 1 - sum
        # got 2
          ---
          wanted: 3

          ...
        ok 2 - product
        1..2
    ok 2 - parser
    # at parser.t line 3.

    """

  expect report(output)
    == "failed: #2 parser > #1 sum (line 4)\n  # fine\n  | got 2\n  | wanted: 3\n  | \n"
      + "failed: #2 parser (line 12)\n  | at parser.t line 3.\n"
}

test "an expected failure excuses all that's under it, unless it's delivered as failed" {
  output = """
    1..2
    debug: in x
            not ok 1 - x
            1..1
        not ok 1 - inner
        1..1
    not ok 1 - a # TODO later
    # Subtest: other name
        1..2
        not ok
    not ok 2 - b # TODO later

    """

  expect report(output) == """
    failed: #2 b > #1 (line 10)
    failed: #2 b (line 11)

    """
}

test "an expected failure excuses nothing beside it" {
  todo = each(
    "    not ok 2 # TODO\n",
    "        not ok\n        1..1\n    not ok 2 # TODO\n",
    "    not ok 2 \{ # TODO\n        not ok\n        1..1\n    }\n",
  )

  expect report("ok 1 - a \{\n    not ok 1 - x\n{todo}    1..2\n}\n1..1\n")
    == "failed: #1 a > #1 x (line 2)\nfailed: #1 a (line 1)\n"
}

test "a TODO that says ok excuses failures two levels down, and its comments aren't output" {
  output = """
    1..2
            not ok 1 - y
            1..1
        ok 1 - x
        1..1
    # about t
    ok 1 - t # TODO later
    # known
    not ok 2 - z

    """

  expect results(output).map(each => (each.description, each.outcome))
    == [("y", :failed), ("x", :failed), ("t", :expected_failure), ("z", :failed)]
  expect results(output)[2].comments == ["known"]
  expect report(output) == "failed: #2 z (line 9)\n"
  expect verdict(output) == "FAIL: planned 2, ran 2; #2 failed"
}

test "a failure in braces isn't under the result that cuts them off" {
  expect report("1..2\nok 1 - a \{\n    not ok 1 - x\n    1..1\nnot ok 2 - b\n")
    == "failed: #1 a > #1 x (line 3)\nfailed: #1 a (line 2)\nfailed: #2 b (line 5)\n"
}

test "a block's lines keep the whitespace at their ends, even if the suite dies in it" {
  expect report("not ok\n  --- |\n  a \r\r\n  b", :signal(9))
    == "failed: #1 (line 1)\n  | |\n  | a \r\n  | b\n"
  expect report("not ok\n  ---\n  ...\n") == "failed: #1 (line 1)\n"
}

fn paths(output: Str) -> List<Text> {
  read_all(output).report.entries.map(entry => entry.path.map(step => "{step}").join(" > "))
}

test "a subtest that never got a parent goes by the verdict's words for it" {
  rest = each("", "Bail out!\n", "1..1\nok 1 - b\n", "# Subtest: b\nnot ok 1 - b # TODO\n")
  output = "# Subtest: a\n        not ok 1 - x\n{rest}"
  expect paths(output) == [`subtest "a" on line 1 > the subtest on line 2 > #1 x`]
  expect verdict(output).contains(`subtest "a" on line 1 never finished`)
  expect verdict(output).contains("the subtest on line 2 never finished")
}

test "a subtest that never got a parent isn't under the subtest beside it, or its parent" {
  expect paths("    not ok 1 - x\n# Subtest: b\n    not ok 1 - y\n    1..1\nok 1 - b\n")
    == ["the subtest on line 1 > #1 x", "#1 b > #1 y", "#1 b"]
  expect paths("        not ok 1 - x\n1..1\n    not ok 1 - y\n    1..1\nnot ok 1 # TODO\n")
    == ["the subtest on line 1 > #1 x"]
}

test "a path follows subtests with and without parents that end on the same line" {
  output = """
    # Subtest: a
        ok 1 - b \{
            # Subtest: c
                ok 1 - d \{
                    not ok 1 - x

    """

  b = `subtest "a" on line 1 > #1 b`
  d = b + ` > subtest "c" on line 3 > #1 d`
  expect paths(output + each("", "1..1\n", "Bail out!\n")) == ["{d} > #1 x", d, b]
}

test "a level that was skipped only has a step if the verdict counts it as a subtest" {
  deep = "            not ok 1 - x\n"
  expect paths(deep) == ["the subtest on line 1 > #1 x"]
  expect paths("{deep}ok 1 - a\n") == ["#1 a > the subtest on line 1 > #1 x", "#1 a"]
  expect paths("{deep}    1..1\n") == ["the subtest on line 1 > the subtest on line 1 > #1 x"]
}

test "output goes to the next result at any depth, and is left out if that passes" {
  output = """
    1..2
    debug: start
    ok 1 - loads
    # Subtest: parser
        ok 1 - empty
        # Subtest: numbers
    debug: lhs=1
            not ok 1 - sum
            # got 2
            1..1
            # Looks like you failed 1 test of 1.
        not ok 2 - numbers
        1..2
    not ok 2 - parser
    # at parser.t line 3.

    """

  expect report(output) == """
    failed: #2 parser > #2 numbers > #1 sum (line 8)
      ? debug: lhs=1
      | got 2
    failed: #2 parser > #2 numbers (line 12)
      # Looks like you failed 1 test of 1.
    failed: #2 parser (line 14)
      | at parser.t line 3.

    """
}

test "what a suite printed as it died is its last output" {
  output = """
    1..3
    ok 1 - loads
    # Subtest: db
        1..3
        not ok 1 - connect
        # refused
    retrying
        ok 2 - reconnect
    query: select 1
    Segmentation fault

    """

  expect report(output, :signal(11)) == """
    failed: subtest "db" on line 3 > #1 connect (line 5)
      | refused
    last output:
      ? query: select 1
      ? Segmentation fault

    """

  expect verdict(output, :signal(11)) == """
    FAIL: planned 3, ran 1; no result for #2-3; subtest "db" on line 3 never finished; killed by signal 11
      in subtest "db" on line 3: planned 3, ran 2; #1 failed; no result for #3
    """
}

test "a parent has the output from before its line and before its `}`" {
  output = """
    1..2
    setup a
    ok 1 - a \{
        not ok 1 - x
        1..1
    teardown a
    }
    # why
    not ok 2 - b \{ # TODO soon
        not ok 1 - y
    Bail out! no db
    ok 3 - late

    """

  expect report(output, :code(255)) == """
    failed: #1 a > #1 x (line 4)
    failed: #1 a (line 3)
      ? setup a
      ? teardown a
      | why
    failed: #2 b > #1 y (line 10)
    failed: #2 b (line 9)
    last output:
      ? ok 3 - late

    """
}

test "output in braces that an outer `}` cuts off goes to the outer parent" {
  output = "one\nok 1 - a \{\ntwo\n    ok 1 - b \{\n        1..0\nthree\n}{each("", "\n")}"
  expect report(output)
    == "failed: #1 a > #1 b (line 4)\n  ? two\nfailed: #1 a (line 2)\n  ? one\n  ? three\n"
}

test "a suite that passes has an empty report" {
  output = """
    1..2
        not ok 1 - x
        1..1
    not ok 1 - a # TODO later
    ok 2 - b # TODO later
    closing down

    """

  found = read_all(output).report
  expect found.entries == [] and found.last_output.lines == [] and report(output) == ""
  expect report(output, :code(1)) == "last output:\n  ? closing down\n"
}

test "all stray text is output, but a blank line or a block with no result isn't" {
  output = "TAP version 14\n\n  ---\n  a: 1\n  ...\n  not ok 1\n}\n#\nBail out!\n\n# end"
  expect report(output) == "last output:\n  ?   not ok 1\n  ? }\n  # \n  ? \n  ? # end\n"
}

// A line for each number from first to last.
fn numbered(prefix: Str, first: Int, last: Int) -> Text {
  List.filled_by(last - first + 1, at => "{prefix} {first + at}\n").join("")
}

test "an entry keeps its last 50 lines of output, and all of its diagnostics" {
  notes = numbered("# note", 1, 60)
  shown = numbered("  | note", 1, 60)
  expect report("1..1\n{numbered("step", 1, 60)}not ok 1\n{notes}")
    == "failed: #1 (line 62)\n  (lines left out: 10)\n{numbered("  ? step", 11, 60)}{shown}"
  expect report("1..1\n{numbered("step", 1, 50)}not ok 1\n{notes}")
    == "failed: #1 (line 52)\n{numbered("  ? step", 1, 50)}{shown}"
}

test "the last output keeps its last 50 lines" {
  expect report(numbered("# step", 1, 51))
    == "last output:\n  (lines left out: 1)\n{numbered("  # step", 2, 51)}"
}

test "a parent keeps 50 lines in all, from before its line and before its `}`" {
  before = each(0, 1, 49, 50, 51, 119, 120)
  output =
    "{numbered("step", 1, before)}not ok \{\n    1..0\n{numbered("step", before + 1, 120)}}\n"
  expect report(output)
    == "failed: #1 (line {before + 1})\n  (lines left out: 70)\n{numbered("  ? step", 71, 120)}"
}

test "a comment after a failure's block is its late comment, but not after a pass or a plan" {
  output = """
    ok 1 - fine
      ---
      ms: 1
      ...
    # Error: no such module
    # Subtest: second file
    not ok 2 - second file
      ---
      error: test failed
      not ok 3
      ...
    # seed 42
    1..2
    # fail 1

    """

  expect report(output) == """
    failed: #2 second file (line 7)
      # Error: no such module
      | error: test failed
      | not ok 3
      | seed 42
    last output:
      # fail 1

    """

  expect read_all(output).events.has(:comment(Excerpt { line: 12, text: "seed 42" }))
}

// Whether a comment is still late for a failure in braces, with these lines between them.
fn is_late_after(lines: Str) -> Bool {
  output = "ok \{\n    not ok\n      ---\n      ...\n{lines}\n    # why\n"
  expect report(output).count("why") == 1
  read_all(output).report.entries[0].late_comments.has("why")
}

test is_late_after {
  ""                                 => true
  "x = 3"                            => true
  "  not ok"                         => true
  "    }"                            => true
  "# at another level"               => true
  "      ---\n      ..."             => true
  "    not ok"                       => false
  "    not ok\n      ---\n      ..." => false
  "        ok"                       => false
  "    1..1"                         => false
  "    1..99999999999999999999"      => false
  "    # Subtest: b"                 => false
  "Bail out!"                        => false
  "}"                                => false
}

test "a comment at another level is output, and isn't one of the 50 late comments" {
  output = "not ok\n  ---\n  ...\n    # deeper\n{numbered("  # note", 1, 60)}"
  expect report(output)
    == "failed: #1 (line 1)\n{numbered("  | note", 1, 50)}  (more comments: 10)\n"
      + "last output:\n  # deeper\n{numbered("  # note", 51, 60)}"
}

// A failure with a block, and then the log of the next test.
fn log_before(result: Str, size: Int) -> Text {
  "1..2\nnot ok 1 - a\n  ---\n  ms: 1\n  ...\n{numbered("# log", 1, size)}{result}\n"
}

test "a failure keeps its first 50 late comments, and the rest are output" {
  first = "failed: #1 a (line 2)\n  | ms: 1\n{numbered("  | log", 1, 50)}"
  expect report(log_before("ok 2 - b", 50)) == first
  expect report(log_before("ok 2 - b", 51)) == "{first}  (more comments: 1)\n"
  expect report(log_before("ok 2 - b", 120)) == "{first}  (more comments: 70)\n"
  expect report(log_before("not ok 2 - b", 120))
    == "{first}  (more comments: 70)\n"
      + "failed: #2 b (line 126)\n  (lines left out: 20)\n{numbered("  # log", 71, 120)}"
}

test "a failure's block and the comments that it waited for have no limit" {
  block = "  ---\n{numbered("  line", 1, 60)}  ...\n"
  [entry] = read_all(
    "not ok\n{numbered("# a", 1, 60)}{block}{numbered("# b", 1, 60)}"
  ).report.entries else panic("expected one entry")
  expect (entry.comments.size, entry.block.size) == (60, 60)
  expect (entry.late_comments.size, entry.more_comments) == (50, 10)
}

test "a parent of braces takes late comments after its `}`" {
  expect report("not ok \{\n# one\n    1..0\n# loose\n}\n  ---\n  two\n  ...\n# three\n")
    == "failed: #1 (line 1)\n  # loose\n  | one\n  | two\n  | three\n"
}

test "a failure that a block with no result completes takes late comments" {
  expect report("    not ok\n  ---\n  lost\n  ...\n    # why\nok\n")
    == "failed: #1 > #1 (line 1)\n  | why\nfailed: #1 (line 6)\n"
}

test "an excused failure's late comments are left out, and an expected failure has none" {
  excused = "    1..1\n    not ok\n      ---\n      ...\n    # one\n"
  expect report("not ok\n{excused}not ok # TODO\n  ---\n  ...\n# two\nnot ok\n")
    == "failed: #1 (line 1)\nfailed: #3 (line 11)\n  # two\n"
}

test "a comment after a pass is the last output of a suite that dies" {
  output = "1..2\n{each("ok 1", "ok 1 # SKIP", "ok 1 # TODO", `ok 1 {`)}\n# cannot reach db\n"
  expect results(output)[0].comments == ["cannot reach db"]
  expect verdict(output, :code(1)) == "FAIL: planned 2, ran 1; no result for #2; exited with code 1"
  expect report(output, :code(1)) == "last output:\n  # cannot reach db\n"
}

test "a comment after a pass is in the last output with what follows a bail-out" {
  output = "1..2\nok 1\n# pool is empty\nBail out! no db\nbye\n"
  expect verdict(output, :code(255))
    == "FAIL: planned 2, ran 1; no result for #2; bailed out: no db; exited with code 255"
  expect report(output, :code(255)) == "last output:\n  # pool is empty\n  ? bye\n"
}

test "a comment after a pass in unclosed braces goes to the next result, and not their parent" {
  output = """
    1..2
    ok 1 - a \{
        1..1
        ok 1 - x
        # tearing down
    not ok 2 - b

    """

  expect verdict(output)
    == `FAIL: planned 2, ran 2; #1, #2 failed; subtest "a" on line 2 never finished`
  expect report(output) == "failed: #1 a (line 2)\nfailed: #2 b (line 6)\n  # tearing down\n"
}

test "a pass's comments are the next result's output, unlike a failure's or an expected one's" {
  output = """
    1..4
    ok 1
    # checking sum
    debug: lhs=1
    # want 3
    not ok 2 - sum
    # got 2
    not ok 3 # TODO
    # known
    not ok 4 - last

    """

  expect report(output) == """
    failed: #2 sum (line 6)
      # checking sum
      ? debug: lhs=1
      # want 3
      | got 2
    failed: #4 last (line 10)

    """
}

test "a passing parent's comments are only output if they come after its `}`" {
  output = "ok \{\n# before\nx\n    1..0\n}\n# after\nnot ok\n"
  expect results(output)[0].comments == ["before", "after"]
  expect report(output) == "failed: #2 (line 7)\n  # after\n"

  // Nor do they push out any of the output that the subtest's first result gets.
  expect report("ok \{\nx\n{numbered("# note", 1, 60)}    not ok\n")
    .starts_with("failed: #1 > #1 (line 63)\n  ? x\nfailed: #1 (line 1)\n  | note 1\n")
}

test "a pass's comments count toward the 50 lines, in their order among stray lines" {
  notes = each(0, 1, 49, 50, 51, 120)
  steps = each(1, 49, 50, 51, 120)
  output = "ok\n{numbered("# a", 1, notes)}{numbered("b", 1, steps)}{numbered("# c", 1, 30)}"
  all = (numbered("  # a", 1, notes) + numbered("  ? b", 1, steps) + numbered("  # c", 1, 30))
  lines = all.lines()
  count = if lines.size > 50 { "  (lines left out: {lines.size - 50})\n" } else { "" }
  expect report(output) == "last output:\n{count}{lines.last_items(50).join("\n")}\n"
}
