import /src/events { Heading }
import /src/summary { Outcome, Unfinished }
import ./helpers { read_all, report, results, verdict }

// The outcome of a parent's line, after a subtest of one result.
fn parent_outcome(child: Str, parent: Str) -> Outcome {
  results("    1..1\n    {child}\n{parent}\n")[1].outcome
}

test parent_outcome {
  "ok", "ok"                => :passed
  "ok", "not ok"            => :failed
  "not ok # TODO", "ok"     => :passed
  "not ok", "ok"            => :failed
  "not ok", "ok # SKIP"     => :failed
  "not ok", "ok # TODO"     => :expected_failure
  "not ok", "not ok # TODO" => :expected_failure
  "ok 2", "ok"              => :failed
  "ok 2", "not ok # TODO"   => :failed
  "not ok 2", "ok # TODO"   => :failed
}

// The same subtest in braces and before its parent's line, which says `ok … # TODO`.
fn under_a_todo(child: Str, plan: Str) -> Text {
  subtest = "    {child}\n    {plan}\n"
  each("ok 1 - t \{ # TODO later\n{subtest}}\n1..1\n", "{subtest}ok 1 - t # TODO later\n1..1\n")
}

test "a TODO parent that says ok is an expected failure if its subtest has a failure" {
  output = under_a_todo("not ok 1 - x # ", "1..1")
  expect results(output).map(each => (each.description, each.outcome, each.reason))
    == [("x #", :failed, none), ("t", :expected_failure, "later")]
  expect report(output) == ""
  expect verdict(output) == "PASS: planned 1, ran 1"
}

test "a TODO parent that says ok excuses no bad plan" {
  output = under_a_todo("not ok 1 - x # ", "1..2")
  expect results(output)[1].outcome == :failed
  expect not read_all(output).verdict.passed
}

test "a TODO parent that says ok is an unexpected pass if its subtest has no failure" {
  output = under_a_todo(each("ok 1 - x", "not ok 1 - x # TODO"), "1..1")
  expect results(output)[1].outcome == :unexpected_pass
  expect verdict(output) == "PASS: planned 1, ran 1"
}

test "a failure fails every level above it, and none of the tests beside it" {
  output = """
    1..2
        1..2
            not ok 1
            1..1
        ok 1
        ok 2
    ok 1
    ok 2
    """

  expect results(output).map(each => (each.depth, each.outcome))
    == [(2, :failed), (1, :failed), (1, :passed), (0, :failed), (0, :passed)]
  expect verdict(output) == "FAIL: planned 2, ran 2; #1 failed"
}

test "a subtest and its parent each keep their own diagnostics" {
  [child, parent] = results("""
        not ok 1
        # inner comment
          ---
          inner: 1
          ...
        1..1
        # 1 test failed
    not ok 1
    # outer comment
      ---
      outer: 1
      ...
    """)
    else panic("expected two results")

  expect child.comments == ["inner comment"] and child.block == "inner: 1\n"
  expect parent.comments == ["outer comment"] and parent.block == "outer: 1\n"
  expect child.subtest is none and parent.subtest?.failed == [1]
}

test "a heading may be level with the parent or with the subtest" {
  output = "{each("", "    ")}# Subtest: sums\n    ok\n    1..1\nok 1 - math\n1..1\n"
  expect read_all(output).events[0] == :heading(Heading { line: 1, depth: 1, name: "sums" })
  expect results(output)[1].subtest?.name == "sums"
  expect verdict(output) == "PASS: planned 1, ran 1"
}

test "a heading inside a subtest names the next level down" {
  margin = each("    ", "        ")
  output = "# Subtest: a\n{margin}# Subtest: b\n        1..0\n    ok\n    1..1\nok\n1..1\n"
  expect read_all(output).events[1] == :heading(Heading { line: 2, depth: 2, name: "b" })
  expect results(output).map(each => each.subtest?.name) == ["b", "a"]
  expect verdict(output) == "PASS: planned 1, ran 1"
}

test "a subtest with no heading can get its first child's name" {
  output = "    # Subtest: b\n        1..0\n    ok 1 - b\n    1..1\nok 1 - a\n1..1\n"
  expect results(output).map(each => each.subtest?.name) == ["b", "b"]
}

test "a heading with nothing under it is harmless before a plan or another heading" {
  output = each("# Subtest: a\n1..1\nok\n", "# Subtest: a\n# Subtest: b\nok\n1..1\n")
  expect verdict(output) == "PASS: planned 1, ran 1"
}

test "a heading with nothing under it is an ordinary test" {
  output = "# Subtest: sums\nok 1 - sums\n1..1\n"
  expect results(output)[0].subtest is none
  expect verdict(output) == "PASS: planned 1, ran 1"
}

test "bad numbers at any depth reach the verdict, even under a TODO" {
  output = "        1..2\n        ok 1\n    ok 1 - sums\n    1..1\nnot ok 1 # TODO\n1..1\n"
  expect not read_all(output).verdict.suite.passed()
  expect results(output).map(each => each.outcome) == [:passed, :failed, :failed]
  expect verdict(output) == """
    FAIL: planned 1, ran 1; #1 failed
      in subtest "sums" on line 1: planned 2, ran 1; no result for #2
    """
}

test "the verdict says which subtests a suite died in" {
  output = "1..2\n# Subtest: files\n    1..3\n    ok 1\n    # Subtest: locks\n"
  expect verdict(output) == """
    FAIL: planned 2, ran 0; no result for #1-2; subtest "files" on line 2 never finished
      in subtest "locks" on line 5: ran 0; no plan was printed
      in subtest "files" on line 2: planned 3, ran 1; no result for #2-3; subtest "locks" on line 5 never finished
    """
}

test "a subtest with no parent fails the suite, whatever comes next" {
  rest = each("1..1", "1..1\n# Subtest: b", "# Subtest: b\n    1..0\nok 2\n1..2")
  expect read_all("ok 1\n    ok 1\n    1..1\n{rest}\n").verdict.suite.problems
    .has(:unfinished_subtest(Unfinished { name: "", line: 2 }))
}

test "a subtest with no heading begins where its own subtest does, if that prints first" {
  output = "1..1\n        1..1\n        not ok 1 - y\n    not ok 1 - x\n    1..1\n"
  expect report(output).starts_with("failed: the subtest on line 2 > #1 x > #1 y (line 3)\n")
  expect verdict(output)
    == "FAIL: planned 1, ran 0; no result for #1; the subtest on line 2 never finished"
  expect results("{output}ok 1\n").map(each => each.subtest?.line) == [none, 2, 2]
}

test "a deeper heading with nothing under it begins the subtest around it, unless a result is next" {
  start = "1..1\n        # Subtest: b\n"
  expect report("{start}    not ok 1 - x\n") == "failed: the subtest on line 3 > #1 x (line 3)\n"
  expect report("{start}    {each("1..1", "# Subtest: x")}\n    not ok 1 - x\n")
    == "failed: the subtest on line 2 > #1 x (line 4)\n"
}

test "a level that was skipped doesn't hide a subtest from its ancestor" {
  expect verdict("1..1\n        not ok 1\n        1..1\nok 1\n") == """
    FAIL: planned 1, ran 1; #1 failed
      in the subtest on line 2: ran 0; no plan was printed; the subtest on line 2 never finished
    """
}

test "a bail-out in a subtest ends the whole suite" {
  expect verdict("1..1\n    1..0\n    Bail out! no disk\nok 1\n")
    == "FAIL: planned 1, ran 0; no result for #1; the subtest on line 2 never finished; bailed out: no disk"
}

test "a subtest's plan can't be in the middle of its results, or come twice" {
  subtest = each("ok\n    1..2\n    ok", "1..1\n    ok\n    1..1")
  expect results("    {subtest}\nok 1\n1..1\n").last()?.outcome == :failed
}

test "a subtest that only printed its plan fails its parent" {
  expect results("    1..3\nok 1\n1..1\n").map(each => each.outcome) == [:failed]
}
