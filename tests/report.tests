// The report of what failed, which comes with the verdict.

import ./helpers { read_all, report, verdict }

test "a failure has an entry with its path and diagnostics, and so has each parent" {
  output = """
    1..2
    ok 1 - loads
    # fine
        not ok 1 - sum
        # got 2
          ---
          wanted: 3

          ...
        ok 2 - product
        1..2
    ok 2 - parser
    # at parser.t line 3.

    """

  expect report(output)
    == "failed: #2 parser > #1 sum (line 4)\n  | got 2\n  | wanted: 3\n  | \n"
      + "failed: #2 parser (line 12)\n  | at parser.t line 3.\n"
}

test "an expected failure excuses all that's under it, unless it's delivered as failed" {
  output = """
    1..2
    debug: in x
            not ok 1 - x
            1..1
        not ok 1 - inner
        1..1
    not ok 1 - a # TODO later
    # Subtest: other name
        1..2
        not ok
    not ok 2 - b # TODO later

    """

  expect report(output) == """
    failed: #2 b > #1 (line 10)
    failed: #2 b (line 11)

    """
}

test "an expected failure excuses nothing beside it" {
  todo = each(
    "    not ok 2 # TODO\n",
    "        not ok\n        1..1\n    not ok 2 # TODO\n",
    "    not ok 2 \{ # TODO\n        not ok\n        1..1\n    }\n",
  )

  expect report("ok 1 - a \{\n    not ok 1 - x\n{todo}    1..2\n}\n1..1\n")
    == "failed: #1 a > #1 x (line 2)\nfailed: #1 a (line 1)\n"
}

test "a failure in braces isn't under the result that cuts them off" {
  expect report("1..2\nok 1 - a \{\n    not ok 1 - x\n    1..1\nnot ok 2 - b\n")
    == "failed: #1 a > #1 x (line 3)\nfailed: #1 a (line 2)\nfailed: #2 b (line 5)\n"
}

test "a block's lines are uncut, even if the suite dies in it" {
  expect report("not ok\n  --- |\n  a \r\r\n  b", :signal(9))
    == "failed: #1 (line 1)\n  | |\n  | a \r\n  | b\n"
  expect report("not ok\n  ---\n  ...\n") == "failed: #1 (line 1)\n"
}

fn paths(output: Str) -> List<Text> {
  read_all(output).report.entries.map(entry => entry.path.map(step => "{step}").join(" > "))
}

test "a subtest that never got a parent goes by the verdict's words for it" {
  rest = each("", "Bail out!\n", "1..1\nok 1 - b\n", "# Subtest: b\nnot ok 1 - b # TODO\n")
  output = "# Subtest: a\n        not ok 1 - x\n{rest}"
  expect paths(output) == [`subtest "a" on line 1 > the subtest on line 2 > #1 x`]
  expect verdict(output).contains(`subtest "a" on line 1 never finished`)
  expect verdict(output).contains("the subtest on line 2 never finished")
}

test "a subtest that never got a parent isn't under the subtest beside it, or its parent" {
  expect paths("    not ok 1 - x\n# Subtest: b\n    not ok 1 - y\n    1..1\nok 1 - b\n")
    == ["the subtest on line 1 > #1 x", "#1 b > #1 y", "#1 b"]
  expect paths("        not ok 1 - x\n1..1\n    not ok 1 - y\n    1..1\nnot ok 1 # TODO\n")
    == ["the subtest on line 1 > #1 x"]
}

test "a path follows subtests with and without parents that end on the same line" {
  output = """
    # Subtest: a
        ok 1 - b \{
            # Subtest: c
                ok 1 - d \{
                    not ok 1 - x

    """

  b = `subtest "a" on line 1 > #1 b`
  d = b + ` > subtest "c" on line 3 > #1 d`
  expect paths(output + each("", "1..1\n", "Bail out!\n")) == ["{d} > #1 x", d, b]
}

test "a level that was skipped only has a step if the verdict counts it as a subtest" {
  deep = "            not ok 1 - x\n"
  expect paths(deep) == ["the subtest on line 1 > #1 x"]
  expect paths("{deep}ok 1 - a\n") == ["#1 a > the subtest on line 1 > #1 x", "#1 a"]
  expect paths("{deep}    1..1\n") == ["the subtest on line 1 > the subtest on line 1 > #1 x"]
}
