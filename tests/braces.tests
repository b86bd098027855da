// Subtests in braces, whose parent's line comes first, as Perl's Test2 prints them.

import /src/events { Excerpt, Heading, TestResult }
import /src/summary { Unfinished }
import /tap { Reader }
import ./helpers { outline, read_all, results, strays, verdict }

test "a failure in braces fails the test that opened them, and not the next" {
  output = """
    1..2
    not ok 1 - parse \{
        not ok 1 - sum
        1..1
    }
    # why
    ok 2 - innocent

    """

  expect outline(output) == ">sum failed, parse failed, innocent passed"
  expect results(output)[1].line == 2 and results(output)[1].comments == ["why"]
  expect verdict(output) == "FAIL: planned 2, ran 2; #1 failed"
}

test "braces nest, and each subtest is named by its parent" {
  output = """
    ok 1 - outer \{
        # Subtest: inner
        ok 1 - inner \{
            ok 1
            1..1
        }
        1..1
    }
    1..1

    """

  expect outline(output) == ">> passed, >inner passed, outer passed"
  expect results(output).map(each => each.subtest?.name) == [none, "inner", "outer"]
  expect strays(output) == []
  expect verdict(output) == "PASS: planned 1, ran 1"
}

test "only the test that opened the braces can excuse a failure in them" {
  rest = "    1..1\n    not ok 1 - x\n}\nnot ok 2 - b # TODO later\n"
  failing = "1..2\nok 1 - a \{\n{rest}"
  expect outline(failing) == ">x failed, a failed, b expected_failure"
  expect verdict(failing) == "FAIL: planned 2, ran 2; #1 failed"

  excused = "1..2\nnot ok 1 - a \{ # TODO soon\n{rest}"
  expect outline(excused) == ">x failed, a expected_failure, b expected_failure"
  expect results(excused)[1].reason == "soon"
  expect verdict(excused) == "PASS: planned 2, ran 2"
}

test "a suite that dies in braces fails the test that opened them" {
  output = "1..2\nok 1 - a \{\n    1..1\n    ok 1 - x\n"
  expect outline(output) == ">x passed, a failed"
  expect verdict(output, :signal(9))
    == "FAIL: planned 2, ran 1; #1 failed; no result for #2; "
      + `subtest "a" on line 2 never finished; killed by signal 9`
}

test "a brace is just text unless a subtest comes while its result is waiting" {
  output = """
    1..3
    ok 1 - a \{
    ok 2 - b \{
      ---
      ms: 1
      ...
    }
        1..1
        ok 1 - x
    ok 3 - c

    """

  expect outline(output) == `a { passed, b { passed, >x passed, c passed`
  expect results(output).map(each => each.subtest?.ran) == [none, none, none, 1]
  expect strays(output) == [Excerpt { line: 7, text: "}" }]
  expect verdict(output) == "PASS: planned 3, ran 3"
}

test "text inside a block neither closes braces nor fails the suite" {
  output = """
    1..1
    ok 1 - a \{
        1..1
        ok 1 - x
          ---
    }
          not ok 2
          ...
    }

    """

  expect outline(output) == ">x passed, a passed"
  expect results(output)[0].block == "}\nnot ok 2\n"
  expect verdict(output) == "PASS: planned 1, ran 1"
}

// The description of a result that has a subtest in braces after it, or none if it opens no braces.
fn name_of(line: Str) -> Text? {
  first = results("{line}\n    1..0\n}\n")[0]
  if first.subtest is none { return none }
  expect first.subtest?.name == first.description
  first.description
}

test name_of {
  `ok 1 - a {`        => "a"
  "ok 1 - a \t\{ "    => "a"
  `ok 1 - a { # SKIP` => "a"
  `ok 1 - a { {`      => `a {`
  `ok 1 - {`          => ""
  `ok {`              => ""
  `ok 1 - a{`         => none
  `ok 1 - a {{`       => none
  `ok 1 - { a`        => none
  `ok 1 - a # SKIP {` => none
}

test "a result that's already a parent opens no braces" {
  before = each("    1..0\nok 1 - a \{\n", "ok 1 - a \{ \{\n    1..0\n}\n")
  output = "1..2\n{before}    not ok 1 - x\n    1..1\n}\nok 2 - b\n"
  expect outline(output) == `a { passed, >x failed, b failed`
  expect strays(output).map(stray => stray.text) == ["}"]
}

test "a result that opens no braces is counted as any other is" {
  expect verdict("1..1\nok - a \{\n") == "PASS: planned 1, ran 1"
  expect verdict("ok - a \{\nnot ok - b \{\n}\n1..2\n") == "FAIL: planned 2, ran 2; #2 failed"
  expect outline("ok - a \{\n# Subtest: b\n    1..0\nok - b\n") == `a { passed, b passed`
}

test "only a `}` that's alone at the parent's level closes its braces" {
  text = each("}", "  }", "\t}", "        }", "    };", "    }}", "    } # done")
  output = "    ok 1 - a \{\n{text}\n        1..0\n{text}\n    } \r\n    1..1\nok 1\n1..1\n"
  expect strays(output) == [Excerpt { line: 2, text }, Excerpt { line: 4, text }]
  expect verdict(output) == "PASS: planned 1, ran 1"
}

test "a parent keeps the comments before its subtest, and takes diagnostics after its `}`" {
  var reader = Reader.new()
  expect reader.push("ok 1 - a \{\n# before\n") == []
  expect reader.pending()?.description == `a {`
  expect reader.push("    1..1\n# loose\n    ok 1\n") is [:plan(_), :comment(_)]
  expect reader.push("}\n") is [:result(TestResult { depth: 1, .. })]
  expect reader.pending()?.description == "a"
  expect reader.push("# after\n  ---\n  ms: 1\n  ...\n")
    is [:result(TestResult { line: 1, comments: ["before", "after"], block: some("ms: 1\n"), .. })]
}

test "a heading never names a subtest in braces" {
  description = each("", "a")
  output = "# Subtest: before\nok 1 {description} \{\n    # Subtest: b\n        1..0\n    ok\n    1..1\n}\n"
  expect read_all(output).events[1] == :heading(Heading { line: 3, depth: 2, name: "b" })
  expect results(output).map(each => each.subtest?.name) == ["b", description]
}

test "braces that only hold a heading have no plan" {
  expect verdict("1..1\nok 1 - a \{\n    # Subtest: b\n}\n") == """
    FAIL: planned 1, ran 1; #1 failed
      in subtest "a" on line 2: ran 0; no plan was printed
    """
}

test "a line that cuts off braces delivers their parent as failed, before its own event" {
  var reader = Reader.new()
  _ = reader.push("not ok 1 - a \{ # TODO soon\n    1..1\n    not ok 1 - x\n")
  events = reader.push(each("1..1\n", "# Subtest: b\n", "Bail out!\n", "        Bail out!\n"))
  expect events
    is [:result(_), :result(TestResult { outcome: :failed, reason: some("soon"), .. }), _]
  expect reader.push("}\n") is [:stray(_)]
  expect reader.finish(:code(0)).verdict.suite.problems
    .has(:unfinished_subtest(Unfinished { name: "a", line: 1 }))
}

test "a result that cuts off braces isn't failed by what was in them" {
  output = "1..2\nok 1 - a \{\n    not ok 1 - x\n    1..1\nok 2 - b\n"
  expect outline(output) == ">x failed, a failed, b passed"
  expect verdict(output)
    == `FAIL: planned 2, ran 2; #1 failed; subtest "a" on line 2 never finished`
}

test "an outer `}` cuts off the braces inside it, which no TODO excuses" {
  output = "1..1\nnot ok 1 - a \{ # TODO\n    1..1\n    ok 1 - b \{\n        1..0\n}\n"
  expect outline(output) == ">b failed, a failed"
  expect verdict(output) == """
    FAIL: planned 1, ran 1; #1 failed
      in subtest "a" on line 2: planned 1, ran 1; #1 failed; subtest "b" on line 4 never finished
    """
}

test "the verdict says where in its braces a suite died" {
  output = "1..1\nok 1 - a \{\n    1..1\n    # Subtest: b\n"
  expect verdict(output) == """
    FAIL: planned 1, ran 1; #1 failed; subtest "a" on line 2 never finished
      in subtest "b" on line 4: ran 0; no plan was printed
      in subtest "a" on line 2: planned 1, ran 0; no result for #1; subtest "b" on line 4 never finished
    """
}

test "a last `}` needs no newline" {
  expect verdict("1..1\nok 1 - a \{\n    1..0\n}", each(:code(0), :unknown))
    == "PASS: planned 1, ran 1"
}
