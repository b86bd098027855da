// Subtests in braces, whose parent's line comes first, as Perl's Test2 prints them.

import /src/events { Excerpt }
import ./helpers { read_all, results, verdict }

fn outline(output: Str) -> Text {
  results(output)
    .map(each => "{">".repeat(each.depth)}{each.description} {each.outcome.name}")
    .join(", ")
}

fn strays(output: Str) -> List<Excerpt> {
  read_all(output).events.filter_map(event => if event is :stray(stray) { stray } else { none })
}

test "a failure in braces fails the test that opened them, and not the next" {
  output = """
    1..2
    not ok 1 - parse \{
        not ok 1 - sum
        1..1
    }
    # why
    ok 2 - innocent

    """

  expect outline(output) == ">sum failed, parse failed, innocent passed"
  expect results(output)[1].line == 2 and results(output)[1].comments == ["why"]
  expect verdict(output) == "FAIL: planned 2, ran 2; #1 failed"
}

test "braces nest, and each subtest is named by its parent" {
  output = """
    ok 1 - outer \{
        # Subtest: inner
        ok 1 - inner \{
            ok 1
            1..1
        }
        1..1
    }
    1..1

    """

  expect outline(output) == ">> passed, >inner passed, outer passed"
  expect results(output).map(each => each.subtest?.name) == [none, "inner", "outer"]
  expect strays(output) == []
  expect verdict(output) == "PASS: planned 1, ran 1"
}

test "only the test that opened the braces can excuse a failure in them" {
  rest = "    1..1\n    not ok 1 - x\n}\nnot ok 2 - b # TODO later\n"
  failing = "1..2\nok 1 - a \{\n{rest}"
  expect outline(failing) == ">x failed, a failed, b expected_failure"
  expect verdict(failing) == "FAIL: planned 2, ran 2; #1 failed"

  excused = "1..2\nnot ok 1 - a \{ # TODO soon\n{rest}"
  expect outline(excused) == ">x failed, a expected_failure, b expected_failure"
  expect results(excused)[1].reason == "soon"
  expect verdict(excused) == "PASS: planned 2, ran 2"
}

test "a suite that dies in braces fails the test that opened them" {
  output = "1..2\nok 1 - a \{\n    1..1\n    ok 1 - x\n"
  expect outline(output) == ">x passed, a failed"
  expect verdict(output, :signal(9))
    == "FAIL: planned 2, ran 1; #1 failed; no result for #2; "
      + `subtest "a" on line 2 never finished; killed by signal 9`
}

test "a brace is just text unless a subtest comes while its result is waiting" {
  output = """
    1..3
    ok 1 - a \{
    ok 2 - b \{
      ---
      ms: 1
      ...
    }
        1..1
        ok 1 - x
    ok 3 - c

    """

  expect outline(output) == `a { passed, b { passed, >x passed, c passed`
  expect results(output).map(each => each.subtest?.ran) == [none, none, none, 1]
  expect strays(output) == [Excerpt { line: 7, text: "}" }]
  expect verdict(output) == "PASS: planned 3, ran 3"
}

test "text inside a block neither closes braces nor fails the suite" {
  output = """
    1..1
    ok 1 - a \{
        1..1
        ok 1 - x
          ---
    }
          not ok 2
          ...
    }

    """

  expect outline(output) == ">x passed, a passed"
  expect results(output)[0].block == "}\nnot ok 2\n"
  expect verdict(output) == "PASS: planned 1, ran 1"
}
