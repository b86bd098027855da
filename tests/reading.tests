import /src/events { Event, Excerpt, Plan }
import /src/summary { Counts }
import ./helpers { read_all, results, strays, verdict }

test "results are numbered, described and counted" {
  output = """
    TAP version 14
    1..5
    ok 1 - opens
    not ok - closes
    ok 3 # SKIP no network
    not ok 4 - rounds # TODO issue 7
    ok 5 # TODO
    """

  found = results(output)
  expect found.map(each => (each.line, each.number)) == [(3, 1), (4, 2), (5, 3), (6, 4), (7, 5)]
  expect found.map(each => each.description) == ["opens", "closes", "", "rounds", ""]
  expect found.map(each => each.reason) == [none, none, "no network", "issue 7", ""]
  expect verdict(output) == "FAIL: planned 5, ran 5; #2 failed"
  expect read_all(output).verdict.suite.counts
    == Counts { passed: 1, failed: 1, skipped: 1, expected_failures: 1, unexpected_passes: 1 }
}

test "a word that only begins with TODO excuses no failure" {
  line = each("not ok 1 - reads # todo.txt", "not ok 1 # TODO(ann)")
  expect verdict("1..1\n{line}\n") == "FAIL: planned 1, ran 1; #1 failed"
}

test "a `not ok` with a colon and a bail-out that's off a level are stray text" {
  colon = "1..1\nok 1\nnot ok: cleanup\n"
  expect strays(colon) == [Excerpt { line: 3, text: "not ok: cleanup" }]
  expect verdict(colon) == "PASS: planned 1, ran 1"

  bail_out = "1..1\n  Bail out! x\nok 1\n"
  expect strays(bail_out) == [Excerpt { line: 2, text: "  Bail out! x" }]
  expect verdict(bail_out) == "PASS: planned 1, ran 1"
}

test "a plan that lists its expected failures is no plan" {
  expect verdict("1..3 todo 2;\nok 1\nnot ok 2\nok 3\n")
    == "FAIL: ran 3; #2 failed; no plan was printed"
}

test "missing or duplicate numbers fail, though every line says ok" {
  expect verdict("1..3\nok 3\nok 1\nok 2\n") == "PASS: planned 3, ran 3"
  expect verdict("1..3\nok 1\nok 3\n") == "FAIL: planned 3, ran 2; no result for #2"
  expect verdict("1..2\nok 1\nok 1\nok 2\n")
    == "FAIL: planned 2, ran 3; more than one result for #1"
  expect verdict("1..1\nok\nok\n") == "FAIL: planned 1, ran 2; the plan doesn't include #2"
}

test "the verdict lists every bad number, even with no plan" {
  expect verdict("1..5\nok 7\nok 4\nok 0\nok 2\nok 4\nok 2\n")
    == "FAIL: planned 5, ran 6; no result for #1, #3, #5; "
      + "more than one result for #2, #4; the plan doesn't include #0, #7"
  expect verdict("ok 4\nok 2\n") == "FAIL: ran 2; no plan was printed; no result for #1, #3"
}

test "a suite that dies early fails" {
  expect verdict("") == "FAIL: ran 0; no plan was printed"
  expect verdict("ok 1\n", :code(0)) == "FAIL: ran 1; no plan was printed"
  expect verdict("1..9\nok 1\no", :signal(11))
    == "FAIL: planned 9, ran 1; no result for #2-9; killed by signal 11"
}

test "a process that ends badly after its last result fails" {
  expect verdict("1..1\nok\n", :code(0)) == "PASS: planned 1, ran 1"
  expect verdict("1..1\nok\n", :code(3)) == "FAIL: planned 1, ran 1; exited with code 3"
  expect verdict("1..1\nok\n", :signal(6)) == "FAIL: planned 1, ran 1; killed by signal 6"
}

test "only a clean exit vouches for a last result or plan that has no newline" {
  output = each("1..1\nok", "ok\n1..1")  // These could have gone on as `okay` and `1..12`.
  expect verdict(output, :code(0)) == "PASS: planned 1, ran 1"
  expect verdict(output, :unknown)
    == "FAIL: planned 1, ran 1; the output stops in the middle of line 2"
  expect verdict("{output}\ndebugging", :unknown) == "PASS: planned 1, ran 1"
}

test "a misplaced plan or an oversized number is explained" {
  expect verdict("ok\n1..2\nok 99999999999999999999\n1..2\n")
    == "FAIL: planned 2, ran 2; "
      + "the plan on line 2 is in the middle of the results; the number on line 3 is too large; "
      + "another plan is on line 4"
}

test "a plan that's too large to count isn't ignored" {
  expect verdict("1..99999999999999999999\nok\n1..1\n")
    == "FAIL: ran 1; the number on line 1 is too large; another plan is on line 3"
}

test "a suite may skip all of its tests" {
  ending = read_all("1..0 # SKIP no database\n")
  expect ending.verdict.passed and ending.verdict.suite.plan_comment == "SKIP no database"
  expect ending.events is [:plan(Plan { count: 0, comment: "SKIP no database", .. })]
}

test "nothing counts after a bail-out" {
  output = "1..2\nok 1\nBail out! no disk\nok 2\n"
  expect verdict(output) == "FAIL: planned 2, ran 1; no result for #2; bailed out: no disk"
  expect read_all(output).events[2..] == [
    Event.bail_out(Excerpt { line: 3, text: "no disk" }),
    :stray(Excerpt { line: 4, text: "ok 2" }),
  ]

  expect verdict("1..1\nok 1\nBail out!") == "FAIL: planned 1, ran 1; bailed out"
}

test "a last line after a bail-out isn't a result or a plan that was cut off" {
  last = each("ok 2", "1..2", "no 2")
  expect verdict("1..1\nok 1\nBail out!\n{last}", :unknown) == "FAIL: planned 1, ran 1; bailed out"
}

test "stray text and comments are passed on, even if they aren't UTF-8" {
  ending = read_all(concat(["# hello\r\n x=", [0xff], "\r\n\r\n1..1\r\nok\r\n"]))
  expect ending.verdict.passed
  expect ending.events[..2] == [
    Event.comment(Excerpt { line: 1, text: "hello" }),
    :stray(Excerpt { line: 2, text: " x=\u{fffd}" }),
  ]
}
