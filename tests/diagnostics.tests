import /src/events { Excerpt, TestResult }
import /tap { Reader }
import ./helpers { read_all, results, verdict }

test "comments and a block go to the result before them" {
  [first, second, third] = results("""
    # before any result
    not ok 1
    # got 3
    #   wanted 4
    not ok 2
    # see below
      ---
      got:
        - 5
      ...
    # after the block
    ok 3
    1..3
    # after the plan
    """)
    else panic("expected three results")

  expect first.comments == ["got 3", "  wanted 4"] and first.block is none
  expect second.comments == ["see below"] and second.block == "got:\n  - 5\n"
  expect third.comments == [] and third.block is none
}

test "a comment keeps the blanks at its end, which may be why the test failed" {
  output = "not ok 1\n#      got: 'a \n# b'\n# expected: 'a\r\n# b'\n"
  expect results(output)[0].comments == ["     got: 'a ", "b'", "expected: 'a", "b'"]
}

test "stray text doesn't part a result from its diagnostics" {
  stray = each("x=3", "", "---", "...", "      x=3", "    # at another depth")
  found = results("not ok 1\n{stray}\n# why\n{stray}\n  ---\n  got: 5\n  ...\n")
  expect found.map(each => (each.comments, each.block)) == [(["why"], "got: 5\n")]
}

test "a result is delivered as soon as its diagnostics are complete, and no sooner" {
  var reader = Reader.new()
  expect reader.push("not ok 1\n# why\n  ---\n  got: 5\n  ...") == []
  expect reader.pending()?.number == 1
  expect reader.push("\n") is [:result(TestResult { number: 1, .. })]
  expect reader.pending() is none
  expect reader.push("ok 2\n") == []
  expect reader.push("ok 3\n") is [:result(TestResult { number: 2, .. })]
  expect reader.push("1..3\n") is [:result(TestResult { number: 3, .. }), :plan(_)]
}

test "a pending result has its comments, but not a block that's open" {
  var reader = Reader.new()
  expect reader.push("not ok 1\n# why\n  ---\n  got: 5\n") == []
  expect reader.pending() is some(TestResult { comments: ["why"], block: none, .. })
  expect reader.push("  ...\n") is [:result(TestResult { block: some("got: 5\n"), .. })]
}

test "a plan, a heading or a bail-out completes a result, which takes nothing from after it" {
  var reader = Reader.new()
  expect reader.push("not ok 1\n# why\n") == []
  events = reader.push(each("1..1\n", "# Subtest: next\n", "    # Subtest: next\n", "Bail out!\n"))
  expect events is [:result(TestResult { block: none, comments: ["why"], .. }), _]
  expect reader.pending() is none

  later = reader.push("# later\n  ---\n  ...\n") + reader.finish(:code(0)).events
  expect not later.any(event => event is :result(_))
}

test "text inside a block is never TAP, however it's indented" {
  margin = each("", "  ", "    ", "      ")
  text = each("ok 2", "not ok 2", "1..9", "Bail out!", "# Subtest: x", "---", "... and so on")
  output = "1..1\nok 1\n  ---\n{margin}{text}\n    ...\n...\n{margin}{text}\n  ...\n"
  expect verdict(output) == "PASS: planned 1, ran 1"
  expect read_all(output).events is [:plan(_), :result(_)]
}

test "a block may have any margin that's deeper than its result" {
  margin = each(" ", "    ", "\t")
  found = results("ok 1\r\n{margin}---\r\n{margin}ok 2\r\n{margin}... \r\nok 2\r\n")
  expect found.map(each => each.block) == ["ok 2\n", none]
}

test "a block may open with a YAML header, which begins its text" {
  output = "1..2\nok 1\n  --- |\n    not ok 1 - quoted\n  ...\nok 2\n"
  expect verdict(output) == "PASS: planned 2, ran 2"
  expect results(output).map(each => each.block) == ["|\n  not ok 1 - quoted\n", none]
}

test "debugging text that only begins as a YAML header does hides no result" {
  expect verdict("1..2\nok 1\n  --- >>>\nok 2\n") == "PASS: planned 2, ran 2"
}

test "a separator with too much after its `|` or `>` is stray text" {
  text = each("  --- >---", "  --- |12")
  output = "1..2\nok 1\n{text}\nok 2\n"
  expect read_all(output).events[1] == :stray(Excerpt { line: 3, text })
  expect verdict(output) == "PASS: planned 2, ran 2"
  expect read_all("1..2\nok 1\n  --- |2-\nok 2\n").verdict.suite.problems.has(:unclosed_block(3))
}

test "each word of a header is judged alone" {
  output = "1..2\nok 1\n  --- > > >\n  ...\nok 2\n"
  expect results(output)[0].block == "> > >\n"
  expect verdict(output) == "PASS: planned 2, ran 2"
  expect verdict("1..2\nok 1\n  --- > > >\nok 2\n")
    == "FAIL: planned 2, ran 1; no result for #2; the diagnostic block on line 3 was never closed"
}

// All that YAML lets follow a `|` or `>`, if 1 and 9 were its only digits.
const scalar_options: List<Text> = [
  "", "+", "-", "1", "9", "+1", "+9", "-1", "-9", "1+", "9+", "1-", "9-",
]

// Every text of up to `size` of these signs.
fn texts_of(signs: Str, size: Int) -> List<Text> {
  if size == 0 { return [""] }
  [""] + texts_of(signs, size - 1).flat_map(text => signs.char_list().map(sign => "{text}{sign}"))
}

test "a `|` or `>` only hides the next result if YAML allows what follows it" {
  // A long line is read from its gist, which is also taken at byte 8,192 after the indentation.
  tag = each("", "!tag ", "!{"t".repeat(each(5000, 8182, 8183, 8184, 8185))} ")
  style = each("|", ">")
  comment = each("", " # why")
  for options in texts_of("+-019>", 3) {
    ran = results("ok 1\n  --- {tag}{style}{options}{comment}\nok 2\n").size
    expect (options, ran) == (options, if scalar_options.has(options) { 1 } else { 2 })
  }
}

test "a block that has no result is delivered by itself" {
  output = "1..1\nok 1\n  ---\n  ...\n  ---\n    ok 2\n  ...\n"
  expect read_all(output).events[2..] == [:block(Excerpt { line: 5, text: "  ok 2\n" })]
  expect results(output).map(each => each.block) == [""]
  expect verdict(output) == "PASS: planned 1, ran 1"
}

test "a block that has no result hides its text at any depth" {
  level = "    ".repeat(each(0..4))
  output = "1..0\n{level}  ---\n{level}    not ok 1\n{level}  ...\n"
  expect read_all(output).events[1..] == [:block(Excerpt { line: 2, text: "  not ok 1\n" })]
  expect verdict(output) == "PASS: planned 0, ran 0"
}

test "a block that's shallower than a waiting result completes it, and isn't its block" {
  var reader = Reader.new()
  expect reader.push("    ok 1\n  ---\n") is [:result(TestResult { depth: 1, block: none, .. })]
  expect reader.push("  got: 5\n  ...\n") == [:block(Excerpt { line: 2, text: "got: 5\n" })]
}

test "a separator that's level with a result, or shallower, opens no block" {
  margin = each("", " ", "    ")
  output = "    ok 1\n{margin}---\n    ok 2\n    1..2\nok 1\n1..1\n"
  expect read_all(output).events[0] == :stray(Excerpt { line: 2, text: "{margin}---" })
  expect verdict(output) == "PASS: planned 1, ran 1"
}

test "a suite that dies inside a block fails, and keeps what it wrote" {
  output = "1..1\nok 1\n  ---\n  got: 5\n  wan"
  expect results(output).map(each => each.block) == ["got: 5\nwan\n"]
  expect verdict(output)
    == "FAIL: planned 1, ran 1; the diagnostic block on line 3 was never closed"
}

test "a block with no `...` runs to the next one with its margin, even a later result's" {
  output = "1..3\nok 1\n  ---\nok 2\n  ---\n  ...\nok 3\n"
  expect results(output).map(each => each.block) == ["ok 2\n---\n", none]
  expect verdict(output) == "FAIL: planned 3, ran 2; no result for #2"
}

test "a block that has no result is delivered even if the suite dies inside it" {
  ending = read_all("1..0\n  ---\n  got: 5\n")
  expect ending.events[1..] == [:block(Excerpt { line: 2, text: "got: 5\n" })]
  expect ending.verdict.suite.problems == [:unclosed_block(2)]
}

test "a last line inside a block isn't a result or a plan that was cut off" {
  last = each("ok 2", "1..2", "no 2")
  expect verdict("1..1\nok 1\n  ---\n  a: |\n    {last}", :signal(9))
    == "FAIL: planned 1, ran 1; the diagnostic block on line 3 was never closed; killed by signal 9"
}
