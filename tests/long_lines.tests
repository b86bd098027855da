// Only the first 4,000 bytes of a line are shown, but what it means goes by all of it.

import /src/events { Event, Excerpt, Heading, Plan }
import /tap { Reader }
import ./helpers { read_all, read_in_chunks, report, results, verdict }

fn marked(text: Str, left_out: Int) -> Text { "{text} (bytes left out: {left_out})" }

fn stray_text(line: [u8]) -> Text {
  [:stray(stray)] = read_all(line).events else panic("not one stray line")
  stray.text
}

test "a long stray line is cut, in its event and in the report" {
  output = "1..1\n{"x".repeat(5000)}\nnot ok 1\n"
  text = "{"x".repeat(4000)} (bytes left out: 1000)"
  expect read_all(output).events[1] == Event.stray(Excerpt { line: 2, text })
  expect report(output) == "failed: #1 (line 3)\n  ? {text}\n"
}

test "neither a line's indentation nor its ending counts toward the limit" {
  ending = each("\n", "\r\n", "")
  full = each("", " \t ", " ".repeat(20_000)) + "x".repeat(4000)
  expect stray_text(full + ending) == full
  expect stray_text("{full}x{ending}") == marked(full, 1)
}

test "any other whitespace counts" {
  space = each("\r", "\u{c}")
  expect stray_text("{space.repeat(5000)}x\n") == marked(space.repeat(4000), 1001)
  expect stray_text("{"x".repeat(4000)}{space}\r\n") == marked("x".repeat(4000), 1)
  expect stray_text("x{" ".repeat(5000)}\n") == marked("x{" ".repeat(3999)}", 1001)
}

test "a character that the cut would split is left out whole" {
  expect stray_text("x{"é".repeat(3000)}\n") == marked("x{"é".repeat(1999)}", 2002)

  char = each("é", "€", "😀")
  start = "x".repeat(each(3995..=4000))
  expect stray_text("{start}{char}yyyyy\n")
    == if start.size + char.size > 4000 {
      marked(start, char.size + 5)
    } else {
      marked("{start}{char}yyyyy".first_bytes(4000), start.size + char.size + 5 - 4000)
    }
}

test "bytes that aren't UTF-8 count as they came" {
  byte = each(u8(0x80), 0xc3, 0xff)
  expect stray_text(List.filled(4000, byte)) == "\u{fffd}".repeat(4000)
  expect stray_text(List.filled(4005, byte)) == marked("\u{fffd}".repeat(4000), 5)
}

test "a long line of a block is cut, and the block goes on" {
  output = "1..2\nnot ok 1\n  ---\n  got: {"z".repeat(5000)}\n  want: 1\n  ...\nok 2\n"
  got = marked("got: {"z".repeat(3995)}", 1005)
  expect results(output)[0].block == "{got}\nwant: 1\n"
  expect read_all(output).report.entries[0].block == [got, "want: 1"]
  expect verdict(output) == "FAIL: planned 2, ran 2; #1 failed"
}

test "a long last line with no newline is cut" {
  output = "1..2\nok 1\n{"=".repeat(10_000)}"
  expect report(output, :signal(9)) == "last output:\n  ? {marked("=".repeat(4000), 6000)}\n"
  expect verdict(output, :signal(9))
    == "FAIL: planned 2, ran 1; no result for #2; killed by signal 9"
}

test "a cut line is one of an entry's 50" {
  [entry] = read_all("{"{"x".repeat(9000)}\n".repeat(51)}not ok\n").report.entries else panic("one")
  expect (entry.line, entry.output.left_out, entry.output.lines.size) == (52, 1, 50)
}

test "what's past the cut still says whether a line ends a block or braces" {
  gap = " ".repeat(each(5000, 50_000))
  expect verdict("1..1\nok\n  ---\n  ...{gap}\n") == "PASS: planned 1, ran 1"
  expect verdict("1..1\nok\n  ---\n  ...{gap}x\nnot ok\n  ...\n") == "PASS: planned 1, ran 1"
  expect verdict("1..1\nok \{\n    1..0\n}{gap}\n") == "PASS: planned 1, ran 1"
  expect not read_all("1..1\nok \{\n    1..0\n}{gap}x\n").verdict.passed
}

test "a failure that's indented wrongly is cut, and goes by its whole directive" {
  line = "  not ok {"a".repeat(each(5000, 50_000))}"
  expect stray_text(line) == marked(line[..4002], line.size - 4002)
  expect not read_all("1..0\n{line}\n").verdict.passed
  expect read_all("1..0\n{line} # TODO\n").verdict.passed
}

test "a long comment is cut" {
  comment = "# {"y".repeat(5000)}"
  text = marked("y".repeat(3998), 1002)
  output = "    not ok 1\n    {comment}\n    1..1\nnot ok 1\n1..1\n"
  expect results(output).map(each => each.comments) == [[text], []]
  expect read_all(comment).events == [Event.comment(Excerpt { line: 1, text })]
}

test "a long description is cut, and is the same wherever it's shown" {
  output = "1..1\nnot ok 1 - {"a".repeat(5000)}\n"
  description = marked("a".repeat(3989), 1011)
  expect results(output).map(each => each.description) == [description]
  expect report(output) == "failed: #1 {description} (line 2)\n"
  expect verdict("    ok\n{output[5..]}").contains("in subtest \"{description}\" on line 1")

  var reader = Reader.new()
  _ = reader.push(output)
  expect reader.pending()?.description == description
}

test "a heading, a plan's comment, a bail-out and a block's header are cut" {
  long = "a".repeat(5000)
  expect read_all("# Subtest: {long}\n").events
    == [Event.heading(Heading { line: 1, depth: 1, name: marked(long[..3989], 1011) })]
  expect read_all("1..0 # {long}\n").events
    == [Event.plan(Plan { line: 1, depth: 0, count: 0, comment: marked(long[..3993], 1007) })]
  expect verdict("1..0\nBail out! {long}\n")
    == "FAIL: planned 0, ran 0; bailed out: {marked(long[..3990], 1010)}"
  expect results("ok\n  --- # {long}\n  ...\n")[0].block == marked("# {long[..3994]}", 1006) + "\n"
  expect read_all("Bail out!\nok {long}\n").events[1]
    == Event.stray(Excerpt { line: 2, text: marked("ok {long[..3997]}", 1003) })
}

test "the mark ends the description or the reason, whichever the cut falls in" {
  tail = ` b\# # TODO: c d`
  kept = each(0..tail.size)
  start = "a".repeat(3991 - kept)
  [result] = results("not ok - {start}{tail}\n") else panic("not one result")
  left_out = tail.size - kept
  expect result.outcome == :expected_failure
  if kept <= 5 {
    expect result.description == marked(start + tail[..kept].replace(`\#`, "#"), left_out)
    expect result.reason == ""
  } else {
    expect result.description == "{start} b#"
    expect result.reason == marked(tail[min(kept, 13)..kept], left_out)
  }
}

test "a directive goes by the whole line, so no cut excuses a failure" {
  long = "a".repeat(each(3984, 5000, 50_000))
  expect results("not ok - {long} # TODOS\n")[0].outcome == :failed
  expect results("not ok - {long} # a # TODO\n")[0].outcome == :failed
  expect results("not ok - {long} # TODO {long}\n")[0].outcome == :expected_failure
  expect results("ok - {long} # SKIP {long}\n")[0].outcome == :skipped
}

test "a number goes by the whole line, so no cut hides a gap or a duplicate" {
  filler = each(" ", "0").repeat(each(3996, 5000, 50_000))
  expect verdict("1..2\nok 1\nok {filler}1\n")
    == "FAIL: planned 2, ran 2; no result for #2; more than one result for #1"
  expect verdict("ok\n1..{"0".repeat(filler.size)}12\n")
    == "FAIL: planned 12, ran 1; no result for #2-12"
  expect verdict("ok\n1..1{" ".repeat(filler.size)} of 9\n") == "FAIL: ran 1; no plan was printed"
}

test "a `\{` past the cut opens braces, so a failure in them doesn't go to the next test" {
  long = "a".repeat(each(5000, 50_000))
  opening = "1..2\nok 1 - {long} \{\n    not ok 1\n    1..1\n"
  description = marked(long[..3993], long.size + 2 - 3993)
  expect results("{opening}}\nok 2\n").map(each => (each.description, each.outcome))
    == [("", :failed), (description, :failed), ("", :passed)]
  expect not read_all("1..1\nok 1 - {long} \{\n    1..0\n").verdict.passed
}

test "a `\{` that only the cut puts last opens no braces" {
  output = "1..2\nok 1 - {"a".repeat(3991)} \{ b\n    not ok 1\n    1..1\nok 2\n"
  expect verdict(output) == "FAIL: planned 2, ran 2; #2 failed"
}

test "a description that's whole loses its `\{`, though the reason is cut" {
  output = "ok - a \{ # TODO {"b".repeat(5000)}\n    1..0\n}\n"
  expect results(output).map(each => (each.description, each.reason))
    == [("a", marked("b".repeat(3984), 1016))]
}

test "long lines are read the same in chunks of any size" {
  output = "{" ".repeat(9000)}{"é".repeat(9000)}\r\nok {"a ".repeat(9000)}# SKIP\r\n1..1".bytes
  expect read_in_chunks(output, each(1, 7, 4000, 8192)) == read_all(output)
}

test "a cut counts exactly, wherever the line ends as the buffer fills" {
  size = each(8190..=8194) + each(0, 8192 - 73)
  expect stray_text("x".repeat(size) + each("\n", "\r\n")) == marked("x".repeat(4000), size - 4000)
}

// Takes a character at a time, as the rule is worded.
fn slow_cut(line: Str) -> Text {
  var kept = "", counted = 0
  for char in line.chars {
    if counted > 0 or char is not ' ' | '\t' { counted += char.utf8_size() }
    if counted > 4000 { return marked(kept, line.size - kept.size) }
    kept.push_char(char)
  }

  kept
}

test "any text near the limit is cut as a slow model does it" (text: Text, room: u8) {
  body = "{"x".repeat(3990 - room % 16)}{text.replace("\n", "")}."
  expect stray_text("\t {body}\n") == slow_cut("\t {body}")
  expect results("ok\n# {body}\r\n")[0].comments == [slow_cut("# {body}")[2..]]
  expect results("ok\n  ---\n   {body}")[0].block == slow_cut("   {body}")[2..] + "\n"

  words = body.replace("#", "").replace(`\`, "")
  expect results("ok 1 {words}\n")[0].description == slow_cut("ok 1 {words}")[5..]
}
