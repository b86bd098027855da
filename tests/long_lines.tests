// Only the first 4,000 bytes of a line are shown, but what it means goes by all of it.

import /src/events { Event, Excerpt }
import ./helpers { read_all, report, results, verdict }

fn marked(text: Str, left_out: Int) -> Text { "{text} (bytes left out: {left_out})" }

fn stray_text(line: [u8]) -> Text {
  [:stray(stray)] = read_all(line).events else panic("not one stray line")
  stray.text
}

test "a long stray line is cut, in its event and in the report" {
  output = "1..1\n{"x".repeat(5000)}\nnot ok 1\n"
  text = "{"x".repeat(4000)} (bytes left out: 1000)"
  expect read_all(output).events[1] == Event.stray(Excerpt { line: 2, text })
  expect report(output) == "failed: #1 (line 3)\n  ? {text}\n"
}

test "neither a line's indentation nor its ending counts toward the limit" {
  ending = each("\n", "\r\n", "")
  full = each("", " \t ", " ".repeat(20_000)) + "x".repeat(4000)
  expect stray_text(full + ending) == full
  expect stray_text("{full}x{ending}") == marked(full, 1)
}

test "any other whitespace counts" {
  space = each("\r", "\u{c}")
  expect stray_text("{space.repeat(5000)}x\n") == marked(space.repeat(4000), 1001)
  expect stray_text("{"x".repeat(4000)}{space}\r\n") == marked("x".repeat(4000), 1)
  expect stray_text("x{" ".repeat(5000)}\n") == marked("x{" ".repeat(3999)}", 1001)
}

test "a character that the cut would split is left out whole" {
  expect stray_text("x{"é".repeat(3000)}\n") == marked("x{"é".repeat(1999)}", 2002)

  char = each("é", "€", "😀")
  start = "x".repeat(each(3995..=4000))
  expect stray_text("{start}{char}yyyyy\n")
    == if start.size + char.size > 4000 {
      marked(start, char.size + 5)
    } else {
      marked("{start}{char}yyyyy".first_bytes(4000), start.size + char.size + 5 - 4000)
    }
}

test "bytes that aren't UTF-8 count as they came" {
  byte = each(u8(0x80), 0xc3, 0xff)
  expect stray_text(List.filled(4000, byte)) == "\u{fffd}".repeat(4000)
  expect stray_text(List.filled(4005, byte)) == marked("\u{fffd}".repeat(4000), 5)
}

test "a long line of a block is cut, and the block goes on" {
  output = "1..2\nnot ok 1\n  ---\n  got: {"z".repeat(5000)}\n  want: 1\n  ...\nok 2\n"
  got = marked("got: {"z".repeat(3995)}", 1005)
  expect results(output)[0].block == "{got}\nwant: 1\n"
  expect read_all(output).report.entries[0].block == [got, "want: 1"]
  expect verdict(output) == "FAIL: planned 2, ran 2; #1 failed"
}

test "a long last line with no newline is cut" {
  output = "1..2\nok 1\n{"=".repeat(10_000)}"
  expect report(output, :signal(9)) == "last output:\n  ? {marked("=".repeat(4000), 6000)}\n"
  expect verdict(output, :signal(9))
    == "FAIL: planned 2, ran 1; no result for #2; killed by signal 9"
}

test "a cut line is one of an entry's 50" {
  [entry] = read_all("{"{"x".repeat(9000)}\n".repeat(51)}not ok\n").report.entries else panic("one")
  expect (entry.line, entry.output.left_out, entry.output.lines.size) == (52, 1, 50)
}

test "what's past the cut still says whether a line ends a block or braces" {
  gap = " ".repeat(each(5000, 50_000))
  expect verdict("1..1\nok\n  ---\n  ...{gap}\n") == "PASS: planned 1, ran 1"
  expect verdict("1..1\nok\n  ---\n  ...{gap}x\nnot ok\n  ...\n") == "PASS: planned 1, ran 1"
  expect verdict("1..1\nok \{\n    1..0\n}{gap}\n") == "PASS: planned 1, ran 1"
  expect not read_all("1..1\nok \{\n    1..0\n}{gap}x\n").verdict.passed
}

test "a failure that's indented wrongly is cut, and goes by its whole directive" {
  line = "  not ok {"a".repeat(each(5000, 50_000))}"
  expect stray_text(line) == marked(line[..4002], line.size - 4002)
  expect not read_all("1..0\n{line}\n").verdict.passed
  expect read_all("1..0\n{line} # TODO\n").verdict.passed
}
