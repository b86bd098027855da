// One byte order mark at the very start of the output is read as if it weren't there.

import /src/events { Event, Excerpt }
import ./helpers { read_all, read_in_chunks, verdict }

const mark = "\u{feff}"

test "a mark doesn't hide the plan, however it's cut" {
  ending = read_in_chunks("{mark}1..1\nok 1\n", each(1, 2, 3, 4, 100))
  expect ending.events is [:plan(_), :result(_)]
  expect "{ending.verdict}" == "PASS: planned 1, ran 1"
}

test "a mark is no line, and no part of the first one's indentation or its 4,000 bytes" {
  output = each("", "\n", "    ok\n", "  {"x".repeat(each(4000, 4001, 9000))}\n")
  expect read_all(mark + output) == read_all(output)
}

test "a mark anywhere else makes its line stray text" {
  before = each(mark, "\n", "{mark}\n")
  output = "{before}{mark}1..1\nok 1\n"
  expect verdict(output) == "FAIL: ran 1; no plan was printed"
  expect read_in_chunks(output, each(1, 3, 100)).events[0]
    == Event.stray(Excerpt { line: before.count("\n") + 1, text: "{mark}1..1" })
}

test "the start of a mark is stray text, even at the end of the output" {
  line = concat([mark.bytes[..each(1, 2)], each("", "ok")])
  expect read_in_chunks(line, each(1, 100)).events
    == [Event.stray(Excerpt { line: 1, text: line.utf8_lossy() })]
}
