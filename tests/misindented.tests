// A `not ok` that isn't on a level isn't a result, but the suite mustn't pass with it in view.

import /src/events { Event, Excerpt }
import ./helpers { read_all, results, verdict }

test "a failure in a subtest that's indented wrongly fails the suite, and no result" {
  margin = each("  ", "\t")
  lines = ["{margin}1..2", "{margin}not ok 1 - x", "{margin}not ok 2 - y"]
  output = "1..1\n# Subtest: a\n{lines.join("\n")}\nok 1 - a\n"
  expect results(output).map(each => (each.description, each.outcome)) == [("a", :passed)]
  expect read_all(output).events[2..5]
    == [0, 1, 2].map(at => Event.stray(Excerpt { line: at + 3, text: lines[at] }))
  expect verdict(output)
    == `FAIL: planned 1, ran 1; the "not ok" on line 4 isn't indented by a multiple of four spaces`
}

test "a TODO that's indented wrongly is harmless, as is text that only resembles a failure" {
  expect verdict("1..1\n  not ok 1 - x # TODO later\n  not okay\n  status: not ok\nok 1 - a\n")
    == "PASS: planned 1, ran 1"
}

test "a failure in a block or after a bail-out isn't indented wrongly" {
  expect verdict("1..1\nok 1\n  ---\n  not ok 2\n  ...\n") == "PASS: planned 1, ran 1"
  expect verdict("1..0\nBail out!\n  not ok 1\n") == "FAIL: planned 0, ran 0; bailed out"
}
