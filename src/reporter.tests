import ./output { OutputLine }
import ./parser { Parser }
import ./source { Source }

fn reporter_after(output: Str) -> Reporter {
  var parser = Parser.new(), reporter = Reporter.new()
  for line in output.lines() {
    var events = List<Event>()
    role = parser.read_line(Source { text: line }, edit events)
    reporter.follow(role, events, parser.parentless())
  }

  reporter
}

test "of passes and excused failures, only the comments of the last pass are kept" {
  tests = each(
    "noise\n# loose\nok\n# why\n  ---\n  ms: 1\n  ...\n",
    "noise\nok \{\n    ok\n    1..1\nmore\n}\n",
    "noise\n    not ok\n    # why\n    1..1\nmore\nnot ok # TODO\n",
  )

  reporter = reporter_after("{tests.repeat(3)}1..3\n")
  expect reporter.entries.is_empty()
    and reporter.scopes.is_empty()
    and reporter.undelivered.is_empty()
  expect reporter.pass_comments == PassComments.new()

  // The last test's comment may yet explain what comes next.
  why = OutputLine.comment(Excerpt { line: 18, text: "why" })
  expect reporter.unclaimed
    == Output { lines: if tests.contains("ok\n# why") { [why] } else { [] } }
}
