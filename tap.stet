// Reads Test Anything Protocol (TAP) output as a running test suite prints it.

// A panic would cost the runner its reader, and the output can be anything at all.
must only panic explicitly

import ./src/events { Event, TestResult }
import ./src/parser { Exit, Parser, Verdict }

// Reads the output of one suite. Push the output as it arrives, and finish when the process ends.
pub type Reader { parser: Parser, unfinished_line: List<u8> }

// The last events, and the verdict on the whole suite.
pub data Ending { events: List<Event>, verdict: Verdict }

export fn Reader.new() -> Reader { Reader { parser: Parser.new(), unfinished_line: [] } }

// Reads more output, and returns the events that it completes. A chunk may end anywhere, even
// inside a character. Bytes that aren't UTF-8 are read as U+FFFD.
export fn Reader.push(edit self, chunk: [u8]) -> List<Event> {
  var events = List<Event>(), rest = chunk
  while rest.find('\n') is some(end) {
    @unfinished_line.extend(rest[..end])
    @parser.read_line(decode(@unfinished_line), edit events)
    @unfinished_line.clear()
    rest = rest[end + 1..]
  }

  @unfinished_line.extend(rest)
  events
}

// The result that's being held in case more diagnostics follow, for showing while a suite is quiet.
// It will still be delivered as an event.
export fn Reader.pending(self) -> TestResult? { @parser.pending }

// Ends the output, and gives the verdict.
export fn Reader.finish(take self, exit: Exit) -> Ending {
  var events = List<Event>()
  if not @unfinished_line.is_empty() {
    @parser.read_unended_line(decode(@unfinished_line), exit, edit events)
  }

  verdict = @parser.finish(exit, edit events)
  Ending { events, verdict }
}

fn decode(line: [u8]) -> Text { (line.strip_suffix("\r") else line).utf8_lossy() }
