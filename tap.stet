// Reads Test Anything Protocol (TAP) output as a running test suite prints it.

// A panic would cost the runner its reader, and the output can be anything at all.
must only panic explicitly

import ./src/events { Event, TestResult, entries_in }
import ./src/parser { Exit, Parser, Verdict }
import ./src/tally { is_sound, tally_of }

// Reads the output of one suite. Push the output as it arrives, and finish when the process ends.
pub type Reader {
  parser: Parser,
  unfinished_line: List<u8>,
  // Every event that `push` has returned.
  pub readonly delivered: ProofOnly<List<Event>> = proof_only([]),
}
  claim @parser.accounts_for(@delivered)

// The last events, and the verdict on the whole suite.
pub data Ending { events: List<Event>, verdict: Verdict }

export fn Reader.new() -> Reader { Reader { parser: Parser.new(), unfinished_line: [] } }

// Reads more output, and returns the events that it completes. A chunk may end anywhere, even
// inside a character. Bytes that aren't UTF-8 are read as U+FFFD.
export fn Reader.push(edit self, chunk: [u8]) -> List<Event> {
  claim @delivered == old @delivered + result

  var events = List<Event>(), rest = chunk
  while rest.find('\n') is some(end) {
    invariant @parser.accounts_for(@delivered + events)

    @unfinished_line.extend(rest[..end])
    spec was = @parser
    spec before = events
    @parser.read_line(decode(@unfinished_line), edit events)
    proof parser.still_accounts(@parser, events, was, before, @delivered)
    @unfinished_line.clear()
    rest = rest[end + 1..]
  }

  @unfinished_line.extend(rest)
  @delivered = proof_only(@delivered + events)
  events
}

// The result that's being held in case more diagnostics follow, for showing while a suite is quiet.
// It will still be delivered as an event.
export fn Reader.pending(self) -> TestResult? { @parser.pending }

// Ends the output, and gives the verdict.
export fn Reader.finish(take self, exit: Exit) -> Ending {
  spec entries = entries_in(old @delivered + result.events)
  spec top = tally_of(entries, 0)
  spec suite = result.verdict.suite

  // The suite only passes if the plans and results that were delivered are sound at every depth.
  claim if result.verdict.passed { is_sound(entries) and exit is :code(0) | :unknown }

  // Whether or not it passes, the verdict counts those results, and says which are missing.
  claim suite.ran == top.numbers.size and suite.failed == top.failed
  claim suite.planned == top.plans.first() or suite.problems.first() is some(:number_too_large(_))
  claim suite.says_what_is_missing(top.numbers)

  var events = List<Event>()
  if not @unfinished_line.is_empty() {
    @parser.read_unended_line(decode(@unfinished_line), exit, edit events)
    proof parser.still_accounts(@parser, events, old @parser, [], @delivered)
  }

  prove @parser.accounts_for(@delivered + events)
  spec read = @parser.entries(@delivered + events)
  verdict = @parser.finish(exit, edit events)
  prove entries_in(@delivered + events) == read
  Ending { events, verdict }
}

fn decode(line: [u8]) -> Text { (line.strip_suffix("\r") else line).utf8_lossy() }
