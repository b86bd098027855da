// Reads Test Anything Protocol (TAP) output as a running test suite prints it.

// A panic would cost the runner its reader, and the output can be anything at all.
must only panic explicitly

import ./src/ancestry
import ./src/events { Event, TestResult, items_in, results_in, times_loose }
import ./src/line_buffer { LineBuffer }
import ./src/numbering
import ./src/pipeline { Pipeline }
import ./src/replay {
  ends_a_line, ends_no_mark, parse_buffer, replay, replays_to, unmarked, within_a_line,
}
import ./src/report { Report }
import ./src/tally { is_in_order, is_sound, tally_of }
import ./src/verdict { Exit, Verdict }

const byte_order_mark: [u8] = [0xef, 0xbb, 0xbf]

// Reads the output of one suite. Push the output as it arrives, and finish when the process ends.
pub type Reader {
  pipeline: Pipeline,
  unfinished_line: LineBuffer,
  is_at_start: Bool = true,  // Whether no line has ended, and no byte order mark has been skipped.
  // All the chunks that `push` has been given, joined.
  pub readonly output: ProofOnly<List<u8>> = proof_only([]),
}
  // What has been read depends on the bytes alone, apart from a byte order mark at their start.
  claim replays_to(unmarked(@output), @pipeline, @unfinished_line)
  claim @is_at_start == (not @output.has('\n') and unmarked(@output) == @output)
  claim if @is_at_start { @unfinished_line.whole == @output }
  // Nothing is read before the first line ends.
  claim @output.has('\n') or @pipeline == Pipeline.new()

// Every event that `push` has returned.
pub spec fn Reader.delivered(self) -> [Event] { @pipeline.delivered }

// The last events, the report of what failed, and the verdict on the whole suite.
pub data Ending { events: List<Event>, report: Report, verdict: Verdict }

export fn Reader.new() -> Reader {
  claim result.output.is_empty() and result.delivered().is_empty()

  Reader { pipeline: Pipeline.new(), unfinished_line: LineBuffer.new() }
}

// Reads more output, and returns the events that it completes. A chunk may end anywhere, even
// inside a character. Bytes that aren't UTF-8 are read as U+FFFD, and a byte order mark at the very
// start is ignored.
export fn Reader.push(edit self, chunk: [u8]) -> List<Event> {
  claim @output == old @output + chunk and @delivered() == (old self).delivered() + result

  var events = List<Event>(), rest = chunk[@skip_byte_order_mark(chunk)..]
  while rest.find('\n') is some(end) {
    invariant @output + rest == old @output + chunk and ends_no_mark(@output, rest)

    @extend_line(rest[..end])
    @end_line(edit events)
    rest = rest[end + 1..]
  }

  @extend_line(rest)
  events
}

// The result that's waiting in case more diagnostics follow, for showing while a suite is quiet.
// It will still be delivered as an event.
export fn Reader.pending(self) -> TestResult? { @pipeline.parser.pending }

// Ends the output, and gives the report and the verdict.
export fn Reader.finish(take self, exit: Exit) -> Ending {
  spec parser = (old @pipeline).parser
  spec all_events = (old self).delivered() + result.events
  spec items = items_in(all_events)
  spec top = tally_of(items, 0)
  spec suite = result.verdict.suite

  // A last line with no newline is read as any other is. Then the pending result is delivered, and
  // each parent whose braces are open, as failed. The suite passes exactly when it's complete,
  // nothing may be cut off and its process ended well.
  claim if old @unfinished_line.is_empty() {
    parser.delivers(results_in(result.events), [], 0)
      and result.verdict.passed == (parser.is_complete_and_passing() and exit.may_pass())
  }

  claim if not old @unfinished_line.is_empty()
      and parse_buffer(parser, old @unfinished_line, []) returns some(last) {
    is_cut_off = exit is not :code(0) and parser.counts((old @unfinished_line).source().text)
    last.parser.delivers(results_in(result.events), results_in(last.events), 0)
      and result.verdict.passed
        == (last.parser.is_complete_and_passing() and exit.may_pass() and not is_cut_off)
  }

  // A runner gets the same answer from the suite's summary as from the verdict.
  claim suite.passed() == result.verdict.passed

  // No result or plan is delivered twice, or out of order.
  claim is_in_order(items)

  // The suite only passes if the plans and results that were delivered are sound at every depth.
  claim if result.verdict.passed { is_sound(items) }

  // So it never passes with a number missing or repeated, or with a failure at any depth that isn't
  // followed by a shallower expected failure.
  claim if result.verdict.passed {
    suite.planned is some(planned) and numbering.fulfill(tally.top_numbers(items), planned)
  }

  claim if result.verdict.passed { tally.has_only_excused_failures(items) }

  // Whether or not it passes, the verdict counts those results, and says which are missing.
  claim suite.ran == top.numbers.size and suite.failed == top.failed
  claim suite.planned == top.plans.first() or suite.problems.first() is some(:number_too_large(_))
  claim suite.says_what_is_missing(top.numbers)

  // The report is empty for a pass. Its entries are for results that were delivered as failed, once
  // each and in order, and it has all of those that aren't under an expected failure.
  spec results = results_in(all_events)

  claim if result.verdict.passed { result.report == Report {} }
  claim ancestry.has_only_failures(result.report.entries, results)
  claim result.verdict.passed or ancestry.loses_no_failure(result.report.entries, results)

  // A path names no result but the failure itself and those that it's under.
  claim ancestry.names_no_test_beside(result.report.entries, results)

  // No stray line or comment is in two places, whether as output or as a late comment, and the
  // comments of a failure or an expected failure are neither.
  claim every text: Text { result.report.times(text) <= times_loose(all_events, text) }

  proof unfold Pipeline.read

  var events = List<Event>()
  if not @unfinished_line.is_empty() {
    @pipeline.read(@unfinished_line.source(), edit events, exit)
  }

  verdict = @pipeline.end(exit, edit events)
  prove @pipeline.delivered == (old self).delivered() + events
  proof tally.soundness_hides_nothing(items_in(@pipeline.delivered))
  Ending { events, report: @pipeline.report(verdict.passed), verdict }
}

// Returns how many of the chunk's bytes it skipped. If a mark is split among chunks, its start was
// taken for text, so the first line begins again.
fn Reader.skip_byte_order_mark(edit self, chunk: [u8]) -> Size {
  claim result <= chunk.size and @output == old @output + chunk[..result]
  claim ends_no_mark(@output, chunk[result..]) and @delivered() == (old self).delivered()

  if not @is_at_start { return 0 }
  rest_of_mark = @unfinished_line.rest_of(byte_order_mark) else return 0
  if not chunk.starts_with(rest_of_mark) { return 0 }
  size = rest_of_mark.size
  @is_at_start = false
  @unfinished_line.clear()
  @output = proof_only(@output + chunk[..size])
  size
}

fn Reader.extend_line(edit self, bytes: [u8]) {
  proved require not bytes.has('\n') and ends_no_mark(@output, bytes)
  claim @output == old @output + bytes and @delivered() == (old self).delivered()

  @unfinished_line.add(bytes)
  proof within_a_line(unmarked(@output), bytes, @pipeline, old @unfinished_line, @unfinished_line)
  @output = proof_only(@output + bytes)
}

fn Reader.end_line(edit self, edit events: List<Event>) {
  claim @output == old @output + ['\n'] and (old events).is_prefix_of(events)
  claim @delivered() == (old self).delivered() + events[(old events).size..]

  @pipeline.read(@unfinished_line.source(), edit events)
  proof ends_a_line(unmarked(@output), @unfinished_line, old @pipeline, @pipeline)
  @unfinished_line.clear()
  @is_at_start = false
  @output = proof_only(@output + ['\n'])
}

// Two readers that were given the same output, however it was cut, have delivered the same events
// and end the same way, with the same report. This leaves out output that would panic if it were
// read a byte at a time. A byte order mark that only one was given doesn't change the events.
pub proof fn chunks_change_nothing(one: Reader, other: Reader, exit: Exit) {
  require unmarked(one.output) == unmarked(other.output), replay(unmarked(one.output)) is not none
  claim one.delivered() == other.delivered() and one.pending() == other.pending()
  claim if one.output == other.output
      and one.finish(exit) returns ending
      and other.finish(exit) returns its_ending {
    ending == its_ending
  }
}
