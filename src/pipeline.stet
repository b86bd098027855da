// Passes each line to the parser, and what the parser delivers to the reporter.

must only panic explicitly

import ./events { Event, results_in, times_loose }
import ./parser { Parser, earlier_events_change_nothing, still_accounts }
import ./replay { reads_to }
import ./report { Report }
import ./reporter { Reporter }
import ./source { Source }
import ./verdict { Exit, Verdict }

pub type Pipeline {
  pub readonly parser: Parser = Parser.new(),
  pub readonly reporter: Reporter = Reporter.new(),
  pub readonly delivered: ProofOnly<List<Event>> = proof_only([]),  // Every event so far.
}
  // What counts toward the verdict, and what the report is made from, is what was delivered.
  claim @parser.accounts_for(@delivered)
  claim @reporter.history.results == results_in(@delivered)
  claim every text: Text { @reporter.times(text) <= times_loose(@delivered, text) }

pub fn Pipeline.new() -> Pipeline { Pipeline {} }

// Reads one line. If it's a last line with no newline, `exit` says how the process ended.
// It's inline so that `push`, which calls it for every line, doesn't pay for that choice.
pub inline fn Pipeline.read(
  edit self,
  source: Source,
  edit events: List<Event>,
  exit: Exit? = none,
) {
  claim (old events).is_prefix_of(events)
  claim @delivered == old @delivered + events[(old events).size..]
  claim if exit is none { reads_to(old self, source, self) }

  first = events.size
  role = match exit {
    some(how) => @parser.read_unended_line(source, how, edit events)
    none => @parser.read_line(source, edit events)
  }

  @reporter.follow(role, events[first..], @parser.parentless())
  @delivered = proof_only(@delivered + events[first..])
  proof still_accounts(@parser, events, old @parser, old events, old @delivered)
  proof earlier_events_change_nothing(old @parser, source, old events)
}

// Ends the output, which delivers the results that were still waiting.
pub fn Pipeline.end(edit self, exit: Exit, edit events: List<Event>) -> Verdict {
  first = events.size
  verdict = @parser.finish(exit, edit events)
  @reporter.follow(:other, events[first..], @parser.parentless())
  @delivered = proof_only(@delivered + events[first..])
  proof still_accounts(@parser, events, old @parser, old events, old @delivered)
  verdict
}

pub fn Pipeline.report(take self, passed: Bool) -> Report { @reporter.finish(passed) }
