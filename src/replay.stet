// Says what some output comes to when it's read a byte at a time. Only claims use this, to show
// that chunks make no difference.

part proofs/replay

import ./events { Event }
import ./line_buffer { LineBuffer }
import ./parser { Parser }
import ./pipeline { Pipeline }
import ./reporter { Reporter }
import ./role { Role }
import ./source { Source }

// A reader's state, and every event that it has delivered.
pub spec data Replay {
  parser: Parser,
  reporter: Reporter,
  unfinished_line: LineBuffer,
  events: List<Event>,
}

// The output without the one byte order mark that may begin it.
pub spec fn unmarked(output: [u8]) -> [u8] {
  if output.size >= 3 and output[..3] == [0xef, 0xbb, 0xbf] { output[3..] } else { output }
}

// Whether these bytes can follow the output without completing a mark at its start.
pub spec fn ends_no_mark(output: [u8], more: [u8]) -> Bool {
  output.size >= 3 or unmarked(output + more) == output + more
}

// This is only none if the reading would panic.
pub spec fn replay(output: [u8]) -> Replay? {
  byte = output.last() else return Replay {
    parser: Parser.new(),
    reporter: Reporter.new(),
    unfinished_line: LineBuffer.new(),
    events: [],
  }

  before = try replay(output[..output.size - 1])
  if byte != '\n' {
    if added(before.unfinished_line, [byte]) returns some(unfinished_line) {
      return Replay { ..before, unfinished_line }
    }

    return none
  }

  if parse_buffer(before.parser, before.unfinished_line, []) returns some(next)
      and follow(before.reporter, next.role, next.events, next.parser) returns some(reporter) {
    return Replay {
      parser: next.parser,
      reporter,
      unfinished_line: LineBuffer.new(),
      events: before.events + next.events,
    }
  }

  none
}

// Whether this is the state that the output replays to, if it replays at all.
pub spec fn replays_to(output: [u8], pipeline: Pipeline, line: LineBuffer) -> Bool {
  opaque
  replay(output) is not some(state)
    or state == Replay {
      parser: pipeline.parser,
      reporter: pipeline.reporter,
      unfinished_line: line,
      events: pipeline.delivered,
    }
}

// Whether the pipeline has changed as a replay does at the end of this line.
pub spec fn reads_to(was: Pipeline, source: Source, now: Pipeline) -> Bool {
  if parse_source(was.parser, source, []) returns some(next)
      and follow(was.reporter, next.role, next.events, next.parser) returns some(reporter) {
    return now.parser == next.parser
      and now.reporter == reporter
      and now.delivered == was.delivered + next.events
  }

  true
}

// A parser that has read a line, the events so far, and that line's role.
pub data Parsed { parser: Parser, events: List<Event>, role: Role = :other }

// Calls the real `Parser.read_line`, which a claim can't do itself. To a proof, the result is none
// if that call doesn't return.
pub fn parse_buffer(from: Parser, line: LineBuffer, earlier: [Event]) -> Parsed? {
  parse_source(from, line.source(), earlier)
}

pub fn parse_source(from: Parser, source: Source, earlier: [Event]) -> Parsed? {
  var next = copy from, events = copy earlier
  role = next.read_line(source, edit events)
  Parsed { parser: next, events, role }
}

// These call the real `LineBuffer.add` and `Reporter.follow` in the same way.
pub fn added(to: LineBuffer, more: [u8]) -> LineBuffer? {
  var next = copy to
  next.add(more)
  next
}

pub fn follow(from: Reporter, role: Role, events: [Event], parser: Parser) -> Reporter? {
  var next = copy from
  next.follow(role, events, parser.parentless())
  next
}
