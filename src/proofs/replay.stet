// The lemmas that match reading a line at a time with reading a byte at a time.

part of replay

pub proof fn within_a_line(
  output: [u8],
  more: [u8],
  parser: Parser,
  reporter: Reporter,
  line: LineBuffer,
  longer: LineBuffer,
  events: [Event],
) {
  require replays_to(output, parser, reporter, line, events), not more.has('\n')
  require longer.whole == line.whole + more
  claim replays_to(output + more, parser, reporter, longer, events)

  only_the_line_grows(output, more)
}

proof fn only_the_line_grows(output: [u8], more: [u8]) {
  require not more.has('\n')
  claim if replay(output + more) is some(after) {
    replay(output) is some(before)
      and after == Replay { ..before, unfinished_line: after.unfinished_line }
      and after.unfinished_line.whole == before.unfinished_line.whole + more
  }

  if not more.is_empty() { only_the_line_grows(output, more[..more.size - 1]) }
}

// `before` and `after` are one push's, and `delivered` has the events of the pushes before it.
pub proof fn ends_a_line(
  output: [u8],
  line: LineBuffer,
  before: Parsed,
  after: Parsed,
  reporter: Reporter,
  followed: Reporter,
  delivered: [Event],
) {
  require replays_to(output, before.parser, reporter, line, delivered + before.events)
  require parse_buffer(before.parser, line, before.events) == after
  require before.events.size <= after.events.size
  require follow(reporter, after.role, after.events[before.events.size..], after.parser) == followed
  claim replays_to(
    output + ['\n'],
    after.parser,
    followed,
    LineBuffer.new(),
    delivered + after.events,
  )

  earlier_events_change_nothing(before.parser, line.source(), before.events)
}
