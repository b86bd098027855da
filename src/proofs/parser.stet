// The lemmas that the claims on Pipeline need about a Parser.

part of parser

// The parser went from `was` to `now` as one push's events went from `before` to `events`.
// `delivered` has every event up to then.
pub proof fn still_accounts(
  now: Parser,
  events: [Event],
  was: Parser,
  before: [Event],
  delivered: [Event],
) {
  spec added = events[before.size..]

  require before.is_prefix_of(events), was.accounts_for(delivered), now.follows(events, was, before)

  claim now.accounts_for(delivered + added)
}

pub proof fn earlier_events_change_nothing(from: Parser, source: Source, earlier: List<Event>) {
  claim if parse_source(from, source, earlier) returns some(after)
      and parse_source(from, source, []) returns some(alone) {
    after.parser == alone.parser and after.events == earlier + alone.events
  }

  claim if parse_source(from, source, earlier) returns some(after)
      and parse_source(from, source, []) returns some(alone) {
    after.role == alone.role
  }

  unfold Parser.read_line
  unfold Parser.read_outside_block
  unfold Parser.make_way_at
  unfold Parser.read_plan
  unfold Parser.end_block
  unfold Parser.deliver_from
  unfold Parser.deliver_pending

  // All the kinds of line together are too much for one search.
  if parse_source(from, source, earlier) returns some(after)
      and parse_source(from, source, []) returns some(alone) {
    is_same = after.parser == alone.parser and after.events == earlier + alone.events
    kind = syntax.read(source).kind
    if not from.is_reading_tap() {
      prove is_same
    } else if kind is :test_line(_) {
      prove is_same
    } else if kind is :plan(_) {
      prove is_same
    } else if kind is :heading(_) {
      prove is_same
    } else if kind is :bail_out(_) {
      prove is_same
    } else if kind is :closing_brace {
      prove is_same
    } else {
      prove is_same
    }
  }
}
