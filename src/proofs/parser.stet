// The lemmas that the claims on Reader need about a Parser.

part of parser

// `before` and `events` are one push's, and `earlier` has the events of the pushes before it.
pub proof fn still_accounts(
  now: Parser,
  events: [Event],
  was: Parser,
  before: [Event],
  earlier: [Event],
) {
  require was.accounts_for(earlier + before)
  require now.follows(events, was, before)
  claim now.accounts_for(earlier + events)

  prove now.items(earlier + events) == items_in(earlier) + now.items(events)
}

pub proof fn earlier_events_change_nothing(from: Parser, source: Source, earlier: List<Event>) {
  claim if parse_source(from, source, earlier) returns some(after)
      and parse_source(from, source, []) returns some(alone) {
    after.parser == alone.parser and after.events == earlier + alone.events
  }

  claim if parse_source(from, source, earlier) returns some(after)
      and parse_source(from, source, []) returns some(alone) {
    after.role == alone.role
  }

  unfold Parser.read_line
  unfold Parser.read_outside_block
  unfold Parser.make_way_at
  unfold Parser.read_plan
  unfold Parser.end_block
  unfold Parser.deliver_from
  unfold Parser.deliver_pending

  // All the kinds of line together are too much for one search.
  if parse_source(from, source, earlier) returns some(after)
      and parse_source(from, source, []) returns some(alone) {
    is_same = after.parser == alone.parser and after.events == earlier + alone.events
    kind = syntax.read(source).kind
    if not from.is_reading_tap() {
      prove is_same
    } else if kind is :test_line(_) {
      prove is_same
    } else if kind is :plan(_) {
      prove is_same
    } else if kind is :heading(_) {
      prove is_same
    } else if kind is :bail_out(_) {
      prove is_same
    } else if kind is :closing_brace {
      prove is_same
    } else {
      prove is_same
    }
  }
}
