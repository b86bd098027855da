// The lemma that splits a list of events where one line's begin.

part of events

// `before` and `events` are one push's, and `earlier` has the events of the pushes before it.
pub proof fn go_on_from(events: [Event], before: [Event], earlier: [Event]) {
  spec added = events[before.size..]

  require before.is_prefix_of(events)

  claim results_in(earlier + events) == results_in(earlier + before) + results_in(added)
  claim every text: Text {
    times_loose(earlier + events, text)
      == times_loose(earlier + before, text) + times_loose(added, text)
  }
}
