// The lemmas that check `is_sound` against the harm of a false pass.

part of tally

pub proof fn soundness_hides_nothing(entries: [Entry]) {
  claim if is_sound(entries) { has_only_excused_failures(entries) }
  claim top_numbers(entries) == tally_of(entries, 0).numbers

  if is_sound(entries) {
    prove every at, entry in entries {
      if entry.kind is :result(_, :failed) { is_excused(entries, at) }
    } by {
      failure_lasts(entries, at)
    }
  }
}

spec fn has_failure_within(entries: [Entry], deepest: Int) -> Bool {
  any depth: Size {
    depth <= deepest and not tally_of(entries, depth).failed.is_empty()
  }
}

// Until it's excused, a failure is in an open suite, at its own depth or above.
proof fn failure_lasts(entries: [Entry], at: Int) {
  require subtests_fit(entries), 0 <= at < entries.size, entries[at].kind is :result(_, :failed)
  claim is_excused(entries, at) or has_failure_within(entries, entries[at].depth)

  if at < entries.size - 1 { failure_lasts(entries[..entries.size - 1], at) }
}
