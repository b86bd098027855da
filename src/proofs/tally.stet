// The lemmas that check `is_sound` against the harm of a false pass.

part of tally

pub proof fn soundness_hides_nothing(items: [Item]) {
  claim if is_sound(items) { has_only_excused_failures(items) }
  claim top_numbers(items) == tally_of(items, 0).numbers

  if is_sound(items) {
    prove every at, item in items {
      if item.kind is :result(_, :failed) { is_excused(items, at) }
    } by {
      failure_lasts(items, at)
    }
  }
}

spec fn has_failure_within(items: [Item], deepest: Int) -> Bool {
  any depth: Size {
    depth <= deepest and not tally_of(items, depth).failed.is_empty()
  }
}

// Until it's excused, a failure is in an open suite, at its own depth or above.
proof fn failure_lasts(items: [Item], at: Int) {
  require subtests_fit(items), 0 <= at < items.size, items[at].kind is :result(_, :failed)
  claim is_excused(items, at) or has_failure_within(items, items[at].depth)

  if at < items.size - 1 { failure_lasts(items[..items.size - 1], at) }
}
