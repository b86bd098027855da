// Compares the test numbers that a suite reported with the ones that it planned.

must only panic explicitly

// The test numbers from first to last, including both.
pub data Span { first: Int, last: Int }

pub Span is Shown {
  fn text(self) -> Text {
    if @first == @last { "{@first}" } else { "{@first}-{@last}" }
  }
}

// Each list is in ascending order.
pub data Mismatch { missing: List<Span>, duplicates: List<Int>, unplanned: List<Int> }

// Whether the numbers are 1 to `planned`, once each, in any order.
pub spec fn fulfill(numbers: [Int], planned: Int) -> Bool {
  (every number in numbers { 1 <= number <= planned and numbers.count_of(number) == 1 })
    and every number in 1..=planned { numbers.has(number) }
}

spec fn is_ascending(numbers: [Int]) -> Bool {
  every at in 1..numbers.size { numbers[at - 1] < numbers[at] }
}

spec fn are_apart(spans: [Span]) -> Bool {
  every at in 1..spans.size { spans[at - 1].last < spans[at].first }
}

spec fn covers(spans: [Span], number: Int) -> Bool {
  any span in spans { span.first <= number <= span.last }
}

// Whether the spans hold the numbers from 1 to `planned` that aren't in `numbers`, and no others.
pub spec fn are_the_gaps(spans: [Span], numbers: [Int], planned: Int) -> Bool {
  every number: Int {
    covers(spans, number) == (1 <= number <= planned and not numbers.has(number))
  }
}

pub fn compare(numbers: [Int], planned: Int) -> Mismatch {
  claim every number: Int {
    covers(result.missing, number) == (1 <= number <= planned and not numbers.has(number))
  }

  claim every number: Int {
    result.duplicates.has(number) == (numbers.count_of(number) > 1)
  }

  claim every number: Int {
    result.unplanned.has(number) == (numbers.has(number) and not 1 <= number <= planned)
  }

  // No list names a number twice.
  claim are_apart(result.missing)
  claim is_ascending(result.duplicates) and is_ascending(result.unplanned)

  claim fulfill(numbers, planned)
    == (result.missing.is_empty() and result.duplicates.is_empty() and result.unplanned.is_empty())

  ascending = numbers.sorted()
  missing = gaps(ascending, planned)
  duplicates = repeats(ascending)
  var unplanned = ascending.filter(number => number < 1 or number > planned)
  unplanned.dedup()

  prove missing.is_empty() or covers(missing, missing[0].first)
  prove duplicates.is_empty() or numbers.count_of(duplicates[0]) > 1
  Mismatch { missing, duplicates, unplanned }
}

// Gaps are spans, so that the work doesn't depend on how many tests were planned.
fn gaps(ascending: [Int], planned: Int) -> List<Span> {
  proved require ascending.is_sorted()
  claim every span in result { span.first <= span.last }
  claim are_apart(result)
  claim every number: Int {
    covers(result, number) == (1 <= number <= planned and not ascending.has(number))
  }

  var spans = List<Span>(), reached = 0
  for at, number in ascending {
    invariant reached == 0 or (1 <= reached <= planned and ascending[..at].has(reached))
    invariant every seen in ascending[..at] { seen <= reached or seen > planned }
    invariant every other: Int {
      covers(spans, other) == (1 <= other <= reached and not ascending.has(other))
    }

    if number <= reached or number > planned { continue }
    if number - 1 > reached { spans.push(Span { first: reached + 1, last: number - 1 }) }
    reached = number
  }

  if reached < planned { spans.push(Span { first: reached + 1, last: planned }) }
  spans
}

fn repeats(ascending: [Int]) -> List<Int> {
  proved require ascending.is_sorted()
  claim every number: Int { result.has(number) == (ascending.count_of(number) > 1) }
  claim is_ascending(result)

  var repeated = List<Int>()
  for at, number in ascending {
    invariant every other: Int { repeated.has(other) == (ascending[..at].count_of(other) > 1) }

    if at > 0 and ascending[at - 1] == number and repeated.last() != number {
      repeated.push(number)
    }
  }

  repeated
}
