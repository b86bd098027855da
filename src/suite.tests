fn planning(count: Int?) -> Suite {
  var suite = Suite.new("", 0, 1)
  suite.set_plan(PlanLine { count }, 1)
  suite
}

fn Suite.record(edit self, written: Number, outcome: Outcome, line: Int) -> Int {
  number = @read_number(written, line)
  @count(number, outcome)
  number
}

fn Suite.pass(edit self, numbers: [Int]) {
  for number in numbers { _ = @record(:given(number), :passed, 2) }
}

test outcome_of {
  true, none       => :passed
  false, none      => :failed
  true, :skip("")  => :skipped
  false, :skip("") => :failed
  true, :todo("")  => :unexpected_pass
  false, :todo("") => :expected_failure
}

test "only an unexpected failure fails a suite" {
  outcome = each(Outcome.all)
  var suite = planning(1)
  expect suite.record(:absent, outcome, 2) == 1
  expect suite.summarize().passed() == (outcome != :failed)
}

test "a summary explains bad numbers, even if there are as many results as planned" {
  var suite = planning(4)
  suite.pass([1, 1, 9])
  _ = suite.record(:absent, :failed, 5)
  expect "{suite.summarize()}"
    == "planned 4, ran 4; #4 failed; no result for #2-3; "
      + "more than one result for #1; the plan doesn't include #9"
}

test "gaps are found without a plan" {
  var suite = Suite.new("", 0, 1)
  suite.pass([1, 3])
  expect "{suite.summarize()}" == "ran 2; no plan was printed; no result for #2"
}

test "a plan may come last, but not in the middle or twice" {
  var suite = Suite.new("", 0, 1)
  suite.pass([1])
  suite.set_plan(PlanLine { count: 2 }, 7)
  suite.pass([2])
  suite.set_plan(PlanLine { count: 2 }, 9)
  expect suite.summarize().problems == [:plan_among_results(7), :extra_plan(9)]

  var trailing = Suite.new("", 0, 1)
  trailing.pass([2, 1])
  trailing.set_plan(PlanLine { count: 2 }, 3)
  expect trailing.summarize().passed()
}

test "a number that's too large is a problem" {
  var suite = planning(none)
  _ = suite.record(:too_large, :passed, 2)
  expect suite.summarize().problems == [:number_too_large(1), :number_too_large(2)]
}
