fn described(numbers: [Int], planned: Int) -> Text {
  mismatch = compare(numbers, planned)
  "{mismatch.missing} {mismatch.duplicates} {mismatch.unplanned}"
}

test "missing, duplicate and unplanned numbers are listed in order" {
  expect described([], 0) == "[] [] []"
  expect described([3, 1, 2], 3) == "[] [] []"
  expect described([], 3) == "[1-3] [] []"
  expect described([5, 2], 9) == "[1, 3-4, 6-9] [] []"
  expect described([3, 1, 3, 1, 1], 3) == "[2] [1, 3] []"
  expect described([4, 0, 1], 1) == "[] [] [0, 4]"
  expect described([1, 5, 5], 1) == "[] [5] [5]"
}

test "the largest plan is no more work than a small one" {
  largest = Int.max_value()
  expect described([1], largest) == "[2-{largest}] [] []"
  expect described([largest], largest) == "[1-{largest - 1}] [] []"
}
