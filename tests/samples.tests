// Output that was captured from real test libraries.

import ./helpers { outline, read_all, results }

// From Perl's Test::More, with standard error merged in. The script dies in its last subtest.
const perl: [u8] = embed "samples/perl.tap"

// From Node 22's test runner. One error message has `...`, `ok 5` and `Bail out!` in it.
const node: [u8] = embed "samples/node.tap"

// From Perl's Test2, with standard error merged in. Its subtests are in braces.
const test2: [u8] = embed "samples/test2.tap"

test "Perl's output is read" {
  found = results(perl)
  expect outline(perl, :number)
    == "1 passed, 2 failed, >1 passed, >>1 failed, >2 failed, "
      + ">3 expected_failure, 3 failed, 4 skipped, 5 skipped, >1 failed, 6 expected_failure, "
      + "7 expected_failure, 8 passed, 9 failed, >1 passed, 10 failed"
  expect found[0].description == `first # hash \ back`
  expect found[1].comments[2..] == ["         got: 'a", "ok 7'", "    expected: 'b'"]

  // Perl's own `prove` reports the same four failures and the missing plan.
  expect "{read_all(perl, :code(255)).verdict}" == """
    FAIL: ran 10; #2, #3, #9, #10 failed; no plan was printed; exited with code 255
      in subtest "dies" on line 53: planned 2, ran 1; no result for #2
    """
}

test "Test2's output is read" {
  found = results(test2)
  expect outline(test2, :number)
    == ">1 failed, >2 passed, 1 failed, 2 passed, >>1 passed, >1 passed, >>>1 passed, "
      + ">>1 passed, >2 passed, 3 passed, >1 expected_failure, 4 unexpected_pass, 5 passed"
  expect found[2].comments == ["Failed test 'parse'", "at t2.pl line 4."]
  expect "{read_all(test2, :code(1)).verdict}"
    == "FAIL: planned 5, ran 5; #1 failed; exited with code 1"
}

test "Node's output is read" {
  found = results(node)
  expect outline(node, :number)
    == "1 passed, >>1 failed, >>2 skipped, >1 failed, >2 expected_failure, "
      + "2 failed, 3 passed, >1 expected_failure, 4 unexpected_pass"
  expect found[1].block is some(block) and block.contains("  ...\n  ok 5\n  \n  ---\n  Bail out!\n")
  expect "{read_all(node).verdict}" == "FAIL: planned 4, ran 4; #2 failed"
}
