ok 1 - first \# hash \\ back
not ok 2 - second
#   Failed test 'second'
#   at a.t line 3.
#          got: 'a
# ok 7'
#     expected: 'b'
# Subtest: outer
    1..3
    ok 1
    # Subtest: inner
        not ok 1 - deep
        #   Failed test 'deep'
        #   at a.t line 4.
        #          got: '1'
        #     expected: '2'
        1..1
        # Looks like you failed 1 test of 1.
    not ok 2 - inner
    #   Failed test 'inner'
    #   at a.t line 4.
    # hello
    not ok 3 - todo # TODO later
    #   Failed (TODO) test 'todo'
    #   at a.t line 4.
    #          got: '1'
    #     expected: '2'
    # Looks like you failed 1 test of 3.
not ok 3 - outer
#   Failed test 'outer'
#   at a.t line 4.
# Subtest: skipped
    1..0 # SKIP no db
ok 4 # skip no db
ok 5 # skip no net
# Subtest: td
    not ok 1
    #   Failed test at a.t line 7.
    1..1
    # Looks like you failed 1 test of 1.
not ok 6 - td # TODO whole
#   Failed (TODO) test 'td'
#   at a.t line 7.
not ok 7 # TODO & SKIP x
ok 8 - multi
# line
# Subtest: empty
    1..0
    # No tests run!
not ok 9 - No tests run for subtest "empty"
#   Failed test 'No tests run for subtest "empty"'
#   at a.t line 10.
# Subtest: dies
    1..2
    ok 1
    # Looks like you planned 2 tests but ran 1.
not ok 10 - dies
#   Failed test 'dies'
#   at a.t line 11.
boom at a.t line 11.
# Tests were run but no plan was declared and done_testing() was not seen.
# Looks like your test exited with 255 just after 10.
