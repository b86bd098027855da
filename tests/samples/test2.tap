not ok 1 - parse {
    not ok 1 - sum
    #   Failed test 'sum'
    #   at t2.pl line 4.
    #          got: '2'
    #     expected: '3'
    ok 2 - product
    1..2
}
# Failed test 'parse'
# at t2.pl line 4.
ok 2 - innocent
ok 3 - outer {
    ok 1 - inner {
        ok 1
        1..1
    }
    # Subtest: plain
    ok 2 - plain {
        ok 1 - deep {
            ok 1 - leaf
            1..1
        }
        1..1
    }
    1..2
}
ok 4 - later { # TODO soon
    not ok 1 - not yet # TODO soon
    #   Failed (TODO) test 'not yet'
    #   at t2.pl line 7.
    1..1
}
ok 5 - skipped {
    1..0 # SKIP no database
}
1..5
# Looks like you failed 1 test of 5.
