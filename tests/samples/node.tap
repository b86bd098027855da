TAP version 13
# ok 99 stray
# Subtest: one \# x
ok 1 - one \# x
  ---
  duration_ms: 3.221556
  type: 'test'
  ...
# Subtest: outer
    # Subtest: inner
        # Subtest: deep
        not ok 1 - deep
          ---
          duration_ms: 0.790813
          type: 'test'
          location: 'a.mjs:3:49'
          failureType: 'testCodeFailure'
          error: |-
            a
            ...
            ok 5
            
            ---
            Bail out!
          code: 'ERR_TEST_FAILURE'
          stack: |-
            TestContext.<anonymous> (a.mjs:3:71)
            Test.runInAsyncScope (node:async_hooks:214:14)
            Test.run (node:internal/test_runner/test:1047:25)
            Test.start (node:internal/test_runner/test:944:17)
            node:internal/test_runner/test:1440:71
            node:internal/per_context/primordials:466:82
            new Promise (<anonymous>)
            new SafePromise (node:internal/per_context/primordials:435:3)
            node:internal/per_context/primordials:466:9
            Array.map (<anonymous>)
          ...
        # Subtest: sk
        ok 2 - sk # SKIP why
          ---
          duration_ms: 2.818591
          type: 'test'
          ...
        1..2
    not ok 1 - inner
      ---
      duration_ms: 4.817911
      type: 'suite'
      location: 'a.mjs:3:25'
      failureType: 'subtestsFailed'
      error: '1 subtest failed'
      code: 'ERR_TEST_FAILURE'
      stack: |-
        async Promise.all (index 0)
      ...
    # Subtest: todo
    not ok 2 - todo # TODO
      ---
      duration_ms: 2.53672
      type: 'test'
      location: 'a.mjs:3:151'
      failureType: 'testCodeFailure'
      error: 'x'
      code: 'ERR_ASSERTION'
      name: 'AssertionError'
      operator: 'fail'
      stack: |-
        TestContext.<anonymous> (a.mjs:3:185)
        Test.runInAsyncScope (node:async_hooks:214:14)
        Test.run (node:internal/test_runner/test:1047:25)
        Suite.processPendingSubtests (node:internal/test_runner/test:744:18)
        Suite.postRun (node:internal/test_runner/test:1173:19)
        Suite.run (node:internal/test_runner/test:1457:10)
        async Promise.all (index 0)
        async Suite.run (node:internal/test_runner/test:1442:7)
        async Test.processPendingSubtests (node:internal/test_runner/test:744:7)
      ...
    1..2
not ok 2 - outer
  ---
  duration_ms: 9.511559
  type: 'suite'
  location: 'a.mjs:3:1'
  failureType: 'subtestsFailed'
  error: '1 subtest failed'
  code: 'ERR_TEST_FAILURE'
  ...
# Subtest: empty
ok 3 - empty
  ---
  duration_ms: 0.410236
  type: 'suite'
  ...
# Subtest: td
    # Subtest: c
    not ok 1 - c # TODO
      ---
      duration_ms: 0.613318
      type: 'test'
      location: 'a.mjs:5:43'
      failureType: 'testCodeFailure'
      error: '1'
      code: 'ERR_TEST_FAILURE'
      stack: |-
        TestContext.<anonymous> (a.mjs:5:43)
        Test.runInAsyncScope (node:async_hooks:214:14)
      ...
    1..1
ok 4 - td # TODO
  ---
  duration_ms: 2.196529
  type: 'test'
  ...
1..4
# tests 6
# suites 3
# pass 1
# fail 1
# cancelled 0
# skipped 1
# todo 3
# duration_ms 165.359575
