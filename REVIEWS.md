# Reviews

## 2027-01-07, at b78cc10
**No bug found.** Every answer that I saw follows NOTES.md. Some of those answers could still hurt a user, and they're listed below.

### What I tried
All of it went through the Rust crate, by the sample runner or a caller of my own.
- Live suites in Perl's Test::More, Test2 and Node 22, with nesting, TODOs, skips, deaths, TAP inside messages, and names with `#`, `\`, `{` or a newline.
- 42,000 generated lines with runs that end near byte 4,000 or 8,192, against a separate reading of the grammar in Python. Their meanings and their counts of bytes left out all agreed.
- 230,000 random mixes of levels, braces, blocks, headings and bail-outs, each read whole and in small chunks. None panicked, changed with the chunks or showed a line twice. Where no failure was expected, the report had exactly the failed results.
- 21 shapes of large input, at two sizes, such as 400,000 failures, broken subtests or unclosed braces. Time grew in step with the input, and the slowest took under 4 s.
- Two plans in one output, numbers of 0 and 2^63 - 1, NUL, bytes that aren't UTF-8, and color codes.

### For the owner to decide
README.md doesn't warn of the first three.

1. **A passing Test2 suite fails if it has a subtest in a `todo`.** This is what `todo later => sub { run_subtest t => sub { ok 0, 'x' }, {buffered => 1} }` prints with Test2::Tools::Tiny, less its comments:
   ```text
   ok 1 - t { # TODO later
       not ok 1 - x # 
       1..1
   }
   1..1
   ```
   Perl exits with 0, and `prove` passes it. The verdict is `FAIL: planned 1, ran 1; #1 failed`, since only a parent that says `not ok … # TODO` excuses a failure. Should `ok … # TODO` excuse one too?
2. **A passing Node test's output can be reported as another test's diagnostics, with no limit.** Run `node --test --test-reporter=tap a.test.js b.test.js`, where a's last test fails, and b passes and calls `console.log`. Node prints b's lines as comments before b's heading, so they become a's late comments. With 200,000 such lines, a's entry has them all, the report is 25 MB, and the run takes 123 MB. That follows the rule for late comments, but goes against rule 13. Should late comments have a limit?
3. **A suite's dying words are left out of the report if they're comments after a pass.** `use Test::More tests => 2; ok 1; diag "cannot reach db"; exit 1`, run with `--merge`, fails with an empty report. The message belongs to the test that passed, and is only in its event. The same goes for `1..2`, `ok 1`, `  ---`, `not ok 2 - boom`, where the open block takes the rest. Should the last output have these?
4. **Bad suites that pass.** Each of these has exit code 0.
   - `1..1`, `  1..3`, `  ok 1`, `  ok 1`, `ok 1`. The subtest has missing and duplicate numbers, but is indented by two spaces.
   - `1..2`, `ok 1`, `ok connecting`. Debugging text stands in for the missing test.
   - `1..1`, `ok 1 - a {`. The output stops before the subtest.
   - `1..2`, `ok 1 - a {`, `  ---`, `  ...`, `    not ok 1`, `    1..1`, `}`, `not ok 2 # TODO`. The block keeps the braces from opening, so the test beside them excuses the failure.
   - `1..1`, `  Bail out! x`, `ok 1`. A bail-out that's off a level is stray text.
   - `1..1`, `not ok 1#TODO`. A `#` right after the number counts as beginning a word.
5. **Good suites that fail.** Between `ok 1` and `ok 2`, a traceback's `    ok = run()` fails #2, and a separator `  ---` hides it. Text with no newline hides the result after it too.
6. **A failure can lose its explanation.** With `1..2`, `not ok 1`, `why: x`, `ok 2`, the report leaves out `why: x`.
7. **Some output still takes a lot of memory.** A stray line that begins with 200 MB of spaces takes 766 MB through the runner. Two million comments after one `ok` take 245 MB.
8. **The sample runner outwaits a suite that has ended,** for as long as a process that the suite left behind holds its output open.

## 2027-01-07, second review, at 5bc875f
**No bug found.** This one looked at what the first left out: known answers, output that stops early, the Rust calls and the runner.

### What I tried
- 200,000 trees of tests built from known answers, with both kinds of subtest, escapes, shuffled or absent numbers, stray text, blocks and CR LF. The results, their diagnostics, the subtests' counts, `pending()`, the verdict and the report's entries were all right.
- 2.7 million runs of those trees cut short at a byte, and 194,000 with a result, plan or `}` dropped or repeated. The only ones that passed did so as NOTES.md says: an unended `ok` with exit code 0, a `{` or heading with no subtest after it, or a spare `}`.
- The crate with 100,000 readers at once, 32 threads, a reader moved between threads, a 64 KB stack, 300,000 readers finished or dropped, empty and one-byte chunks, and one chunk of 4.4 GB. No answer changed, and nothing leaked.
- Live Perl suites with Test.pm, forks, threads and a nested bail-out, and Node suites with timeouts, failing hooks, filters, late subtests and an early exit.
- The runner on its own output, on one suite printed twice, on a suite that closes its output or hangs, and on buffered C and Python. README.md's Rust example prints what it says.

### For the owner to decide
README.md doesn't warn of any of these.

1. **The sample runner never shows a failure that comes just before a hang.** Run `timeout 2 tap-run sh -c 'printf "1..2\nnot ok 1 - db\n# refused\n"; exec sleep 4'`. It prints nothing at all, since the result is waiting for more diagnostics. SIGINT loses it too, with the report and the verdict. Should the runner show `pending()` while a suite is quiet, or finish when it's interrupted?
2. **A comment printed before a failure goes to the test before it.** With `1..2`, `ok 1`, `# checking sum: got 2, want 3`, `not ok 2 - sum`, the comment is #1's, and #2's entry is empty. This is the first review's third gap, but it hits any suite that explains a test before giving its result.
3. **Calling `pending()` after every line can take minutes.** With `ok 1` and then 20,000 comments, pushed a line at a time, it takes 13 s, and with 50,000 it takes 112 s. Without those calls, that's 16 ms. Only its doc comment says that it's meant for a quiet suite. It also leaves out the lines of a block that's still open.
4. **A suite that buffers its output loses its results when it crashes.** A C program that `puts` `1..3`, `ok 1` and `not ok 2` and then aborts gets `FAIL: ran 0; no plan was printed; killed by signal 6`. With `--merge`, a buffered Python suite's diagnostics on standard error come before all of its results. No reader of a pipe can help that, but README.md could tell suites to flush each line.
5. **A suite that's skipped whole passes without saying so.** For `1..0 # SKIP no database`, the runner prints only `PASS: planned 0, ran 0`. The reason is in the data, but not in the verdict's text.
6. **More places where `prove` disagrees.**
   - `1..1`, `ok 1`, `not ok: cleanup` passes here, with the last line as stray text, and fails in `prove`.
   - Test.pm prints its expected failures in the plan, as in `1..3 todo 2;`, `ok 1`, `not ok 2`, `ok 3`. `prove` passes that. Here it's `FAIL: ran 3; #2 failed; no plan was printed`.
   - Test::More subtests that run at once in forked processes, under Test2::IPC, mix their lines. `prove` passes them, and here they fail with duplicate numbers.
