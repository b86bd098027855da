# Reviews

## 2027-01-07, at b78cc10
**No bug found.** Every answer that I saw follows NOTES.md. Some of those answers could still hurt a user, and they're listed below.

### What I tried
All of it went through the Rust crate, by the sample runner or a caller of my own.
- Live suites in Perl's Test::More, Test2 and Node 22, with nesting, TODOs, skips, deaths, TAP inside messages, and names with `#`, `\`, `{` or a newline.
- 42,000 generated lines with runs that end near byte 4,000 or 8,192, against a separate reading of the grammar in Python. Their meanings and their counts of bytes left out all agreed.
- 230,000 random mixes of levels, braces, blocks, headings and bail-outs, each read whole and in small chunks. None panicked, changed with the chunks or showed a line twice. Where no failure was expected, the report had exactly the failed results.
- 21 shapes of large input, at two sizes, such as 400,000 failures, broken subtests or unclosed braces. Time grew in step with the input, and the slowest took under 4 s.
- Two plans in one output, numbers of 0 and 2^63 - 1, NUL, bytes that aren't UTF-8, and color codes.

### For the owner to decide
README.md doesn't warn of the first three.

1. **A passing Test2 suite fails if it has a subtest in a `todo`.** This is what `todo later => sub { run_subtest t => sub { ok 0, 'x' }, {buffered => 1} }` prints with Test2::Tools::Tiny, less its comments:
   ```text
   ok 1 - t { # TODO later
       not ok 1 - x # 
       1..1
   }
   1..1
   ```
   Perl exits with 0, and `prove` passes it. The verdict is `FAIL: planned 1, ran 1; #1 failed`, since only a parent that says `not ok … # TODO` excuses a failure. Should `ok … # TODO` excuse one too?
2. **A passing Node test's output can be reported as another test's diagnostics, with no limit.** Run `node --test --test-reporter=tap a.test.js b.test.js`, where a's last test fails, and b passes and calls `console.log`. Node prints b's lines as comments before b's heading, so they become a's late comments. With 200,000 such lines, a's entry has them all, the report is 25 MB, and the run takes 123 MB. That follows the rule for late comments, but goes against rule 13. Should late comments have a limit?
3. **A suite's dying words are left out of the report if they're comments after a pass.** `use Test::More tests => 2; ok 1; diag "cannot reach db"; exit 1`, run with `--merge`, fails with an empty report. The message belongs to the test that passed, and is only in its event. The same goes for `1..2`, `ok 1`, `  ---`, `not ok 2 - boom`, where the open block takes the rest. Should the last output have these?
4. **Bad suites that pass.** Each of these has exit code 0.
   - `1..1`, `  1..3`, `  ok 1`, `  ok 1`, `ok 1`. The subtest has missing and duplicate numbers, but is indented by two spaces.
   - `1..2`, `ok 1`, `ok connecting`. Debugging text stands in for the missing test.
   - `1..1`, `ok 1 - a {`. The output stops before the subtest.
   - `1..2`, `ok 1 - a {`, `  ---`, `  ...`, `    not ok 1`, `    1..1`, `}`, `not ok 2 # TODO`. The block keeps the braces from opening, so the test beside them excuses the failure.
   - `1..1`, `  Bail out! x`, `ok 1`. A bail-out that's off a level is stray text.
   - `1..1`, `not ok 1#TODO`. A `#` right after the number counts as beginning a word.
5. **Good suites that fail.** Between `ok 1` and `ok 2`, a traceback's `    ok = run()` fails #2, and a separator `  ---` hides it. Text with no newline hides the result after it too.
6. **A failure can lose its explanation.** With `1..2`, `not ok 1`, `why: x`, `ok 2`, the report leaves out `why: x`.
7. **Some output still takes a lot of memory.** A stray line that begins with 200 MB of spaces takes 766 MB through the runner. Two million comments after one `ok` take 245 MB.
8. **The sample runner outwaits a suite that has ended,** for as long as a process that the suite left behind holds its output open.
