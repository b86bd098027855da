# Notes

## Open questions
1. **Is a failure inside a TODO parent unexpected?** Perl prints a subtest that's meant to fail with plain `not ok` lines, and puts `# TODO` on the parent alone. So a parent that says `not ok … # TODO` is an expected failure, and the suite can pass. No other parent excuses a failure, and no parent excuses a bad plan or bad numbers at any depth below it.
2. **Is `not ok … # SKIP` a failure?** TAP readers disagree. Here it is, as in Perl's `prove`, since that can't hide a real one.
3. **Where does a diagnostic block end if its `...` is missing?** Nowhere: guessing could count its text as results. It takes in the rest of the output, and the suite fails with the line that the block began on.

## Rules that must always hold
1. A suite with missing or duplicate test numbers never passes, even if every line says ok.
2. An unexpected failure in a subtest fails its parent.
3. Text inside a diagnostic block is never counted as a result.
4. A suite that dies early never passes, and the verdict says which tests are missing.
5. Each result is delivered once, in order, with its own diagnostics, as soon as they're complete.
6. Neither stray text outside a block nor the way that the output is cut into chunks changes a result or the verdict.

## Other rules
- A result, plan, heading or bail-out has to be indented by a multiple of four spaces. Otherwise it's stray text, or a comment if it begins with `#`. Debugging text that is valid TAP, such as `ok then`, counts as TAP.
- Numbers may come in any order. A result with no number goes by its position in its suite.
- Every subtest needs a plan and a parent's result. `1..0` with no results passes. A plan or a heading at the parent's level, before that result, leaves the subtest with no parent, and that fails the suite.
- `ok … # TODO` is an unexpected pass, which doesn't fail the suite.
- Only the first `#` that begins a word can begin a directive, which is TODO, SKIP, SKIPPED or SKIPPING in any case, followed by a blank, a colon or the end of the line.
- A comment belongs to the result before it if it's at that result's level, and the result isn't complete yet. So a comment after a block belongs to no result.
- Stray text is delivered at once, and so can overtake a result that's waiting for diagnostics. Every event has its line number.
- `---` opens a block if it's indented deeper than a result that's waiting, or by 2, 6, 10 and so on. It may be followed by a YAML header (a tag, an anchor, `|` or `>`, and a comment), which begins the block's text. With anything else after it, as in `--- FAIL: x` or `--- {}`, it's stray text. The block ends at a `...` with the same margin. Its text is passed on, and isn't parsed as YAML.
- `# Subtest: name` may be level with the parent or with the subtest. A heading with no subtest under it is harmless, unless the output ends before its result.
- After `Bail out!` at any depth, every line is stray text.
- A nonzero exit code or a signal fails the suite, even after a complete plan.
- A last result or plan with no newline is counted, but fails the suite as cut off unless the exit code is 0. Inside a block or after a bail-out, a last line is neither.
- Blank lines and `TAP version` lines are dropped. Pragmas are stray text, and have no effect.
- Subtests in braces (`ok 1 - name {`), which aren't part of TAP 14, aren't understood: their lines are taken as a subtest of the next result.
