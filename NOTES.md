# Notes

## Open questions
3. **Can debugging text look like TAP?** Then it counts as TAP. `ok connecting` can stand in for a missing last test and **pass** the suite, a Python traceback's `    ok = run()` fails the next test, and a comment such as `# Subtest: x` ends a result's diagnostics. Text with no newline hides the result that's printed after it, which is then missing. Requiring a number on each result would stop the first two, but TAP doesn't require one.
4. **Is a failure inside a TODO parent unexpected?** Perl prints a subtest that's meant to fail with plain `not ok` lines, and puts `# TODO` on the parent alone. So a parent that says `not ok … # TODO` is an expected failure, and the suite can pass. No other parent excuses a failure, and no parent excuses a bad plan or bad numbers at any depth below it.
5. **Is `not ok … # SKIP` a failure?** TAP readers disagree. Here it is, as in Perl's `prove`, since that can't hide a real one. Node prints it for a test that skips and then throws, and passes that test.
6. **Where does a diagnostic block end if its `...` is missing?** Nowhere: guessing could count its text as results. It takes in the rest of the output, and the suite fails with the line that the block began on. An indented separator such as `  ---` or `  --- # part 2` does that too.
7. **Should a comment after a block belong to that block's result?** Here it belongs to none, so that the result is delivered as soon as its block ends. Node prints `t.diagnostic` messages there, and they arrive as loose comments.
8. **Is a result still a subtest's parent if a plan or a heading at its own level comes between them?** Here it isn't. The subtest has no parent, which fails the suite, but that result keeps its own outcome even if the subtest failed.
9. **Are `# TODO(ann)` and `# SKIP, no db` directives?** Perl's `prove` says so. Here they're part of the description, so that text such as `# TODO-list` can't excuse a failure. The cost is that such a TODO fails, and such a SKIP is counted as a pass.
10. **Should the sample runner stop when a suite dies, if a process that it started still holds its output open?** It waits for the output to end, so a server that's left behind delays the verdict until it exits. Stopping sooner could lose output that's still on its way, as through `tee`.

## Rules that must always hold
1. A suite with missing or duplicate test numbers never passes, even if every line says ok.
2. An unexpected failure in a subtest fails its parent.
3. Text inside a diagnostic block is never a result, a closing brace or a wrongly indented failure.
4. A suite that dies early never passes, and the verdict says which tests are missing.
5. Each result is delivered once, in order, with its own diagnostics, as soon as they're complete. A parent comes after its subtest's results, even if its line came first.
6. Neither a line of stray text outside a block nor the way that the output is cut into chunks changes a result or the verdict. The one exception is a `not ok` that's indented wrongly, which fails the suite.
7. A failure in a subtest in braces fails the test that opened them, under the usual rule for a TODO, and never a test beside it.
8. A suite with braces that were never closed doesn't pass.

## Other rules
- A result, plan, heading or bail-out has to be indented by a multiple of four spaces. Otherwise it's stray text, or a comment if it begins with `#`.
- Outside a block and before any bail-out, a line that would be a `not ok` result without a TODO, but for its indentation, fails the suite. It changes no result, and is passed on as stray text. The verdict names only the first.
- Numbers may come in any order. A result with no number goes by its position in its suite. Any digits right after `ok` are its number, even in `ok 64-bit sums`.
- Every subtest needs a plan and a parent's result. `1..0` with no results passes.
- `ok … # TODO` is an unexpected pass, which doesn't fail the suite.
- Only the first `#` that begins a word can begin a directive, which is TODO, SKIP, SKIPPED or SKIPPING in any case, followed by a blank, a colon or the end of the line.
- A comment belongs to the result before it if it's at that result's level, and the result isn't complete yet. Its text is kept whole, apart from the `#` and one space after it.
- Stray text is delivered at once, and so can overtake a result that's waiting for diagnostics. Every event has its line number.
- `---` opens a block if it's indented deeper than a result that's waiting, or by 2, 6, 10 and so on. It may be followed by a YAML header (a tag, an anchor, `|` or `>`, and a comment), which begins the block's text. With anything else after it, as in `--- FAIL: x` or `--- {}`, it's stray text. The block ends at a `...` with the same margin. Its text is passed on, and isn't parsed as YAML.
- `# Subtest: name` may be level with the parent or with the subtest. One that's deeper than every open suite is taken to be level with its subtest. A heading with no subtest under it is harmless, unless no result or plan follows it.
- A result opens braces if its description ends in the word `{`, it isn't already a subtest's parent, and it's still waiting for diagnostics when a deeper result, plan or heading comes. Otherwise the `{` is just text. A `}` alone on a line, at that result's level and outside a block, closes them, and any other `}` is stray text. Braces nest, and mix with the other kind of subtest.
- The result that opened braces is their subtest's parent. Its description loses the `{` and names the subtest, which no heading does. It keeps its line number, which is the subtest's too, and any comments from before the subtest's first line. It takes more diagnostics after the `}`, as if its line stood there.
- If a bail-out, the end of the output, a result, plan or heading at the parent's level or above, or the `}` of outer braces comes before the `}`, the subtest never finished. Its parent is delivered at once as failed, even if it's a TODO. The problem is listed in the parent's suite, and the subtest's summary only says what the subtest printed.
- Braces that have opened hold a subtest, which needs a plan even if it only printed a heading.
- After `Bail out!` at any depth, every line is stray text.
- A nonzero exit code or a signal fails the suite, even after a complete plan.
- A last result or plan with no newline is counted, but fails the suite as cut off unless the exit code is 0. Inside a block or after a bail-out, a last line is neither. A last `}` closes its braces, and isn't cut off.
- A byte order mark or a color code at the start of a line makes it stray text.
- Blank lines and `TAP version` lines are dropped. Pragmas are stray text, and have no effect.
