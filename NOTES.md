# Notes

## Open questions
1. **Is a failure inside a TODO parent unexpected?** Perl prints a subtest that's meant to fail with plain `not ok` lines, and puts `# TODO` on the parent alone. So a parent that says `not ok … # TODO` is an expected failure, and the suite can pass. No other parent excuses a failure, and no parent excuses a bad plan or bad numbers.
2. **Is `not ok … # SKIP` a failure?** TAP readers disagree. Here it is, as in Perl's `prove`, since that can't hide a real one.
3. **Where does a diagnostic block end if its `...` is missing?** Nowhere: guessing could count its text as results. It takes in the rest of the output, and the suite fails with the line that the block began on.

## Rules that must always hold
1. A suite with missing or duplicate test numbers never passes, even if every line says ok.
2. An unexpected failure in a subtest fails its parent.
3. Text inside a diagnostic block is never counted as a result.
4. A suite that dies early never passes, and the verdict says which tests are missing.
5. Each result is delivered once, in order, with its own diagnostics, as soon as they're complete.
6. Neither stray text nor the way that the output is cut into chunks changes a result or the verdict.
