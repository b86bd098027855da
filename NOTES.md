# Notes

## Rules that must always hold
1. A suite with missing or duplicate test numbers never passes, even if every line says ok, and no TODO excuses them.
2. An unexpected failure in a subtest fails its parent and the suite, unless it's under a parent that's marked TODO. The parent of a subtest in braces is the test that opened them, and never a test beside it.
3. Text inside a diagnostic block is never a result, a closing brace or a wrongly indented failure.
4. A suite that dies early or leaves braces unclosed never passes, and the verdict says which tests are missing.
5. Each result is delivered once, in order, with its own diagnostics, as soon as they're complete. A parent comes after its subtest's results, even if its line came first.
6. The way that the output is cut into chunks changes no result, and neither the report nor the verdict. Stray text outside a block changes no result either, and only changes the verdict if it's a `not ok` that's indented wrongly, which fails the suite.
7. The report has each failure that no expected failure excuses exactly once, and no other result. It shows no line of output or diagnostics in two places.
8. A failure's path names the tests that it ran in, and never a test beside them.
9. Memory doesn't grow with the output or diagnostics of tests that have passed, with two exceptions. A result holds its own diagnostics until it's delivered, and a failure with no block takes the next test's log as its comments.
10. A line is read whole, with no mark, unless it has over 4,000 bytes after its indentation. Then no more than those are shown, and a mark says exactly how many bytes were left out.

## Other rules
### Lines
- A result, plan, heading or bail-out has to be on a level, which means indented by a multiple of four spaces. Otherwise it's stray text, or a comment if it begins with `#`.
- Outside a block and before any bail-out, a line that would be a `not ok` result without a TODO, but for its indentation, is a wrongly indented failure. It's passed on as stray text, and the verdict gives the first one's line.
- Numbers may come in any order. A result with no number goes by its position in its suite. Any digits right after `ok` are its number, even in `ok 64-bit sums`.
- Only the first `#` that begins a word can begin a directive, which is TODO, SKIP, SKIPPED or SKIPPING in any case, followed by a blank, a colon or the end of the line. So `# TODO(ann)` and `# SKIP, no db` are part of the description.
- `not ok … # SKIP` is a failure, though Node prints it for a test that skips and then throws, and passes that test.
- `ok … # TODO` is an unexpected pass, unless its subtest didn't pass. An unexpected pass doesn't fail the suite.
- Stray text is delivered at once, and so can overtake a result that's waiting for diagnostics. Every event has its line number.
- Blank lines and `TAP version` lines are dropped. Pragmas are stray text, and so is every line after a `Bail out!` on any level.
- A last result or plan with no newline is counted, but fails the suite as cut off unless the exit code is 0. Inside a block or after a bail-out, a last line is neither. A last `}` closes its braces, and isn't cut off.
- One byte order mark (EF BB BF) at the very start of the output is read as if it weren't there, so it isn't among the first line's 4,000 bytes. Any other, or a color code, at the start of a line makes it stray text.

### Diagnostics
- A result is complete when its block ends, or else at the next result, plan, heading, bail-out, `}` that closes braces or block that isn't its own.
- A comment belongs to the result before it if it's at that result's level, and the result isn't complete yet. Any other is a *loose comment*, and is an event of its own. A comment's text only loses the `#` and one space after it.
- `---` opens a block if it's indented deeper than a result that's waiting, or by 2, 6, 10 and so on. The block's *margin* is the whitespace before the `---`, and it ends at the next `...` with that margin. If there's none, the suite fails with the line that the block began on. Its text is passed on, and isn't parsed as YAML.
- The `---` may be followed by a YAML header, which begins the block's text. Each word of a header is judged alone, so `--- > > >` opens a block. A word may be a tag, an anchor, the start of a comment, or a `|` or `>` joined to at most one `+` or `-` and at most one digit from 1 to 9, in either order. With any other word, as in `--- FAIL: x`, `--- {}` or `--- >---`, the line is stray text.

### Subtests
- Every subtest needs a plan and a parent's result, even one in braces that only printed a heading. `1..0` with no results passes.
- A result isn't a subtest's parent if a plan or a heading at its own level comes between them. The subtest then has no parent, which fails the suite as unfinished, and that result keeps its own outcome.
- A TODO parent whose subtest has a failed result is an expected failure, whether it says `ok` or `not ok`. No parent excuses a bad plan, bad numbers or unclosed braces at any depth below it.
- Outside braces, `# Subtest: name` may be level with the parent or with the subtest. One that's deeper than every open suite is taken to be level with its subtest. A heading with no subtest under it is harmless, unless no result or plan follows it.
- A subtest with no heading or braces begins on its first result or plan, or where its own subtest does if that prints first. A deeper heading with nothing under it begins the subtest around it if a plan or a heading comes next, but not if a result does. The verdict, the report and the data all give that line.
- A result opens braces if its description ends in the word `{`, it isn't already a subtest's parent, and it's still waiting for diagnostics when a deeper result, plan or heading comes. Otherwise the `{` is just text. A `}` alone on a line, at that result's level and outside a block, closes them, and any other `}` is stray text. Braces nest, and mix with the other kind of subtest.
- The description of a result that opened braces loses the `{` and names the subtest, which no heading does. A heading at that subtest's level names the next level down. The result keeps its line number, which is the subtest's too, and any comments from before the subtest's first line. It takes more diagnostics after the `}`, as if its line stood there.
- Braces are unclosed if a bail-out, the end of the output, a result, plan or heading at the parent's level or above, or the `}` of outer braces comes before their `}`. The parent is delivered at once as failed, even if it's a TODO. The parent's suite lists the subtest as unfinished, and the subtest's summary only says what the subtest printed.

### Long lines
- A line's 4,000 bytes don't include the spaces and tabs that begin it, or its line ending. A character that the cut would split is left out whole. Bytes count as they came, before escapes are read and before any that aren't UTF-8 become U+FFFD.
- The cut only changes what's shown. What a line is, its number, its count, its directive and its `{` go by the whole line. So a `# TODO` past the cut still counts, and a `...` with text past the cut closes no block.
- The text that the cut falls in keeps all that comes before the cut, even blanks or a `{`, and ends with a space and `(bytes left out: N)`. N counts all of the line's bytes that weren't kept.
- A cut in a result falls in its reason if the directive's `#` was kept, and otherwise in its description, which leaves any reason empty. In a plan it falls in the comment. A `}`, a `...` and a line that's dropped show no text, and so no mark.
- A line of any length takes about 16 KB as it's read, apart from its indentation. So if carriage returns or form feeds take a margin over 4,000 bytes, only those 4,000 and its size modulo 4 count.

### The report
- Each result that's delivered as failed has an entry, parents too, in the order of delivery. A failure anywhere under a parent that's delivered as an expected failure has none. A suite that passes has an empty report.
- A path has a step for each subtest that the result is in, outermost first, and then one for the result. A subtest's step is its parent's number and description, whatever its heading says. One with no parent goes by the verdict's words for it. A level that the indentation skipped only has a step if the verdict counts it as a subtest.
- A loose comment at a failed result's level is its *late comment*, if it comes before the next result, plan, heading, bail-out or `}` that closes braces. A parent of braces takes them after its `}`, and an expected failure has none.
- An entry's diagnostics are all of its comments and its block's lines, and its first 50 late comments, which are left out with it if it's excused. Any after those are ordinary loose comments, which the entry only counts.
- Each stray line, and each other loose comment, is *output* of the next result's line, at any depth. If a `}` closes braces first, it's added to their parent's output. If neither follows, it's part of the last output.
- The comments of a result that's delivered as passed, skipped or an unexpected pass are output too, just as loose comments on their lines would be. Those of a failure or an expected failure never are, and nor are those that a parent of braces has from before its subtest's first line.
- Each entry, and the last output, keeps its last 50 lines of output, and counts the rest. The output of a result with no entry is left out, and so is a block that has no result.
- In the text, an entry begins `failed: PATH (line N)`, and the last output, if there's any, begins `last output:`. Under either come `(lines left out: N)` if any were, the output after `? ` or `# `, the diagnostics after `| `, and `(more comments: N)` if there were over 50 late ones, each indented by two spaces. An empty line keeps the space after its mark.
