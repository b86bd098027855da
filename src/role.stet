// What the parser tells the reporter about each line.

// What a line turned out to be, as far as the report cares. Its events don't say, since a result is
// delivered by a later line, a loose comment has no depth, a result's comments have no lines, and a
// plan that's too large has no event.
pub type Role =
  | result
  | closing_brace     // A `}` that closed braces.
  | divider           // A plan, a heading or a bail-out.
  | comment(Size)     // A loose comment at this depth.
  | own_comment(Int)  // A comment that the pending result took, on this line.
  | other
