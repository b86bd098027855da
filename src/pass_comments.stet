// A comment after a pass may be about what comes next, so the report treats it as output too. That
// has to wait until the result is delivered, since it could still open braces or fail.

must only panic explicitly

import ./events { Excerpt, TestResult }
import ./output { Output }
import ./role { Role }

// Where the pending result's comments were printed, since its event only has their text.
pub type PassComments { lines: List<Int> = [] }

pub fn PassComments.new() -> PassComments { PassComments {} }

// Takes in a line's role, after any results that the line delivered.
pub fn PassComments.follow(edit self, role: Role) {
  match role {
    :result | :closing_brace | :divider => @lines.clear()  // What was pending no longer is.
    :own_comment(line) => @lines.push(line)
    :comment(_) | :other => {}
  }
}

// Puts a delivered result's comments in their places in the output, if it passed or was skipped.
pub fn PassComments.add_to(self, edit output: Output, delivered: TestResult) {
  claim if (old output).lines.size <= 50 { output.lines.size <= 50 }
  claim every text: Text {
    output.times(text) <= (old output).times(text) + delivered.times_loose(text)
  }

  if delivered.outcome is :failed | :expected_failure { return }

  // A parent of braces is only pending again from its `}`, so the lines are those of its last
  // comments. Any others came before its subtest, and are never output.
  early = Size.of(delivered.comments.size - @lines.size) else panic("each line has a comment")
  for at, text in delivered.comments[early..] {
    output.insert(:comment(Excerpt { line: @lines[at], text }))
  }
}
