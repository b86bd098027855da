// What failed in a run and why, and how to put that in words.

must only panic explicitly

import ./output { Output }
import ./summary { Unfinished, subtest_label }

// A result's number and description.
pub data TestName { number: Int, description: Text }

// A subtest that a failure is in, or the result that failed.
pub type PathStep =
  | test(TestName)          // The result, or a subtest's parent.
  | unfinished(Unfinished)  // A subtest that never got a parent.

pub PathStep is Shown {
  fn text(self) -> Text {
    match self {
      :test(name) => if name.description == "" {
        "#{name.number}"
      } else {
        "#{name.number} {name.description}"
      }
      :unfinished(subtest) => subtest_label(subtest.name, subtest.line)
    }
  }
}

// A result that failed, and that no expected failure excuses.
pub data Failure {
  line: Int,
  // The subtests that it's in, outermost first, and then the result itself.
  path: List<PathStep> = [],
  // The stray lines, loose comments and comments of passes from before its line, and then from
  // before its `}`.
  output: Output = Output {},
  // Its diagnostics are its comments, the lines of its block, and the first 50 comments after that.
  comments: List<Text> = [],
  block: List<Text> = [],
  late_comments: List<Text> = [],
  // How many more there were. They're output, as other loose comments are.
  more_comments: Int = 0,
}

// It's empty if the suite passed. Every line of its text ends with a newline.
pub data Report {
  // In the order that their results were delivered.
  entries: List<Failure> = [],
  // What came after the last result or closing brace.
  last_output: Output = Output {},
}

// How many times it has this text as output or as a late comment.
pub spec fn Failure.times(self, text: Text) -> Int {
  @output.times(text) + @late_comments.count(comment => comment == text)
}

pub spec fn Report.times(self, text: Text) -> Int {
  @entries.sum(entry => entry.times(text)) + @last_output.times(text)
}

pub Report is Shown {
  fn text(self) -> Text {
    var text = ""
    for entry in @entries {
      text.add("failed: {entry.path.map(step => "{step}").join(" > ")} (line {entry.line})\n")
      write_output(entry.output, edit text)
      for line in entry.comments + entry.block + entry.late_comments { text.add("  | {line}\n") }
      if entry.more_comments > 0 { text.add("  (more comments: {entry.more_comments})\n") }
    }

    if not @last_output.lines.is_empty() { text.add("last output:\n") }
    write_output(@last_output, edit text)
    text
  }
}

fn write_output(output: Output, edit text: Text) {
  if output.left_out > 0 { text.add("  (lines left out: {output.left_out})\n") }
  for line in output.lines {
    match line {
      :stray(stray) => text.add("  ? {stray.text}\n")
      :comment(comment) => text.add("  # {comment.text}\n")
    }
  }
}
