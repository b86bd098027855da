// Keeps the end of the debugging text that a test printed.

must only panic explicitly

import ./events { Excerpt }

const max_lines = 50

pub type OutputLine =
  | stray(Excerpt)
  | comment(Excerpt)  // Without its `#`.

// The last lines of some output, in the order that they came, and the count of those before them.
pub data Output { left_out: Int = 0, lines: List<OutputLine> = [] }

pub fn Output.add(edit self, take line: OutputLine) {
  if @lines.size >= max_lines {
    _ = @lines.remove(0)
    @left_out += 1
  }

  @lines.push(line)
}

// Lines are only left out of `later` if it's full, and then it pushes out all of these.
pub fn Output.append(edit self, take later: Output) {
  @left_out = @left_out.checked_add(later.left_out) else panic("no output has 2^63 lines")
  for line in take later.lines { @add(line) }
}
