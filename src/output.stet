// Keeps the end of the debugging text that a test printed.

must only panic explicitly

import ./events { Excerpt }

const max_lines = 50

pub type OutputLine =
  | stray(Excerpt)
  | comment(Excerpt)  // Without its `#`.

// The last lines of some output, in the order that they came, and the count of those before them.
pub data Output { left_out: Int = 0, lines: List<OutputLine> = [] }

fn OutputLine.number(self) -> Int {
  match self {
    :stray(excerpt) | :comment(excerpt) => excerpt.line
  }
}

pub spec fn OutputLine.says(self, text: Text) -> Bool {
  match self {
    :stray(excerpt) | :comment(excerpt) => excerpt.text == text
  }
}

// How many of its lines say this.
pub spec fn Output.times(self, text: Text) -> Int { @lines.count(line => line.says(text)) }

// Whether it has the last 50 of the earlier output's lines and these, and counts the rest.
spec fn Output.goes_on_from(self, earlier: Output, lines: [OutputLine], left_out: Int) -> Bool {
  all = earlier.lines + lines
  dropped = max(all.size - 50, 0)
  @lines == all[dropped..] and @left_out == earlier.left_out + left_out + dropped
}

pub fn Output.add(edit self, take line: OutputLine) {
  claim if (old @lines).size <= 50 { @goes_on_from(old self, [old line], 0) }
  claim every text: Text {
    @times(text) <= (old self).times(text) + if (old line).says(text) { 1 } else { 0 }
  }

  @lines.push(line)
  @trim()
}

// Adds a line that later ones may have overtaken, in its place among them.
pub fn Output.insert(edit self, take line: OutputLine) {
  spec lines = old @lines

  claim if lines.size <= 50 {
    any at in 0..=lines.size {
      (at == 0 or lines[at - 1].number() < (old line).number())
        and (at == lines.size or (old line).number() <= lines[at].number())
        and @goes_on_from(
          Output { ..old self, lines: [] },
          lines[..at] + [old line] + lines[at..],
          0,
        )
    }
  }

  claim every text: Text {
    @times(text) <= (old self).times(text) + if (old line).says(text) { 1 } else { 0 }
  }

  at = @lines.partition_point(each => each.number() < line.number())
  @lines.insert(at, line)
  @trim()
}

// Leaves out the first line, if the one that was just added is one too many.
fn Output.trim(edit self) {
  if @lines.size > max_lines {
    _ = @lines.remove(0)
    @left_out += 1
  }
}

// Lines are only left out of `later` if it's full, and then it pushes out all of these.
pub fn Output.append(edit self, take later: Output) {
  claim if (old @lines).size <= 50 {
    @goes_on_from(old self, (old later).lines, (old later).left_out)
  }

  claim every text: Text {
    @times(text) <= (old self).times(text) + (old later).times(text)
  }

  @left_out = @left_out.checked_add(later.left_out) else panic("no output has 2^63 lines")
  spec first = later
  for at, line in take later.lines {
    invariant every text: Text {
      @times(text) <= (old self).times(text) + first.lines[..at].count(each => each.says(text))
    }

    @add(line)
  }
}
