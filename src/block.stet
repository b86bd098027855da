// Collects a diagnostic block, from its `---` to its `...`.

must only panic explicitly

pub type Block {
  pub readonly line: Int,
  pub readonly margin: Text,  // The whitespace before its `---`.
  pub readonly text: Text,
}

// A YAML header begins the text, since it says how to read the rest.
pub fn Block.new(line: Int, opening: Str, header: Str) -> Block {
  Block { line, margin: opening.cut('-').0, text: if header == "" { "" } else { header + "\n" } }
}

// A `...` with any other margin is part of the text, as in a message that was cut short.
pub fn Block.is_closed_by(self, line: Str) -> Bool {
  claim result == (line.trim_end() == @margin + "...")

  line.trim_end().strip_prefix(@margin) == "..."
}

pub fn Block.add_line(edit self, line: Str) {
  claim @text == old @text + line.trim_prefix(@margin) + "\n"

  @text.add(line.trim_prefix(@margin))
  @text.push('\n')
}
