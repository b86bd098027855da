// A line as the parser gets it, and the cut that a very long one is shown with.

must only panic explicitly

// No more of a line is shown than its indentation and this many bytes.
pub const max_bytes = 4000

pub const indentation = ascii_set(" \t")

// The start of a line, with its indentation, and how many bytes came after that.
pub data Cut { kept: Text, left_out: Int }

// `text` says what the line means. If there's a cut, nothing that's shown comes from `text`.
pub data Source { text: Text, cut: Cut? = none }

// The line doesn't include its newline, but may have the carriage return before that.
pub fn Source.of(ended: [u8]) -> Source {
  line = ended.strip_suffix("\r") else ended
  text = line.utf8_lossy()
  limit = line.skip(0, indentation) + max_bytes
  if line.size <= limit { return Source { text } }

  end = start_of_char(line, limit)
  Source { text, cut: Cut { kept: line[..end].utf8_lossy(), left_out: line.size - end } }
}

// The whole line, or else what was kept of it and the mark.
pub fn Source.shown(self) -> Text {
  if @cut is some(cut) { cut.marked(cut.kept) } else { @text }
}

// Ends the text that the cut falls in.
pub fn Cut.marked(self, text: Str) -> Text { "{text} (bytes left out: {@left_out})" }

// Where the character begins that this byte is in. A byte that isn't UTF-8 stands alone.
fn start_of_char(bytes: [u8], at: Size) -> Int {
  for start in at - 3..at {
    if bytes.decode_char(start) is some((_, size)) and start + size > at { return start }
  }

  at
}
