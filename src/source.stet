// A line as the parser gets it, and the cut that a very long one is shown with.

must only panic explicitly

// No more of a line is shown than its indentation and this many bytes.
pub const max_bytes = 4000

// The start of a line, with its indentation, and how many bytes came after that.
pub data Cut { kept: Text, left_out: Int }

// `text` is the line. If there's a cut, it's only the line's gist, which is never shown.
pub data Source { text: Text, cut: Cut? = none }

// The whole line, or else what was kept of it and the mark.
pub fn Source.shown(self) -> Text {
  if @cut is some(cut) { cut.marked(cut.kept) } else { @text }
}

// Ends the text that the cut falls in.
pub fn Cut.marked(self, text: Str) -> Text { "{text} (bytes left out: {@left_out})" }
