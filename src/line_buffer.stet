// Collects one line as it arrives, in memory that only grows with its indentation.

must only panic explicitly

import ./source { Cut, Source, max_bytes }
import ./syntax { gist_of }

const blanks = ascii_set(" \t")

// It holds this many bytes after the indentation, which is well over the size of any gist.
const capacity = 8192

pub type LineBuffer {
  size: Int = 0,     // How many bytes it has been given.
  indent: Size = 0,  // How many of those are the spaces and tabs that begin the line.
  // The line. Whenever a byte doesn't fit, all that's after the indentation gives way to its gist.
  bytes: List<u8> = [],
  start: List<u8> = [],  // What `bytes` had when that first happened.
}

pub fn LineBuffer.new() -> LineBuffer { LineBuffer {} }

pub fn LineBuffer.is_empty(self) -> Bool { @size == 0 }

pub fn LineBuffer.add(edit self, more: [u8]) {
  if @indent == @bytes.size { @indent += more.skip(0, blanks) }
  @size = @size.checked_add(more.size) else panic("no line has 2^63 bytes")

  var rest = more
  while @bytes.size + rest.size > @indent + capacity {
    room = @indent + capacity - @bytes.size
    @bytes.extend(rest[..room])
    rest = rest[room..]
    if @start.is_empty() { @start = @bytes }
    gist = gist_of_bytes(@bytes[@indent..])
    @bytes.truncate(@indent)
    @bytes.extend(gist)
  }

  @bytes.extend(rest)
}

// The line so far, without a carriage return at its end.
pub inline fn LineBuffer.source(self) -> Source {
  line = @bytes.strip_suffix("\r") else @bytes
  size = @size - (@bytes.size - line.size)
  if size > @indent + max_bytes { return Source { text: @gist(), cut: @cut(size) } }
  Source { text: line.utf8_lossy() }
}

pub fn LineBuffer.clear(edit self) {
  @size = 0
  @indent = 0
  @bytes.clear()
  @start.clear()
}

fn LineBuffer.gist(self) -> Text {
  @bytes[..@indent].utf8_lossy() + gist_of_bytes(@bytes[@indent..])
}

fn LineBuffer.cut(self, size: Int) -> Cut {
  start = if @start.is_empty() { @bytes[..] } else { @start[..] }
  end = start_of_char(start, @indent + max_bytes)
  Cut { kept: start[..end].utf8_lossy(), left_out: size - end }
}

// This may split a character, but only ASCII has a part in what a line means.
fn gist_of_bytes(bytes: [u8]) -> Text { gist_of(bytes.utf8_lossy()) }

// Where the character begins that this byte is in. A byte that isn't UTF-8 stands alone.
fn start_of_char(bytes: [u8], at: Size) -> Int {
  for start in at - 3..at {
    if bytes.decode_char(start) is some((_, size)) and start + size > at { return start }
  }

  at
}
