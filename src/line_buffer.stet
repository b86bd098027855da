// Collects one line as it arrives, in memory that only grows with its indentation.

must only panic explicitly

part proofs/line_buffer

import ./source { Cut, Source, max_bytes }
import ./syntax { gist_of }

const blanks = ascii_set(" \t")

// It holds this many bytes after the indentation, which is well over the size of any gist.
const capacity = 8192

pub type LineBuffer {
  size: Size = 0,    // How many bytes it has been given.
  indent: Size = 0,  // How many of those are the spaces and tabs that begin the line.
  // The line. Whenever a byte doesn't fit, all that's after the indentation gives way to its gist.
  bytes: List<u8> = [],
  start: List<u8> = [],  // What `bytes` had when that first happened.
  pub readonly whole: ProofOnly<List<u8>> = proof_only([]),  // All that it has been given.
}
  claim @size == @whole.size and @indent == @whole.skip(0, blanks)
  // What it holds depends on the line alone, and doesn't grow with it.
  claim @bytes == @whole[..@indent] + buffered(@whole[@indent..])
  claim @start == if @size > @indent + capacity { @whole[..@indent + capacity] } else { [] }
  claim @bytes.size <= @indent + 8192 and @start.size <= @indent + 8192

// What it holds after the indentation, if it's given these bytes one at a time.
spec fn buffered(body: [u8]) -> [u8] {
  claim if body.size <= capacity { result == body } else { not result.is_empty() }
  claim result.last() == body.last()

  last = body.last() else return []
  before = buffered(body[..body.size - 1])
  if before.size == capacity and gist_of_bytes(before) returns gist { return gist.bytes + [last] }
  before + [last]
}

pub fn LineBuffer.new() -> LineBuffer {
  claim result.whole.is_empty()

  LineBuffer {}
}

pub fn LineBuffer.is_empty(self) -> Bool { @size == 0 }

// What's left of a short text after the line so far, if the line is its start.
pub fn LineBuffer.rest_of(self, text: [u8]) -> [u8]? {
  proved require text.size <= capacity
  claim result == text.strip_prefix(@whole)

  if @size <= text.size { text.strip_prefix(@bytes) } else { none }
}

pub fn LineBuffer.add(edit self, more: [u8]) {
  claim @whole == old @whole + more

  var rest = more
  while not rest.is_empty() { rest = rest[@add_some(rest)..] }
}

// Makes room if it's full, adds as much as fits, and returns how much that was.
fn LineBuffer.add_some(edit self, more: [u8]) -> Size {
  proved require not more.is_empty()
  claim 0 < result <= more.size and @whole == old @whole + more[..result]

  spec body = @whole[@indent..]
  if @indent == @bytes.size { @indent += more.skip(0, blanks) }
  if @bytes.size == @indent + capacity {
    if @start.is_empty() { @start = @bytes }
    gist = gist_of_bytes(@bytes[@indent..])
    @bytes.truncate(@indent)
    @bytes.extend(gist)
  }

  part = more.first_items(@indent + capacity - @bytes.size)
  @bytes.extend(part)
  @size = Size.of(@size + part.size) else panic("no line has 2^56 bytes")
  @whole = proof_only(@whole + part)

  // If it was full, the first byte is the one that made it take a gist.
  proof if (old @bytes).size == @indent + capacity {
    holds_what_fits(body + [more[0]], part[1..])
  } else if old @indent < old @size {
    holds_what_fits(body, part)
  }

  part.size
}

// The line so far, without a carriage return at its end.
pub inline fn LineBuffer.source(self) -> Source {
  spec whole = @whole.strip_suffix("\r") else @whole
  spec limit = whole.skip(0, blanks) + 4000

  // A line within the limit is passed on whole.
  claim (result.cut is none) == (whole.size <= limit)
  claim if result.cut is none { result.text == whole.utf8_lossy() }

  // Any other keeps its start, up to the limit or the character across it, and counts all the rest.
  claim if result.cut is some(cut) {
    end = whole.size - cut.left_out
    is_start_of_char(whole, end, limit) and cut.kept == whole[..end].utf8_lossy()
  }

  line = @bytes.strip_suffix("\r") else @bytes
  size = @size - (@bytes.size - line.size)
  if size > @indent + max_bytes { return Source { text: @gist(), cut: @cut(size) } }
  Source { text: line.utf8_lossy() }
}

pub fn LineBuffer.clear(edit self) {
  claim @whole.is_empty()

  @whole = proof_only([])
  @size = 0
  @indent = 0
  @bytes.clear()
  @start.clear()
}

fn LineBuffer.gist(self) -> Text {
  @bytes[..@indent].utf8_lossy() + gist_of_bytes(@bytes[@indent..])
}

fn LineBuffer.cut(self, size: Size) -> Cut {
  proved require @indent + max_bytes < size <= @size

  start = if @start.is_empty() { @bytes[..] } else { @start[..] }
  end = start_of_char(start, @indent + max_bytes)
  Cut { kept: start[..end].utf8_lossy(), left_out: size - end }
}

// This may split a character, but only ASCII has a part in what a line means.
fn gist_of_bytes(bytes: [u8]) -> Text { gist_of(bytes.utf8_lossy()) }

spec fn is_across(bytes: [u8], start: Int, at: Int) -> Bool {
  0 <= start < at < bytes.size
    and utf8_whole(bytes, start)
    and start + utf8_width(bytes[start]) > at
}

spec fn is_start_of_char(bytes: [u8], start: Int, at: Int) -> Bool {
  is_across(bytes, start, at)
    or (start == at and every other in at - 3..at { not is_across(bytes, other, at) })
}

// Where the character begins that this byte is in. A byte that isn't UTF-8 stands alone.
fn start_of_char(bytes: [u8], at: Size) -> Int {
  proved require at < bytes.size
  claim is_start_of_char(bytes, result, at)

  for start in at - 3..at {
    if bytes.decode_char(start) is some((_, size)) and start + size > at { return start }
  }

  at
}
