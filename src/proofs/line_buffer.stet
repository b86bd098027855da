// The lemma that lets a LineBuffer take many bytes at once.

part of line_buffer

proof fn holds_what_fits(body: [u8], more: [u8]) {
  require buffered(body).size + more.size <= capacity
  claim buffered(body + more) == buffered(body) + more

  if not more.is_empty() { holds_what_fits(body, more[..more.size - 1]) }
}
