test "no line fills more than the buffer, whatever it might turn out to be" {
  opening = each("\r", "# ", "not ok ", "ok - a # ", "1..", "--- ", "--- !", "...", "}")
  filler = each("x", "0", "1", " ", "\r", " !", "é #")
  var buffer = LineBuffer.new()
  buffer.add("  {opening}")
  buffer.add(filler.repeat(30_000))
  expect buffer.bytes.size <= 2 + capacity and buffer.start.size == 2 + capacity
}
