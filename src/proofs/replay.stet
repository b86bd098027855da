// The lemmas that match reading a line at a time with reading a byte at a time.

part of replay

pub proof fn within_a_line(
  output: [u8],
  more: [u8],
  pipeline: Pipeline,
  line: LineBuffer,
  longer: LineBuffer,
) {
  require replays_to(output, pipeline, line), not more.has('\n'), longer.whole == line.whole + more
  claim replays_to(output + more, pipeline, longer)

  only_the_line_grows(output, more)
}

proof fn only_the_line_grows(output: [u8], more: [u8]) {
  require not more.has('\n')
  claim if replay(output + more) is some(after) {
    replay(output) is some(before)
      and after == Replay { ..before, unfinished_line: after.unfinished_line }
      and after.unfinished_line.whole == before.unfinished_line.whole + more
  }

  if not more.is_empty() { only_the_line_grows(output, more[..more.size - 1]) }
}

pub proof fn ends_a_line(output: [u8], line: LineBuffer, was: Pipeline, now: Pipeline) {
  require replays_to(output, was, line), reads_to(was, line.source(), now)
  claim replays_to(output + ['\n'], now, LineBuffer.new())
}
