// Any output at all can be read, and the way that it's cut into chunks makes no difference.

import ./helpers { read_all, read_chunks, read_in_chunks }

test "a chunk may end anywhere" {
  output = "1..2\r\nok 1 - café\r\nnot ok 2".bytes
  cut = each(0..=output.size)
  expect read_chunks([output[..cut], output[cut..]]) == read_all(output)
}

const pieces: List<Text> = [
  "\n",
  "\nok",
  "\nnot ok",
  "\n1..",
  "\n    ",
  "\n    ok",
  "\n        ok",
  "\n    1..",
  "\n  ---",
  "\n  ...",
  "\n# Subtest",
  "#",
  " 1",
  "1",
  " # TODO",
  "é",
  "\r",
  "Bail out!",
  ` {`,
  "\n}",
  "}",
]

type Piece = Int where 0 <= it < 21

test "any output is read the same, byte by byte or all at once" (chosen: List<Piece>) {
  output = chosen.map(piece => pieces[piece]).join("")
  expect read_in_chunks(output, 1) == read_all(output)
}

test "any output is read the same after a byte order mark" (chosen: List<Piece>, size: u8) {
  output = each("1..1", "ok", "") + chosen.map(piece => pieces[piece]).join("")
  expect read_in_chunks("\u{feff}{output}", Int(size) + 1) == read_all(output)
}

test "any bytes get a verdict that can be shown" (output: [u8]) {
  expect not "{read_all(output).verdict}".is_empty()
}
