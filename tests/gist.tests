// Compares the gist of a line with the line itself.

import /src/block { Block }
import /src/syntax { gist_of }

// All that the parser takes from a line, apart from its text.
fn meaning(text: Str) -> Text {
  line = syntax.parse(text)
  kind = match line.kind {
    :test_line(result) => {
      directive = match result.directive {
        some(:skip(_)) => "skip"
        some(:todo(_)) => "todo"
        none => "none"
      }

      "result {result.is_ok} {result.number} {directive} {result.ends_in_brace}"
    }
    :plan(plan) => "plan {plan.count else -1}"
    :heading(_) => "heading"
    :comment(_) => "comment"
    :bail_out(_) => "bail-out"
    :block_start(_) => "block {Block.new(1, text, "").margin}"
    :blank => return "blank"
    else => "{line.kind}"
  }

  margin = text[..line.indent]
  "{line.indent} {kind} {Block.new(1, "{margin}---", "").is_closed_by(text)}"
}

const openings: List<Text> = [
  "", "ok", "ok 1", "not ok ", "  not ok ", "1..", "1..2", "#", "# Subtest", "Bail out!", "---",
  "  --- ", "  ...", "}", "TAP version ",
]

const pieces: List<Text> = [
  " ",
  "\t",
  "\r",
  "\u{c}",
  "\u{b}",
  "0",
  "1",
  "a",
  "é",
  "#",
  " # ",
  "TODO",
  "skipping",
  ":",
  `{`,
  ` {`,
  "-",
  `\`,
  "!",
  " |",
]

type Piece = Int where 0 <= it < 20

// A piece, and whether it's repeated often enough to be shortened.
type Runs = List<(Piece, Bool)> where it.size <= 8

fn texts_of(runs: Runs) -> List<Text> {
  runs.map(((piece, is_long)) => pieces[piece].repeat(if is_long { 80 } else { 1 }))
}

test "a gist means what its line does, however often it's taken on the way" (runs: Runs) {
  for opening in openings {
    var line = copy opening, gist = gist_of(opening)
    for text in texts_of(runs) {
      line.add(text)
      expect meaning(gist + text) == meaning(line)
      gist = gist_of(gist + text)
      expect meaning(gist) == meaning(line)
    }
  }
}

test "a gist may be taken at any byte of a line" {
  long = "a b".repeat(30)
  gap = " \r\t".repeat(3)
  line = each(
    "not ok{gap}000{"9".repeat(30)}{gap}#{gap}skipping\r{gap}",
    "not ok{gap}000{"9".repeat(30)}{gap}#{gap}skipping\r{gap}{long}",
    "ok 0009223372036854775807 {long}{gap}\{{gap}#{gap}todo: {long}",
    "ok {long}#TODO {long} # a {long} # TODO {long} \{{gap}",
    "ok {"a".repeat(60)} {long}#TODO ab",
    "1..{"1".repeat(90)}{gap}# {long}",
    "1..{"1".repeat(90)}x",
    "TAP version 00018446744073709551615",
    "TAP version 000184467440737095516150",
    "--- !tag &anchor |+1{gap}# {long}",
    "--- !tag |{"1".repeat(90)}0",
    "--- |+-",
    "--- >1-1 # a",
    "----",
  )

  for at in 0..=line.size {
    expect meaning(gist_of(line[..at]) + line[at..]) == meaning(line)
  }
}

test "a margin of carriage returns keeps its first 4,000 bytes, and its size modulo 4" {
  extra = each(0..8)
  expect gist_of("{"\r".repeat(4000 + extra)}---") == "{"\r".repeat(4000 + extra % 4)}---"
}
