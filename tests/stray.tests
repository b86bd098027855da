// Puts stray text into any sequence of lines, which needn't be good TAP. Stray text is proved to
// change only the line number, and this tests that nothing else depends on that number.

import /src/events { Event }
import /src/parser { Exit }
import /tap { Ending, Reader }
import ./helpers { read_all }

table Kind | text: Str {
  ok       | "ok"
  not_ok   | "not ok"
  numbered | "ok 2"
  todo     | "not ok # TODO"
  plan     | "1..1"
  heading  | "# Subtest: a"
  comment  | "# why"
  opening  | "  ---"
  closing  | "  ..."
  bail_out | "Bail out!"
}

type Depth = Int where 0 <= it <= 2
data Line { depth: Depth, kind: Kind }

const strays: List<Text> = ["x = 3", "okay", "  not ok", "\tok 1", "---", "  ...", "1..2..3"]
type Stray = Int where 0 <= it < 7

// All that the events and the verdict say, apart from stray text and line numbers.
fn outline(ending: Ending) -> Text {
  events = ending.events.filter_map(event => if event is :stray(_) { none } else { shown(event) })
  "{events.join("\n")}\n{ending.verdict}".split_text("line ")
    .map(part => part.trim_start_chars(ascii_set("0123456789")))
    .join("line")
}

fn shown(event: Event) -> Text {
  match event {
    :result(found) => {
      subtest = found.subtest.map(summary => "{summary}") else ""
      diagnostics = "{found.comments} {found.block else "no block"}"
      "result {found.depth} {found.number} {found.outcome.name} {diagnostics} {subtest}"
    }
    :plan(plan) => "plan {plan.depth} {plan.count}"
    :heading(heading) => "heading {heading.depth} {heading.name}"
    :comment(excerpt) => "comment {excerpt.text}"
    :block(excerpt) => "block {excerpt.text}"
    :bail_out(excerpt) => "bail-out {excerpt.text}"
    :stray(excerpt) => "stray {excerpt.text}"
  }
}

// A block says nothing until it ends, and anywhere else stray text is delivered at once.
fn is_in_block(output: Str) -> Bool {
  var reader = Reader.new()
  _ = reader.push(output)
  reader.push("probe\n").is_empty()
}

test "stray text changes nothing but line numbers" (lines: List<(Stray?, Line)>, exit: Exit) {
  var clean = "", noisy = ""
  for (stray, line) in lines {
    if stray is some(at) and not is_in_block(clean) { noisy.add("{strays[at]}\n") }
    text = "{"    ".repeat(line.depth)}{line.kind.text}\n"
    clean.add(text)
    noisy.add(text)
  }

  expect outline(read_all(noisy, exit)) == outline(read_all(clean, exit))
}
