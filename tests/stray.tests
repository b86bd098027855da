// Puts stray text into any sequence of lines, which needn't be good TAP. Stray text is proved to
// change only the line number, and this tests that nothing else depends on that number.

import /src/events { Event }
import /src/verdict { Exit }
import /tap { Ending, Reader }
import ./helpers { read_all }

table Kind | text: Str {
  ok       | "ok"
  not_ok   | "not ok"
  numbered | "ok 2"
  todo     | "not ok # TODO"
  parent   | `ok - a {`
  brace    | "}"
  plan     | "1..1"
  heading  | "# Subtest: a"
  comment  | "# why"
  opening  | "  ---"
  closing  | "  ..."
  bail_out | "Bail out!"
}

type Depth = Int where 0 <= it <= 2
data Line { depth: Depth, kind: Kind }

const strays: List<Text> = [
  "x = 3", "okay", "  not ok # TODO", "\tok 1", "---", "  ...", "1..2..3", " }",
]

type Stray = Int where 0 <= it < 8

fn without_strays(events: [Event]) -> List<Event> { events.filter(event => event is not :stray(_)) }

// All that the events and the verdict say, apart from stray text and line numbers.
fn substance_of(ending: Ending) -> Text {
  events = without_strays(ending.events).map(shown)
  "{events.join("\n")}\n{ending.verdict}".split_text("line ")
    .map(part => part.trim_start_chars(ascii_set("0123456789")))
    .join("line")
}

fn shown(event: Event) -> Text {
  match event {
    :result(found) => {
      subtest = found.subtest.map(summary => "{summary}") else ""
      diagnostics = "{found.comments} {found.block else "no block"}"
      "result {found.depth} {found.number} {found.outcome.name} {diagnostics} {subtest}"
    }
    :plan(plan) => "plan {plan.depth} {plan.count}"
    :heading(heading) => "heading {heading.depth} {heading.name}"
    :comment(excerpt) => "comment {excerpt.text}"
    :block(excerpt) => "block {excerpt.text}"
    :bail_out(excerpt) => "bail-out {excerpt.text}"
    :stray(excerpt) => "stray {excerpt.text}"
  }
}

// A block says nothing until it ends, and anywhere else stray text is delivered at once.
fn is_in_block(output: Str) -> Bool {
  var reader = Reader.new()
  _ = reader.push(output)
  reader.push("probe\n").is_empty()
}

test "stray text changes nothing but line numbers" (lines: List<(Stray?, Line)>, exit: Exit) {
  var clean = "", noisy = ""
  for (stray, line) in lines {
    if stray is some(at) and not is_in_block(clean) { noisy.add("{strays[at]}\n") }
    text = "{"    ".repeat(line.depth)}{line.kind.text}\n"
    clean.add(text)
    noisy.add(text)
  }

  expect substance_of(read_all(noisy, exit)) == substance_of(read_all(clean, exit))
}

const failures: List<Text> = [
  "not ok",
  "not ok 2 - x",
  "not ok\t1 ",
  "not ok # SKIP",
  `not ok - a \# TODO`,
  `not ok - a {`,
]

type Failure = Int where 0 <= it < 6

// A failure whose margin is some spaces and tabs that don't make a level.
data Misindented { tabs: List<Bool>, failure: Failure }

fn Misindented.margin(self) -> Text {
  margin = @tabs.map(is_tab => if is_tab { "\t" } else { " " }).join("")
  if margin.has('\t') or margin.size % 4 != 0 { margin } else { margin + " " }
}

test "a failure off a level only fails the suite" (lines: List<(Misindented?, Line)>, exit: Exit) {
  var harmless = "", failing = "", first: Int? = none
  for (misindented, line) in lines {
    if misindented is some(extra) and not is_in_block(harmless) {
      has_bailed_out = read_all(harmless).events.any(event => event is :bail_out(_))
      if first is none and not has_bailed_out { first = harmless.count("\n") + 1 }
      harmless.add("x = 3\n")
      failing.add("{extra.margin()}{failures[extra.failure]}\n")
    }

    text = "{"    ".repeat(line.depth)}{line.kind.text}\n"
    harmless.add(text)
    failing.add(text)
  }

  without = read_all(harmless, exit)
  found = read_all(failing, exit)
  expect without_strays(found.events) == without_strays(without.events)
  expect found.events.size == without.events.size
  expect found.verdict.passed == (without.verdict.passed and first is none)

  reason = first.map(line => {
    "; the \"not ok\" on line {line} isn't indented by a multiple of four spaces"
  })

  expect "{found.verdict}".count("not ok") == if first is none { 0 } else { 1 }
  if reason is some(words) {
    expect "{found.verdict}".replace(words, "") == "{without.verdict}".replace("PASS", "FAIL")
  }
}
