// Says what one line of output is, without looking at the lines around it.

must only panic explicitly

part gist

import ./source { Cut, Source }

// Each level of subtests is indented by this many spaces.
pub const indent_per_level = 4

// A diagnostic block is indented by this many spaces more than its result.
pub const block_indent = 2

const blanks = ascii_set(" \t")
const directive_ends = ascii_set(" \t:")
const digits = ascii_set("0123456789")

// What follows the `#` on a result's line, with the reason that it gives.
pub type Directive = skip(Text) | todo(Text)

// A line that begins with `ok` or `not ok`.
pub data TestLine {
  is_ok: Bool,
  number: Number = :absent,
  description: Text = "",
  ends_in_brace: Bool = false,  // Whether the description's last word is `{`.
  directive: Directive? = none,
}

pub type Number = given(Int) | absent | too_large

// A line such as `1..5`. The count is none if it doesn't fit in an Int.
pub data PlanLine { count: Int?, comment: Text = "" }

pub type Kind =
  | test_line(TestLine)
  | plan(PlanLine)
  | heading(Text)  // `# Subtest: name`
  | comment(Text)
  | bail_out(Text)
  | block_start(Text)  // `---`, and the YAML header that follows it, if there is one
  | closing_brace
  | misindented_failure  // A `not ok` with no TODO, which would be a result if it were on a level
  | version
  | blank
  | stray

// The indent is the count of spaces and tabs that the line begins with.
pub data Line { indent: Size, kind: Kind }

pub fn Line.depth(self) -> Size { @indent / indent_per_level }

spec fn begins_with_word(text: [u8], word: [u8]) -> Bool {
  word.is_prefix_of(text) and text.get(word.size) is none | some(' ' | '\t')
}

// Whether the line begins with the words `not ok`, after any indentation at all.
pub spec fn says_not_ok(text: Str) -> Bool {
  begins_with_word(text.trim_start().trim_end(), "not ok")
}

pub fn parse(text: Str) -> Line {
  spec words = text.trim_start().trim_end()
  spec is_level = result.indent % 4 == 0 and every at in 0..result.indent { text.get(at) == ' ' }

  claim result.indent == text.size - text.trim_start().size

  // A block can only start at the word `---`, and the rest of that line is kept.
  claim if words == "---" { result.kind == :block_start("") }
  claim if result.kind is :block_start(header) {
    begins_with_word(words, "---") and header == words[3..].trim_start()
  }

  // A result is a line on a level that begins with `ok` or `not ok`, and it says which.
  claim (result.kind is :test_line(TestLine { is_ok: true, .. }))
    == (is_level and begins_with_word(words, "ok"))
  claim (result.kind is :test_line(TestLine { is_ok: false, .. }))
    == (is_level and begins_with_word(words, "not ok"))

  claim if result.kind is :test_line(line) {
    line.ends_in_brace == (before_brace(line.description) is not none)
  }

  // Off a level, `not ok` is a failure too, unless it has a directive.
  claim if result.kind is :misindented_failure { says_not_ok(text) and not is_level }
  claim if says_not_ok(text) and not text.has('#') {
    result.kind is :test_line(TestLine { directive: none, .. }) | :misindented_failure
  }

  // Nothing else that can affect the verdict is recognized off a level, or without its first word.
  claim if result.kind is :plan(_) { is_level and words.starts_with("1..") }
  claim if result.kind is :heading(_) { is_level and words.starts_with("# Subtest") }
  claim if result.kind is :bail_out(_) { is_level and words.starts_with_no_case_ascii("bail out!") }

  claim (result.kind is :closing_brace) == (is_level and words == "}")

  // A line that begins with `#` is a comment or a heading, and a comment keeps all of its text.
  claim (result.kind is :comment(_) | :heading(_)) == words.starts_with("#")
  claim if result.kind is :comment(comment) {
    text.trim_start() == "#" + comment or text.trim_start() == "# " + comment
  }

  body = text.trim_start()
  indent = text.size - body.size
  is_on_a_level = indent % indent_per_level == 0 and text.bytes.skip(0, " ") == indent
  Line { indent, kind: kind_of(body, is_on_a_level) }
}

// Whether the two are the same, apart from their text.
spec fn Kind.means(self, other: Kind) -> Bool {
  match self {
    :test_line(one) => other is :test_line(line)
      and (one.is_ok, one.number, one.ends_in_brace)
        == (line.is_ok, line.number, line.ends_in_brace)
      and (one.directive is none) == (line.directive is none)
      and (one.directive is some(:todo(_))) == (line.directive is some(:todo(_)))
    :plan(one) => other is :plan(plan) and one.count == plan.count
    :heading(_) => other is :heading(_)
    :comment(_) => other is :comment(_)
    :bail_out(_) => other is :bail_out(_)
    :block_start(_) => other is :block_start(_)
    else => self == other
  }
}

// What the whole line means, with only the text that's shown.
pub fn read(source: Source) -> Line {
  claim result.indent == parse(source.text).indent and result.kind.means(parse(source.text).kind)
  claim if source.cut is none { result == parse(source.text) }

  line = parse(source.text)
  cut = source.cut else return line
  Line { indent: line.indent, kind: with_cut(line.kind, cut) }
}

// Returns the rest of a description whose last word is `{`.
pub fn before_brace(description: Str) -> Str? {
  claim (result is not none)
    == (description == `{` or description.ends_with(` {`) or description.ends_with("\t\{"))
  claim if result is some(name) { name == description[..description.size - 1].trim_end() }

  rest = try description.strip_suffix(`{`)
  if rest == "" or blanks.has(rest[rest.size - 1]) { rest.trim_end() } else { none }
}

// Apart from a failure, only a line that's indented to a level can affect the verdict, so that most
// debugging text can't.
fn kind_of(unindented: Str, is_on_a_level: Bool) -> Kind {
  body = unindented.trim_end()
  if body == "" { return :blank }
  if after_word(body, "---") is some(rest) and is_yaml_header(rest) { return :block_start(rest) }
  if unindented.strip_prefix("#") is some(comment) {
    if is_on_a_level and subtest_name(comment) is some(name) { return :heading(unescape(name)) }
    return :comment(comment.trim_prefix(" "))
  }

  if not is_on_a_level {
    return if is_failure(body) { :misindented_failure } else { :stray }
  }

  if after_word(body, "ok") is some(rest) { return :test_line(parse_test(true, rest)) }
  if after_word(body, "not ok") is some(rest) { return :test_line(parse_test(false, rest)) }
  if body == "}" { return :closing_brace }
  if parse_plan(body) is some(plan) { return :plan(plan) }
  if after_any_case(body, "bail out!") is some(reason) { return :bail_out(unescape(reason.trim())) }
  if after_word(body, "TAP version") is some(number) and number.to_u64() is not none {
    return :version
  }

  :stray
}

// Takes the line's text again from what was kept, which may stop before that text begins.
fn with_cut(kind: Kind, cut: Cut) -> Kind {
  kept = cut.kept.trim_start()
  match kind {
    :test_line(line) => :test_line(test_with_cut(line, cut))
    :plan(plan) => :plan(PlanLine { ..plan, comment: cut.marked(unescape(after(kept, "#"))) })
    :heading(_) => :heading(cut.marked(unescape(after(kept, ":"))))
    :comment(_) => :comment(cut.marked(kept.trim_prefix("#").trim_prefix(" ")))
    :bail_out(_) => :bail_out(cut.marked(unescape(after(kept, "!"))))
    :block_start(_) => :block_start(cut.marked(after(kept, "---")))
    :closing_brace | :misindented_failure | :version | :blank | :stray => kind
  }
}

fn test_with_cut(line: TestLine, cut: Cut) -> TestLine {
  words = split_digits(after(cut.kept, "ok")).1.trim_start()
  if line.directive is some(directive) and find_hash(words) is some(at) {
    reason = cut.marked(unescape(split_word(words[at + 1..].trim_start()).1))
    description = description_of(words[..at].trim())
    return TestLine { ..line, description, directive: directive.with_reason(reason) }
  }

  directive = line.directive.map(directive => directive.with_reason(""))
  TestLine { ..line, description: cut.marked(description_of(words)), directive }
}

fn Directive.with_reason(self, take reason: Text) -> Directive {
  match self {
    :skip(_) => :skip(reason)
    :todo(_) => :todo(reason)
  }
}

fn is_failure(body: Str) -> Bool {
  after_word(body, "not ok") is some(rest)
    and parse_test(false, rest).directive is not some(:todo(_))
}

// Whether each word, judged alone, is a tag, an anchor, a `|` or a `>`, up to any comment. Taking
// any text would let a debugging line such as `--- FAIL: x` or `--- a/file` hide the rest of the
// output.
fn is_yaml_header(text: Str) -> Bool {
  // The proof that `parse` reads a bare `---` as a block's start needs this. Without the claim it
  // has to find that out from the loop, which it doesn't do reliably.
  claim if text == "" { result }

  for word in text.words() {
    if word.starts_with("#") { break }
    is_tag_or_anchor = word[0] is '!' | '&'
    is_scalar_style = word[0] is '|' | '>' and are_scalar_options(word.bytes[1..])
    if not is_tag_or_anchor and not is_scalar_style { return false }
  }

  true
}

// At most one sign and one digit, in either order.
fn are_scalar_options(options: [u8]) -> Bool {
  options is [] | ['+' | '-' | '1'..='9'] | ['+' | '-', '1'..='9'] | ['1'..='9', '+' | '-']
}

fn subtest_name(comment: Str) -> Str? {
  if comment.trim_end() == " Subtest" { return "" }
  (try comment.strip_prefix(" Subtest:")).trim()
}

fn parse_plan(body: Str) -> PlanLine? {
  (count, rest) = split_digits(try body.strip_prefix("1.."))
  if count == "" { return none }
  comment = if rest == "" { "" } else { try rest.trim().strip_prefix("#") }
  PlanLine { count: count.to_int(), comment: unescape(comment.trim()) }
}

// Parses what follows `ok` or `not ok`.
fn parse_test(is_ok: Bool, text: Str) -> TestLine {
  claim text.has('#') or result.directive is none
  claim result.ends_in_brace == (before_brace(result.description) is not none)

  (numeral, rest) = split_digits(text)
  number: Number = match numeral.to_int() {
    some(value) => :given(value)
    none => if numeral == "" { :absent } else { :too_large }
  }

  (words, directive) = split_directive(rest.trim())
  description = description_of(words)
  ends_in_brace = before_brace(description) is not none
  TestLine { is_ok, number, description, ends_in_brace, directive }
}

fn description_of(words: Str) -> Text { unescape(after_word(words, "-") else words) }

fn split_directive(text: Str) -> (Str, Directive?) {
  claim text.has('#') or result.1 is none

  if find_hash(text) is some(at) and parse_directive(text[at + 1..].trim()) is some(directive) {
    return (text[..at].trim(), directive)
  }

  (text, none)
}

// Only the first `#` that begins a word can begin a directive, so neither `\#` nor the `#` in
// `page.html#todo` can excuse a failure.
fn find_hash(text: Str) -> Size? {
  claim if result is some(at) { text.get(at) == '#' }

  for at, byte in text.bytes {
    if byte == '#' and (at == 0 or blanks.has(text[at - 1])) { return at }
  }

  none
}

fn parse_directive(text: Str) -> Directive? {
  (word, reason) = split_word(text)
  match word.lower_ascii() {
    "todo" => :todo(unescape(reason))
    "skip" | "skipped" | "skipping" => :skip(unescape(reason))
    else => none
  }
}

// Splits a directive's word from its reason.
fn split_word(text: Str) -> (Str, Str) {
  end = text.find_in(directive_ends) else text.size
  (text[..end], text[end..].trim_prefix(":").trim_start())
}

// Turns `\#` into `#` and `\\` into `\`, and keeps any other backslash.
fn unescape(text: Str) -> Text {
  if not text.has('\\') { return text }
  text.split_text(`\\`).map(part => part.replace(`\#`, "#")).join(`\`)
}

fn split_digits(text: Str) -> (Str, Str) {
  end = text.skip(0, digits)
  (text[..end], text[end..])
}

// Returns the rest of the text, if it begins with the whole word.
fn after_word(text: Str, word: Str) -> Str? {
  rest = try text.strip_prefix(word)
  if rest == "" or blanks.has(rest[0]) { rest.trim_start() } else { none }
}

// Returns the words after the first place that the text has this sign, if it has it at all.
fn after(text: Str, sign: Str) -> Str { (text.cut_text(sign).1 else "").trim_start() }

fn after_any_case(text: Str, prefix: Str) -> Str? {
  start = text.first_bytes(prefix.size)
  if start.equals_no_case_ascii(prefix) { text.strip_prefix(start) } else { none }
}
