// Shortens a line without changing what `parse` makes of it, apart from its text. A change to what
// `parse` looks at may need one here.

part of syntax

const spaces_and_digits = ascii_set(" \t\r\u{c}0123456789")

// With a zero in front, this is still too many for 64 bits.
const digits_kept = 22

// Once runs are squeezed, these have room for `not ok`, a number and a directive's word, and for a
// description's `{`.
const first_kept = 64
const last_kept = 8

// Returns a short text that means what this start of a line does, whatever comes after it.
pub fn gist_of(text: Str) -> Text {
  claim result.size <= 4200

  body = text.trim_start()
  indent = text.size - body.size
  margin = text.first_bytes(min(indent, source.max_bytes + indent % indent_per_level))
  if after_word(body, "---") is some(header) and body != "---" {
    return "{margin}--- {gist_of_header(header)}"
  }

  words = squeeze(body)
  hash = find_hash(words) else words.size
  "{margin}{ends_of(words[..hash])}{ends_of(words[hash..])}"
}

// A word that's wrong or a comment settles it. Until then, only an unfinished word matters, and no
// more of that than a `|` and its two options.
fn gist_of_header(header: Str) -> Text {
  if not is_yaml_header(header) { return "x" }
  if header.words().any(word => word.starts_with("#")) { return "#" }
  if header.words().last() is some(word) and header.ends_with(word) {
    word.first_bytes(3)
  } else {
    ""
  }
}

// Leaves only the first and last byte of each run of whitespace, and at most one leading zero and
// the first digits of each number.
fn squeeze(text: Str) -> Text {
  var short = "", rest = text
  while rest != "" {
    end = rest.find_in(spaces_and_digits) else rest.size
    short.add(rest[..end])

    (numeral, more) = split_digits(rest[end..])
    significant = numeral.trim_start_chars("0")
    short.add(numeral.last_bytes(significant.size + 1).first_bytes(digits_kept))

    rest = more.trim_start()
    gap = more.first_bytes(more.size - rest.size)
    short.add(gap.first_bytes(1))
    if gap.size > 1 { short.add(gap.last_bytes(1)) }
  }

  short
}

// The `x` keeps the two ends from joining into something new, such as a `#` that begins a word.
fn ends_of(text: Str) -> Text {
  if text.size <= first_kept + last_kept { return text }
  "{text.first_bytes(first_kept)}x{text.last_bytes(last_kept)}"
}
