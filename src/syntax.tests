fn kind(text: Str) -> Kind { parse(text).kind }

fn test_line(text: Str) -> TestLine {
  :test_line(line) = kind(text) else panic("not a result")
  line
}

test "a result has a status, and may have a number and a description" {
  expect test_line("ok") == TestLine { is_ok: true }
  expect test_line("not ok 7") == TestLine { is_ok: false, number: :given(7) }
  expect test_line("ok - 3 mugs") == TestLine { is_ok: true, description: "3 mugs" }
  expect test_line("ok\t2  café ")
    == TestLine { is_ok: true, number: :given(2), description: "café" }
  expect test_line("ok 1 -1 is negative").description == "-1 is negative"
  expect test_line("ok 1: first").number == :given(1)
  expect test_line("ok 9223372036854775807").number == :given(Int.max_value())
  expect test_line("ok 9223372036854775808").number == :too_large
}

test "a directive is split from the description" {
  expect test_line("ok 1 - net # SKIP no route").description == "net"
  expect test_line("ok 1 - net # SKIP no route").directive == :skip("no route")
  expect test_line("ok # Skipped: slow").directive == :skip("slow")
  expect test_line("ok - net\t# skipping\tslow").directive == :skip("slow")
  expect test_line("not ok 1 #todo").directive == :todo("")
  expect test_line(`not ok 1 - a \# b # ToDo: issue \#4`).directive == :todo("issue #4")
}

test "a directive's colon needs no space after it" {
  expect test_line("ok 1 # SKIP:no db").directive == :skip("no db")
  expect test_line("not ok 1 # TODO:later").directive == :todo("later")
}

test "a directive and its reason read back, however they're spelled" (text: Text) {
  word = each("TODO", "todo", "SKIP", "Skipped", "skipping")
  reason = "<{text}>"
  escaped = reason.replace(`\`, `\\`).replace("#", `\#`)
  line = test_line("ok 1 - net #{each("", " ")}{word}{each(" ", "\t", ":", ": ")}{escaped}")
  expect line.description == "net"
  expect line.directive == if word.lower_ascii() == "todo" { :todo(reason) } else { :skip(reason) }
}

test "text that only resembles a directive stays in the description" {
  description = each("page.html#todo", "a # todos are listed", "a # TODO-list", "a # b # TODO")
  expect test_line("not ok - {description}") == TestLine { is_ok: false, description }
  expect test_line(`not ok - a \# TODO`) == TestLine { is_ok: false, description: "a # TODO" }
}

test "only a blank, a colon or the line's end ends a directive's word" {
  word = each("TODO", "skip", "Skipped", "skipping")
  next = Char(u8(each(0..=255)))
  is_directive = test_line("not ok 1 # {word}{next}x").directive is not none
  expect is_directive == (next is ' ' | '\t' | ':')
}

test "an escaped description reads back the same" (text: Text) {
  description = "<{text}>"
  escaped = description.replace(`\`, `\\`).replace("#", `\#`)
  expect test_line("ok 1 - {escaped} # SKIP").description == description
}

test "any number is read as it's written" (number: u64, padding: u8) {
  numeral = "{"0".repeat(padding % 3)}{number}"
  value = Int.of(number)
  expect test_line("not ok {numeral} - 7 mugs").number
    == if value is some(given) { :given(given) } else { :too_large }
  expect kind("1..{numeral}") == :plan(PlanLine { count: value })
}

test "no description excuses a failure, unless it has a `#` that begins a word" (text: Text) {
  description = "{text}#TODO".replace("#", "x#")
  expect test_line("not ok 1 - {description}").directive is none
}

test kind {
  "1..3"                    => :plan(PlanLine { count: 3, comment: "" })
  "1..0 # SKIP no database" => :plan(PlanLine { count: 0, comment: "SKIP no database" })
  "1..99999999999999999999" => :plan(PlanLine { count: none, comment: "" })
  "# Subtest: parsing"      => :heading("parsing")
  "# Subtest"               => :heading("")
  "# Subtest "              => :heading("")
  "# Subtests are fun"      => :comment("Subtests are fun")
  "  #   got: 3"            => :comment("  got: 3")
  "# ok 1"                  => :comment("ok 1")
  "Bail out!  no disk"      => :bail_out("no disk")
  "    BAIL OUT!"           => :bail_out("")
  "  --- "                  => :block_start("")
  "  ---  !!str |-"         => :block_start("!!str |-")
  "  ..."                   => :stray
  "TAP version 14"          => :version
  " \t"                     => :blank
}

test "escapes are read in a heading, a bail-out and a plan's comment" {
  expect kind(`# Subtest: issue \#4`) == :heading("issue #4")
  expect kind(`Bail out! issue \#4`) == :bail_out("issue #4")
  expect kind(`1..0 # SKIP until issue \#4 is mended`)
    == :plan(PlanLine { count: 0, comment: "SKIP until issue #4 is mended" })
}

test "text that only resembles TAP is stray" {
  text = each(
    "okay",
    "ok: 1",
    "OK 1",
    "not okay",
    "  ok 1",
    "\t\t\t\tok 1",
    "1..",
    "1..3 of 9",
    "2..3",
    "1..2.5",
    "--- FAIL",
    "    --- FAIL: TestSums (0.00s)",
    "  --- a/file.txt",
    "  --- >> entering",
    "  --- | ---",
    "  --- !! warning !!",
    "  ----------",
    "  ---#",
    "TAP version next",
    "Bail oué!",
  )
  expect kind(text) == :stray
}

test "only a tag, an anchor, a scalar's style or a comment may follow a block's `---`" {
  first = Char(u8(each('!'..='~')))
  line = "  --- {each("", "!tag ")}{first}"
  expect (kind(line) is :block_start(_)) == (first is '!' | '&' | '|' | '>' | '#')
  expect (kind("{line}text") is :block_start(_)) == (first is '!' | '&' | '#')
}

test "only a sign or a digit from 1 to 9 may be joined to a header's `|` or `>`" {
  option = Char(u8(each('!'..='~')))
  line = "  --- {each("|", ">")}{option}"
  expect (kind(line) is :block_start(_)) == (option is '+' | '-' | '1'..='9')
}

test "four spaces are one level" {
  expect parse("ok").depth() == 0
  expect parse("        ok").depth() == 2
}
