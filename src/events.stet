// What the reader hands to its caller while a suite is running. Lines are counted from 1.

import ./summary { Outcome }

pub data TestResult {
  line: Int,
  // How many subtests it's inside.
  depth: Size,
  // The number on the line, or the result's position in its suite if it has none that's usable.
  number: Int,
  description: Text,
  outcome: Outcome,
  // What follows SKIP or TODO, if the line has either.
  reason: Text?,
  // The comments that follow it, each without its `#`.
  comments: List<Text> = [],
  // The lines of its diagnostic block, without their margin. They're usually YAML.
  block: Text? = none,
}

// A line such as `1..5`.
pub data Plan { line: Int, count: Int, comment: Text }

// Some text, and the line that it begins on.
pub data Excerpt { line: Int, text: Text }

pub type Event =
  | result(TestResult)
  | plan(Plan)
  | comment(Excerpt)   // A comment that belongs to no result, without its `#`.
  | block(Excerpt)     // A diagnostic block that belongs to no result.
  | stray(Excerpt)     // A line that isn't TAP, or that comes after a bail-out.
  | bail_out(Excerpt)  // The suite has given up for this reason, so its process can be stopped.
