//! Pushes output that's far larger, longer or deeper than usual through the built library.
use stet_tap::{Event, Exit, Problem, Reader, Span, Verdict};

/// Returns the count of results, and the verdict.
fn read(output: &str) -> (usize, Verdict) {
    let count = |events: &[Event]| {
        events
            .iter()
            .filter(|event| matches!(event, Event::Result(_)))
            .count()
    };
    let mut reader = Reader::new().unwrap();
    let pushed: usize = output
        .as_bytes()
        .chunks(4096)
        .map(|chunk| count(&reader.push(chunk).unwrap()))
        .sum();
    let ending = reader.finish(&Exit::Code(0)).unwrap();
    (pushed + count(&ending.events), ending.verdict)
}

#[test]
fn one_gap_is_found_among_a_million_results_in_reverse() {
    let numbers = (1..=1_000_000).rev().filter(|&number| number != 777);
    let lines: String = numbers
        .map(|number| format!("ok {number}\n  ---\n  ms: 1\n  ...\n"))
        .collect();
    let (results, verdict) = read(&format!("1..1000000\n{lines}"));
    assert_eq!(results, 999_999);
    assert_eq!(
        verdict.suite.problems,
        [Problem::Missing(vec![Span {
            first: 777,
            last: 777
        }])]
    );
}

#[test]
fn a_failure_rises_through_two_thousand_levels() {
    let level = |depth| format!("{0}ok 1\n{0}1..1\n", "    ".repeat(depth));
    let lines: String = (0..2000).rev().map(level).collect();
    assert!(read(&lines).1.passed);

    let (results, verdict) = read(&lines.replacen("ok", "not ok", 1));
    assert_eq!(
        (results, verdict.passed, verdict.suite.failed),
        (2000, false, vec![1])
    );
}

#[test]
fn long_lines_and_long_diagnostics_are_read() {
    let description = r"x \# ".repeat(4_000_000);
    let comments = "# why\n".repeat(1_000_000);
    let block = "  ok 2\n".repeat(1_000_000);
    let (results, verdict) = read(&format!(
        "1..1\nok 1 {description}\n{comments}  ---\n{block}  ...\n"
    ));
    assert_eq!((results, verdict.passed), (1, true));
}

#[test]
fn two_thousand_levels_of_braces_pass_only_if_they_are_closed() {
    let margin = |depth| "    ".repeat(depth);
    let opening: String = (0..2000)
        .map(|depth| format!("{0}1..1\n{0}ok 1 {{\n", margin(depth)))
        .chain([format!("{}1..0\n", margin(2000))])
        .collect();
    let closing: String = (0..2000).rev().map(|depth| margin(depth) + "}\n").collect();
    let (results, verdict) = read(&format!("{opening}{closing}"));
    assert_eq!((results, verdict.passed), (2000, true));

    let (results, verdict) = read(&opening);
    assert_eq!((results, verdict.suite.failed), (2000, vec![1]));
}

#[test]
fn a_million_subtests_in_braces_are_read() {
    let lines = "ok - a {\n    ok\n    1..1\n}\n".repeat(1_000_000);
    let (results, verdict) = read(&format!("{lines}1..1000000\n"));
    assert_eq!((results, verdict.passed), (2_000_000, true));
}
