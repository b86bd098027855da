//! Pushes output that's far larger, longer or deeper than usual through the built library.
use stet_tap::{
    Event, Excerpt, Exit, Failure, Output, OutputLine, PathStep, Problem, Reader, Report, Span,
    TestName, Verdict,
};

/// Returns the count of results, and the verdict.
fn read(output: &str) -> (usize, Verdict) {
    let count = |events: &[Event]| {
        events
            .iter()
            .filter(|event| matches!(event, Event::Result(_)))
            .count()
    };
    let mut reader = Reader::new().unwrap();
    let pushed: usize = output
        .as_bytes()
        .chunks(4096)
        .map(|chunk| count(&reader.push(chunk).unwrap()))
        .sum();
    let ending = reader.finish(&Exit::Code(0)).unwrap();
    (pushed + count(&ending.events), ending.verdict)
}

#[test]
fn one_gap_is_found_among_a_million_results_in_reverse() {
    let numbers = (1..=1_000_000).rev().filter(|&number| number != 777);
    let lines: String = numbers
        .map(|number| format!("ok {number}\n  ---\n  ms: 1\n  ...\n"))
        .collect();
    let (results, verdict) = read(&format!("1..1000000\n{lines}"));
    assert_eq!(results, 999_999);
    assert_eq!(
        verdict.suite.problems,
        [Problem::Missing(vec![Span {
            first: 777,
            last: 777
        }])]
    );
}

#[test]
fn a_failure_rises_through_two_thousand_levels() {
    let level = |depth| format!("{0}ok 1\n{0}1..1\n", "    ".repeat(depth));
    let lines: String = (0..2000).rev().map(level).collect();
    assert!(read(&lines).1.passed);

    let (results, verdict) = read(&lines.replacen("ok", "not ok", 1));
    assert_eq!(
        (results, verdict.passed, verdict.suite.failed),
        (2000, false, vec![1])
    );
}

#[test]
fn long_lines_and_long_diagnostics_are_read() {
    let description = r"x \# ".repeat(4_000_000);
    let comments = "# why\n".repeat(1_000_000);
    let block = "  ok 2\n".repeat(1_000_000);
    let (results, verdict) = read(&format!(
        "1..1\nok 1 {description}\n{comments}  ---\n{block}  ...\n"
    ));
    assert_eq!((results, verdict.passed), (1, true));
}

#[test]
fn two_thousand_levels_of_braces_pass_only_if_they_are_closed() {
    let margin = |depth| "    ".repeat(depth);
    let opening: String = (0..2000)
        .map(|depth| format!("{0}1..1\n{0}ok 1 {{\n", margin(depth)))
        .chain([format!("{}1..0\n", margin(2000))])
        .collect();
    let closing: String = (0..2000).rev().map(|depth| margin(depth) + "}\n").collect();
    let (results, verdict) = read(&format!("{opening}{closing}"));
    assert_eq!((results, verdict.passed), (2000, true));

    let (results, verdict) = read(&opening);
    assert_eq!((results, verdict.suite.failed), (2000, vec![1]));
}

#[test]
fn a_million_subtests_in_braces_are_read() {
    let lines = "ok - a {\n    ok\n    1..1\n}\n".repeat(1_000_000);
    let (results, verdict) = read(&format!("{lines}1..1000000\n"));
    assert_eq!((results, verdict.passed), (2_000_000, true));
}

fn report(output: &str) -> Report {
    let mut reader = Reader::new().unwrap();
    for chunk in output.as_bytes().chunks(4096) {
        reader.push(chunk).unwrap();
    }
    reader.finish(&Exit::Code(0)).unwrap().report
}

#[test]
fn one_failure_after_a_million_noisy_passes_has_only_its_own_output() {
    let passes = format!("{}\nok\n", "x".repeat(100)).repeat(1_000_000);
    let failure = "lhs=1\nnot ok - sum\n# got 2\n  ---\n  ms: 1\n  ...\n# seed 42\n";
    let expected = Failure {
        line: 2_000_002,
        path: vec![PathStep::Test(TestName {
            number: 1_000_001,
            description: "sum".into(),
        })],
        output: Output {
            left_out: 0,
            lines: vec![OutputLine::Stray(Excerpt {
                line: 2_000_001,
                text: "lhs=1".into(),
            })],
        },
        comments: vec!["got 2".into()],
        block: vec!["ms: 1".into()],
        late_comments: vec!["seed 42".into()],
        more_comments: 0,
    };
    let found = report(&format!("{passes}{failure}1..1000001\n"));
    assert_eq!(found.entries, [expected]);
}

#[test]
fn a_hundred_thousand_failures_three_levels_deep_are_all_reported() {
    let failures = "            not ok - x\n            # why\n".repeat(100_000);
    let parents = "        ok - c\n        1..1\n    ok - b\n    1..1\nok - a\n1..1\n";
    let found = report(&format!("{failures}            1..100000\n{parents}"));
    assert_eq!(found.entries.len(), 100_003);
    assert!(found.to_string().ends_with(
        "failed: #1 a > #1 b > #1 c > #100000 x (line 199999)\n  | why\n\
         failed: #1 a > #1 b > #1 c (line 200002)\n\
         failed: #1 a > #1 b (line 200004)\n\
         failed: #1 a (line 200006)\n"
    ));
}

#[test]
fn failures_among_excused_ones_and_subtests_with_no_parent_are_reported() {
    let excused = "    not ok\n    1..1\nnot ok # TODO\n";
    let lines = format!("not ok\n{excused}    not ok\n# Subtest\n").repeat(100_000);
    assert_eq!(report(&lines).entries.len(), 200_000);
}
