//! Runs real processes through the built runner.
use std::io::{BufRead, BufReader};
use std::process::{Command, Stdio};

const RUNNER: &str = env!("CARGO_BIN_EXE_tap-run");

/// Returns the runner's exit code and output for a suite that's a shell script.
fn run(script: &str) -> (i32, String) {
    let output = Command::new(RUNNER)
        .args(["--merge", "sh", "-c", script])
        .output()
        .unwrap();
    (
        output.status.code().unwrap(),
        String::from_utf8(output.stdout).unwrap(),
    )
}

#[test]
fn a_suite_passes_despite_its_debugging_text() {
    let report = run("echo 1..2; echo x=3 >&2; echo ok 1 - adds; echo 'ok 2 # SKIP slow'");
    assert_eq!(
        report,
        (
            0,
            "? x=3\npass 1 adds\nskip 2 (slow)\nPASS: planned 2, ran 2\n".into()
        )
    );
}

#[test]
fn a_killed_suite_is_explained() {
    let verdict = "FAIL: planned 4, ran 1; no result for #2-4; killed by signal 9";
    assert_eq!(
        run("echo 1..4; echo ok; kill -9 $$"),
        (1, format!("pass 1\n{verdict}\n"))
    );
}

#[test]
fn an_exit_code_fails_a_complete_suite() {
    let verdict = "FAIL: planned 1, ran 1; exited with code 3";
    assert_eq!(
        run("echo 1..1; echo ok; exit 3"),
        (1, format!("pass 1\n{verdict}\n"))
    );
}

#[test]
fn a_program_that_cannot_start_gets_no_verdict() {
    let output = Command::new(RUNNER)
        .arg("./no-such-suite")
        .output()
        .unwrap();
    assert_eq!((output.status.code(), output.stdout), (Some(2), vec![]));
}

#[test]
fn a_result_is_shown_while_its_suite_is_still_running() {
    // The suite waits for its input to close. If that takes too long, it exits with 124.
    let script = r"printf '1..2\nok 1\n  ---\n  ms: 3\n  ...\n'; timeout 60 cat && echo ok 2";
    let mut runner = Command::new(RUNNER)
        .args(["sh", "-c", script])
        .stdin(Stdio::piped())
        .stdout(Stdio::piped())
        .spawn()
        .unwrap();
    let mut lines = BufReader::new(runner.stdout.take().unwrap())
        .lines()
        .map(Result::unwrap);
    assert_eq!(
        lines.by_ref().take(2).collect::<Vec<_>>(),
        ["pass 1", "  | ms: 3"]
    );

    drop(runner.stdin.take());
    assert_eq!(
        lines.collect::<Vec<_>>(),
        ["pass 2", "PASS: planned 2, ran 2"]
    );
    assert!(runner.wait().unwrap().success());
}

#[test]
fn a_failing_subtest_fails_a_parent_that_says_ok() {
    let report = run(r"printf '    not ok 1 - inner\n    # why\n    1..1\nok 1 - outer\n1..1\n'");
    let results = "    FAIL 1 inner\n      | why\nFAIL 1 outer\n";
    let failures = "failed: #1 outer > #1 inner (line 1)\n  | why\nfailed: #1 outer (line 4)\n";
    let verdict = "FAIL: planned 1, ran 1; #1 failed\n";
    assert_eq!(report, (1, format!("{results}{failures}{verdict}")));
}

#[test]
fn what_a_suite_printed_as_it_died_comes_just_before_the_verdict() {
    let verdict = "FAIL: planned 1, ran 0; no result for #1; killed by signal 9";
    assert_eq!(
        run("echo 1..1; echo no memory >&2; kill -9 $$"),
        (
            1,
            format!("? no memory\nlast output:\n  ? no memory\n{verdict}\n")
        )
    );
}
