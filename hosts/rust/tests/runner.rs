//! Runs real processes through the built runner.
use std::process::Command;

const RUNNER: &str = env!("CARGO_BIN_EXE_tap-run");

/// Returns the runner's exit code and output for a suite that's a shell script.
fn run(script: &str) -> (i32, String) {
    let output = Command::new(RUNNER)
        .args(["--merge", "sh", "-c", script])
        .output()
        .unwrap();
    (
        output.status.code().unwrap(),
        String::from_utf8(output.stdout).unwrap(),
    )
}

#[test]
fn a_suite_passes_despite_its_debugging_text() {
    let report = run("echo 1..2; echo x=3 >&2; echo ok 1 - adds; echo 'ok 2 # SKIP slow'");
    assert_eq!(
        report,
        (
            0,
            "? x=3\npass 1 adds\nskip 2 (slow)\nPASS: planned 2, ran 2\n".into()
        )
    );
}

#[test]
fn a_killed_suite_is_explained() {
    let verdict = "FAIL: planned 4, ran 1; no result for #2-4; killed by signal 9";
    assert_eq!(
        run("echo 1..4; echo ok; kill -9 $$"),
        (1, format!("pass 1\n{verdict}\n"))
    );
}

#[test]
fn an_exit_code_fails_a_complete_suite() {
    let verdict = "FAIL: planned 1, ran 1; exited with code 3";
    assert_eq!(
        run("echo 1..1; echo ok; exit 3"),
        (1, format!("pass 1\n{verdict}\n"))
    );
}

#[test]
fn a_program_that_cannot_start_gets_no_verdict() {
    let output = Command::new(RUNNER)
        .arg("./no-such-suite")
        .output()
        .unwrap();
    assert_eq!((output.status.code(), output.stdout), (Some(2), vec![]));
}
