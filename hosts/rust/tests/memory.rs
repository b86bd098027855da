//! Measures the runner's memory while it reads 200 MB lines and long logs. This needs Linux's /proc.
#![cfg(target_os = "linux")]
use std::io::{BufRead, BufReader, Write};
use std::process::{Child, Command, Stdio};

fn start() -> Child {
    Command::new(env!("CARGO_BIN_EXE_tap-run"))
        .arg("cat")
        .stdin(Stdio::piped())
        .stdout(Stdio::piped())
        .spawn()
        .unwrap()
}

fn assert_under_20_mb(runner: &Child) {
    let status = std::fs::read_to_string(format!("/proc/{}/status", runner.id())).unwrap();
    let peak = status.lines().find_map(|line| line.strip_prefix("VmHWM:"));
    let peak_kib: usize = peak.unwrap().trim_end_matches("kB").trim().parse().unwrap();
    assert!(peak_kib * 1024 < 20_000_000, "it took {peak_kib} KiB");
}

/// Sends `before`, 200,000,000 `x` and `after`, and expects a pass in under 20 MB. Returns the
/// runner's output.
fn run(before: &str, after: &str) -> Vec<String> {
    let mut runner = start();
    let mut input = runner.stdin.take().unwrap();
    input.write_all(before.as_bytes()).unwrap();
    let megabyte = vec![b'x'; 1_000_000];
    for _ in 0..200 {
        input.write_all(&megabyte).unwrap();
    }
    writeln!(input, "{after}\ndone").unwrap();

    // The runner is measured once it has shown that last stray line, and before its input ends.
    let mut lines = BufReader::new(runner.stdout.take().unwrap())
        .lines()
        .map(Result::unwrap);
    let mut shown: Vec<_> = lines.by_ref().take_while(|line| line != "? done").collect();
    assert_under_20_mb(&runner);

    drop(input);
    shown.extend(lines);
    assert!(runner.wait().unwrap().success());
    shown
}

#[test]
fn a_stray_line_of_200_mb_takes_little_memory() {
    let stray = format!("? {} (bytes left out: 199996000)", "x".repeat(4000));
    assert_eq!(
        run("1..1\n", "\nok 1"),
        [&stray, "pass 1", "PASS: planned 1, ran 1"]
    );
}

#[test]
fn a_comment_or_block_line_of_200_mb_takes_little_memory() {
    assert!(run("1..1\nok 1\n# ", "")[1].ends_with("x (bytes left out: 199996002)"));
    assert!(run("1..1\nok 1\n  ---\n  ok ", "\n  ...")[1].ends_with("out: 199996003)"));
}

#[test]
fn a_line_of_200_mb_whose_meaning_is_at_its_end_takes_little_memory() {
    assert!(run("1..0\n  not ok ", " # TODO")[0].ends_with("out: 199996014)"));
    assert!(run("1..1\nnot ok ", " # TODO")[0].starts_with("xfail 1 x"));
}

#[test]
fn the_logs_of_passes_after_a_failure_with_a_block_take_little_memory() {
    let mut runner = start();
    let mut input = runner.stdin.take().unwrap();
    let writer = std::thread::spawn(move || {
        let log = format!("# {}\n", "x".repeat(100)).repeat(1000);
        writeln!(input, "1..501\nnot ok - a\n  ---\n  ...").unwrap();
        for after in ["", "ok\n"] {
            for _ in 0..500 {
                write!(input, "{log}{after}").unwrap();
            }
        }
        writeln!(input, "done").unwrap();
        input
    });

    let mut lines = BufReader::new(runner.stdout.take().unwrap())
        .lines()
        .map(Result::unwrap);
    assert!(lines.any(|line| line == "? done"));
    assert_under_20_mb(&runner);

    drop(writer.join().unwrap());
    let rest: Vec<_> = lines
        .skip_while(|line| !line.starts_with("failed"))
        .collect();
    assert_eq!(rest[0], "failed: #1 a (line 2)");
    assert_eq!(
        rest[51..],
        [
            "  (more comments: 500950)",
            "last output:",
            "  ? done",
            "FAIL: planned 501, ran 501; #1 failed"
        ]
    );
    assert_eq!(runner.wait().unwrap().code(), Some(1));
}
