//! Runs one test program, and prints its results as they arrive, and then what failed.
use std::error::Error;
use std::ffi::OsString;
use std::io::{self, Read, Write};
use std::os::unix::process::ExitStatusExt;
use std::process::{Command, ExitCode, ExitStatus};
use stet_tap::{Event, Exit, Outcome, Reader, TestResult, Verdict};

fn main() -> ExitCode {
    let mut args = std::env::args_os().skip(1).peekable();
    let merge_stderr = args.next_if(|arg| arg == "--merge").is_some();
    let Some(program) = args.next() else {
        eprintln!("usage: tap-run [--merge] PROGRAM [ARGUMENT...]");
        return ExitCode::from(2);
    };

    match run(&program, args.collect(), merge_stderr) {
        Ok(verdict) if verdict.passed => ExitCode::SUCCESS,
        Ok(_) => ExitCode::FAILURE,
        Err(error) => {
            eprintln!("tap-run: {}: {error}", program.display());
            ExitCode::from(2)
        }
    }
}

fn run(
    program: &OsString,
    args: Vec<OsString>,
    merge_stderr: bool,
) -> Result<Verdict, Box<dyn Error>> {
    let (mut output, writer) = io::pipe()?;
    let mut command = Command::new(program);
    if merge_stderr {
        command.stderr(writer.try_clone()?);
    }
    let mut child = command.args(args).stdout(writer).spawn()?;
    drop(command); // It holds the pipe open, so the output would never end.

    let mut reader = Reader::new()?;
    let mut chunk = [0; 64 * 1024];
    loop {
        match output.read(&mut chunk) {
            Ok(0) => break,
            Ok(size) => show(&reader.push(&chunk[..size])?)?,
            Err(error) if error.kind() == io::ErrorKind::Interrupted => {}
            Err(error) => return Err(error.into()),
        }
    }

    let ending = reader.finish(&exit_of(child.wait()?))?;
    show(&ending.events)?;
    writeln!(io::stdout(), "{}{}", ending.report, ending.verdict)?;
    Ok(ending.verdict)
}

fn exit_of(status: ExitStatus) -> Exit {
    match (status.code(), status.signal()) {
        (Some(code), _) => Exit::Code(code.into()),
        (_, Some(signal)) => Exit::Signal(signal.into()),
        _ => unreachable!("wait returns only when the process has exited or been killed"),
    }
}

fn show(events: &[Event]) -> io::Result<()> {
    let mut out = io::BufWriter::new(io::stdout().lock());
    for event in events {
        match event {
            Event::Result(result) => show_result(&mut out, result)?,
            Event::Comment(comment) => writeln!(out, "# {}", comment.text)?,
            Event::Block(block) => show_diagnostics(&mut out, "", block.text.lines())?,
            Event::Stray(stray) => writeln!(out, "? {}", stray.text)?,
            Event::Plan(_) | Event::Heading(_) | Event::BailOut(_) => {} // The verdict has what matters of these.
        }
    }
    out.flush()
}

fn show_result(out: &mut impl Write, result: &TestResult) -> io::Result<()> {
    let label = match result.outcome {
        Outcome::Passed => "pass",
        Outcome::Failed => "FAIL",
        Outcome::Skipped => "skip",
        Outcome::ExpectedFailure => "xfail",
        Outcome::UnexpectedPass => "xpass",
    };
    let margin = "    ".repeat(result.depth);
    write!(out, "{margin}{label} {}", result.number)?;
    if !result.description.is_empty() {
        write!(out, " {}", result.description)?;
    }
    if let Some(reason) = result.reason.as_ref().filter(|reason| !reason.is_empty()) {
        write!(out, " ({reason})")?;
    }
    writeln!(out)?;
    show_diagnostics(out, &margin, result.comments.iter().map(String::as_str))?;
    show_diagnostics(
        out,
        &margin,
        result.block.iter().flat_map(|block| block.lines()),
    )
}

fn show_diagnostics<'a>(
    out: &mut impl Write,
    margin: &str,
    mut lines: impl Iterator<Item = &'a str>,
) -> io::Result<()> {
    lines.try_for_each(|line| writeln!(out, "{margin}  | {line}"))
}
