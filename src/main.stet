// whichmarkup [FILE...]
//
// Exits with 1 if a file couldn't be judged, 2 for a wrong command line and 3 if output was lost.
import cli
import io
import system
import ./analysis
import ./lines
import ./report

// Says which markup each stretch of a text file is written in, and why. With no file, or with -, it
// reads standard input.
data Options { files: List<cli.FileOrDash> }

Options is cli.Cli { files as "FILE" }

// A file that can't be judged is reported, and the run goes on to the next.
type Run { has_skipped: Bool = false }

fn Run.skip(edit self, reason: Str) {
  io.print_error("whichmarkup: {system.unquoted_line(reason)}")
  @has_skipped = true
}

// Only fails if the report can't be written.
fn Run.judge_file(edit self, name: Str, path: Path?) {
  text = lines.decode(io.reader_or_stdin(path).read_all()) catch e {
    return @skip(match e {
      io.Error(error) => error.unquoted()
      lines.NotText(_) => "{name}: not a text file"
    })
  }

  found = analysis.analyze(lines.split(text))
  io.with_stdout(add => add(report.full(name, found)))
}

fn main() -> u8 {
  options = cli.read<Options>("whichmarkup") catch e { return cli.report(e) }
  var run = Run {}
  {
    if options.files.is_empty() { run.judge_file("-", none) }
    for file in options.files { run.judge_file(file.text(), file.path()) }
  } catch e {
    return io.report(3, "whichmarkup: the output is incomplete: {e}")
  }

  if run.has_skipped { 1 } else { 0 }
}
