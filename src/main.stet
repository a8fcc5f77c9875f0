// whichmarkup [--brief | --json] [PATH...]
//
// Exits with 1 if a file couldn't be judged, 2 for a wrong command line and 3 if output was lost.
import cli
import io
import system
import tasks
import ./analysis
import ./lines
import ./report

// Says which markup each stretch of a text file is written in, and why. A folder stands for all the
// files below it. With no path, or with -, it reads standard input.
data Options {
  paths: List<cli.FileOrDash>,
  brief: Bool,  // print only each file's labels
  json: Bool,   // print a line of JSON for each file
} where not (brief and json), "--brief and --json can't be used together"

Options is cli.Cli { paths as "PATH", brief as "-b --brief" }

// A file that can't be judged is reported, and the run goes on to the next.
type Run { format: report.Format, has_skipped: Bool = false }

fn Run.skip(edit self, reason: Str) {
  io.print_error("whichmarkup: {system.unquoted_line(reason)}")
  @has_skipped = true
}

fn read_and_judge(format: report.Format, name: Str, path: Path?) -> Text {
  text = lines.decode(io.reader_or_stdin(path).read_all())
  report.write(format, name, analysis.analyze(lines.split(text)))
}

// Only fails if the report can't be written. The work is isolated, so that a panic or a lack of
// memory ends only this file's turn.
fn Run.judge_file(edit self, name: Str, path: Path?) {
  format = @format
  text = tasks.isolated(() => read_and_judge(format, name, path)) catch e {
    return @skip(match e {
      io.Error(error) => error.unquoted()
      lines.NotText(_) => "{name}: not a text file"
      tasks.StopReport(stop) => "{name}: couldn't be judged: {stop}"
    })
  }

  io.with_stdout(add => add(text))
}

// In a folder, links and special files are passed over. A named pipe would never end.
fn Run.judge_folder(edit self, name: Str, folder: Path) {
  entries = io.walk(folder, enter: _ => true, on_failure: (_, e) => @skip(e.unquoted())) catch e {
    return @skip(e.unquoted())
  }

  for entry in entries {
    if entry.stat.kind == :file {
      @judge_file("{name.trim_suffix("/")}/{entry.name}", entry.path)
    }
  }
}

fn Run.judge_operand(edit self, operand: cli.FileOrDash) {
  path = operand.path() else return @judge_file("-", none)
  stat = io.stat(path) catch e { return @skip(e.unquoted()) }
  if stat?.kind == :folder {
    @judge_folder(operand.text(), path)
  } else {
    @judge_file(operand.text(), path)
  }
}

fn main() -> u8 {
  options = cli.read<Options>("whichmarkup") catch e { return cli.report(e) }
  var run = Run {
    format: if options.json { :json } else if options.brief { :brief } else { :full },
  }

  {
    if options.paths.is_empty() { run.judge_file("-", none) }
    for operand in options.paths { run.judge_operand(operand) }
  } catch e {
    return io.report(3, "whichmarkup: the output is incomplete: {e}")
  }

  if run.has_skipped { 1 } else { 0 }
}
