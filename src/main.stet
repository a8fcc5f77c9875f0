// whichmarkup [--brief | --json] [PATH...]
//
// Exits with 1 if a file couldn't be judged, 2 for a wrong command line and 3 if output was lost.
import cli
import io
import system
import tasks
import ./analysis
import ./inputs { File, Input }
import ./lines
import ./report

// Says which markup each stretch of a text file is written in, and why. A folder stands for all the
// files below it. With no path, or with -, it reads standard input.
data Options {
  paths: List<cli.FileOrDash>,
  brief: Bool,  // print only each file's labels
  json: Bool,   // print a line of JSON for each file
} where not (brief and json), "--brief and --json can't be used together"

Options is cli.Cli { paths as "PATH", brief as "-b --brief" }

// A file that can't be judged is reported, and the run goes on to the next.
type Run { has_skipped: Bool = false }

fn Run.skip(edit self, reason: Str) {
  io.print_error("whichmarkup: {system.unquoted_line(reason)}")
  @has_skipped = true
}

// Returns what `work` makes of a file, or none if it's skipped. The work is isolated, so that a
// panic or a lack of memory ends only this file's turn.
fn Run.attempt<R: Copy + Owned>(
  edit self,
  input: Input,
  work: concurrent fn(File) -> R fails io.Error | lines.NotText,
) -> R? {
  match input {
    :problem(reason) => @skip(reason)
    :file(file) => {
      {
        return tasks.isolated(() => work(file))
      } catch e {
        @skip(match e {
          io.Error(error) => error.unquoted()
          lines.NotText(_) => "{file.name}: not a text file"
          tasks.StopReport(stop) => "{file.name}: couldn't be judged: {stop}"
        })
      }
    }
  }

  none
}

fn read_and_judge(format: report.Format, file: File) -> Text {
  text = lines.decode(file.read())
  report.write(format, file.name, analysis.analyze(lines.split(text)))
}

// Only fails if a report can't be written.
fn Run.print_reports(edit self, format: report.Format, found: [Input]) {
  for input in found {
    text = @attempt(input, file => read_and_judge(format, file)) else continue
    io.with_stdout(add => add(text))
  }
}

fn main() -> u8 {
  options = cli.read<Options>("whichmarkup") catch e { return cli.report(e) }
  format: report.Format = if options.json { :json } else if options.brief { :brief } else { :full }
  var run = Run {}
  {
    if options.paths.is_empty() { run.print_reports(format, [inputs.stdin()]) }
    for operand in options.paths { run.print_reports(format, inputs.find(operand)) }
  } catch e {
    return io.report(3, "whichmarkup: the output is incomplete: {e}")
  }

  if run.has_skipped { 1 } else { 0 }
}
