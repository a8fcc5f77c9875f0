// whichmarkup [--brief | --json] [PATH...]
//
// Exits with 1 if a file couldn't be judged, 2 for a wrong command line and 3 if output was lost.
import cli
import io
import system
import tasks
import ./analysis
import ./lines
import ./report

// Says which markup each stretch of a text file is written in, and why. A folder stands for all the
// files below it. With no path, or with -, it reads standard input.
data Options {
  paths: List<cli.FileOrDash>,
  brief: Bool,  // print only each file's labels
  json: Bool,   // print a line of JSON for each file
} where not (brief and json), "--brief and --json can't be used together"

Options is cli.Cli { paths as "PATH", brief as "-b --brief" }

// A file that can't be judged is reported, and the run goes on to the next.
type Run { format: report.Format, has_skipped: Bool = false }

fn Run.skip(edit self, reason: Str) {
  io.print_error("whichmarkup: {system.unquoted_line(reason)}")
  @has_skipped = true
}

fn read_and_judge(format: report.Format, name: Str, path: Path?) -> Text {
  text = lines.decode(io.reader_or_stdin(path).read_all())
  report.write(format, name, analysis.analyze(lines.split(text)))
}

// Only fails if the report can't be written. The work is isolated, so that a panic or a lack of
// memory ends only this file's turn.
fn Run.judge_file(edit self, name: Str, path: Path?) {
  format = @format
  text = tasks.isolated(() => read_and_judge(format, name, path)) catch e {
    return @skip(match e {
      io.Error(error) => error.unquoted()
      lines.NotText(_) => "{name}: not a text file"
      tasks.StopReport(stop) => "{name}: couldn't be judged: {stop}"
    })
  }

  io.with_stdout(add => add(text))
}

data File { name: Text, path: Path }

// Links and special files are passed over, since a named pipe would never end. Each name is looked
// up on its own, because io.walk gives up on a whole folder if one of its entries is damaged.
fn Run.find_files(edit self, folder_name: Str, folder: Path, edit files: List<File>) {
  names = io.list_names(folder) catch e { return @skip(e.unquoted()) }
  for name in names {
    file = File { name: "{folder_name}/{name}", path: "{folder}/{name}" }
    stat = io.stat_no_follow(file.path) catch e {
      @skip(e.unquoted())
      continue
    }

    match stat?.kind {
      some(:folder) => @find_files(file.name, file.path, edit files)
      some(:file) | none => files.push(file)  // Reading one that's missing will report it.
      else => {}
    }
  }
}

fn Run.judge_folder(edit self, name: Str, folder: Path) {
  var files = List<File>()
  @find_files(name.trim_suffix("/"), folder, edit files)
  files.sort_by(file => file.name[..])
  for file in files { @judge_file(file.name, file.path) }
}

fn Run.judge_operand(edit self, operand: cli.FileOrDash) {
  path = operand.path() else return @judge_file("-", none)
  stat = io.stat(path) catch e { return @skip(e.unquoted()) }
  if stat?.kind == :folder {
    @judge_folder(operand.text(), path)
  } else {
    @judge_file(operand.text(), path)
  }
}

fn main() -> u8 {
  options = cli.read<Options>("whichmarkup") catch e { return cli.report(e) }
  var run = Run {
    format: if options.json { :json } else if options.brief { :brief } else { :full },
  }

  {
    if options.paths.is_empty() { run.judge_file("-", none) }
    for operand in options.paths { run.judge_operand(operand) }
  } catch e {
    return io.report(3, "whichmarkup: the output is incomplete: {e}")
  }

  if run.has_skipped { 1 } else { 0 }
}
