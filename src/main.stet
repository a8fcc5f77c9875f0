// whichmarkup [--brief | --json | --sort-into FOLDER] [--min-points N] [PATH...]
//
// Exits with 1 if a file couldn't be judged, 2 for a wrong command line or a FOLDER that's there
// already, and 3 if something couldn't be written.
import cli
import file_details
import io
import system
import tasks
import ./analysis
import ./inputs { File, Input }
import ./lines
import ./pieces { Piece }
import ./piles { Piles }
import ./report
import ./scoring { MinPoints, default_min_points }

// Says which markup each stretch of a text file is written in, and why. A folder stands for all the
// files below it. With no path, or with -, it reads standard input.
data Options {
  paths: List<cli.FileOrDash>,
  brief: Bool,  // print only each file's labels
  json: Bool,  // print a line of JSON for each file
  sort_into: cli.File?,  // make FOLDER, and copy each stretch to its label's pile there
  min_points: MinPoints = default_min_points,  // the points that a markup needs to qualify
}
  where not (brief and json), "--brief and --json can't be used together",
    sort_into is none or not (brief or json), "--sort-into can't be used with --brief or --json"

Options is cli.Cli {
  paths as "PATH",
  brief as "-b --brief",
  sort_into as "--sort-into FOLDER",
  min_points as "--min-points N"
}

// The program only makes new folders and files, and adds to its index. It has no way to replace or
// remove anything else, and only Piles.add lists a file.
claim never uses files except [
  files.read,
  file_details.make_folder,
  io.make_folders,
  io.Folder.make_folders,
  io.Folder.open_to_edit,
  io.Folder.save_new,
  io.Folder.open_appender,
  io.Appender.add,
  io.Appender.sync,
]

claim never uses io.Appender.add except [Piles.add]

// A file that can't be judged is reported, and the run goes on to the next.
type Run { has_skipped: Bool = false }

fn Run.skip(edit self, reason: Str) {
  io.print_error("whichmarkup: {system.unquoted_line(reason)}")
  @has_skipped = true
}

fn Run.exit_code(self) -> u8 {
  if @has_skipped { 1 } else { 0 }
}

fn not_text(file: File) -> Text { "{file.name}: not a text file" }

// Returns what `work` makes of a file, or none if it's skipped. The work is isolated, so that a
// panic or a lack of memory ends only this file's turn.
fn Run.attempt<R: Copy + Owned>(
  edit self,
  input: Input,
  work: concurrent fn(File) -> R fails io.Error | lines.NotText,
) -> R? {
  match input {
    :problem(reason) => @skip(reason)
    :file(file) => {
      {
        return tasks.isolated(() => work(file))
      } catch e {
        @skip(match e {
          io.Error(error) => error.unquoted()
          lines.NotText(_) => not_text(file)
          tasks.StopReport(stop) => "{file.name}: couldn't be judged: {stop}"
        })
      }
    }
  }

  none
}

fn read_and_judge(format: report.Format, min_points: MinPoints, file: File) -> Text {
  text = lines.decode(file.read())
  report.write(format, file.name, analysis.analyze(lines.split(text), min_points))
}

// Only fails if a report can't be written.
fn Run.print_reports(edit self, format: report.Format, min_points: MinPoints, found: [Input]) {
  for input in found {
    text = @attempt(input, file => read_and_judge(format, min_points, file)) else continue
    io.with_stdout(add => add(text))
  }
}

fn report_only(operands: [cli.FileOrDash], format: report.Format, min_points: MinPoints) -> u8 {
  claim never uses files except [files.read]
  claim before analysis.analyze(_, needed) { needed == min_points }

  var run = Run {}
  {
    if operands.is_empty() { run.print_reports(format, min_points, [inputs.stdin()]) }
    for operand in operands { run.print_reports(format, min_points, inputs.find(operand)) }
  } catch e {
    return io.report(3, "whichmarkup: the output is incomplete: {e}")
  }

  run.exit_code()
}

// All that a sort writes for one file.
data Sorted { pieces: List<Piece>, index_line: Text, line: Text, is_text: Bool }

fn read_and_cut(number: Int, min_points: MinPoints, file: File) -> Sorted {
  bytes = file.read()
  judged = analyze_if_text(bytes, min_points)
  parts = match judged {
    some(found) => pieces.cut(number, bytes, found.stretches)
    none => [pieces.not_text(number, bytes)]
  }

  paths = parts.map(piece => piece.path())
  Sorted {
    pieces: parts,
    index_line: report.index_line(file.name, judged, paths),
    line: report.file_line(file.name, paths),
    is_text: judged is not none,
  }
}

fn analyze_if_text(bytes: [u8], min_points: MinPoints) -> analysis.Analysis? {
  text = lines.decode(bytes) catch lines.NotText(_) { return none }
  analysis.analyze(lines.split(text), min_points)
}

// Only fails if something can't be written. That's done outside the isolated work, so a file that's
// skipped leaves no piece behind. write_stdout lets a closed pipe exit with 3, like other lost
// output.
fn Run.sort(edit self, min_points: MinPoints, found: [Input], edit output: Piles) {
  var numbered = 0
  for input in found {
    number = numbered + 1
    sorted = @attempt(input, file => read_and_cut(number, min_points, file)) else continue
    if not sorted.is_text and input is :file(file) { @skip(not_text(file)) }
    output.add(sorted.pieces, sorted.index_line)
    io.write_stdout(sorted.line)
    numbered = number
  }

  io.write_stdout(output.summary())
}

// Every path is looked up before the folder is made, so none of them leads to anything in it.
fn sort_into(operands: [cli.FileOrDash], folder: cli.File, min_points: MinPoints) -> u8 {
  claim before analysis.analyze(_, needed) { needed == min_points }

  found = if operands.is_empty() { [inputs.stdin()] } else { operands.flat_map(inputs.find) }
  var run = Run {}
  {
    var output = Piles.make(folder.path())
    run.sort(min_points, found, edit output)
  } catch e {
    (code, reason) = match e {
      piles.Taken(_) =>
        (u8(2), "{folder.text()}: already exists, and --sort-into needs a new folder")
      io.Error(error) => (u8(3), "the sort is incomplete: {error.unquoted()}")
    }

    return io.report(code, "whichmarkup: {system.unquoted_line(reason)}")
  }

  run.exit_code()
}

fn main() -> u8 {
  options = cli.read<Options>("whichmarkup") catch e { return cli.report(e) }
  if options.sort_into is some(folder) {
    return sort_into(options.paths, folder, options.min_points)
  }

  report_only(
    options.paths,
    if options.json { :json } else if options.brief { :brief } else { :full },
    options.min_points,
  )
}
