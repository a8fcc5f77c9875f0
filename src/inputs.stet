// Finds the files that the command line stands for.
import cli
import io

// Standard input has no path.
pub data File { name: Text, path: Path? }

pub fn File.read(self) -> List<u8> { io.reader_or_stdin(@path).read_all() }

// A problem is why a path couldn't be looked up or listed. It's reported when its turn comes.
pub type Input = file(File) | problem(Text)

pub fn stdin() -> Input { :file(File { name: "-", path: none }) }

// The files come in the order that they're judged in.
pub fn find(operand: cli.FileOrDash) -> List<Input> {
  path = operand.path() else return [stdin()]
  stat = look_up(path) catch e { return [:problem(e.unquoted())] }
  if stat.kind != :folder { return [:file(File { name: operand.text(), path })] }
  var listing = Listing {}
  listing.add_folder(operand.text().trim_suffix("/"), path)
  listing.files.sort_by(file => file.name[..])
  listing.problems.map(reason => Input.problem(reason))
    + listing.files.map(file => Input.file(file))
}

// A missing path fails here, and not when it's read, since a sort may have made it by then. Opening
// it gives the reason.
fn look_up(path: Path) -> io.Stat { io.stat(path) else io.open(path).stat() }

data Listing { files: List<File> = [], problems: List<Text> = [] }

// Links and special files are passed over, since a named pipe would never end. Each name is looked
// up on its own, because io.walk gives up on a whole folder if one of its entries is damaged.
fn Listing.add_folder(edit self, folder_name: Str, folder: Path) {
  names = io.list_names(folder) catch e { return @problems.push(e.unquoted()) }
  for entry in names {
    name = "{folder_name}/{entry}"
    path: Path = "{folder}/{entry}"
    stat = io.stat_no_follow(path) catch e {
      @problems.push(e.unquoted())
      continue
    }

    match stat?.kind {
      some(:folder) => @add_folder(name, path)
      some(:file) | none => @files.push(File { name, path })  // Reading reports one that's missing.
      else => {}
    }
  }
}
