// Makes the folder of piles, and writes in it. No other module changes a file.
import file_details
import io
import ./pieces { Piece }

const index_name = "index.jsonl"

// Something has the folder's name already.
pub data Taken {}

// `counts` has the piles that have been made, and the number of pieces in each.
pub type Piles { folder: io.Folder, index: io.Appender, counts: Map<Text, Int> }

pub fn Piles.make(path: Path) -> Piles {
  // make_folder calls a name like `.` invalid. If the lookup fails, make_folder will say why.
  if io.exists(path) catch _ { false } { fail Taken {} }
  file_details.make_folder(path, 0o777) catch io.Error(error) {
    match error.reason {
      :exists => fail Taken {}
      :missing => io.make_folders(path)
      else => fail error
    }
  }

  // make_folders lets two runs make the folder at once, but only one of them can make its index.
  folder = io.Folder.open_to_edit(path)
  folder.save_new(index_name, "") catch io.Error { reason: :exists | :busy, .. } { fail Taken {} }
  Piles { index: folder.open_appender(index_name), folder, counts: Map() }
}

// Writes a file's pieces, and then lists it. A piece gets its name only once it's whole and synced,
// and never replaces anything. A line that can't be added whole is taken out again.
pub fn Piles.add(edit self, file_pieces: [Piece], index_line: Str) {
  claim before io.Appender.add(_, _) {
    every piece in file_pieces {
      any io.Folder.save_new(_, path, bytes, _, is_synced) returned _ {
        path == piece.path() and bytes == piece.bytes and is_synced
      }
    }
  }

  claim if succeeds { io.Appender.add(_, index_line.bytes) returned _ }

  for piece in file_pieces {
    if not @counts.has(piece.pile) { @folder.make_folders(piece.pile) }
    @folder.save_new(piece.path(), piece.bytes)
    @counts.increment(piece.pile)
  }

  @index.add(index_line)
  @index.sync()
}

// A line for each pile, in order of name.
pub fn Piles.summary(self) -> Text {
  piles = @counts.entry_list().sorted_by(pile => pile.key[..])
  piles.map(pile => "{pile.value} in {pile.key}\n").join("")
}
