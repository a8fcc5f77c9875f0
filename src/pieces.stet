// Cuts a file into pieces, and chooses a pile and a name for each.
import ./judging { Stretch, Verdict }
import ./lines
import ./marks { Label }

const rival_points = 12
const clear_lead = 8

// `name` is the piece's name in its pile.
pub data Piece { pile: Text, name: Text, bytes: List<u8> }

// Where the piece goes, below the folder of piles.
pub fn Piece.path(self) -> Text { "{@pile}/{@name}" }

spec fn joined(pieces: [Piece]) -> [u8] { pieces.flat_map(piece => piece.bytes) }

// `stretches` are those of the file's text, and `number` is the file's place in the sort.
pub fn cut(number: Int, file: [u8], stretches: [Stretch]) -> List<Piece> {
  // No byte is lost, added or moved.
  claim joined(result) == file

  // Each stretch has a piece in its own pile, and the cuts are at the ends of their last lines.
  claim result.size == max(stretches.size, 1)
  claim every at, stretch in stretches { result[at].pile == pile(stretch.verdict) }
  claim every at in 0..stretches.size - 1 {
    lines.ends(file).get(stretches[at].last_line - 1) == joined(result[..at + 1]).size
  }

  match stretches {
    [] => [whole(number, file, "plain", ending(:plain))]
    [only] => [whole(number, file, pile(only.verdict), ending(only.verdict.chosen.label))]
    else => cut_mixed(number, file, stretches)
  }
}

pub fn not_text(number: Int, file: [u8]) -> Piece {
  claim result.bytes == file

  whole(number, file, "other", "bin")
}

fn whole(number: Int, file: [u8], pile_name: Str, name_ending: Str) -> Piece {
  Piece { pile: pile_name, name: "{number.zero_pad(6)}.{name_ending}", bytes: file }
}

// The first piece starts where the file does and the last ends where it does, so those two get any
// byte-order mark and padding.
fn cut_mixed(number: Int, file: [u8], stretches: [Stretch]) -> List<Piece> {
  require not stretches.is_empty()
  claim joined(result) == file and result.size == stretches.size
  claim every at, stretch in stretches { result[at].pile == pile(stretch.verdict) }
  claim every at in 0..stretches.size - 1 {
    lines.ends(file).get(stretches[at].last_line - 1) == joined(result[..at + 1]).size
  }

  line_ends = lines.ends(file)
  var pieces = List<Piece>(), start = 0
  for at, Stretch { first_line, last_line, verdict } in stretches {
    invariant 0 <= start <= file.size and joined(pieces) == file[..start] and pieces.size == at
    invariant at < stretches.size or start == file.size
    invariant every done in 0..min(at, stretches.size - 1) {
      line_ends.get(stretches[done].last_line - 1) == joined(pieces[..done + 1]).size
    }

    end = if at == stretches.size - 1 { file.size } else { line_ends[last_line - 1] }
    name = "{number.zero_pad(6)}.{first_line}-{last_line}.{ending(verdict.chosen.label)}"
    pieces.push(Piece { pile: pile(verdict), name, bytes: file[start..end] })
    start = end
  }

  pieces
}

fn pile(verdict: Verdict) -> Text {
  // README.md's rule, with its own numbers.
  spec chosen = verdict.chosen
  spec is_close =
    verdict.runner_up is some(rival) and rival.score >= 12 and rival.score > chosen.score - 8
  claim result == if is_close { "unsure/{chosen.label.name}" } else { chosen.label.name }

  label = verdict.chosen.label.name
  if is_unsure(verdict) { "unsure/{label}" } else { label }
}

// The runner-up needn't qualify, and may even be ahead.
fn is_unsure(verdict: Verdict) -> Bool {
  verdict.runner_up is some(rival)
    and rival.score >= rival_points
    and verdict.chosen.score - rival.score < clear_lead
}

table ending(label: Label) -> Str {
  :plain     => "txt"
  :html      => "html"
  :xml       => "xml"
  :bbcode    => "bbcode"
  :roff      => "roff"
  :latex     => "tex"
  :markdown  => "md"
  :rst       => "rst"
  :mediawiki => "wiki"
}
