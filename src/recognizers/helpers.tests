import ../marks { Kind, Mark }
import ../rows { Row }

// The kinds of mark that a recognizer finds in a text, in the order of their rows.
pub fn kinds(recognize: fn([Row]) -> List<Mark>, text: Str) -> List<Kind> {
  recognize(rows.split(text.bytes.lines()).rows).sorted_by(mark => mark.row).map(mark => mark.kind)
}
