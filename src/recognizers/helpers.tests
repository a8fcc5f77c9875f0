import ../marks { Kind, Mark }
import ../row_reader
import ../rows { Row }

// The kinds of mark that a recognizer finds in a text, in the order of their rows.
pub fn kinds(recognize: fn([Row]) -> List<Mark>, text: Str) -> List<Kind> {
  recognize(row_reader.split(text.bytes.lines()).rows)
    .sorted_by(mark => mark.row)
    .map(mark => mark.kind)
}
