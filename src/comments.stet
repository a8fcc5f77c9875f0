// Comments between "<!--" and "-->". They're found in the rows, so a mark that an example shows
// neither opens nor closes one.
import ./rows { Row }

const opening_mark = "<!--"
const closing_mark = "-->"

// A row, and a column of its text.
pub type RowColumn = (Size, Int)

// Where its opening mark starts, and where its closing mark does. In "<!-->" the two overlap.
pub data Comment { start: RowColumn, end: RowColumn }

// An opening mark is passed over if another comes before the next closing mark.
fn find_all(rows: [Row]) -> List<Comment> {
  var comments = List<Comment>(), open: RowColumn? = none
  for row, Row { text, .. } in rows {
    if open is none and not text.contains(opening_mark) { continue }
    for column, byte in text {
      if byte == '<' and text[column..].starts_with(opening_mark) { open = (row, column) }
      if byte == '-' and text[column..].starts_with(closing_mark) and open.take() is some(start) {
        comments.push(Comment { start, end: (row, column) })
      }
    }
  }

  comments
}

// Returns the rows with nothing in their comments that a recognizer could take for a mark, and
// those comments in order.
pub fn defuse(take rows: List<Row>) -> (List<Row>, List<Comment>) {
  comments = find_all(rows)
  for comment in comments {
    for row in comment.start.0..=comment.end.0 { defuse_row(edit rows[row], row, comment) }
  }

  (rows, comments)
}

// The comment's own marks and its spaces stay, so each row is as long and as blank as it was.
fn defuse_row(edit row: Row, at: Size, comment: Comment) {
  first = if at == comment.start.0 { comment.start.1 + opening_mark.size } else { 0 }
  end = if at == comment.end.0 { comment.end.1 } else { row.text.size }
  for column in first..end {
    if not row.text[column].is_space() { row.text[column] = '?' }
  }

  // A row may have many comments and many fences, so only this comment's are looked at.
  first_sign = row.signs.partition_point(sign => (at, sign.column) < comment.start)
  end_sign = row.signs.partition_point(sign => (at, sign.column) < comment.end)
  for edit sign in row.signs[first_sign..end_sign] { sign.is_in_comment = true }
}
