// Recognizers read a file as rows. A row is a line, or a run of blank lines.

// Lines are numbered from 1. `text` has no space at its end.
pub data Row { first_line: Int, last_line: Int, text: List<u8> }

pub fn Row.is_blank(self) -> Bool { @text.is_empty() }

pub fn split(lines: [[u8]]) -> List<Row> {
  var rows = List<Row>(), at = 0
  while at < lines.size {
    text = lines[at].trim_end()
    var end = at + 1
    while text.is_empty() and end < lines.size and lines[end].trim_end().is_empty() { end += 1 }
    rows.push(Row { first_line: at + 1, last_line: end, text: copy text })
    at = end
  }

  rows
}

expect split(["a ", "", " ", "b"]).map(row => (row.first_line, row.last_line))
  == [(1, 1), (2, 3), (4, 4)]
