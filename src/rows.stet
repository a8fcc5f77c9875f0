// Recognizers read a file as rows. A row is a line, a run of blank lines, or the lines of a fenced
// example with the example taken out. So no recognizer can see an example, and no stretch can end
// in the middle of one. Nor can a recognizer see what a comment holds.
import ./bytewise { spaces }
import ./fences/fence { Counts, Fence }

// Lines are numbered from 1. `text` has no space at its end. If the row is a fence of Markdown's,
// `markdown_fence` says when that is evidence.
pub data Row {
  first_line: Int,
  last_line: Int,
  text: List<u8>,
  has_fence: Bool,
  markdown_fence: Counts?,
  jumps: List<Jump>,
}

// An example leaves a space at `column`, and the text from there on is this far below the row's
// first line.
pub data Jump { column: Int, lines_down: Int }

// The line that has the row's next text, from this column on.
pub fn Row.line_at(self, column: Int) -> Int {
  if @jumps.is_empty() { return @first_line }
  start = @text.skip(column, spaces)
  passed = @jumps[..@jumps.partition_point(jump => jump.column <= start)]
  @first_line + (passed.last()?.lines_down else 0)
}

// Whether the file has a space at this column, which may be outside the row. One that only stands
// for an example doesn't count.
pub fn Row.has_space_at(self, column: Int) -> Bool {
  next_jump = @jumps.get(@jumps.partition_point(jump => jump.column < column))
  @text.get(column) is some(byte) and spaces.has(byte) and next_jump?.column != column
}

// Whether only indenting comes before this column. Files that were joined keep their byte-order
// marks.
pub fn Row.starts_at(self, column: Int) -> Bool {
  before = @text[..column].trim_end()
  (before.is_empty() or before == "\u{FEFF}".bytes)
    and (@jumps.first()?.column else column) >= column
}

pub fn Row.is_blank(self) -> Bool { @text.is_empty() and not @has_fence }

// The row has all of the fence's lines. The fences of Markdown and reStructuredText take whole
// lines, so they leave it no text at all.
pub spec fn Row.hides(self, fence: Fence) -> Bool {
  fence.is_within(@first_line - 1, @last_line)
    and (fence.host is not :markdown | :rst or @text.size == 0)
}

// The rows follow each other with no gap or overlap, from line 1 to this last line.
pub spec fn rows_tile(rows: [Row], last_line: Int) -> Bool {
  if rows.size == 0 { return last_line == 0 }
  rows[0].first_line == 1
    and rows[rows.size - 1].last_line == last_line
    and (every row in rows { row.first_line <= row.last_line })
    and (every at in 1..rows.size { rows[at].first_line == rows[at - 1].last_line + 1 })
}

// No row ends in the middle of another.
pub proof fn rows_are_apart(rows: [Row], last_line: Int) {
  require rows_tile(rows, last_line)
  claim every later in 0..rows.size {
    every earlier in 0..later { rows[earlier].last_line < rows[later].first_line }
  }
}
