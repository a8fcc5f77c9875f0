// Recognizers read a file as rows. A row is a line, a run of blank lines, or the lines of a fenced
// example with the example taken out. So no recognizer can see an example, and no stretch can end
// in the middle of one. Nor can a recognizer see what a comment holds.
import ./bytewise { spaces }
import ./fences/fence { Fence, Sign }

// Lines are numbered from 1. `text` has no space at its end. Each fence that was taken out has left
// a sign, and those are in order.
pub data Row { first_line: Int, last_line: Int, text: List<u8> = [], signs: List<Sign> = [] }

// The line that has the row's next text, from this column on.
pub fn Row.line_at(self, column: Int) -> Int {
  if @signs.is_empty() { return @first_line }
  start = @text.skip(column, spaces)
  passed = @signs[..@signs.partition_point(sign => sign.column <= start)]
  passed.last()?.last_line else @first_line
}

// Whether the file has a space at this column, which may be outside the row. One that only stands
// for an example doesn't count.
pub fn Row.has_space_at(self, column: Int) -> Bool {
  next_sign = @signs.get(@signs.partition_point(sign => sign.column < column))
  @text.get(column) is some(byte) and spaces.has(byte) and next_sign?.column != column
}

// Whether only indenting comes before this column. Files that were joined keep their byte-order
// marks.
pub fn Row.starts_at(self, column: Int) -> Bool {
  before = @text[..column].trim_end()
  (before.is_empty() or before == "\u{FEFF}".bytes)
    and (@signs.first()?.column else column) >= column
}

pub fn Row.is_blank(self) -> Bool { @text.is_empty() and @signs.is_empty() }

// Whether the row is an indented block that no comment hides.
pub fn Row.is_indented_block(self) -> Bool {
  @signs is [sign] and sign.style == :indenting and not sign.is_in_comment
}

pub fn Row.move_down(edit self, lines: Int) {
  claim @is_moved_from(old self, lines)

  @first_line += lines
  @last_line += lines
  for edit sign in @signs {
    sign.first_line += lines
    sign.last_line += lines
  }
}

// Its signs stand for the same fences as before, this many lines further down.
pub spec fn Row.is_moved_from(self, before: Row, lines: Int) -> Bool {
  @signs.size == before.signs.size and every at, sign in @signs {
    was = before.signs[at]
    sign.host == was.host and sign.style == was.style and sign.first_line == was.first_line + lines
  }
}

// The row has all of the fence's lines. The fences of Markdown and reStructuredText take whole
// lines, so they leave it no text at all.
pub spec fn Row.hides(self, fence: Fence) -> Bool {
  fence.is_within(@first_line - 1, @last_line)
    and (fence.host is not :markdown | :rst or @text.size == 0)
}

// The rows follow each other with no gap or overlap, from line 1 to this last line.
pub spec fn rows_tile(rows: [Row], last_line: Int) -> Bool {
  if rows.size == 0 { return last_line == 0 }
  rows[0].first_line == 1
    and rows[rows.size - 1].last_line == last_line
    and (every row in rows { row.first_line <= row.last_line })
    and (every at in 1..rows.size { rows[at].first_line == rows[at - 1].last_line + 1 })
}

// No row ends in the middle of another.
pub proof fn rows_are_apart(rows: [Row], last_line: Int) {
  require rows_tile(rows, last_line)
  claim every later in 0..rows.size {
    every earlier in 0..later { rows[earlier].last_line < rows[later].first_line }
  }
}
