// Splits a file's lines into rows, by finding its fences and its comments. The modules in fences/
// each know one kind of fence, and this one decides which of them is asked first.
import ./bytewise { run_length }
import ./comments { Comment }
import ./fences/delimited
import ./fences/delimiters { Place }
import ./fences/fence { Fence, Sign }
import ./fences/indented
import ./fences/inline
import ./fences/lists
import ./fences/mentions { Lead }
import ./fences/ruled
import ./recognizers/markdown
import ./rows { Row, rows_tile }

const fence_starts = ascii_set("<[`.\\")

// Each fence comes with the position of its row.
pub data Split {
  rows: List<Row> = [],
  fences: List<(Size, Fence)> = [],
  comments: List<Comment> = [],
}

fn Split.line_count(self) -> Int { @rows.last()?.last_line else 0 }

// The rows so far cover the lines so far, and hide their fences.
spec fn Split.is_sound(self) -> Bool {
  rows_tile(@rows, @line_count()) and hide_all(@rows, @fences) and signs_match(@rows, @fences)
}

fn Split.add(edit self, take reading: Reading) {
  claim @line_count() == (old reading).row.last_line
  claim if (old self).is_sound() and (old reading).is_sound_at((old self).line_count()) {
    @is_sound()
  }

  Reading { row, fences } = take reading
  for fence in take fences { @fences.push((@rows.size, fence)) }
  @rows.push(row)
}

pub fn Split.move_down(edit self, lines: Int) {
  claim if signs_match(old @rows, old @fences) { signs_match(@rows, @fences) }
  claim every (_, fence) in @fences {
    any (_, was) in old @fences {
      fence.first_line == was.first_line + lines and fence.last_line == was.last_line + lines
    }
  }

  for edit row in @rows { row.move_down(lines) }
  for edit found in @fences { found.1 = found.1.moved_down(lines) }
  prove @rows.size == (old @rows).size
    and every at, row in @rows { row.is_moved_from((old @rows)[at], lines) }
}

spec fn hide_all(rows: [Row], fences: [(Size, Fence)]) -> Bool {
  every (row, fence) in fences { row < rows.size and rows[row].hides(fence) }
}

// Each fence has one sign in its row, and no sign is made up.
pub spec fn signs_match(rows: [Row], fences: [(Size, Fence)]) -> Bool {
  rows.sum(row => row.signs.size) == fences.size
    and (every (row, fence) in fences {
      row < rows.size and any sign in rows[row].signs { sign.stands_for(fence) }
    })
    and every at, row in rows {
      every sign in row.signs {
        any (fence_row, fence) in fences { fence_row == at and sign.stands_for(fence) }
      }
    }
}

pub fn split(lines: [[u8]]) -> Split {
  claim rows_tile(result.rows, lines.size)
  claim hide_all(result.rows, result.fences)
  claim signs_match(result.rows, result.fences)

  Split { rows, fences, .. } = take_out_fences(lines)
  (defused, found) = comments.defuse(rows)
  Split { rows: defused, fences, comments: found }
}

// Comments are found from the rows alone, so no example has a say in them.
pub proof fn comments_follow_rows(one: [[u8]], other: [[u8]]) {
  claim if split(one) returns first and split(other) returns second {
    take_out_fences(one).rows != take_out_fences(other).rows
      or (first.rows == second.rows and first.comments == second.comments)
  }
}

// The rows before any comment is looked for.
pub fn take_out_fences(lines: [[u8]]) -> Split {
  claim result.is_sound() and result.line_count() == lines.size

  var found = Split {}, reader = Reader { ruled: ruled.Finder(lines) }
  while found.line_count() < lines.size {
    invariant found.is_sound() and found.line_count() <= lines.size

    reading = reader.read(lines, found.line_count(), found.rows)
    if not reader.is_block_left_open(lines, reading, found.rows) {
      found.add(reading)
      continue
    }

    // The block is no example after all, so its lines are read as text.
    block_end = reading.row.last_line
    while found.line_count() < block_end {
      found.add(reader.read(lines, found.line_count(), found.rows, block_end))
    }
  }

  found
}

// If the last row is blank, returns the text of the one before it.
fn paragraph_above(rows: [Row]) -> [u8]? {
  if rows is [.., above, gap] and gap.is_blank() { above.text[..] } else { none }
}

// Whether the last row that isn't blank is a "#" heading, or a fence of backticks or tildes that
// closes at the margin.
fn is_below_heading_or_fence(lines: [[u8]], rows: [Row]) -> Bool {
  above = rows.last_where(row => not row.is_blank()) else return false
  is_markdown_fence = above.signs is [sign] and sign.host == :markdown
  markdown.hash_level(lines[above.first_line - 1]) is not none
    or (is_markdown_fence and lines[above.last_line - 1] is ['`' | '~', ..])
}

// The text of the last row, unless that ends an example.
fn text_above(rows: [Row]) -> [u8] {
  if rows is [.., above] and above.signs.is_empty() { above.text[..] } else { [] }
}

// One row, and the fences that were taken out of it.
data Reading { row: Row, fences: List<Fence> = [] }

// The row starts with the line at `at`. It hides its fences, and has a sign for each.
spec fn Reading.is_sound_at(self, at: Int) -> Bool {
  at + 1 == @row.first_line <= @row.last_line
    and @row.signs.size == @fences.size
    and every index, fence in @fences { @row.hides(fence) and @row.signs[index].stands_for(fence) }
}

// The two finders only remember what spares them a search, so lines can be read more than once.
type Reader {
  ruled: ruled.Finder,
  delimited: delimited.Finder = delimited.Finder(),
  lists: lists.Nesting = lists.Nesting(),
}

// Reads the row that starts with the line at `at`. If that's in an indented block which is being
// read as text, `block_end` is where the block ends.
fn Reader.read(
  edit self,
  lines: [[u8]],
  at: Int,
  rows_above: [Row],
  block_end: Int? = none,
) -> Reading {
  claim result.is_sound_at(at) and result.row.last_line <= lines.size

  if lines[at].trim_end().is_empty() {
    blank_count = lines[at..].find_where(line => not line.trim_end().is_empty())
    last_line = at + (blank_count else (lines.size - at))
    return Reading { row: Row { first_line: at + 1, last_line } }
  }

  is_below_text = rows_above.last() is some(above) and not above.text.is_empty()
  item_column = @lists.advance(lines[at], is_below_text)
  is_in_block = block_end is not none

  // An indented block comes first, since its first line may look like another fence.
  found = block_at(lines, at, rows_above, item_column, is_in_block)
    else @ruled.fence_at(lines, at, text_above(rows_above), item_column, block_end)
    else indented.directive_at(lines, at)
  if found is some(fence) {
    row = Row { first_line: at + 1, last_line: fence.last_line + 1, signs: [fence.sign(column: 0)] }
    return Reading { row, fences: [fence] }
  }

  @read_text(lines, at, text_above(rows_above), is_in_block)
}

// The example that indenting sets apart from this line on. In a block that's being read as text,
// only "::" can introduce one.
fn block_at(
  lines: [[u8]],
  at: Int,
  rows_above: [Row],
  item_column: Int?,
  is_in_block: Bool,
) -> Fence? {
  claim if result is some(fence) { fence.is_within(at, lines.size) }

  above = paragraph_above(rows_above)
  if above is some(introduction) and indented.introduces_literal(introduction) {
    return indented.literal_at(lines, at, introduction)
  }

  if is_in_block { return none }
  indented.block_at(lines, at, above, item_column, is_below_heading_or_fence(lines, rows_above))
}

// Whether this is an indented block that runs straight into text, with a fence in it that only
// closes below the block. To find out, it reads the block's lines as text, and keeps none of that.
fn Reader.is_block_left_open(
  edit self,
  lines: [[u8]],
  reading: Reading,
  rows_above: [Row],
) -> Bool {
  if not reading.row.is_indented_block() { return false }
  block_end = reading.row.last_line
  runs_into_text = lines.get(block_end) is some(next) and not next.trim().is_empty()
  if not runs_into_text { return false }

  // Inside a block, reading looks no further up than two rows.
  var rows = copy rows_above.last_items(2), at = reading.row.first_line - 1
  lists_before = copy @lists
  while at < block_end {
    row = @read(lines, at, rows, block_end).row
    at = row.last_line
    rows.push(row)
  }

  @lists = lists_before
  at > block_end
}

// Where a fence opens in the line, the row goes on with whatever follows its closing delimiter.
fn Reader.read_text(
  edit self,
  lines: [[u8]],
  first: Int,
  above: [u8],
  is_in_block: Bool,
) -> Reading {
  claim result.is_sound_at(first) and result.row.last_line <= lines.size
  claim every fence in result.fences { fence.host is not :markdown | :rst }

  var text = List<u8>(), fences = List<Fence>(), signs = List<Sign>(), at = first, column = 0
  while column < lines[at].size {
    rest = lines[at][column..]
    if not fence_starts.has(rest[0]) {
      length = rest.find_in_or_end(fence_starts)
      text.extend(rest[..length])
      column += length
    } else if inline.defuse(rest) is some(quoted) {
      text.extend(quoted)
      column += quoted.size
    } else if @delimited.fence_at(
      lines,
      Place { line: at, column },
      Lead { above, before: text },
      is_in_block,
    ) is some((fence, end)) {
      signs.push(fence.sign(column: text.size))
      at = fence.last_line
      column = end
      fences.push(fence)
      text.push(' ')
    } else {
      // The rest of an unpaired run of backticks isn't a shorter run.
      length = if rest[0] == '`' { run_length(rest, 0) } else { 1 }
      text.extend(rest[..length])
      column += length
    }
  }

  text.truncate(text.trim_end().size)
  Reading { row: Row { first_line: first + 1, last_line: at + 1, text, signs }, fences }
}
