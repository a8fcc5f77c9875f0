// Splits a file's lines into rows, by finding its fences and its comments. The modules in fences/
// each know one kind of fence, and this one decides which of them is asked first.
import ./bytewise { run_length }
import ./comments
import ./fences/delimited { Lead, Place }
import ./fences/fence { Fence }
import ./fences/indented
import ./fences/inline
import ./fences/lists
import ./fences/ruled
import ./recognizers/markdown
import ./rows { Row, Jump, rows_tile }

const fence_starts = ascii_set("<[`.\\")

// Each fence comes with the position of its row.
pub data Split { rows: List<Row>, fences: List<(Size, Fence)> }

spec fn hide_all(rows: [Row], fences: [(Size, Fence)]) -> Bool {
  every (row, fence) in fences { row < rows.size and rows[row].hides(fence) }
}

pub fn split(lines: [[u8]]) -> Split {
  claim rows_tile(result.rows, lines.size)
  claim hide_all(result.rows, result.fences)

  var rows = List<Row>(), fences = List<(Size, Fence)>(), at = 0
  var reader = Reader { ruled: Frozen.of(ruled.Finder(lines)) }
  while at < lines.size {
    // The rows so far cover the lines so far, and hide their fences.
    invariant at <= lines.size and rows_tile(rows, at) and hide_all(rows, fences)

    (row, found) = reader.read(lines, at, rows).into_row(at)
    for fence in take found { fences.push((rows.size, fence)) }
    at = row.last_line
    rows.push(row)
  }

  comments.defuse(edit rows, edit fences)
  Split { rows, fences }
}

// If the last row is blank, returns the text of the one before it.
fn paragraph_above(rows: [Row]) -> [u8]? {
  if rows is [.., above, gap] and gap.is_blank() { above.text[..] } else { none }
}

// Whether the last row that isn't blank is a "#" heading, or a fence of backticks or tildes that
// closes at the margin.
fn is_below_heading_or_fence(lines: [[u8]], rows: [Row]) -> Bool {
  above = rows.last_where(row => not row.is_blank()) else return false
  markdown.hash_level(lines[above.first_line - 1]) is not none
    or (above.markdown_fence is not none and lines[above.last_line - 1] is ['`' | '~', ..])
}

// The text of the last row, unless that ends an example.
fn text_above(rows: [Row]) -> [u8] {
  if rows is [.., above] and not above.has_fence { above.text[..] } else { [] }
}

// One row's worth of the file, which stops before the line at `end`.
data Reading { end: Int, text: List<u8> = [], found: List<Fence> = [], jumps: List<Jump> = [] }

// Returns the row that starts with the line at `at`, and its fences.
fn Reading.into_row(take self, at: Int) -> (Row, List<Fence>) {
  Reading { end, text, found, jumps } = take self
  has_fence = not found.is_empty()
  markdown_fence = found.first_where(fence => fence.host == :markdown)?.counts
  (Row { first_line: at + 1, last_line: end, text, has_fence, markdown_fence, jumps }, found)
}

// An indented block that leaves a fence open is read as text. The last one ends at
// `open_block_end`.
type Reader {
  ruled: Frozen<ruled.Finder>,
  delimited: delimited.Finder = delimited.Finder(),
  lists: lists.Nesting = lists.Nesting(),
  open_block_end: Int = 0,
}

fn Reader.read(edit self, lines: [[u8]], at: Int, rows_above: [Row]) -> Reading {
  claim at < result.end <= lines.size
  claim every fence in result.found {
    fence.is_within(at, result.end)
      and (fence.host is not :markdown | :rst or result.text.size == 0)
  }

  if lines[at].trim_end().is_empty() {
    blank_count = lines[at..].find_where(line => not line.trim_end().is_empty())
    return Reading { end: at + (blank_count else (lines.size - at)) }
  }

  is_below_text = rows_above.last() is some(row) and not row.text.is_empty()
  item_column = @lists.advance(lines[at], is_below_text)

  // An indented block comes first, since its first line may look like another fence.
  found = @block_at(lines, at, rows_above, item_column)
    else @ruled.fence_at(lines, at, text_above(rows_above), item_column, @open_block_end)
    else indented.directive_at(lines, at)
  if found is some(fence) { return Reading { end: fence.last_line + 1, found: [fence] } }
  @read_text(lines, at, text_above(rows_above))
}

// The example that indenting sets apart from this line on, unless a fence reaches out of it.
fn Reader.block_at(
  edit self,
  lines: [[u8]],
  at: Int,
  rows_above: [Row],
  item_column: Int?,
) -> Fence? {
  claim if result is some(fence) { fence.is_within(at, lines.size) }

  above = paragraph_above(rows_above)
  if above is some(introduction) and indented.introduces_literal(introduction) {
    return indented.literal_at(lines, at, introduction)
  }

  if at < @open_block_end { return none }
  block = try indented.block_at(
    lines,
    at,
    above,
    item_column,
    is_below_heading_or_fence(lines, rows_above),
  )
  end = block.last_line + 1
  runs_into_text = lines.get(end) is some(next) and not next.trim().is_empty()
  if runs_into_text and @leaves_fence_open(lines, at, end, rows_above) {
    @open_block_end = end
    return none
  }

  block
}

// Tries reading a block's lines as text, to see whether a fence in them closes at `end` or later.
fn Reader.leaves_fence_open(
  edit self,
  lines: [[u8]],
  first: Int,
  end: Int,
  rows_above: [Row],
) -> Bool {
  var trial = Reader { ..copy self, open_block_end: end }
  var rows = copy rows_above.last_items(2)
  var at = first
  while at < end {
    (row, _) = trial.read(lines, at, rows).into_row(at)
    at = row.last_line
    rows.push(row)
  }

  // What never closes needn't be searched for again, unless these lines are going to be reread.
  if at == end { @delimited = trial.delimited }
  at > end
}

// Where a fence opens in the line, the row goes on with whatever follows its closing delimiter.
fn Reader.read_text(edit self, lines: [[u8]], first: Int, above: [u8]) -> Reading {
  claim first < result.end <= lines.size
  claim every fence in result.found {
    fence.is_within(first, result.end) and fence.host is not :markdown | :rst
  }

  var text = List<u8>(), found = List<Fence>(), jumps = List<Jump>(), at = first, column = 0
  while column < lines[at].size {
    rest = lines[at][column..]
    if not fence_starts.has(rest[0]) {
      length = rest.find_in_or_end(fence_starts)
      text.extend(rest[..length])
      column += length
    } else if inline.defuse(rest) is some(quoted) {
      text.extend(quoted)
      column += quoted.size
    } else if @delimited.fence_at(
      lines,
      Place { line: at, column },
      Lead { above, before: text },
      is_in_block: at < @open_block_end,
    ) is some((fence, end)) {
      jumps.push(Jump { column: text.size, lines_down: fence.last_line - first })
      at = fence.last_line
      column = end
      found.push(fence)
      text.push(' ')
    } else {
      // The rest of an unpaired run of backticks isn't a shorter run.
      length = if rest[0] == '`' { run_length(rest, 0) } else { 1 }
      text.extend(rest[..length])
      column += length
    }
  }

  text.truncate(text.trim_end().size)
  Reading { end: at + 1, text, found, jumps }
}
