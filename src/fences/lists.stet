// Follows a file's lists from row to row, to know where the text of the current item starts.
import ./indented
import ./margins { bullet_length, indent, starts_item, width }

// An item holds the lines that are indented as far as its text. A directive of reStructuredText
// holds its body in the same way, and that body is no example however deep it is.
data Container { column: Int, is_item: Bool }

// The containers that are open, from the outermost in.
pub type Nesting { open: List<Container> = [] }

pub fn Nesting.new() -> Nesting { Nesting {} }

// Takes the first line of each row that isn't blank. If an earlier item holds that line, returns
// the column where the item's text starts. Giving it the same line again changes nothing.
pub fn Nesting.advance(edit self, line: [u8], is_below_text: Bool) -> Int? {
  column = indent(line)
  text = line.trim()

  // A paragraph stays in its item even if it's wrapped too far to the left.
  starts_block = starts_item(text) or text.starts_with("#") or indented.starts_as_markup(text)
  is_wrapped = is_below_text and not starts_block
  while not is_wrapped and @open.last() is some(last) and last.column > column { @open.pop() }
  item_column = if @open.last() is some(last) and last.is_item { last.column } else { none }
  @enter(text, column)
  item_column
}

// One line may open several, as in "- 1. Text".
fn Nesting.enter(edit self, text: [u8], first_column: Int) {
  var at = 0, column = first_column
  while bullet_length(text[at..]) is some(length) {
    column = width(text[at..][..length], column)
    @open.push(Container { column, is_item: true })
    at += length
  }

  if text[at..].starts_with(".. ") { @open.push(Container { column: column + 1, is_item: false }) }
}
