// Examples that are set apart by being indented.
import ../bytewise { spaces }
import ../recognizers/bbcode
import ./fence { Fence, language_at_start }
import ./margins { indent, starts_item, text_start, width }

const code_directives: List<Text> = ["code-block::", "sourcecode::", "code::", "raw::"]
const markdown_indent = 4

// A block that's an example because of what's above it, whatever the block holds.
// `paragraph_above` is the line before the blank ones that come before the line at `at`. If a
// list's item holds the block, `item_column` is where that item's text starts.
pub fn block_at(
  lines: [[u8]],
  at: Int,
  paragraph_above: [u8]?,
  item_column: Int?,
  is_below_heading_or_fence: Bool,
) -> Fence? {
  claim if result is some(fence) { fence.is_within(at, lines.size) }

  if is_below_heading_or_fence and not starts_item(lines[at]) {
    return read_markdown_block(lines, at, text_column: 0)
  }

  introduction = try paragraph_above
  if item_column is some(column) { return read_markdown_block(lines, at, column) }
  if not is_prose(introduction) or starts_item(lines[at]) { return none }
  read_markdown_block(lines, at, text_column: 0)
}

// The block below a paragraph that ends with "::".
pub fn literal_at(lines: [[u8]], at: Int, introduction: [u8]) -> Fence? {
  claim if result is some(fence) { fence.is_within(at, lines.size) }

  read_block(lines, at, literal_indent(introduction, lines[at]))
}

// A code directive of reStructuredText, with its body.
pub fn directive_at(lines: [[u8]], at: Int) -> Fence? {
  claim if result is some(fence) { fence.is_within(at, lines.size) }

  line = lines[at]
  start = text_start(line)
  text = (try line[start..].strip_prefix(".. ")).trim_start()
  for directive in code_directives {
    argument = text.strip_prefix(directive) else continue
    block = try read_block(lines, at + 1, width(line[..start]) + 1)
    language = language_at_start(argument.trim())
    return Fence { ..block, marker: ".. {directive}", language, first_line: at }
  }

  none
}

pub fn introduces_literal(line: [u8]) -> Bool {
  line.ends_with("::") and not line.trim_start().starts_with(".. ")
}

// A literal block is deeper than the text that introduces it, which may come after a bullet. If its
// first line isn't that deep, it only has to be deeper than the bullet.
fn literal_indent(introduction: [u8], first_line: [u8]) -> Int {
  text_column = width(introduction[..text_start(introduction)])
  1 + if indent(first_line) > text_column { text_column } else { indent(introduction) }
}

fn read_markdown_block(lines: [[u8]], at: Int, text_column: Int) -> Fence? {
  claim if result is some(fence) { fence.is_within(at, lines.size) }

  block = try read_block(lines, at, text_column + markdown_indent)
  Fence { ..block, host: :markdown, marker: "indented", style: :indenting }
}

pub fn starts_as_markup(text: [u8]) -> Bool { text is ['<' | '.' | '\\', ..] }

// Other markups indent what's inside their own tags and directives, and a list its items.
fn is_prose(line: [u8]) -> Bool {
  [first, ..] = line else return false
  if first.is_space() or starts_as_markup(line) or starts_item(line) { return false }

  line is not [.., '>' | '{' | '}'] and not bbcode.ends_with_tag(line)
}

// Reads the lines from `first` on that are blank or indented this much, if there are any.
fn read_block(lines: [[u8]], first: Int, min_indent: Int) -> Fence? {
  claim if result is some(fence) { fence.is_within(first, lines.size) }

  var last_text: Int? = none, margin = Int.max_value()
  for at in first..lines.size {
    if lines[at].trim().is_empty() { continue }
    if indent(lines[at]) < min_indent { break }
    last_text = at
    margin = min(margin, lines[at].skip(0, spaces))
  }

  last = try last_text
  body = lines[first..last + 1].map(line => copy line[min(margin, line.size)..])
  Fence { host: :rst, marker: "::", first_line: first, last_line: last, body_line: first, body }
}
