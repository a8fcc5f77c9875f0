// What comes before the text of a line: its indenting, and the bullets of its lists.
import ../bytewise { digits, spaces }

const tab_width = 4

// The column that these bytes reach. A tab goes to the next multiple of four.
pub fn width(margin: [u8], first_column: Int = 0) -> Int {
  var column = first_column
  for byte in margin {
    column += if byte == '\t' { tab_width - column % tab_width } else { 1 }
  }

  column
}

pub fn indent(line: [u8]) -> Int { width(line[..line.skip(0, spaces)]) }

// Reads the bullet or the number that starts an item, with the spaces after it.
pub fn bullet_length(text: [u8]) -> Int? {
  end = text.skip(0, digits)
  is_marker = if end > 0 { text[end..] is ['.' | ')', ..] } else { text is ['-' | '*' | '+', ..] }
  if is_marker and text[end + 1..] is [' ' | '\t', ..] { text.skip(end + 1, spaces) } else { none }
}

pub fn starts_item(line: [u8]) -> Bool { bullet_length(line.trim()) is not none }

// Where the text starts, past any bullets and any of the bytes in `padding`.
pub fn text_start(line: [u8], padding: AsciiSet = spaces) -> Int {
  var start = line.skip(0, padding)
  while bullet_length(line[start..]) is some(length) { start = line.skip(start + length, padding) }
  start
}
