// The marks that Markdown and reStructuredText share with each other, and with plain text.
import ../bytewise { ahead, digits, has_letter, is_word_at, run_length, title_length }
import ../fences/inline
import ../marks { Found }
import ../rows { Row }

// Whether a row is empty, or is outside the file.
pub fn is_gap(rows: [Row], at: Int) -> Bool { not 0 <= at < rows.size or rows[at].text.is_empty() }

// `excess` is how much longer the underline is than its title.
pub data Underline { symbol: u8, excess: Int, has_overline: Bool }

// Returns the underline of the row at `at`, if that row is a title that stands apart.
pub fn underline(rows: [Row], at: Int) -> Underline? {
  title = rows[at].text
  rule = (try rows.get(at + 1)).text
  symbol = try rule.first()
  if symbol is not '=' | '-' | '~' | '^' | '"' | '+' | '#' { return none }
  if rule.size < 3 or run_length(rule, 0) < rule.size { return none }
  if not has_letter(title) { return none }
  has_overline = at > 0 and rows[at - 1].text == rule
  if not is_gap(rows, if has_overline { at - 2 } else { at - 1 }) { return none }
  if not has_overline and title[0].is_space() { return none }
  Underline { symbol, excess: rule.size - title_length(title), has_overline }
}

fn is_list_item(line: [u8]) -> Bool {
  text = line.trim_start()
  end = text.skip(0, digits)
  if end > 0 { text[end..] is ['.', ' ', _, ..] } else { text is ['-' | '*' | '+', ' ', _, ..] }
}

pub fn find_hints(rows: [Row], edit found: Found) {
  find_lists(rows, edit found)
  find_emphasis(rows, edit found)
  for row, content in rows {
    if inline.find_span(content.text, ticks: 1) is some(at) { found.add(:inline_code, row, at) }
  }
}

// A list counts once, at its first item, since a long one is no surer a sign than a short one.
fn find_lists(rows: [Row], edit found: Found) {
  var first_item: Size? = none, last_item: Size = 0
  for row, content in rows {
    if is_list_item(content.text) {
      if first_item is none { first_item = row }
      last_item = row
    } else if content.text.first() is some(byte) and not byte.is_space() {
      add_list(first_item.take(), last_item, edit found)
    }
  }

  add_list(first_item, last_item, edit found)
}

fn add_list(first_item: Size?, last_item: Size, edit found: Found) {
  if first_item is some(first) and first < last_item { found.add_span(:list, first, last_item) }
}

fn find_emphasis(rows: [Row], edit found: Found) {
  for row, content in rows {
    line = content.text
    var at = if is_list_item(line) { line.size - line.trim_start().size + 1 } else { 0 }
    while line[at..].find('*') is some(distance) {
      at += distance
      if emphasis_length(line, at) is some(length) {
        found.add(:emphasis, row, at)
        at += length
      } else {
        found.add(:stray_asterisk, row, at)
        at += run_length(line, at)
      }
    }
  }
}

// Emphasis hugs its words, and has as many asterisks on each side. That leaves out 2*3*4 and *.txt.
fn emphasis_length(line: [u8], at: Int) -> Int? {
  stars = run_length(line, at)
  if stars > 3 or is_word_at(line, at - 1) or line.get(at - 1) == '/' { return none }
  rest = ahead(line, at + stars)
  words = rest[..try rest.find('*')]
  if words is [' ' | '\t' | '.' | ',' | '/' | ')', ..] | [.., ' ' | '\t' | '/' | '('] {
    return none
  }

  length = stars + words.size + stars
  is_closed = run_length(rest, words.size) == stars and not is_word_at(line, at + length)
  if is_closed { length } else { none }
}
