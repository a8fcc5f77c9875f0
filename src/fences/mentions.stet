// Tells an opening delimiter from a mention of one. A sentence such as "use the <pre> tag" mustn't
// hide all that's between it and a later example's </pre>.
import ../bytewise { ahead, behind, has_word }
import ./delimiters { Delimiter, Place }

// The opening delimiter runs from `start` to `end`.
pub fn is_mere_mention(
  delimiter: Delimiter,
  lines: [[u8]],
  start: Place,
  end: Place,
  lead: Lead,
) -> Bool {
  after = ahead(lines[end.line], end.column)
  if delimiter.special is :must_end_line { return not after.trim().is_empty() }
  is_quoted = lines[start.line].get(start.column - 1) is some('\\' | '"' | '\'' | '(')
  if is_quoted {
    return delimiter.find_closing([after], Place { line: 0, column: 0 }) is none
  }

  lead.is_mid_sentence(after) and not closes_before_reopening(delimiter, lines, end)
}

// It stops at the next delimiter of either sort, so a file full of mentions is only read once.
fn closes_before_reopening(delimiter: Delimiter, lines: [[u8]], from: Place) -> Bool {
  for line in from.line..lines.size {
    for column in (if line == from.line { from.column } else { 0 })..lines[line].size {
      if delimiter.closing_end(lines, Place { line, column }) is not none { return true }
      if delimiter.opening_end(lines, Place { line, column }) is not none { return false }
    }
  }

  false
}

// The text that leads up to a mark, in its own row and in the one above. Examples are left out of
// it, so that what they hold can't decide whether the mark is a fence.
pub data Lead { above: [u8], before: [u8] }

// `after` is what follows the mark in its line. Just after a tag, it's in markup and not in prose.
fn Lead.is_mid_sentence(self, after: [u8]) -> Bool {
  near = behind(@before, @before.size)
  words = near.trim_end()
  if not words.is_empty() {
    return words.size < near.size and has_word(words) and not words.ends_with(">")
  }

  // The sentence may have been wrapped just before the mark.
  (has_word(@above.last_items(1)) or @above.ends_with(",")) and not after.trim().is_empty()
}
