// A fence sets an example apart from the text around it.
import ../marks { Label }

// `host` is the markup that the fence belongs to, and `marker` is how a report names it.
// `language` is what the author says is inside. Lines are positions in the file, from 0.
pub data Fence {
  host: Label,
  marker: Text,
  language: Text? = none,
  is_certain: Bool = true,  // false for mere indentation, which plain text has too
  first_line: Int,
  last_line: Int,
  body_line: Int,
  body: List<List<u8>>,
}

const language_bytes =
  ascii_set_where(c => c.is_letter() or c.is_digit() or c is '+' | '#' | '-' | '_')

pub fn language_at_start(text: [u8]) -> Text? {
  end = text.skip(0, language_bytes)
  if end > 0 { text[..end].utf8_lossy() } else { none }
}
