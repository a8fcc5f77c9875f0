// Code that's quoted within a line, such as `<b>`. It's too small to be reported as an example, but
// the marks in it mustn't count.
import ../bytewise { ahead, is_word_at, run_length }

const mark_bytes = ascii_set("<>[]\{}*\\|'`")

// If `text` starts with quoted code, returns that with its marks defused. The quotes stay, as they
// are evidence themselves, and so does the length, which an underline may have to match.
pub fn defuse(text: [u8]) -> List<u8>? {
  (start, end, length) = try (backtick_span(text) else code_element(text) else verb_command(text))
  var quoted = copy text[..length]

  // This is a link in reStructuredText, whose address is in angle brackets.
  if text.get(length) == '_' and start == 1 { return quoted }
  for edit byte in quoted[start..end] {
    if mark_bytes.has(byte) { byte = '?' }
  }

  quoted
}

// Each of these returns where the code starts and ends, and the length with its quotes.
fn backtick_span(text: [u8]) -> (Int, Int, Int)? {
  if not text.starts_with("`") { return none }
  window = ahead(text, 0)
  ticks = run_length(window, 0)
  var at = ticks
  loop {
    at += try window[at..].find('`')
    if run_length(window, at) == ticks { break }
    at += run_length(window, at)
  }

  // In `this' and `that', the second backtick opens another quotation.
  if window[..at].has('\'') and is_word_at(text, at + ticks) { return none }
  (ticks, at, at + ticks)
}

fn code_element(text: [u8]) -> (Int, Int, Int)? {
  if not text.starts_with_no_case_ascii("<code") { return none }
  window = ahead(text, 0)
  if window["<code".size..] is not ['>' | ' ' | '\t', ..] { return none }
  start = (try window.find('>')) + 1
  if window[..start].ends_with("/>") { return none }
  end = start + (try window[start..].lower_ascii().find_bytes("</code>"))
  (start, end, end + "</code>".size)
}

fn verb_command(text: [u8]) -> (Int, Int, Int)? {
  quoted = try (text.strip_prefix(`\verb*`) else text.strip_prefix(`\verb`))
  quote = try quoted.first()
  if quote.is_letter() { return none }
  start = text.size - quoted.size + 1
  end = start + (try ahead(text, start).find(quote))
  (start, end, end + 1)
}

// Where the line first has code that's quoted with exactly this many backticks.
pub fn find_span(line: [u8], ticks: Int) -> Int? {
  var at = 0
  while line[at..].find('`') is some(distance) {
    at += distance
    if backtick_span(line[at..]) is some((start, _, length)) {
      if start == ticks { return at }
      at += length
    } else {
      at += run_length(line, at)
    }
  }

  none
}
