// The markup of MediaWiki, which Wikipedia uses.
import ../bytewise { ahead, has_letter, has_word, is_word_at, run_length, starts_with_word }
import ../marks { Found, Kind, Mark }
import ../rows { Row }
import ./pairing { Bracket }

// The bytes that a mark can start with, past the first column.
const mark_starts = ascii_set("\{}['")

// Where a bracket stands, and the last row up to there that has a word.
data BracketSite { row: Size, column: Int, last_word_row: Int }

pub fn recognize(rows: [Row]) -> List<Mark> {
  var found = Found { label: :mediawiki, rows }
  var brackets = List<Bracket>()
  var sites = List<BracketSite>()
  var last_word_row = -1
  for row, content in rows {
    line = content.text
    if has_word(line) { last_word_row = row }
    if is_heading(line) { found.add_span(:heading, row, rows.size - 1) }
    var at = 0
    while at < line.size {
      if read_bracket(line, at) is some(bracket) {
        brackets.push(bracket)
        sites.push(BracketSite { row, column: at, last_word_row })
        at += 2
      } else if read_inline(line, at) is some((kind, length)) {
        found.add(kind, row, at)
        at += length
      } else {
        at += 1 + line[at + 1..].find_in_or_end(mark_starts)
      }
    }
  }

  for at, partner in pairing.partners(brackets) {
    other = partner else continue
    if brackets[at].is_closing or sites[other].last_word_row < sites[at].row { continue }
    kind: Kind = if brackets[at].name == "table".bytes { :table_rule } else { :template }
    found.add_span(kind, sites[at].row, sites[other].row, sites[at].column)
  }

  found.marks
}

// Reads "== Title ==". With more than four signs, it's more often a banner in a log.
fn is_heading(line: [u8]) -> Bool {
  if not line.starts_with("==") { return false }
  level = run_length(line, 0)
  title = line.trim_chars("=")
  level <= 4 and line.size == title.size + 2 * level and not title.has('=') and has_letter(title)
}

// Reads either end of a {| table |} or a {{template}}.
fn read_bracket(line: [u8], at: Int) -> Bracket? {
  (name, is_closing) = match line[at..] {
    ['{', '|', ..] if at == 0 => ("table", false)
    ['|', '}'] if at == 0 => ("table", true)
    ['{', '{', first, ..] if first.is_letter() => ("template", false)
    ['}', '}', ..] => ("template", true)
    else => return none
  }

  Bracket { name: copy name.bytes, is_closing }
}

// Returns the kind and the length of a link, or of text in ''italics'' or '''bold'''.
fn read_inline(line: [u8], at: Int) -> (Kind, Int)? {
  if line[at] is not '[' | '\'' or is_word_at(line, at - 1) { return none }
  text = ahead(line, at)
  if text.starts_with("[[") {
    (page, some([']', ..])) = text[2..].cut(']') else return none
    if not starts_with_word(page) { return none }

    // A bare [[name]] is also a table in TOML and an anchor in AsciiDoc.
    is_sure = page.has('|') or page.starts_with("Category:")
    return (if is_sure { :link } else { :bare_page_link }, page.size + 4)
  }

  if text.starts_with("[http://") or text.starts_with("[https://") {
    end = try text.find(']')
    return if text[..end].has(' ') { (:link, end + 1) } else { none }
  }

  quotes = run_length(text, 0)
  if text[0] != '\'' or quotes is not 2 | 3 | 5 or not starts_with_word(text[quotes..]) {
    return none
  }

  (:emphasis, 2 * quotes + (try text[quotes..].find_bytes(text[..quotes])))
}
