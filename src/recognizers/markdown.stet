// Markdown, with GitHub's tables and footnotes.
import ../bytewise { ahead, has_letter, has_word, is_word_at, run_length, spaces }
import ../marks { Found, Kind, Mark }
import ../rows { Row }
import ./lightweight { is_gap }
import ./references { References }

const square_brackets = ascii_set("[]")
const address_signs = ascii_set("/.#:")
const table_rule_bytes = ascii_set("|-: ")

pub fn recognize(rows: [Row]) -> List<Mark> {
  var found = Found { label: :markdown, rows }, references = References()
  speakers = find_speakers(rows)
  for row, content in rows {
    if heading_kind(rows, row) is some(kind) {
      found.add_span(kind, row, if kind.grade == :structure { rows.size - 1 } else { row })
    }

    if row > 0 and is_table(rows[row - 1].text, content.text) { found.add(:table_rule, row) }
    if read_entry(content.text) is some(entry) and entry.is_definition() {
      if not speakers.has(entry.name.lower_ascii()) { references.define(entry.name) }
      found.add(:definition, row)
    } else {
      find_links(content.text, row, edit found, edit references)
    }
  }

  // Any bracketed words might be a reference, so those that lead nowhere are just brackets.
  references.resolve(edit found, unresolved: :stray_bracket)
  lightweight.find_hints(rows, edit found)
  if is_present(rows, found.marks) { confirm_headings(rows, edit found.marks) }
  found.marks
}

// Whether a text has a Markdown structure, among these marks or its fences, other than bare tildes.
// Only then do bare tildes count, and headings just above an indented block.
pub fn is_present(rows: [Row], marks: [Mark]) -> Bool {
  marks.any(mark => mark.label == :markdown and mark.kind.grade == :structure)
    or rows.any(
      row => row.signs.any(sign => sign.host == :markdown and sign.is_evidence(has_markdown: false))
    )
}

// In a text that's known to have Markdown, an indented block doesn't crowd a heading.
fn confirm_headings(rows: [Row], edit marks: [Mark]) {
  for edit mark in marks {
    if mark.kind == :crowded_heading and is_gap(rows, mark.row - 1) and is_gap(rows, mark.row + 1) {
      mark = Mark { ..mark, kind: :heading, last_row: rows.size - 1 }
    }
  }
}

fn heading_kind(rows: [Row], at: Int) -> Kind? {
  if lightweight.underline(rows, at) is some(underline) {
    if underline.has_overline { return none }

    // Dashes that are much longer than their title are more often a divider.
    is_title = underline.symbol == '=' or (underline.symbol == '-' and underline.excess.abs() <= 3)
    if is_title { return :underlined_heading }
  }

  // "#" also begins a comment in scripts, where it comes in runs, or just above the code.
  level = try hash_level(rows[at].text)
  if is_script(rows) { return :script_comment }
  if is_same_comment(rows, at - 1, level) or is_same_comment(rows, at + 1, level) {
    return :script_comment
  }

  is_apart = [at - 1, at + 1].all(beside => is_gap(rows, beside) and not may_be_code(rows, beside))
  if level > 1 or is_apart { :heading } else { :crowded_heading }
}

// An indented block with no blank line above it may be a program's own text, as below "# else".
fn may_be_code(rows: [Row], at: Int) -> Bool {
  rows.get(at) is some(row) and row.is_indented_block() and not rows[at - 1].is_blank()
}

// In most fences, an example starts with a blank row: the rest of the opening line.
fn is_script(rows: [Row]) -> Bool {
  first = rows.first_where(row => not row.is_blank()) else return false
  ahead(first.text, 0).strip_prefix("#!") is some(program) and program.trim_start().starts_with("/")
}

pub fn hash_level(line: [u8]) -> Int? {
  if not line.starts_with("#") { return none }
  level = run_length(line, 0)
  if level <= 6 and line.get(level) == ' ' { level } else { none }
}

fn is_same_comment(rows: [Row], at: Int, level: Int) -> Bool {
  line = (rows.get(at) else return false).text
  line.starts_with("#") and (hash_level(line) else level) == level
}

// A table has a rule below its header, with a cell for each of the header's.
fn is_table(header: [u8], rule: [u8]) -> Bool {
  is_rule = rule.has('|') and rule.has('-') and rule.skip(0, table_rule_bytes) == rule.size
  is_rule and has_letter(header) and dividers(header) == dividers(rule) > 0
}

fn dividers(line: [u8]) -> Int { line.trim().trim_chars("|").count(byte => byte == '|') }

// A line that starts with `[name]:`, as a definition does, and so does a line of a chat or a log.
data Entry { name: [u8], text: [u8] }

fn read_entry(line: [u8]) -> Entry? {
  (name, rest) = (try line.trim_start().strip_prefix("[")).cut(']')
  Entry { name, text: (try (try rest).strip_prefix(":")).trim_start() }
}

fn Entry.is_footnote(self) -> Bool { @name.starts_with("^") }

// A link has an address, and then at most a title. A footnote has any text.
fn Entry.is_definition(self) -> Bool {
  if @is_footnote() { return not @text.is_empty() }
  end = @text.find_in_or_end(spaces)
  is_address(@text[..end]) and @text[end..].trim_start() is [] | ['"' | '\'' | '(', ..]
}

// The names, in lower case, that start more lines of talk than definitions. If a speaker says only
// "3:30", that doesn't make a link of each later mention of her.
fn find_speakers(rows: [Row]) -> Set<List<u8>> {
  var talk = Map<List<u8>, Int>()
  for row in rows {
    entry = read_entry(row.text) else continue
    if entry.is_footnote() { continue }
    talk.get_or_insert(entry.name.lower_ascii(), 0) += if entry.is_definition() { -1 } else { 1 }
  }

  Set.of(talk.filter_map((name, excess) => if excess > 0 { copy name } else { none }))
}

fn find_links(line: [u8], row: Size, edit found: Found, edit references: References) {
  for at, byte in line {
    if byte != '[' { continue }
    rest = line[at + 1..]
    end = rest.find_in_or_end(square_brackets)
    if rest.get(end) != ']' { continue }
    name = rest[..end]

    // A bracket just after a word is an index, as in handlers[i](event.name), or a footnote.
    if is_word_at(line, at - 1) and not name.starts_with("^") { continue }
    after = ahead(rest, end + 1)
    if link_target(after) is some(target) and (has_word(name) or has_word(target)) {
      found.add(:link, row, at)
    } else if not name.is_empty() and after.starts_with(":") and line[..at].trim_end().is_empty() {
      found.add(:stray_bracket, row, at)
    } else if not name.is_empty() and (after.starts_with("[]") or not after.starts_with("[")) {
      references.refer_to(name, row, at)
    }
  }
}

// Reads `(address)` or `(address "title")`.
fn link_target(text: [u8]) -> [u8]? {
  (target, some(_)) = (try text.strip_prefix("(")).cut(')') else return none
  (address, title) = target.cut(' ')
  if is_address(address) and (title else "\"").starts_with("\"") { target } else { none }
}

// The dot that ends a sentence doesn't make its last word an address.
fn is_address(word: [u8]) -> Bool { word.trim_end_chars(".").find_in(address_signs) is not none }
