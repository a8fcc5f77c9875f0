// reStructuredText.
import ../bytewise { ahead, behind, has_word, is_word_at }
import ../fences/inline
import ../marks { Found, Kind, Mark }
import ../rows { Row }
import ./lightweight
import ./references { References }

const name_bytes = ascii_set_where(c => c.is_letter() or c.is_digit() or c is '-' | ':')

pub fn recognize(rows: [Row]) -> List<Mark> {
  var found = Found { label: :rst, rows }, references = References()
  for row, content in rows {
    line = content.text
    if heading_kind(rows, row) is some(kind) {
      found.add_span(kind, if kind == :overlined_heading { row - 1 } else { row }, rows.size - 1)
      references.define(line.trim())
    }

    if inline.find_span(line, ticks: 2) is some(at) { found.add(:inline_literal, row, at) }
    if line.trim_start().strip_prefix(".. ") is some(block) {
      if defined_name(block) is some(name) {
        references.define(name)
        if has_word(block) { found.add(:target, row) }  // ".. [...]" marks a cut in a quotation.
      } else if is_directive(block) {
        found.add(:directive, row)
      }
    } else {
      find_inline_marks(line, row, edit found, edit references)
    }
  }

  references.resolve(edit found)
  lightweight.find_hints(rows, edit found)
  found.marks
}

// Here an underline has to reach the end of its title, and may be of many symbols.
fn heading_kind(rows: [Row], at: Int) -> Kind? {
  underline = try lightweight.underline(rows, at)
  if underline.excess < 0 or (underline.excess > 3 and underline.symbol != '=') { return none }
  if underline.has_overline { :overlined_heading } else { :underlined_heading }
}

// Reads `_name: address`, or a footnote's `[name] text`.
fn defined_name(block: [u8]) -> [u8]? {
  if block.first() is not some('_' | '[') { return none }
  (name, some(_)) = block[1..].cut(if block[0] == '_' { ':' } else { ']' }) else return none
  name.trim_chars("`")
}

// Reads `name:: arguments`, which may come after a `|substitution|`.
fn is_directive(block: [u8]) -> Bool {
  text = if block.starts_with("|") { block.cut_bytes("| ").1 else block } else { block }
  name = text[..text.skip(0, name_bytes)]
  name.size > 2 and name.ends_with("::")
}

fn find_inline_marks(line: [u8], row: Size, edit found: Found, edit references: References) {
  for at, byte in line {
    if byte == '`' and is_role(line, at) { found.add(:role, row, at) }

    // A reference ends with an underscore, as in name_, `two words`_ or [1]_.
    if byte != '_' or at == 0 or line[at - 1] == '_' or is_word_at(line, at + 1) { continue }
    name = name_at_end(behind(line, at)) else continue
    if name.ends_with(">") and name.has('<') {
      found.add(:link, row, at)
    } else {
      references.refer_to(name, row, at)
    }
  }
}

fn name_at_end(text: [u8]) -> [u8]? {
  if text.strip_suffix("`") is some(quoted) { return quoted.cut_last('`').1 }
  if text.strip_suffix("]") is some(bracketed) { return bracketed.cut_last('[').1 }
  start = text.find_last_where(byte => not name_bytes.has(byte)).map(at => at + 1) else 0
  if start < text.size { text[start..] } else { none }
}

// Whether the backtick at `at` opens a role's text, as in :ref:`bees`.
fn is_role(line: [u8], at: Int) -> Bool {
  if line.get(at - 1) != ':' or not ahead(line, at + 1).has('`') { return false }
  name_at_end(behind(line, at)) is some([':', _, .., ':'])
}
