// Finds the things in angle brackets, for the recognizer of HTML and XML.
import ../bytewise { spaces }
import ../comments { Comment }
import ../rows { Row }

pub const name_bytes =
  ascii_set_where(c => c is 'a'..='z' | 'A'..='Z' | '0'..='9' | '-' | '_' | ':' | '.')

const angle_brackets = ascii_set("<>")
const quotes = ascii_set("\"'")

pub type Form = opening | closing | empty | declaration | comment

// `name` is in lower case. A doctype's is that of the root element that it announces.
pub data Tag {
  form: Form,
  name: List<u8>,
  attributes: List<u8>,
  row: Size,
  column: Int,
  last_row: Size,
}

pub fn read_all(rows: [Row], comments: [Comment]) -> List<Tag> {
  var tags = List<Tag>(), next_comment = 0
  for row, content in rows {
    for column, byte in content.text {
      if byte != '<' { continue }
      if comments.get(next_comment) is some(comment) and comment.start == (row, column) {
        last_row = comment.end.0
        tags.push(Tag { form: :comment, name: [], attributes: [], row, column, last_row })
        next_comment += 1
      } else if read_tag(rows, row, column + 1) is some(tag) {
        tags.push(tag)
      }
    }
  }

  tags
}

// Reads what follows a "<", which may go on for several rows.
fn read_tag(rows: [Row], row: Size, at: Int) -> Tag? {
  first = try rows[row].text.get(at)
  if not first.is_letter() and first is not '/' | '!' | '?' { return none }
  var inside = List<u8>(), last_row = row, rest = rows[row].text[at..]
  loop {
    end = rest.find_in_or_end(angle_brackets)
    inside.extend(rest[..end])
    if end < rest.size {
      // A doctype may hold further declarations.
      return if rest[end] == '>' or first == '!' {
        parse(inside, row, at - 1, last_row)
      } else {
        none
      }
    }

    last_row += 1
    if last_row == rows.size or rows[last_row].is_blank() { return none }
    inside.push(' ')
    rest = rows[last_row].text[..]
  }
}

fn parse(inside: [u8], row: Size, column: Int, last_row: Size) -> Tag? {
  (form, body) = if inside.starts_with("?xml") {
    (Form.declaration, inside[1..])
  } else if inside.starts_with_no_case_ascii("!doctype ") {
    (Form.declaration, inside[9..].trim_start())
  } else if inside.starts_with("/") {
    (Form.closing, inside[1..])
  } else if inside.ends_with("/") {
    (Form.empty, inside[..inside.size - 1])
  } else {
    (Form.opening, inside)
  }

  if not (try body.first()).is_letter() { return none }
  end = body.skip(0, name_bytes)
  if body.get(end) is some(next) and not spaces.has(next) { return none }  // As in <ann@example>.
  attributes = body[end..].trim()
  are_plausible = match form {
    :closing => attributes.is_empty()
    :opening | :empty => attributes.has('=') or attributes.find_in(spaces) is none
    :declaration | :comment => true
  }

  if not are_plausible { return none }
  Tag { form, name: body[..end].lower_ascii(), attributes: copy attributes, row, column, last_row }
}

pub fn Tag.attribute(self, name: Str) -> [u8]? {
  for word in @attributes.words() {
    (key, value) = word.cut('=')
    if key.equals_no_case_ascii(name) { return (try value).trim_chars(quotes) }
  }

  none
}
