// Forum brackets, such as [b]bold[/b] and [quote=Ann].
import ../bytewise { ahead, letters, name_set }
import ../fences/delimiters
import ../marks { Found, Mark }
import ../rows { Row }
import ./pairing { Bracket }

const tag_names = name_set("""
  b i u s strike sub sup color colour size font highlight url email img image video youtube media
  attach attachment quote spoiler hide center left right indent align list ul ol li table tr td th
  """)

pub fn recognize(rows: [Row]) -> List<Mark> {
  var found = Found { label: :bbcode, rows }, tags = List<Bracket>(), places = List<(Size, Int)>()
  for row, content in rows {
    for at, byte in content.text {
      if byte != '[' { continue }
      if read_tag(ahead(content.text, at + 1)) is some(tag) {
        tags.push(tag)
        places.push((row, at))
      } else {
        found.add(:stray_bracket, row, at)
      }
    }
  }

  for at, partner in pairing.partners(tags) {
    (row, column) = places[at]
    if partner is some(other) {
      found.add_span(:paired_forum_tag, row, max(row, places[other].0), column)
    } else {
      // An opening tag alone is as likely to be an index, as in a[i], so it isn't held against it.
      found.add(if tags[at].is_closing { :unpaired_tag } else { :stray_bracket }, row, column)
    }
  }

  found.marks
}

// The tags of fences count too, such as [code].
pub fn ends_with_tag(line: [u8]) -> Bool {
  start = opening_of_last_bracket(line) else return false
  read_tag(ahead(line, start + 1)) is not none or delimiters.starts_with_delimiter(line[start..])
}

// If the line ends with "]", returns where its "[" is. A tag may hold others, as [quote=[A]Ann]
// does.
fn opening_of_last_bracket(line: [u8]) -> Int? {
  if not line.ends_with("]") { return none }
  var depth = 0
  for at, byte in reverse line {
    if byte == ']' { depth += 1 }
    if byte == '[' { depth -= 1 }
    if depth == 0 { return at }
  }

  none
}

// Reads what follows a "[". phpBB stores its tags with an id, as in [b:1x2y3z].
fn read_tag(text: [u8]) -> Bracket? {
  is_closing = text.starts_with("/")
  start = if is_closing { 1 } else { 0 }
  end = text.skip(start, letters)
  name = text[start..end].lower_ascii()
  if not tag_names.has(name) { return none }
  parameters = text[end..][..try text[end..].find(']')]
  is_tag = match parameters {
    [] | [':', ..] => true
    ['=' | ' ', ..] => parameters.has('=') and not is_closing
    else => false
  }

  if is_tag { Bracket { name, is_closing } } else { none }
}
