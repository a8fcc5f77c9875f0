// Web tags: those of HTML and XML, and the few that are MediaWiki's own. This module weighs each
// single tag, and documents.stet says which belong together and what their label is.
import ../bytewise { is_word_byte }
import ../comments { Comment }
import ../marks { Found, Kind, Mark }
import ../rows { Row }
import ./documents { Documents }
import ./references { References }
import ./tag_names { block_names, label_of_name, lone_names }
import ./tag_reader { Tag }

pub fn recognize(rows: [Row], comments: [Comment]) -> List<Mark> {
  tags = tag_reader.read_all(rows, comments)
  documents = Documents(rows, tags)
  kinds = List.filled_by(tags.size, at => weigh(documents, at))
  ends = documents.find_ends(kinds)
  labels = documents.find_labels(ends)
  var marks = List<Mark>(), html = Found { label: :html, rows }, references = References()
  for at, tag in tags {
    label = labels[at]
    is_inline = kinds[at] == :paired_block_tag and label == :html and not block_names.has(tag.name)
    kind: Kind = if is_inline { :paired_inline_tag } else { kinds[at] }
    line = rows[tag.row].line_at(tag.column)
    marks.push(Mark { label, kind, row: tag.row, last_row: tags[ends[at]].last_row, line })
    if label != :html { continue }
    if (tag.attribute("id") else tag.attribute("name")) is some(name) { references.define(name) }
    if tag.attribute("href") is some(target) and target.strip_prefix("#") is some(anchor) {
      references.refer_to(anchor, tag.row, tag.column)
    }
  }

  references.resolve(edit html)
  marks + html.marks
}

// Returns the tag's kind of mark. Here every pair is a block's, since only HTML has inline tags,
// and the labels aren't known yet.
fn weigh(documents: Documents, at: Int) -> Kind {
  tag = documents.tags[at]
  has_attributes = tag.attributes.has('=')
  if tag.form == :declaration {
    :declaration
  } else if tag.form == :comment {
    :comment
  } else if documents.partners[at] is not none {
    :paired_block_tag
  } else if tag.form == :closing {
    :unpaired_tag
  } else if documents.is_root(at) or (has_attributes and tag.form == :empty) {
    :lone_tag
  } else if label_of_name(tag.name) == :html and has_attributes {
    :lone_tag
  } else if lone_names.has(tag.name) and not is_in_pattern(documents, at) {
    if tag.attributes.is_empty() and is_in_sentence(documents.rows[tag.row], tag.column) {
      :named_tag
    } else {
      :lone_tag
    }
  } else {
    :placeholder
  }
}

// Whether the tag that starts at this column stands as a word would, as in "use <br> for that".
fn is_in_sentence(row: Row, column: Int) -> Bool {
  length = row.text[column..].find('>') else return false
  end = column + length + 1

  // The word is looked for backward, so that a line full of tags is only read once. A row has no
  // space at its end, so there's more text after any space in it.
  row.has_space_at(column - 1)
    and row.text[..column].find_last_where(is_word_byte) is not none
    and (row.text.get(end) is some(',' | '.') or row.has_space_at(end))
}

// Whether the tag is joined to a made-up one, as in <dd>/<mm>.
fn is_in_pattern(documents: Documents, at: Int) -> Bool {
  tags = documents.tags
  [at - 1, at + 1].any(beside => {
    tags.get(beside) is some(other)
      and other.form == :opening
      and documents.partners[beside] is none
      and label_of_name(other.name) == :xml
      and are_joined(documents.rows, tags[min(at, beside)], tags[max(at, beside)])
  })
}

fn are_joined(rows: [Row], first: Tag, second: Tag) -> Bool {
  if first.row != second.row { return false }
  after_name = rows[first.row].text[first.column..second.column][first.name.size + 1..]
  after_name is ['>'] | ['>', '-' | '/' | ':' | '.']
}
