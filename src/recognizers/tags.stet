// Web tags. The two markups nest in each other and share some names, so the outermost element
// decides: all that's in it is HTML if it has an HTML name, and otherwise XML. MediaWiki's few
// tags of its own are found here too.
import ../bytewise { is_word_byte, name_set }
import ../marks { Found, Kind, Label, Mark }
import ../rows { Row }
import ./pairing { Bracket }
import ./references { References }
import ./tag_reader { Tag }

const inline_names = name_set("""
  a abbr acronym b big cite code del dfn em font i img ins kbd mark q s samp small span strike
  strong sub sup time tt u var
  """)

const block_names = name_set("""
  address area article aside audio base blockquote body br button canvas caption center col colgroup
  dd details dir div dl dt embed fieldset figcaption figure footer form frame frameset h1 h2 h3 h4
  h5 h6 head header hr html iframe input label legend li link main map marquee meta nav noframes
  noscript object ol option p param picture pre script section select source style summary table
  tbody td textarea tfoot th thead title tr ul video
  """)

const wiki_names = name_set("ref references gallery noinclude includeonly")

// These need no closing tag, and unlike <input> or <option> they aren't placeholders in manuals.
const lone_names = name_set("br hr p li dt dd tr td th")

pub fn recognize(rows: [Row]) -> List<Mark> {
  tags = tag_reader.read_all(rows)
  partners = find_partners(tags)
  labels = find_labels(rows, tags, partners)
  var marks = List<Mark>(), html = Found { label: :html, rows }, references = References()
  for at, tag in tags {
    (kind, last_row) = weigh(rows, tags, partners, at, labels[at])
    line = rows[tag.row].line_at(tag.column)
    marks.push(Mark { label: labels[at], kind, row: tag.row, last_row, line })
    if labels[at] != :html { continue }
    if (tag.attribute("id") else tag.attribute("name")) is some(name) { references.define(name) }
    if tag.attribute("href") is some(target) and target.strip_prefix("#") is some(anchor) {
      references.refer_to(anchor, tag.row, tag.column)
    }
  }

  references.resolve(edit html)
  marks + html.marks
}

fn find_partners(tags: [Tag]) -> List<Int?> {
  // Only opening and closing tags have a name here, and nothing closes the empty name.
  pairing.partners(tags.map(tag => Bracket {
    name: if tag.form is :opening | :closing { copy tag.name } else { [] },
    is_closing: tag.form == :closing,
  }))
}

fn label_of_name(name: [u8]) -> Label {
  if wiki_names.has(name) { return :mediawiki }
  if inline_names.has(name) or block_names.has(name) { :html } else { :xml }
}

// If a doctype or an "<?xml" comes just before this tag, apart from comments, returns its name.
fn declared_name(tags: [Tag], at: Int) -> [u8]? {
  previous = tags[try tags[..at].find_last_where(tag => tag.form != :comment)]
  if previous.form == :declaration { previous.name[..] } else { none }
}

// Returns the last tag of the element that opens at `at`. A document's root may have lost its end.
fn end_of_element(rows: [Row], tags: [Tag], partners: [Int?], at: Int) -> Int? {
  tag = tags[at]
  if tag.form != :opening { return none }
  line = rows[tag.row].text
  is_page = tag.name == "html".bytes and line.starts_with_no_case_ascii("<html")
  partners[at]
    else if is_page or declared_name(tags, at) is not none { tags.size - 1 } else { none }
}

fn label_of_outermost(tags: [Tag], at: Int) -> Label {
  tag = tags[at]
  if tag.form == :comment { return :html }
  if tag.form == :declaration {
    return if tag.name == "html".bytes { :html } else { :xml }
  }

  // DocBook's root is <article>, which is also a name in HTML.
  is_xml_root =
    tag.name != "html".bytes and declared_name(tags, at) is some(name) and name != "html".bytes
  if is_xml_root { :xml } else { label_of_name(tag.name) }
}

fn find_labels(rows: [Row], tags: [Tag], partners: [Int?]) -> List<Label> {
  var labels = List<Label>(), outer_label = Label.html, outer_end = -1, is_declared = false
  for at, tag in tags {
    // The comments after a declaration keep its label.
    if tag.form != :comment { is_declared = tag.form == :declaration }
    if at > outer_end and not (tag.form == :comment and is_declared) {
      outer_label = label_of_outermost(tags, at)
      outer_end = end_of_element(rows, tags, partners, at) else at
    }

    labels.push(outer_label)
  }

  // What comes before a root, such as the "<?xml" of an XHTML page, goes with that root.
  for at in reverse 1..tags.size {
    is_prolog = tags[at - 1].form is :declaration | :comment
    if is_prolog and tags[at].row <= tags[at - 1].last_row + 2 { labels[at - 1] = labels[at] }
  }

  labels
}

// Returns the tag's kind of mark, and the last row that it covers.
fn weigh(rows: [Row], tags: [Tag], partners: [Int?], at: Int, label: Label) -> (Kind, Size) {
  tag = tags[at]
  end = end_of_element(rows, tags, partners, at)
  has_attributes = tag.attributes.has('=')
  kind: Kind = if tag.form == :declaration {
    :declaration
  } else if tag.form == :comment {
    :comment
  } else if partners[at] is not none {
    if label == :html and not block_names.has(tag.name) {
      :paired_inline_tag
    } else {
      :paired_block_tag
    }
  } else if tag.form == :closing {
    :unpaired_tag
  } else if end is not none or (has_attributes and tag.form == :empty) {
    :lone_tag
  } else if label_of_name(tag.name) == :html and has_attributes {
    :lone_tag
  } else if lone_names.has(tag.name) and not is_in_pattern(rows, tags, partners, at) {
    if tag.attributes.is_empty() and is_in_sentence(rows[tag.row], tag.column) {
      :named_tag
    } else {
      :lone_tag
    }
  } else {
    :placeholder
  }

  (kind, tags[end else at].last_row)
}

// Whether the tag that starts at this column stands as a word would, as in "use <br> for that".
fn is_in_sentence(row: Row, column: Int) -> Bool {
  length = row.text[column..].find('>') else return false
  end = column + length + 1

  // The word is looked for backward, so that a line full of tags is only read once. A row has no
  // space at its end, so there's more text after any space in it.
  row.has_space_at(column - 1)
    and row.text[..column].find_last_where(is_word_byte) is not none
    and (row.text.get(end) is some(',' | '.') or row.has_space_at(end))
}

// Whether the tag is joined to a made-up one, as in <dd>/<mm>.
fn is_in_pattern(rows: [Row], tags: [Tag], partners: [Int?], at: Int) -> Bool {
  [at - 1, at + 1].any(beside => {
    tags.get(beside) is some(other)
      and other.form == :opening
      and partners[beside] is none
      and label_of_name(other.name) == :xml
      and are_joined(rows, tags[min(at, beside)], tags[max(at, beside)])
  })
}

fn are_joined(rows: [Row], first: Tag, second: Tag) -> Bool {
  if first.row != second.row { return false }
  after_name = rows[first.row].text[first.column..second.column][first.name.size + 1..]
  after_name is ['>'] | ['>', '-' | '/' | ':' | '.']
}
