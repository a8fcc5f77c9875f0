// Web tags. The two markups nest in each other and share some names, so the outermost element
// decides: all that's in it is HTML if it has an HTML name, and otherwise XML. MediaWiki's few
// tags of its own are found here too.
import ../bytewise { is_word_byte, name_set }
import ../comments { Comment }
import ../marks { Found, Kind, Label, Mark }
import ../rows { Row }
import ./pairing { Bracket }
import ./references { References }
import ./tag_reader { Tag }

const inline_names = name_set("""
  a abbr acronym b big cite code del dfn em font i img ins kbd mark q s samp small span strike
  strong sub sup time tt u var
  """)

const block_names = name_set("""
  address area article aside audio base blockquote body br button canvas caption center col colgroup
  dd details dir div dl dt embed fieldset figcaption figure footer form frame frameset h1 h2 h3 h4
  h5 h6 head header hr html iframe input label legend li link main map marquee meta nav noframes
  noscript object ol option p param picture pre script section select source style summary table
  tbody td textarea tfoot th thead title tr ul video
  """)

const wiki_names = name_set("ref references gallery noinclude includeonly")

// These need no closing tag, and unlike <input> or <option> they aren't placeholders in manuals.
const lone_names = name_set("br hr p li dt dd tr td th")

pub fn recognize(rows: [Row], comments: [Comment]) -> List<Mark> {
  tags = tag_reader.read_all(rows, comments)
  partners = find_partners(rows, tags)
  ends = find_ends(rows, tags, partners)
  labels = find_labels(tags, ends)
  var marks = List<Mark>(), html = Found { label: :html, rows }, references = References()
  for at, tag in tags {
    kind = weigh(rows, tags, partners, at, labels[at])
    last_row = tags[ends[at] else at].last_row
    line = rows[tag.row].line_at(tag.column)
    marks.push(Mark { label: labels[at], kind, row: tag.row, last_row, line })
    if labels[at] != :html { continue }
    if (tag.attribute("id") else tag.attribute("name")) is some(name) { references.define(name) }
    if tag.attribute("href") is some(target) and target.strip_prefix("#") is some(anchor) {
      references.refer_to(anchor, tag.row, tag.column)
    }
  }

  references.resolve(edit html)
  marks + html.marks
}

fn find_partners(rows: [Row], tags: [Tag]) -> List<Int?> {
  // Only opening and closing tags have a name here, and nothing closes the empty name.
  brackets = tags.map(tag => Bracket {
    name: if tag.form is :opening | :closing { copy tag.name } else { [] },
    is_closing: tag.form == :closing,
  })

  // What a cut-off document leaves open isn't closed by a spare tag in a later one.
  var partners = List<Int?>()
  for end in find_cuts(rows, tags, brackets) + [tags.size] {
    start = partners.size
    for partner in pairing.partners(brackets[start..end]) {
      partners.push(partner.map(at => start + at))
    }
  }

  partners
}

// Where the next document starts, after each outermost root that never closes.
fn find_cuts(rows: [Row], tags: [Tag], brackets: [Bracket]) -> List<Int> {
  var cuts = List<Int>(), at = 0
  if tags.first()?.document == tags.last()?.document { return cuts }
  closings = pairing.closings_by_name(brackets)
  while at < tags.size {
    if closings[at] is none and is_root(rows, tags, at) {
      document = tags[at].document
      at = tags.partition_point(tag => tag.document <= document)
      cuts.push(at)
    } else {
      at = (closings[at] else at) + 1
    }
  }

  cuts
}

fn label_of_name(name: [u8]) -> Label {
  if wiki_names.has(name) { return :mediawiki }
  if inline_names.has(name) or block_names.has(name) { :html } else { :xml }
}

// If a doctype or an "<?xml" comes just before this tag, apart from comments, returns its name.
fn declared_name(tags: [Tag], at: Int) -> [u8]? {
  previous = tags[try tags[..at].find_last_where(tag => tag.form != :comment)]
  if previous.form == :declaration { previous.name[..] } else { none }
}

fn is_root(rows: [Row], tags: [Tag], at: Int) -> Bool {
  tag = tags[at]
  if tag.form != :opening { return false }
  line = rows[tag.row].text
  if tag.name == "html".bytes and line.starts_with_no_case_ascii("<html") { return true }
  if declared_name(tags, at) is none { return false }

  // XML has no text before its root, so such a tag is a placeholder below a root that was cut off.
  is_after_text =
    tags[at - 1].last_row < tag.row and line[..tag.column].trim_end() is not [] | [.., '>']
  not (is_after_text and label_of_outermost(tags, at) == :xml)
}

// For each tag that opens an element, the last tag of that element. A root that has lost its end
// lasts to the last tag of its document that's a structure or starts a line.
fn find_ends(rows: [Row], tags: [Tag], partners: [Int?]) -> List<Int?> {
  var ends = List<Int?>.filled(tags.size, none), last_sure: Int? = none
  for at, tag in reverse tags {
    if tags.get(at + 1)?.document != tag.document { last_sure = none }
    if last_sure is none {
      kind = weigh(rows, tags, partners, at, label_of_name(tag.name))
      if kind.grade == :structure or rows[tag.row].starts_at(tag.column) { last_sure = at }
    }

    if tag.form == :opening {
      ends[at] = partners[at] else if is_root(rows, tags, at) { last_sure } else { none }
    }
  }

  ends
}

fn label_of_outermost(tags: [Tag], at: Int) -> Label {
  tag = tags[at]
  if tag.form == :comment { return :html }
  if tag.form == :declaration {
    return if tag.name == "html".bytes { :html } else { :xml }
  }

  // DocBook's root is <article>, which is also a name in HTML.
  is_xml_root =
    tag.name != "html".bytes and declared_name(tags, at) is some(name) and name != "html".bytes
  if is_xml_root { :xml } else { label_of_name(tag.name) }
}

fn find_labels(tags: [Tag], ends: [Int?]) -> List<Label> {
  var labels = List<Label>(), outer_label = Label.html, outer_end = -1, is_declared = false
  for at, tag in tags {
    // The comments after a declaration keep its label.
    if tag.form != :comment { is_declared = tag.form == :declaration }
    if at > outer_end and not (tag.form == :comment and is_declared) {
      outer_label = label_of_outermost(tags, at)
      outer_end = ends[at] else at
    }

    labels.push(outer_label)
  }

  // What comes before a root, such as the "<?xml" of an XHTML page, goes with that root.
  for at in reverse 1..tags.size {
    if tags[at - 1].is_prolog_of(tags[at]) { labels[at - 1] = labels[at] }
  }

  labels
}

// Returns the tag's kind of mark. Its grade doesn't depend on the label.
fn weigh(rows: [Row], tags: [Tag], partners: [Int?], at: Int, label: Label) -> Kind {
  tag = tags[at]
  has_attributes = tag.attributes.has('=')
  if tag.form == :declaration {
    :declaration
  } else if tag.form == :comment {
    :comment
  } else if partners[at] is not none {
    if label == :html and not block_names.has(tag.name) {
      :paired_inline_tag
    } else {
      :paired_block_tag
    }
  } else if tag.form == :closing {
    :unpaired_tag
  } else if is_root(rows, tags, at) or (has_attributes and tag.form == :empty) {
    :lone_tag
  } else if label_of_name(tag.name) == :html and has_attributes {
    :lone_tag
  } else if lone_names.has(tag.name) and not is_in_pattern(rows, tags, partners, at) {
    if tag.attributes.is_empty() and is_in_sentence(rows[tag.row], tag.column) {
      :named_tag
    } else {
      :lone_tag
    }
  } else {
    :placeholder
  }
}

// Whether the tag that starts at this column stands as a word would, as in "use <br> for that".
fn is_in_sentence(row: Row, column: Int) -> Bool {
  length = row.text[column..].find('>') else return false
  end = column + length + 1

  // The word is looked for backward, so that a line full of tags is only read once. A row has no
  // space at its end, so there's more text after any space in it.
  row.has_space_at(column - 1)
    and row.text[..column].find_last_where(is_word_byte) is not none
    and (row.text.get(end) is some(',' | '.') or row.has_space_at(end))
}

// Whether the tag is joined to a made-up one, as in <dd>/<mm>.
fn is_in_pattern(rows: [Row], tags: [Tag], partners: [Int?], at: Int) -> Bool {
  [at - 1, at + 1].any(beside => {
    tags.get(beside) is some(other)
      and other.form == :opening
      and partners[beside] is none
      and label_of_name(other.name) == :xml
      and are_joined(rows, tags[min(at, beside)], tags[max(at, beside)])
  })
}

fn are_joined(rows: [Row], first: Tag, second: Tag) -> Bool {
  if first.row != second.row { return false }
  after_name = rows[first.row].text[first.column..second.column][first.name.size + 1..]
  after_name is ['>'] | ['>', '-' | '/' | ':' | '.']
}
