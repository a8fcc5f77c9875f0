// What a document is, among the tags of a text that may hold several.
//
// - It starts at a line that announces it with "<?xml", a doctype or "<html". The declarations and
//   comments just above a tag are its prolog, and go with it.
// - Its root is an "<html" at the margin, or the tag that a declaration comes just before.
// - A root ends at its partner, and then holds any document that starts inside it. One that never
//   closes was cut off. It ends at its last sure tag before the next document starts, and none of
//   its tags finds a partner past there.
// - HTML and XML nest in each other and share some names, so the outermost element labels all the
//   tags in it, whether or not it's a root.
import ../marks { Kind, Label }
import ../rows { Row }
import ./pairing { Bracket }
import ./tag_names { label_of_name }
import ./tag_reader { Tag, name_bytes }

// For each tag, `numbers` has the number of its document, and `partners` the position of its
// partner.
pub type Documents {
  pub readonly rows: [Row],
  pub readonly tags: [Tag],
  pub readonly partners: List<Int?> = [],
  numbers: List<Int>,
}

pub fn Documents.new(rows: [Row], tags: [Tag]) -> Documents {
  var documents = Documents { rows, tags, numbers: number_documents(rows, tags) }
  documents.partners = documents.find_partners()
  documents
}

// The number goes up at each line that announces a document.
fn number_documents(rows: [Row], tags: [Tag]) -> List<Int> {
  var numbers = List<Int>(), number = 0, next_row = 0
  for tag in tags {
    number += rows[next_row..tag.row + 1].count(row => announces_document(row))
    next_row = tag.row + 1
    numbers.push(number)
  }

  share_with_prologs(tags, edit numbers)
  numbers
}

// It goes by the text, since the tag may be too damaged to read.
fn announces_document(row: Row) -> Bool {
  column = row.text.find('<') else return false
  text = row.text[column + 1..]
  is_start = text.starts_with_no_case_ascii("?xml")
    or text.starts_with_no_case_ascii("!doctype")
    or text[..text.skip(0, name_bytes)].equals_no_case_ascii("html")
  is_start and row.starts_at(column)
}

// `values` has one for each tag. Gives each part of a prolog the value of the tag that it leads up
// to, so that the "<?xml" of an XHTML page goes with its root.
fn share_with_prologs<T: Plain>(tags: [Tag], edit values: [T]) {
  for at in reverse 1..tags.size {
    above = tags[at - 1]
    is_prolog = above.form is :declaration | :comment and tags[at].row <= above.last_row + 2
    if is_prolog { values[at - 1] = values[at] }
  }
}

pub fn Documents.is_root(self, at: Int) -> Bool {
  tag = @tags[at]
  if tag.form != :opening { return false }
  line = @rows[tag.row].text
  if tag.name == "html".bytes and line.starts_with_no_case_ascii("<html") { return true }
  if @declared_name(at) is none { return false }

  // XML has no text before its root, so such a tag is a placeholder below a root that was cut off.
  is_after_text =
    @tags[at - 1].last_row < tag.row and line[..tag.column].trim_end() is not [] | [.., '>']
  not (is_after_text and @label_if_outermost(at) == :xml)
}

// If a doctype or an "<?xml" comes just before this tag, apart from comments, returns its name.
fn Documents.declared_name(self, at: Int) -> [u8]? {
  previous = @tags[try @tags[..at].find_last_where(tag => tag.form != :comment)]
  if previous.form == :declaration { previous.name[..] } else { none }
}

fn Documents.find_partners(self) -> List<Int?> {
  // Only opening and closing tags have a name here, and nothing closes the empty name.
  brackets = @tags.map(tag => Bracket {
    name: if tag.form is :opening | :closing { copy tag.name } else { [] },
    is_closing: tag.form == :closing,
  })

  // What a cut-off document leaves open isn't closed by a spare tag in a later one.
  var partners = List<Int?>()
  for end in @find_cuts(brackets) + [@tags.size] {
    start = partners.size
    for partner in pairing.partners(brackets[start..end]) {
      partners.push(partner.map(at => start + at))
    }
  }

  partners
}

// Where the next document starts, after each outermost root that never closes.
fn Documents.find_cuts(self, brackets: [Bracket]) -> List<Int> {
  var cuts = List<Int>(), at = 0
  if @numbers.first() == @numbers.last() { return cuts }
  closings = pairing.closings_by_name(brackets)
  while at < @tags.size {
    if closings[at] is none and @is_root(at) {
      cut_off = @numbers[at]
      at = @numbers.partition_point(number => number <= cut_off)
      cuts.push(at)
    } else {
      at = (closings[at] else at) + 1
    }
  }

  cuts
}

// For each tag, the last tag of the element that it opens, or else itself. `kinds` has each tag's
// kind of mark. A tag is sure if it's a structure or starts a line.
pub fn Documents.find_ends(self, kinds: [Kind]) -> List<Int> {
  var ends = List.filled_by(@tags.size, at => Int(at)), last_sure: Int? = none
  for at, tag in reverse @tags {
    if @numbers.get(at + 1) != @numbers[at] { last_sure = none }
    if last_sure is none
        and (kinds[at].grade == :structure or @rows[tag.row].starts_at(tag.column)) {
      last_sure = at
    }

    if tag.form != :opening { continue }
    end = @partners[at] else if @is_root(at) { last_sure } else { none }
    ends[at] = end else at
  }

  ends
}

// Each tag's label. `ends` is from `find_ends`.
pub fn Documents.find_labels(self, ends: [Int]) -> List<Label> {
  var labels = List<Label>(), outer_label = Label.html, outer_end = -1, is_declared = false
  for at, tag in @tags {
    // The comments after a declaration keep its label.
    if tag.form != :comment { is_declared = tag.form == :declaration }
    if at > outer_end and not (tag.form == :comment and is_declared) {
      outer_label = @label_if_outermost(at)
      outer_end = ends[at]
    }

    labels.push(outer_label)
  }

  share_with_prologs(@tags, edit labels)
  labels
}

fn Documents.label_if_outermost(self, at: Int) -> Label {
  tag = @tags[at]
  if tag.form == :comment { return :html }
  if tag.form == :declaration {
    return if tag.name == "html".bytes { :html } else { :xml }
  }

  // DocBook's root is <article>, which is also a name in HTML.
  is_xml_root =
    tag.name != "html".bytes and @declared_name(at) is some(name) and name != "html".bytes
  if is_xml_root { :xml } else { label_of_name(tag.name) }
}
