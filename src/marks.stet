// The labels, the kinds of mark that recognizers report, and what each is worth.
import ./rows { Row }

// `silence` is what a label loses for each line of text that none of its marks covers. It's low for
// markups in which bare prose is normal. Of two labels that tie, the earlier one wins.
pub table Label | silence: Int {
  plain         | 0
  html          | 5
  xml           | 5
  bbcode        | 1
  roff          | 5
  latex         | 5
  markdown      | 1
  rst           | 1
  mediawiki     | 1
}

pub type Grade =
  | structure  // unlikely to be written by accident
  | hint       // well formed, but common in plain text too
  | stray      // looks like a mark, and forms nothing

// What a mark covers besides its own rows.
pub type Spread = nowhere | rest_of_paragraph | paragraph

// A pair has a mark at each end, so it's worth twice the points of its kind.
pub table Kind         | grade: Grade | points: Int | spread: Spread     | description: Str {
  paired_block_tag     | :structure   | 12          | :nowhere           | "block tag with its partner"
  heading              | :structure   | 16          | :nowhere           | "heading"
  link                 | :structure   | 16          | :paragraph         | "link or image"
  paired_forum_tag     | :structure   | 12          | :paragraph         | "forum tag with its partner"
  declaration          | :structure   | 24          | :rest_of_paragraph | "start of a document"
  paired_inline_tag    | :structure   | 5           | :paragraph         | "inline tag with its partner"
  lone_tag             | :structure   | 8           | :paragraph         | "tag that needs no partner"
  resolved_reference   | :structure   | 16          | :paragraph         | "resolved reference"
  underlined_heading   | :structure   | 10          | :nowhere           | "underlined heading"
  table_rule           | :structure   | 20          | :paragraph         | "table"
  fence                | :structure   | 20          | :nowhere           | "fenced example"
  section              | :structure   | 16          | :rest_of_paragraph | "start of a section"
  request              | :structure   | 8           | :rest_of_paragraph | "request"
  paired_request       | :structure   | 12          | :rest_of_paragraph | "request with its partner"
  font_change          | :structure   | 8           | :paragraph         | "line with a change of font"
  command              | :structure   | 8           | :paragraph         | "command"
  paired_environment   | :structure   | 12          | :nowhere           | "begin or end with its partner"
  overlined_heading    | :structure   | 14          | :nowhere           | "heading between two rules"
  directive            | :structure   | 20          | :paragraph         | "directive"
  target               | :structure   | 10          | :paragraph         | "target of a reference"
  role                 | :structure   | 12          | :paragraph         | "role"
  emphasis             | :hint        | 4           | :paragraph         | "paired emphasis"
  comment              | :hint        | 2           | :nowhere           | "comment"
  definition           | :hint        | 2           | :nowhere           | "definition of a reference"
  crowded_heading      | :hint        | 4           | :rest_of_paragraph | "heading that may be a comment"
  list                 | :hint        | 4           | :nowhere           | "list"
  inline_code          | :hint        | 2           | :paragraph         | "line with code in backticks"
  unknown_request      | :hint        | 2           | :rest_of_paragraph | "unknown request"
  unknown_command      | :hint        | 2           | :paragraph         | "unknown command"
  inline_literal       | :hint        | 4           | :paragraph         | "line with code in double backticks"
  template             | :hint        | 4           | :paragraph         | "template"
  bare_page_link       | :hint        | 4           | :paragraph         | "page name in double brackets"
  named_tag            | :hint        | 4           | :paragraph         | "tag named in a sentence"
  unpaired_tag         | :stray       | -2          | :nowhere           | "tag with no partner"
  stray_asterisk       | :stray       | 0           | :nowhere           | "stray asterisk"
  stray_bracket        | :stray       | 0           | :nowhere           | "stray bracket"
  unresolved_reference | :stray       | 0           | :nowhere           | "reference to nothing"
  placeholder          | :stray       | 0           | :nowhere           | "word in angle brackets"
  script_comment       | :stray       | -4          | :nowhere           | "# comment, as in a script"
}

// A structure or a hint always gains points, and a stray never does.
claim every kind: Kind { (kind.points > 0) == (kind.grade != :stray) }

pub fn Kind.is_heading(self) -> Bool { self is :heading | :underlined_heading | :overlined_heading }

// A mark stands in `row`, and covers the text from there to `last_row`. `line` is the one of that
// row's lines that has it. One that's confined doesn't spread as others of its kind do.
pub data Mark {
  label: Label,
  kind: Kind,
  row: Size,
  last_row: Size,
  line: Int,
  is_confined: Bool = false,
} where label != :plain

// Collects one recognizer's marks. `column` is where a mark starts in the text of its row.
pub data Found { label: Label, rows: [Row], marks: List<Mark> = [] }

pub fn Found.add(edit self, kind: Kind, row: Size, column: Int = 0) {
  @add_span(kind, row, row, column)
}

pub fn Found.add_confined(edit self, kind: Kind, row: Size) {
  line = @rows[row].line_at(0)
  @marks.push(Mark { label: @label, kind, row, last_row: row, line, is_confined: true })
}

pub fn Found.add_span(edit self, kind: Kind, row: Size, last_row: Size, column: Int = 0) {
  @marks.push(Mark { label: @label, kind, row, last_row, line: @rows[row].line_at(column) })
}
