// The marks of the fences that open and close anywhere in a line, such as <pre> and [code], and how
// each is spelled. All that's special about one of them is in its row of the table.
import ../bytewise { ahead, max_inline_bytes, spaces }
import ../marks { Label }
import ./display { Display }
import ./fence { language_at_start }

const name_ends = ascii_set(" \t=>")
const attribute_bytes = ascii_set_where(c => c.is_letter() or c.is_digit() or c is '-' | '_')

// How a delimiter goes on after its name.
pub type Syntax = angle_tag | square_tag | request | complete

// What sets one fence apart from the others of its syntax.
pub type Special =
  | nothing
  | must_end_line               // anywhere else it only quotes a word or two
  | takes_settings              // a language after "=", or attributes if the first is name=value
  | needs_option(Str)           // which a report names too
  | needs_first_attribute(Str)  // without which it's an ordinary tag of HTML or XML
  | reported_as(Str)

// Each kind of fence. `shown` says how its reader sees what it holds.
pub table Delimiter | host: Label | syntax: Syntax | shown: Display | opening: Str | closing: Str
    | special: Special {
  pre          | :html      | :angle_tag  | :element  | "<pre"               | "</pre"             | :nothing
  xmp          | :html      | :angle_tag  | :literal  | "<xmp"               | "</xmp"             | :nothing
  code         | :html      | :angle_tag  | :element  | "<code"              | "</code"            | :must_end_line
  script       | :html      | :angle_tag  | :program  | "<script"            | "</script"          | :nothing
  style        | :html      | :angle_tag  | :program  | "<style"             | "</style"           | :nothing
  textarea     | :html      | :angle_tag  | :entities | "<textarea"          | "</textarea"        | :nothing
  listing      | :xml       | :angle_tag  | :element  | "<programlisting"    | "</programlisting"  | :nothing
  cdata        | :xml       | :complete   | :literal  | "<![CDATA["          | "]]>"               | :nothing
  forum_code   | :bbcode    | :square_tag | :literal  | "[code"              | "[/code"            | :takes_settings
  noparse      | :bbcode    | :square_tag | :literal  | "[noparse"           | "[/noparse"         | :nothing
  forum_html   | :bbcode    | :square_tag | :literal  | "[html"              | "[/html"            | :nothing
  forum_php    | :bbcode    | :square_tag | :literal  | "[php"               | "[/php"             | :nothing
  no_fill      | :roff      | :request    | :literal  | ".nf"                | ".fi"               | :nothing
  man_example  | :roff      | :request    | :literal  | ".EX"                | ".EE"               | :nothing
  pod_example  | :roff      | :request    | :literal  | ".Vb"                | ".Ve"               | :nothing
  mdoc_example | :roff      | :request    | :literal  | ".Bd"                | ".Ed"               | :needs_option("-literal")
  display      | :roff      | :request    | :literal  | ".DS"                | ".DE"               | :nothing
  verbatim     | :latex     | :complete   | :literal  | `\begin{verbatim}`   | `\end{verbatim}`    | :nothing
  starred      | :latex     | :complete   | :literal  | `\begin{verbatim*}`  | `\end{verbatim*}`   | :reported_as(`\begin{verbatim}`)
  lstlisting   | :latex     | :complete   | :literal  | `\begin{lstlisting}` | `\end{lstlisting}`  | :nothing
  minted       | :latex     | :complete   | :literal  | `\begin{minted}`     | `\end{minted}`      | :nothing
  nowiki       | :mediawiki | :angle_tag  | :entities | "<nowiki"            | "</nowiki"          | :nothing
  highlighted  | :mediawiki | :angle_tag  | :literal  | "<syntaxhighlight"   | "</syntaxhighlight" | :nothing
  source       | :mediawiki | :angle_tag  | :literal  | "<source"            | "</source"          | :needs_first_attribute("lang")
}

// How a report names the fence.
pub fn Delimiter.marker(self) -> Text {
  if @special is :reported_as(name) { return name }
  if @special is :needs_option(option) { return "{@opening} {option}" }
  match @syntax {
    :angle_tag => "{@opening}>"
    :square_tag => "{@opening}]"
    :request | :complete => @opening
  }
}

// A line and a column of the file, both from 0.
pub data Place { line: Int, column: Int }

pub Place is Ordered

// Returns where the delimiter with this name ends, if there's one at this place.
fn Syntax.end(self, name: Str, lines: [[u8]], start: Place) -> Place? {
  claim if result is some(end) { start.line <= end.line < lines.size }

  text = lines[start.line][start.column..]
  if not text.starts_with_no_case_ascii(name) { return none }
  rest = ahead(text, name.size)
  name_end = Place { ..start, column: start.column + name.size }
  more = match self {
    :angle_tag if rest is [] | ['>' | ' ' | '\t', ..] => return tag_end(lines, name_end)
    :square_tag if rest is [']' | '=' | ':', ..] => (try rest.find(']')) + 1
    :request
      if is_first_in_line(lines, start)
        and text.starts_with(name)
        and rest is [] | [' ' | '\t', ..] => text.size - name.size
    :complete => 0
    else => return none
  }

  Place { ..start, column: name_end.column + more }
}

fn is_first_in_line(lines: [[u8]], place: Place) -> Bool {
  lines[place.line][..place.column].trim_end().is_empty()
}

// A tag may be wrapped, but not past a blank line or another tag. One that ends with "/>" is empty.
fn tag_end(lines: [[u8]], name_end: Place) -> Place? {
  claim if result is some(end) { name_end.line <= end.line < lines.size }

  var bytes_left = max_inline_bytes
  for line in name_end.line..lines.size {
    column = if line == name_end.line { name_end.column } else { 0 }
    text = lines[line][column..].first_items(bytes_left)
    (inside, after) = text.cut('>')
    if line > name_end.line and (text.trim().is_empty() or inside.has('<')) { return none }
    if after is not none {
      return if inside.ends_with("/") {
        none
      } else {
        Place { line, column: column + inside.size + 1 }
      }
    }

    bytes_left -= text.size
  }

  none
}

pub fn Delimiter.opening_end(self, lines: [[u8]], start: Place) -> Place? {
  claim if result is some(end) { start.line <= end.line < lines.size }

  if lines[start.line][start.column] != @opening[0] { return none }
  end = try (@syntax.end(@opening, lines, start) else @end_of_attributes(lines, start))
  is_fence = match @special {
    :needs_option(option) => has_option(lines[start.line], option)
    :needs_first_attribute(name) =>
      first_attribute(unwrapped(lines, start, end)[@opening.size..]).equals_no_case_ascii(name)
    :nothing | :must_end_line | :takes_settings | :reported_as(_) => true
  }

  if is_fence { end } else { none }
}

// The first attribute has to be name=value, so "[code of conduct]" is no tag.
fn Delimiter.end_of_attributes(self, lines: [[u8]], start: Place) -> Place? {
  claim if result is some(end) { start.line == end.line < lines.size }

  text = lines[start.line][start.column..]
  if @special is not :takes_settings or not text.starts_with_no_case_ascii(@opening) { return none }
  rest = ahead(text, @opening.size)
  name_start = rest.skip(0, spaces)
  name_end = rest.skip(name_start, attribute_bytes)
  if not 0 < name_start < name_end or rest.get(name_end) != '=' { return none }
  Place { ..start, column: start.column + @opening.size + (try rest.find(']')) + 1 }
}

// A request's options end where a comment starts.
fn has_option(request: [u8], option: Str) -> Bool {
  request.cut_bytes(`\"`).0.words().any(word => word == option.bytes)
}

fn first_attribute(attributes: [u8]) -> [u8] {
  text = attributes.trim_start()
  text[..text.find_in_or_end(name_ends)]
}

// Reads the language from the opening delimiter, as in [code=html] or <source lang="html">.
pub fn Delimiter.language(self, written: [u8]) -> Text? {
  if @special is :takes_settings and written.strip_prefix(@opening) is some(['=', ..]) {
    return language_at_start(written[@opening.size + 1..])
  }

  language_at_start(try written.cut_bytes("lang=\"").1)
}

pub fn Delimiter.closing_end(self, lines: [[u8]], start: Place) -> Place? {
  claim if result is some(end) { start.line <= end.line < lines.size }

  if lines[start.line][start.column] == @closing[0] {
    @syntax.end(@closing, lines, start)
  } else {
    none
  }
}

// roff's requests start their lines. One that's indented only opens a fence in an indented block,
// and only closes a fence that opened so.
pub fn Delimiter.is_indented_request(self, start: Place) -> Bool {
  @syntax == :request and start.column > 0
}

// Returns where the first closing delimiter starts and ends, looking from this place.
pub fn Delimiter.find_closing(
  self,
  lines: [[u8]],
  from: Place,
  is_indented: Bool = false,
) -> (Place, Place)? {
  claim if result is some((_, end)) { from.line <= end.line < lines.size }

  for line in from.line..lines.size {
    for column in (if line == from.line { from.column } else { 0 })..lines[line].size {
      start = Place { line, column }
      end = @closing_end(lines, start) else continue
      if is_indented or not @is_indented_request(start) { return (start, end) }
    }
  }

  none
}

pub fn opening_at(lines: [[u8]], start: Place) -> (Delimiter, Place)? {
  claim if result is some((_, end)) { start.line <= end.line }

  for delimiter in Delimiter.all {
    end = delimiter.opening_end(lines, start) else continue
    return (delimiter, end)
  }

  none
}

pub fn starts_with_delimiter(text: [u8]) -> Bool {
  start = Place { line: 0, column: 0 }
  opening_at([text], start) is not none
    or Delimiter.all.any(delimiter => delimiter.closing_end([text], start) is not none)
}

// Copies the text from one place to another. Only that much is copied, because one huge line may
// hold many fences.
pub fn between(lines: [[u8]], start: Place, end: Place) -> List<List<u8>> {
  List.filled_by(end.line - start.line + 1, at => {
    line = lines[start.line + at]
    text = if start.line + at == end.line { line[..end.column] } else { line }
    copy (if at == 0 { text[start.column..] } else { text })
  })
}

pub fn unwrapped(lines: [[u8]], start: Place, end: Place) -> List<u8> {
  between(lines, start, end).join(" ")
}
