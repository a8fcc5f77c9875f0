// Fences that open and close anywhere in a line, such as <pre> and [code].
import ../bytewise { ahead, behind, has_word }
import ../marks { Label }
import ./fence { Fence, language_at_start }

const name_ends = ascii_set(" \t=>")

// How a delimiter goes on after its name.
type Syntax = angle_tag | square_tag | request | complete

table Delimiter | host: Label | syntax: Syntax | opening: Str         | closing: Str {
  pre           | :html       | :angle_tag     | "<pre"               | "</pre"
  xmp           | :html       | :angle_tag     | "<xmp"               | "</xmp"
  code          | :html       | :angle_tag     | "<code"              | "</code"
  script        | :html       | :angle_tag     | "<script"            | "</script"
  style         | :html       | :angle_tag     | "<style"             | "</style"
  listing       | :xml        | :angle_tag     | "<programlisting"    | "</programlisting"
  cdata         | :xml        | :complete      | "<![CDATA["          | "]]>"
  forum_code    | :bbcode     | :square_tag    | "[code"              | "[/code"
  noparse       | :bbcode     | :square_tag    | "[noparse"           | "[/noparse"
  forum_html    | :bbcode     | :square_tag    | "[html"              | "[/html"
  forum_php     | :bbcode     | :square_tag    | "[php"               | "[/php"
  no_fill       | :roff       | :request       | ".nf"                | ".fi"
  man_example   | :roff       | :request       | ".EX"                | ".EE"
  pod_example   | :roff       | :request       | ".Vb"                | ".Ve"
  mdoc_example  | :roff       | :request       | ".Bd -literal"       | ".Ed"
  display       | :roff       | :request       | ".DS"                | ".DE"
  verbatim      | :latex      | :complete      | `\begin{verbatim}`   | `\end{verbatim}`
  lstlisting    | :latex      | :complete      | `\begin{lstlisting}` | `\end{lstlisting}`
  minted        | :latex      | :complete      | `\begin{minted}`     | `\end{minted}`
  nowiki        | :mediawiki  | :angle_tag     | "<nowiki"            | "</nowiki"
  highlighted   | :mediawiki  | :angle_tag     | "<syntaxhighlight"   | "</syntaxhighlight"
  source        | :mediawiki  | :angle_tag     | "<source"            | "</source"
}

fn Delimiter.marker(self) -> Text {
  match @syntax {
    :angle_tag => "{@opening}>"
    :square_tag => "{@opening}]"
    :request | :complete => @opening
  }
}

// Returns the length of the delimiter with this name, if there's one at this column.
fn Syntax.length(self, name: Str, line: [u8], column: Int) -> Int? {
  text = line[column..]
  if not text.starts_with_no_case_ascii(name) { return none }
  rest = ahead(text, name.size)
  more = match self {
    :angle_tag if rest is ['>' | ' ', ..] => (try rest.find('>')) + 1
    :square_tag if rest is [']' | '=' | ':', ..] => (try rest.find(']')) + 1
    :request if column == 0 and text.starts_with(name) and rest is [] | [' ', ..] =>
      return text.size
    :complete => 0
    else => return none
  }

  if rest[..more].ends_with("/>") { none } else { name.size + more }
}

fn Delimiter.opening_length(self, line: [u8], column: Int) -> Int? {
  if line[column] != @opening[0] { return none }
  length = try @syntax.length(@opening, line, column)

  // HTML and XML have a <source> too, which holds no example.
  if self == :source and not starts_with_lang(ahead(line, column + @opening.size)) { return none }
  length
}

fn starts_with_lang(attributes: [u8]) -> Bool {
  text = attributes.trim_start()
  text[..text.find_in_or_end(name_ends)].equals_no_case_ascii("lang")
}

fn Delimiter.closing_length(self, line: [u8], column: Int) -> Int? {
  if line[column] == @closing[0] { @syntax.length(@closing, line, column) } else { none }
}

// Returns where the first closing delimiter starts and ends, looking from the column `from`.
fn Delimiter.find_closing(self, line: [u8], from: Int) -> (Int, Int)? {
  for column in from..line.size {
    if @closing_length(line, column) is some(length) { return (column, column + length) }
  }

  none
}

// Looks from the column `from` in the first line. It stops at the next delimiter of either sort, so
// a file full of mentions is only read once.
fn Delimiter.closes_before_reopening(self, lines: [[u8]], from: Int) -> Bool {
  for at, line in lines {
    for column in (if at == 0 { from } else { 0 })..line.size {
      if @closing_length(line, column) is not none { return true }
      if @opening_length(line, column) is not none { return false }
    }
  }

  false
}

fn opening_at(line: [u8], column: Int) -> (Delimiter, Int)? {
  for delimiter in Delimiter.all {
    length = delimiter.opening_length(line, column) else continue
    return (delimiter, column + length)
  }

  none
}

// A delimiter that failed to close once is never searched for again, which would be quadratic.
pub type Finder { unclosed: Set<Delimiter> = Set() }

pub fn Finder.new() -> Finder { Finder {} }

// Returns the fence that opens at this column, and the column in its last line where it ends.
pub fn Finder.fence_at(
  edit self,
  lines: [[u8]],
  at: Int,
  column: Int,
  lead: Lead,
) -> (Fence, Int)? {
  claim if result is some((fence, _)) { fence.is_within(at, lines.size) }
  claim if result is some((fence, _)) { fence.host is not :markdown | :rst }

  (delimiter, start) = try opening_at(lines[at], column)
  if @unclosed.has(delimiter) or is_mere_mention(delimiter, lines[at..], column, start, lead) {
    return none
  }

  for last in at..lines.size {
    (body_end, end) =
      delimiter.find_closing(lines[last], if last == at { start } else { 0 }) else continue
    if last == at and body_end == start { return none }  // As in <script src="a.js"></script>.
    body = between(lines[at..last + 1], start, body_end)
    fence = Fence {
      host: delimiter.host,
      marker: delimiter.marker(),
      language: language(lines[at][column..start]),
      first_line: at,
      last_line: last,
      body_line: at,
      body: if delimiter.syntax == :angle_tag { as_displayed(body) } else { body },
    }

    return (fence, end)
  }

  @unclosed.add(delimiter)
  none
}

// Copies the text from a column in the first line to a column in the last. Only that much is
// copied, because one huge line may hold many fences.
fn between(lines: [[u8]], start: Int, end: Int) -> List<List<u8>> {
  List.filled_by(lines.size, at => {
    line = if at == lines.size - 1 { lines[at][..end] } else { lines[at] }
    copy (if at == 0 { line[start..] } else { line })
  })
}

// A sentence such as "use the <pre> tag" mustn't hide all that's between it and a later example's
// </pre>. And <code> is only a fence where it ends its line, since it's mostly used for single
// words. The opening delimiter runs from `column` to `start` in the first of these lines.
fn is_mere_mention(
  delimiter: Delimiter,
  lines: [[u8]],
  column: Int,
  start: Int,
  lead: Lead,
) -> Bool {
  line = lines[0]
  after = ahead(line, start)
  if delimiter == :code { return not after.trim().is_empty() }
  is_quoted = line.get(column - 1) is some('\\' | '"' | '\'' | '(')
  if is_quoted { return delimiter.find_closing(after, 0) is none }
  lead.is_mid_sentence(after) and not delimiter.closes_before_reopening(lines, start)
}

// The text that leads up to a mark, in its own row and in the one above. Examples are left out of
// it, so that what they hold can't decide whether the mark is a fence.
pub data Lead { above: [u8], before: [u8] }

// `after` is what follows the mark in its line. Just after a tag, it's in markup and not in prose.
fn Lead.is_mid_sentence(self, after: [u8]) -> Bool {
  near = behind(@before, @before.size)
  words = near.trim_end()
  if not words.is_empty() {
    return words.size < near.size and has_word(words) and not words.ends_with(">")
  }

  // The sentence may have been wrapped just before the mark.
  (has_word(@above.last_items(1)) or @above.ends_with(",")) and not after.trim().is_empty()
}

// Reads the language from an opening delimiter such as [code=html].
fn language(opening: [u8]) -> Text? {
  language_at_start(try (opening.strip_prefix("[code=") else opening.cut_bytes("lang=\"").1))
}

// An example in a web page has its own tags escaped, and the real ones only color it.
fn as_displayed(take body: List<List<u8>>) -> List<List<u8>> {
  is_escaped = body[0].starts_with("<code") or body.any(line => line.contains("&lt;"))
  if not is_escaped { return body }
  body.map(line => {
    without_tags(line)
      .replace("&lt;", "<")
      .replace("&gt;", ">")
      .replace("&quot;", "\"")
      .replace("&amp;", "&")
  })
}

fn without_tags(line: [u8]) -> List<u8> {
  var text = List<u8>(), is_in_tag = false
  for byte in line {
    if byte == '<' { is_in_tag = true }
    if not is_in_tag { text.push(byte) }
    if byte == '>' { is_in_tag = false }
  }

  text
}
