// The tests' own list of fences, and their helpers. The list is written from NOTES.md, and takes
// nothing from the program's tables, so that a slip there can't change both.
import ../helpers { sample_lines }
import ../row_reader

// What an author does to a text to show it in a fence.
pub type Escaping = none_needed | entities | entities_and_colors

// Each spelling of a pair of marks, and whether it can open in the middle of a line.
pub table Pair    | is_inline: Bool | escaping: Escaping | opening: Str            | closing: Str {
  backticks       | false           | :none_needed       | "```"                   | "```"
  named_backticks | false           | :none_needed       | "``` sh"                | "```"
  tildes          | false           | :none_needed       | "~~~ sh"                | "~~~"
  code            | false           | :entities          | "<code>"                | "</code>"
  no_fill         | false           | :none_needed       | ".nf"                   | ".fi"
  man_example     | false           | :none_needed       | ".EX"                   | ".EE"
  pod_example     | false           | :none_needed       | ".Vb 3"                 | ".Ve"
  display         | false           | :none_needed       | ".DS"                   | ".DE"
  mdoc_example    | false           | :none_needed       | ".Bd -literal"          | ".Ed"
  late_literal    | false           | :none_needed       | ".Bd -compact -literal" | ".Ed"
  pre             | true            | :entities          | "<pre>"                 | "</pre>"
  pre_with_class  | true            | :entities          | "<pre class=a>"         | "</pre>"
  xmp             | true            | :none_needed       | "<xmp>"                 | "</xmp>"
  capital_xmp     | true            | :none_needed       | "<XMP>"                 | "</xmp>"
  script          | true            | :none_needed       | "<script>"              | "</script>"
  style           | true            | :none_needed       | "<style>"               | "</style>"
  textarea        | true            | :entities          | "<textarea>"            | "</textarea>"
  sized_textarea  | true            | :entities          | "<textarea rows=3>"     | "</textarea>"
  cdata           | true            | :none_needed       | "<![CDATA["             | "]]>"
  listing         | true            | :entities          | "<programlisting>"      | "</programlisting>"
  forum_code      | true            | :none_needed       | "[code]"                | "[/code]"
  valued_code     | true            | :none_needed       | "[code=html]"           | "[/code]"
  named_code      | true            | :none_needed       | "[code lang=c]"         | "[/code]"
  noparse         | true            | :none_needed       | "[noparse]"             | "[/noparse]"
  forum_html      | true            | :none_needed       | "[html]"                | "[/html]"
  forum_php       | true            | :none_needed       | "[php]"                 | "[/php]"
  verbatim        | true            | :none_needed       | `\begin{verbatim}`      | `\end{verbatim}`
  starred         | true            | :none_needed       | `\begin{verbatim*}`     | `\end{verbatim*}`
  lstlisting      | true            | :none_needed       | `\begin{lstlisting}`    | `\end{lstlisting}`
  minted          | true            | :none_needed       | `\begin{minted}`        | `\end{minted}`
  nowiki          | true            | :none_needed       | "<nowiki>"              | "</nowiki>"
  highlighted     | true            | :none_needed       | "<syntaxhighlight>"     | "</syntaxhighlight>"
  source          | true            | :none_needed       | "<source lang=c>"       | "</source>"
}

pub type InlinePair = Pair where it.is_inline

// Spellings that share a closing mark are one kind of fence, and the first of them stands for it.
pub fn Pair.kind(self) -> Pair {
  Pair.all.first_where(pair => pair.closing == @closing) else panic("it's in the list itself")
}

pub fn fenced(pair: Pair, body: Str) -> Text { "{pair.opening}\n{body}{pair.closing}\n" }

// Each way to set an example apart by indenting it.
pub table Block | is_markdown: Bool | margin: Int | introduction: Str {
  below_prose   | true              | 4           | "Like so:\n\n"
  below_bracket | true              | 4           | "Like so [1]\n\n"
  below_heading | true              | 4           | "## Usage\n"
  literal       | false             | 2           | "Like so::\n\n"
  directive     | false             | 3           | ".. code-block:: text\n\n"
  spaced        | false             | 3           | "..  code:: text\n\n"
  in_item       | true              | 7           | "1. Type this:\n\n"
}

// How far below the start of its introduction the example starts. A directive is part of it.
pub fn Block.first_line(self) -> Int {
  if self is :directive | :spaced { 0 } else { @introduction.count("\n") }
}

// The lines of the samples, and others whose meaning depends on the lines around them.
pub const example_lines: List<Text> = sample_lines
  + ["x", "`", "- a", "    x", "Like so::", ".. code:: c", "#!/bin/sh", "<!--", "-->"]
  + ["[bee]: /bees", "See [bee].", ".. _bees: /bees"]

pub type Line = text(u8) | opening(Pair) | closing(Pair) | mention(Pair)

pub fn Line.written(self) -> Text {
  match self {
    :text(pick) => example_lines[pick % example_lines.size]
    :opening(pair) => pair.opening
    :closing(pair) => pair.closing
    :mention(pair) => "Use the {pair.opening} mark."
  }
}

pub fn Line.pair(self) -> Pair? {
  match self {
    :text(_) => none
    :opening(pair) | :closing(pair) | :mention(pair) => pair.kind()
  }
}

// The rows, as in "1:a 2-3: 4:b".
pub fn layout(text: Str) -> Text {
  row_reader.split(text.bytes.lines()).rows
    .map(row => {
      last = if row.last_line > row.first_line { "-{row.last_line}" } else { "" }
      "{row.first_line}{last}:{row.text.utf8_lossy()}"
    })
    .join(" ")
}

// Each fence's marker, language and body, as in "```html(a|b)".
pub fn examples(text: Str) -> Text {
  row_reader.split(text.bytes.lines()).fences
    .map(((_, fence)) => {
      body = fence.body.map(line => line.utf8_lossy()).join("|")
      "{fence.marker}{fence.language else ""}({body})"
    })
    .join(" ")
}

// Each fence's first and last line, counted from 0.
pub fn line_ranges(text: Str) -> List<(Int, Int)> {
  row_reader.split(text.bytes.lines()).fences
    .map(((_, fence)) => (fence.first_line, fence.last_line))
}
