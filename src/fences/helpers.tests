// The tests' own list of fences. It's written from NOTES.md, and takes nothing from the program's
// tables, so that a slip there can't change both.

// What an author does to a text to show it in a fence.
pub type Escaping = none_needed | entities | entities_and_colors

// Each spelling of a pair of marks, and whether it can open in the middle of a line.
pub table Pair    | is_inline: Bool | escaping: Escaping | opening: Str            | closing: Str {
  backticks       | false           | :none_needed       | "```"                   | "```"
  named_backticks | false           | :none_needed       | "``` sh"                | "```"
  tildes          | false           | :none_needed       | "~~~ sh"                | "~~~"
  code            | false           | :entities          | "<code>"                | "</code>"
  no_fill         | false           | :none_needed       | ".nf"                   | ".fi"
  man_example     | false           | :none_needed       | ".EX"                   | ".EE"
  pod_example     | false           | :none_needed       | ".Vb 3"                 | ".Ve"
  display         | false           | :none_needed       | ".DS"                   | ".DE"
  mdoc_example    | false           | :none_needed       | ".Bd -literal"          | ".Ed"
  late_literal    | false           | :none_needed       | ".Bd -compact -literal" | ".Ed"
  pre             | true            | :entities          | "<pre>"                 | "</pre>"
  pre_with_class  | true            | :entities          | "<pre class=a>"         | "</pre>"
  xmp             | true            | :none_needed       | "<xmp>"                 | "</xmp>"
  capital_xmp     | true            | :none_needed       | "<XMP>"                 | "</xmp>"
  script          | true            | :none_needed       | "<script>"              | "</script>"
  style           | true            | :none_needed       | "<style>"               | "</style>"
  textarea        | true            | :entities          | "<textarea>"            | "</textarea>"
  sized_textarea  | true            | :entities          | "<textarea rows=3>"     | "</textarea>"
  cdata           | true            | :none_needed       | "<![CDATA["             | "]]>"
  listing         | true            | :entities          | "<programlisting>"      | "</programlisting>"
  forum_code      | true            | :none_needed       | "[code]"                | "[/code]"
  valued_code     | true            | :none_needed       | "[code=html]"           | "[/code]"
  named_code      | true            | :none_needed       | "[code lang=c]"         | "[/code]"
  noparse         | true            | :none_needed       | "[noparse]"             | "[/noparse]"
  forum_html      | true            | :none_needed       | "[html]"                | "[/html]"
  forum_php       | true            | :none_needed       | "[php]"                 | "[/php]"
  verbatim        | true            | :none_needed       | `\begin{verbatim}`      | `\end{verbatim}`
  starred         | true            | :none_needed       | `\begin{verbatim*}`     | `\end{verbatim*}`
  lstlisting      | true            | :none_needed       | `\begin{lstlisting}`    | `\end{lstlisting}`
  minted          | true            | :none_needed       | `\begin{minted}`        | `\end{minted}`
  nowiki          | true            | :none_needed       | "<nowiki>"              | "</nowiki>"
  highlighted     | true            | :none_needed       | "<syntaxhighlight>"     | "</syntaxhighlight>"
  source          | true            | :none_needed       | "<source lang=c>"       | "</source>"
}

pub type InlinePair = Pair where it.is_inline

// Spellings that share a closing mark are one kind of fence, and the first of them stands for it.
pub fn Pair.kind(self) -> Pair {
  Pair.all.first_where(pair => pair.closing == @closing) else panic("it's in the list itself")
}

pub fn fenced(pair: Pair, body: Str) -> Text { "{pair.opening}\n{body}{pair.closing}\n" }
