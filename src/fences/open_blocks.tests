// An indented block is text if it runs straight into other text with a fence still open. The code
// is in row_reader.stet.
import server/scenarios
import ../analysis { analyze }
import ../helpers as text_helpers { report_on, sample, with_files }
import ../row_reader
import ./helpers { Block, Line, Pair, examples, layout }

test "a block that leaves a fence open is text, with any other fences in it" {
  text = "Like so:\n\n    a [code]b[/code]\n\n    [php] <pre>c\nd</pre> e\n\n    f"
  expect layout(text) == "1:Like so: 2: 3:    a 4: 5-6:    [php]   e 7: 8:    f"
  expect examples(text) == "[code](b) <pre>(c|d)"

  // The search for the second one's closing mark mustn't hide the first.
  expect examples("Like so:\n\n    [php]a[/php]\n    [php] <pre>\n</pre>") == "[php](a) <pre>(|)"
}

test "a mark that would open no fence at the margin opens none in a block" {
  shown = each("use the <pre> tag", "`<pre>`", "[code]<pre>[/code]", "Like so::\n\n      <pre>")
  expect examples("Like so:\n\n    {shown}\nText\n<pre>a</pre>")
    == "indented({shown.replace("\n\n    ", "||")}) <pre>(a)"
}

test "backticks that reach out of a block in a list keep only the item's margin off their text" {
  expect examples("1. Type:\n\n       ```\n   a\n     b\n   ```") == "```(a|  b)"
}

test "an indented request only opens a fence in a block, and only closes such a fence" {
  expect examples("a\n    .EX\nb\n.EE") == ""
  expect examples(".EX\na\n    .EE\n.EE") == ".EX(|a|    .EE|)"
  expect examples(".EX\nLike so:\n\n    .EX\na\n    .EE") == ".EX(|a|    )"
}

// How a block that shows a fence's opening mark goes on.
table Ending    | is_open: Bool | text: Str {
  runs_on       | true          | "Text\nCLOSING"
  at_its_mark   | true          | "CLOSING"
  blank_line    | false         | "\nText\nCLOSING"
  never_closed  | false         | "Text"
  closed_within | false         | "MARGINCLOSING\nText\nCLOSING"
  end_of_file   | false         | ""
}

test "a block is no example just if it runs into text with a fence open that closes later" {
  pair = each(Pair.all)
  block = each(Block.all)
  ending = each(Ending.all)
  margin = " ".repeat(block.margin)
  rest = ending.text.replace("MARGIN", margin).replace("CLOSING", pair.closing)
  text = "{block.introduction}{margin}x\n{margin}{pair.opening}\n{rest}"
  fence = row_reader.split(text.bytes.lines()).fences[0].1
  opening_line = block.introduction.count("\n") + 1
  expect (fence.first_line, fence.last_line)
    == if block.is_markdown and ending.is_open {
      (opening_line, text.count("\n"))
    } else {
      (block.first_line(), opening_line + if ending == :closed_within { 1 } else { 0 })
    }
}

// What an indented block may have above the fence that it leaves open.
type Preamble = words | paragraph | closed_fence(Pair)

fn Preamble.written(self, margin: Str) -> Text {
  match self {
    :words => "{margin}Read this.\n"
    :paragraph => "{margin}Read this.\n\n"
    :closed_fence(pair) => "{margin}{pair.opening}\n{margin}x\n{margin}{pair.closing}\n"
  }
}

test "a fence that's open where its block runs into text is read as if it opened at the margin" (
  pair: Pair,
  preamble: List<Preamble>,
  indented_lines: List<Line>,
  later_lines: List<Line>,
) {
  margin = each("    ", "\t", "      ")
  held = [indented_lines, later_lines].map(lines => {
    lines.filter(line => line.written() != pair.closing).map(line => "{line.written()}\n")
  })

  start = held[0].map(line => "{margin}{line}").join("") + each("", "{margin}x\n")
  if start.trim_end().size + 1 < start.size { return }  // A blank line would end the block.
  body = "{start}{each("", "  ")}{sample(:html)}{held[1].join("")}"
  (head, tail) = ("{sample(:latex)}\nLike so:\n\n", "\n{sample(:latex)}")
  opening = [margin, ""].map(indent => {
    "{preamble.map(part => part.written(indent)).join("")}{indent}{pair.opening}\n"
  })

  expect analyze("{head}{opening[0]}{body}{each("", margin)}{pair.closing}{tail}".bytes.lines())
    == analyze("{head}{opening[1]}{body}{pair.closing}{tail}".bytes.lines())
}

test "a paper's verbatim text may be at the margin below an indented opening mark" with scenarios {
  text = """
    \\documentclass\{article}
    \\begin\{document}
    \\section\{Pages}
    A page looks like this:

        \\begin\{verbatim}
    <html>
    <body>
    <p>Hello</p>
    </body>
    </html>
        \\end\{verbatim}

    \\section\{More}
    That is all.
    \\end\{document}

    """
  with_files([], () => {
    expect report_on(text) == """
      -: latex
        lines 1-16: latex, score 100
            +32  2 x start of a section (lines 3, 14)
            +24  1 x start of a document (line 1)
            +24  2 x begin or end with its partner (lines 2, 16)
            +20  1 x fenced example (line 6)
          runner-up: plain, score 0
          embedded at lines 6-12 (\\begin\{verbatim}): html, score 72
              +72  6 x block tag with its partner (lines 7, 8, 9 ... 11)
            runner-up: plain, score 0

      """
  })
}

test "so may a part of the text in a web page's indented <pre>" with scenarios {
  text = """
    <html>
    <body>
    <h1>Forum help</h1>
    A post looks like this:

        <pre>
        [b]Hello[/b]
    [i]there[/i]
    [url=http://a.example]link[/url]
        </pre>

    <p>That is all.</p>
    </body>
    </html>

    """
  with_files([], () => {
    expect report_on(text) == """
      -: html
        lines 1-14: html, score 116
            +96  8 x block tag with its partner (lines 1, 2, 3 ... 14)
            +20  1 x fenced example (line 6)
          runner-up: plain, score 0
          embedded at lines 6-10 (<pre>): bbcode, score 72
              +72  6 x forum tag with its partner (lines 7, 8, 9)
            runner-up: plain, score 0

      """
  })
}

test "an indented example that ends with a blank line may just show an opening mark"
    with scenarios {
  text = "# Forum help\n\nStart your example with:\n\n    [code]\n\n"
    + "Read [the rules](http://a.example/b), and end it with:\n\n    [/code]\n\n## More\n"
  with_files([], () => {
    expect report_on(text) == """
      -: markdown
        lines 1-11: markdown, score 48
            +32  2 x heading (lines 1, 11)
            +16  1 x link or image (line 7)
          runner-up: plain, score 0
          embedded at line 5 (indented): plain, score 0
            runner-up: bbcode, score -1, too little structure to qualify
                0  1 x stray bracket (line 5)
               -1  1 x line outside its marks (line 5)
          embedded at line 9 (indented): plain, score 0
            runner-up: bbcode, score -1, too little structure to qualify
                0  1 x stray bracket (line 9)
               -1  1 x line outside its marks (line 9)

      """
  })
}
