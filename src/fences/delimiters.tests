// The spellings of delimiters, and what's special about some of them.
import server/scenarios { CommandResult, run_command, write_file }
import ../helpers as text_helpers { report_on, with_files }
import ./helpers { examples, layout }

test "another spelling of a fence is read just as its usual one is" {
  (usual, other, closing) = each(
    (
      ".Bd -literal",
      ".Bd {each("", "-offset indent ", "-compact\t")}-literal{each("", " -compact")}",
      ".Ed",
    ),
    ("[code]", "[CODE {each("a=b", `title="A b" line=2`, " first-line='1' wrap")}]", "[/code]"),
    (".. code::", "..{each("  ", "     ")}code::", ""),
    ("- .. raw:: html", "- ..  raw:: html", ""),
    (".. code-block:: c", "..  code-block:: c", ""),
    (".. sourcecode::", "..   sourcecode::", ""),
  )
  rest = "\n\n    <p>\n{closing}\nb"
  expect examples("{usual}{rest}").contains("<p>")
  expect examples("{other}{rest}") == examples("{usual}{rest}")
  expect layout("{other}{rest}") == layout("{usual}{rest}")
}

test "verbatim has one name, and ends only with the star that it began with" {
  (star, other) = each(("*", ""), ("", "*"))
  expect examples("\\begin\{verbatim{star}}a\\end\{verbatim{other}}\\end\{verbatim{star}}")
    == "\\begin\{verbatim}(a\\end\{verbatim{other}})"
}

test "what only looks like such a spelling opens nothing" {
  (opening, closing) = each(
    ("[code {each("of conduct", "of conduct=a", "=a", "", "a =b")}]", "[/code]"),
    ("[codes a=b]", "[/code]"),
    ("[php a=b]", "[/php]"),
    ("[code a=b]", "[/code a=b]"),
    (".Bd{each("", " -ragged", " -literally", "-literal", ` -filled \" not -literal`)}", ".Ed"),
    ("..code:: c", ""),
  )
  expect examples("{opening}\n  a\n{closing}") == ""
}

const pasted_div = "<div>\n<p>a</p>\n<p>b</p>\n</div>\n"

test "a paper's example may be in starred verbatim" with scenarios {
  text = "\\documentclass\{article}\n\\begin\{document}\n\\begin\{verbatim*}\n"
    + "<div>\n<p>a</p>\n<p>b</p>\n<p>c</p>\n</div>\n\\end\{verbatim*}\n\\end\{document}\n"
  with_files([], () => {
    expect report_on(text) == """
      -: latex
        lines 1-10: latex, score 68
            +24  1 x start of a document (line 1)
            +24  2 x begin or end with its partner (lines 2, 10)
            +20  1 x fenced example (line 3)
          runner-up: plain, score 0
          embedded at lines 3-9 (\\begin\{verbatim}): html, score 96
              +96  8 x block tag with its partner (lines 4, 5, 6 ... 8)
            runner-up: plain, score 0

      """
  })
}

test "a manual's literal display may have other options first" with scenarios {
  text = ".Dt A 1\n.Sh NAME\n.Bd -offset indent -literal\n{pasted_div}.Ed\n.Sh MORE\n"
  with_files([], () => {
    expect report_on(text) == """
      -: roff
        lines 1-9: roff, score 76
            +32  2 x start of a section (lines 2, 9)
            +24  1 x start of a document (line 1)
            +20  1 x fenced example (line 3)
          runner-up: plain, score 0
          embedded at lines 3-8 (.Bd -literal): html, score 72
              +72  6 x block tag with its partner (lines 4, 5, 6 ... 7)
            runner-up: plain, score 0

      """
  })
}

test "[code] may have attributes, and a directive more spaces" with scenarios {
  with_files([], () => {
    write_file("post", "[b]Hi[/b]\n[code lang=\"html\"]\n{pasted_div}[/code]\n[i]Bye[/i]\n")
    write_file(
      "guide",
      "Title\n=====\n\n..  code-block:: html\n\n    <div>\n    <p>Hello</p>\n    </div>\n\n"
        + "More\n====\n",
    )
    expect run_command("--brief post guide").stdout == "post: bbcode\nguide: rst\n"
  })
}

table Attribute | text: Str       | is_lang: Bool {
  double_quoted | `lang="html"`   | true
  single_quoted | "lang='c'"      | true
  unquoted      | "LANG=c"        | true
  spaced        | ` lang = "c"`   | true
  empty         | "lang"          | true
  longer        | `language="c"`  | false
  hyphenated    | `lang-id="c"`   | false
  prefixed      | `xml:lang="en"` | false
  address       | `src="lang"`    | false
  flag          | "line"          | false
}

test "<source> is <syntaxhighlight> if its first attribute is lang, and else is no fence" (
  attributes: List<Attribute>,
) {
  written = attributes.first_items(4).map(attribute => " {attribute.text}").join("")
  before = each("", "see ", "\"")
  body = each("&lt;b>", " a\nb\n", "")
  older = "{before}<source{written}>{body}</source>"
  newer = older.replace("source", "syntaxhighlight")
  is_fence = attributes.first()?.is_lang else false
  expect examples(older)
    == if is_fence { examples(newer).replace("syntaxhighlight", "source") } else { "" }
}

test "an older wiki's example is in <source lang>" with scenarios {
  text = "== Bees ==\nSee [[Queen bee|queens]].\n"
    + "<source lang=\"html\">\n<div>\n<p>One</p>\n<p>Two</p>\n</div>\n</source>\n== Drones ==\n"
  with_files([], () => {
    expect report_on(text) == """
      -: mediawiki
        lines 1-9: mediawiki, score 68
            +32  2 x heading (lines 1, 9)
            +20  1 x fenced example (line 3)
            +16  1 x link or image (line 2)
          runner-up: plain, score 0
          embedded at lines 3-8 (<source>, said to be html): html, score 72
              +72  6 x block tag with its partner (lines 4, 5, 6 ... 7)
            runner-up: plain, score 0

      """
  })
}

test "a build file's <source> is an ordinary tag" with scenarios {
  text = "<build>\n  <source>1.8</source>\n  <target>1.8</target>\n</build>\n"
  with_files([], () => {
    expect report_on(text) == """
      -: xml
        lines 1-4: xml, score 72
            +72  6 x block tag with its partner (lines 1, 2, 3 ... 4)
          runner-up: plain, score 0

      """
  })
}

test "marks that only look like a fence's hide nothing" with scenarios {
  with_files([], () => {
    write_file("conduct", "[code of conduct]\n\n<div>\n<p>a</p>\n</div>\n\n[/code]\n")
    write_file(
      "ragged",
      ".Dt A 1\n.Sh NAME\n.Bd -ragged\n<div>\n<p>a</p>\n<p>b</p>\n</div>\n.Ed\n.Sh MORE\n",
    )
    write_file("star", "\\begin\{verbatim*}\n<div>\n<p>a</p>\n</div>\n\\end\{verbatim}\n")
    write_file(
      "video",
      "<video>\n<source src=a.ogg>\n\n[b]a[/b] [i]b[/i] [u]c[/u]\n\n</source>\n</video>\n",
    )
    write_file("words", "Type <code>[b]a[/b] [i]b[/i]</code> there.\n")
    expect run_command("--brief conduct ragged star video words") == CommandResult {
      stdout: "conduct: html\nragged: roff, html\nstar: html\nvideo: html, bbcode\nwords: plain\n",
    }
  })
}
