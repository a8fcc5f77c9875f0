import server/scenarios
import ../helpers as text_helpers {
  analyze_text, embedded, line_count, markups, outline, report_on, sample, with_files, with_indent,
}
import ../marks { Label }
import ./helpers { Pair, examples, fenced, layout, line_ranges }

test "an indented block is an example after a code directive, two colons or prose" {
  expect examples(".. code-block:: html\n\n   a\n\n    b\n\nc") == ".. code-block::html(|a|| b)"
  expect layout(".. code-block:: html\n\n   a\n\n    b\n\nc") == "1-5: 6: 7:c"
  expect examples("- Like so::\n\n  a\nb") == "::(a)"
  expect examples("Like so:\n\n\ta\n\tb\nc") == "indented(a|b)"
}

test "other indented text isn't" {
  above = each("<div>\n", "- Item\n", ".. note::\n", `\item Bees` + "\n", "Like so:")
  expect examples("{above}\n    a") == ""
  expect examples(each("Like so:\n\n  a", "Like so::\n\na", "Like so:\n\n    - a")) == ""
}

test "an indented block is one example, even if it starts like another fence" {
  (introduction, marker) = each(("Like so:", "indented"), ("Like so::", "::"))
  start = each("```|a|```", "~~~ sh|a|~~~", ".. code:: c||  a", "```|a|b")

  // Backticks that are left open in Markdown's block would go on to their closing rule.
  last = if marker == "indented" and start == "```|a|b" { "~~~" } else { "```" }
  text = "{introduction}\n\n    {start.replace("|", "\n    ")}\n    <p>\nOutside\n{last}"
  expect examples(text) == "{marker}({start}|<p>)"
  expect layout(text) == "1:{introduction} 2: 3-6: 7:Outside 8:{last}"
}

// Whether an indented block below some text is an example.
type Starts = always | after_a_blank_line | not_at_all

table Above            | starts: Starts      | text: Str {
  nothing              | :not_at_all         | ""
  prose                | :after_a_blank_line | "Like so:\n"
  title                | :always             | "# Bees\n"
  deepest_heading      | :always             | "###### Bees\n"
  empty_heading        | :always             | "## \n"
  heading_with_marks   | :always             | "## Bees \{#bees} <br>\n"
  heading_with_a_tag   | :always             | "## Use [b]\n"
  heading_below_a_list | :always             | "- a\n## Bees\n"
  seven_signs          | :after_a_blank_line | "####### Bees\n"
  no_space             | :after_a_blank_line | "#Bees\n"
  indented_heading     | :not_at_all         | " # Bees\n"
  backticks            | :always             | "```sh\na\n```\n"
  tildes               | :always             | "~~~\na\n~~~~ \n"
  fence_below_a_list   | :always             | "- a\n```\nb\n```\n"
  fence_out_of_a_block | :always             | "a\n\n    ```\nb\n```\n"
  indented_fence       | :not_at_all         | "  ```\na\n  ```\n"
  quoted_fence         | :not_at_all         | "> ```\n> a\n> ```\n"
  unclosed_fence       | :after_a_blank_line | "```\n"
  other_fence          | :not_at_all         | "<pre>\na\n</pre>\n"
  heading_in_a_fence   | :not_at_all         | "<pre>\n# a</pre>\n"
  rule_in_a_fence      | :not_at_all         | "<pre>\n```</pre>\n"
  reference            | :after_a_blank_line | "See [the guide][1]\n"
  page_link            | :after_a_blank_line | "See [[b]]\n"
  made_up_tag          | :after_a_blank_line | "See [/bees]\n"
  earlier_forum_tag    | :after_a_blank_line | "See [b]this[/b] [1]\n"
  lone_bracket         | :after_a_blank_line | "See b]\n"
  bracket_in_markup    | :not_at_all         | "\\item[a]\n"
  opening_forum_tag    | :not_at_all         | "[quote=Ann]\n"
  closing_forum_tag    | :not_at_all         | "[B]See this[/B]\n"
  tag_with_an_id       | :not_at_all         | "See this[/b:1x2y]\n"
  tag_with_brackets    | :not_at_all         | "[quote=\"[Hive] Ann\"]\n"
  tag_of_a_fence       | :not_at_all         | "Start with [code=html]\n"
  end_of_no_fence      | :not_at_all         | "End with [/noparse]\n"
}

test "what stands above an indented block decides whether it's an example" {
  above = each(Above.all)
  gap = each("", "\n", " \n\n")
  (margin, is_deep) = each(("   ", false), ("    ", true), ("\t", true), ("     ", true))
  (start, is_item) = each(("<p>", false), ("- a", true), ("1. a", true))
  head = "{above.text}{gap}"
  first = head.count("\n")
  may_start = above.starts == :always or (above.starts == :after_a_blank_line and gap != "")
  expect line_ranges("{head}{margin}{start}\n\n{margin}b\nText").has((first, first + 2))
    == (may_start and is_deep and not is_item)
}

test "an indented example is embedded, and its host keeps its label" {
  (host, introduction) = each(
    (Label.markdown, "Like so:"),
    (Label.rst, "Like so::"),
    (Label.rst, ".. code-block:: text"),
  )
  guest = each(markups + [:plain])
  found = analyze_text("{sample(host)}\n{introduction}\n\n{with_indent(sample(guest).repeat(3))}")
  expect found.labels() == [host]
  expect found.examples.map(embedded => embedded.verdict.chosen.label) == [guest]
}

const widget = "    <div class=\"w\">\n      <p>Hello</p>\n      <p>There</p>\n    </div>\n"

test "an indented example may come just below a heading" with scenarios {
  text = "# Widget\n\nSee [the site](http://a.example/b).\n\n## Usage\n{widget}\n## More\n"
  with_files([], () => {
    expect report_on(text) == """
      -: markdown
        lines 1-11: markdown, score 64
            +48  3 x heading (lines 1, 5, 11)
            +16  1 x link or image (line 3)
          runner-up: plain, score 0
          embedded at lines 6-9 (indented): html, score 72
              +72  6 x block tag with its partner (lines 6, 7, 8 ... 9)
            runner-up: plain, score 0

      """
  })
}

test "an indented example may come below a fence of backticks" with scenarios {
  with_files([], () => {
    expect report_on("# Widget\n\n```\nmake page\n```\n\n{widget}\n## More\n") == """
      -: markdown
        lines 1-12: markdown, score 52
            +32  2 x heading (lines 1, 12)
            +20  1 x fenced example (line 3)
          runner-up: plain, score 0
          embedded at lines 3-5 (```): plain, score 0
            runner-up: none, there are no marks
          embedded at lines 7-10 (indented): html, score 72
              +72  6 x block tag with its partner (lines 7, 8, 9 ... 10)
            runner-up: plain, score 0

      """
  })
}

test "an indented example may come below prose that ends with a reference" with scenarios {
  text = "# Widget\n\nPaste this, as in [the guide][1]\n\n{widget}\n## More\n\n"
    + "[1]: http://a.example/b\n"
  with_files([], () => {
    expect report_on(text) == """
      -: markdown
        lines 1-12: markdown, score 50
            +32  2 x heading (lines 1, 10)
            +16  1 x resolved reference (line 3)
             +2  1 x definition of a reference (line 12)
          runner-up: plain, score 0
          embedded at lines 5-8 (indented): html, score 72
              +72  6 x block tag with its partner (lines 5, 6, 7 ... 8)
            runner-up: plain, score 0

      """
  })
}

test "what a post indents below a forum tag is its own text" with scenarios {
  text = "[quote=Ann]\n\n    [b]Bees[/b] are [i]busy[/i].\n\n[/quote]\nThey are.\n"
  with_files([], () => {
    expect report_on(text) == """
      -: bbcode
        lines 1-6: bbcode, score 72
            +72  6 x forum tag with its partner (lines 1, 3, 5)
          runner-up: plain, score 0

      """
  })
}

test "in plain text, an indented block is only reported if it has markup" {
  expect analyze_text("He said:\n\n    Buzz.\n").examples.is_empty()
  found = analyze_text("He wrote:\n\n{with_indent(sample(:html))}")
  expect found.labels() == [:plain] and found.examples.size == 1
}

test "a paper's verbatim text is reported even if it's indented" {
  verbatim = with_indent(fenced(:verbatim, sample(:html)))
  text = "\\begin\{document}\n\\section\{Bees}\nLike so:\n\n{verbatim}\n\\end\{document}\n"
  expect (outline(text), embedded(text)) == ("1-15 latex", "5-13 html")
}

test "indenting or dividers around a fence never keep its example out of the report" {
  host = each(Label.all)
  example = fenced(each(Pair.all), sample(each(Label.html, :bbcode, :plain)))
  (head, body, tail) = each(
    ("Like so:\n\n", with_indent(example), ""),
    ("Like so:\n\n", with_indent("{"Read on.\n".repeat(9)}{example}{"Read on.\n".repeat(9)}"), ""),
    ("~~~~~\n", example, "~~~~~\n"),
  )
  above = "{sample(host)}\n{head}"
  middle = line_count(above) + line_count(body) / 2
  expect analyze_text("{above}{body}{tail}").examples
      .count(found => found.first_line <= middle <= found.last_line)
    == 1
}
