import ./fences/helpers { examples, layout, line_ranges }

test "blank lines share a row" { expect layout("a \n\n \nb") == "1:a 2-3: 4:b" }

test "a fence may open on a list's bullet" {
  expect examples("  * ```\n    a\n    ```\n\ntext\n\n```\nb\n```") == "```(a) ```(b)"
}

test "the first fence to open holds any others" {
  expect examples("<pre>\n```\n</pre>\n```") == "<pre>(|```|)"
  expect examples("```\n<pre>\n```\n</pre>") == "```(<pre>)"
}

test "an indented block is an example after a code directive, two colons or prose" {
  expect examples(".. code-block:: html\n\n   a\n\n    b\n\nc") == ".. code-block::html(|a|| b)"
  expect layout(".. code-block:: html\n\n   a\n\n    b\n\nc") == "1-5: 6: 7:c"
  expect examples("- Like so::\n\n  a\nb") == "::(a)"
  expect examples("Like so:\n\n\ta\n\tb\nc") == "indented(a|b)"
}

test "an indented block is one example, even if it starts like another fence" {
  (introduction, marker) = each(("Like so:", "indented"), ("Like so::", "::"))
  start = each("```|a|```", "~~~ sh|a|~~~", ".. code:: c||  a", "```|a|b")

  // Backticks that are left open in Markdown's block would go on to their closing rule.
  last = if marker == "indented" and start == "```|a|b" { "~~~" } else { "```" }
  text = "{introduction}\n\n    {start.replace("|", "\n    ")}\n    <p>\nOutside\n{last}"
  expect examples(text) == "{marker}({start}|<p>)"
  expect layout(text) == "1:{introduction} 2: 3-6: 7:Outside 8:{last}"
}

test "a block that leaves a fence open is text, with any other fences in it" {
  text = "Like so:\n\n    a [code]b[/code]\n\n    [php] <pre>c\nd</pre> e\n\n    f"
  expect layout(text) == "1:Like so: 2: 3:    a 4: 5-6:    [php]   e 7: 8:    f"
  expect examples(text) == "[code](b) <pre>(c|d)"

  // The search for the second one's closing mark mustn't hide the first.
  expect examples("Like so:\n\n    [php]a[/php]\n    [php] <pre>\n</pre>") == "[php](a) <pre>(|)"
}

test "a mark that would open no fence at the margin opens none in a block" {
  shown = each("use the <pre> tag", "`<pre>`", "[code]<pre>[/code]", "Like so::\n\n      <pre>")
  expect examples("Like so:\n\n    {shown}\nText\n<pre>a</pre>")
    == "indented({shown.replace("\n\n    ", "||")}) <pre>(a)"
}

test "backticks that reach out of a block in a list keep only the item's margin off their text" {
  expect examples("1. Type:\n\n       ```\n   a\n     b\n   ```") == "```(a|  b)"
}

test "an indented request only opens a fence in a block, and only closes such a fence" {
  expect examples("a\n    .EX\nb\n.EE") == ""
  expect examples(".EX\na\n    .EE\n.EE") == ".EX(|a|    .EE|)"
  expect examples(".EX\nLike so:\n\n    .EX\na\n    .EE") == ".EX(|a|    )"
}

test "other indented text isn't" {
  above = each("<div>\n", "- Item\n", ".. note::\n", `\item Bees` + "\n", "Like so:")
  expect examples("{above}\n    a") == ""
  expect examples(each("Like so:\n\n  a", "Like so::\n\na", "Like so:\n\n    - a")) == ""
}

// Whether an indented block below some text is an example.
type Starts = always | after_a_blank_line | not_at_all

table Above            | starts: Starts      | text: Str {
  nothing              | :not_at_all         | ""
  prose                | :after_a_blank_line | "Like so:\n"
  title                | :always             | "# Bees\n"
  deepest_heading      | :always             | "###### Bees\n"
  empty_heading        | :always             | "## \n"
  heading_with_marks   | :always             | "## Bees \{#bees} <br>\n"
  heading_with_a_tag   | :always             | "## Use [b]\n"
  heading_below_a_list | :always             | "- a\n## Bees\n"
  seven_signs          | :after_a_blank_line | "####### Bees\n"
  no_space             | :after_a_blank_line | "#Bees\n"
  indented_heading     | :not_at_all         | " # Bees\n"
  backticks            | :always             | "```sh\na\n```\n"
  tildes               | :always             | "~~~\na\n~~~~ \n"
  fence_below_a_list   | :always             | "- a\n```\nb\n```\n"
  fence_out_of_a_block | :always             | "a\n\n    ```\nb\n```\n"
  indented_fence       | :not_at_all         | "  ```\na\n  ```\n"
  quoted_fence         | :not_at_all         | "> ```\n> a\n> ```\n"
  unclosed_fence       | :after_a_blank_line | "```\n"
  other_fence          | :not_at_all         | "<pre>\na\n</pre>\n"
  heading_in_a_fence   | :not_at_all         | "<pre>\n# a</pre>\n"
  rule_in_a_fence      | :not_at_all         | "<pre>\n```</pre>\n"
  reference            | :after_a_blank_line | "See [the guide][1]\n"
  page_link            | :after_a_blank_line | "See [[b]]\n"
  made_up_tag          | :after_a_blank_line | "See [/bees]\n"
  earlier_forum_tag    | :after_a_blank_line | "See [b]this[/b] [1]\n"
  lone_bracket         | :after_a_blank_line | "See b]\n"
  bracket_in_markup    | :not_at_all         | "\\item[a]\n"
  opening_forum_tag    | :not_at_all         | "[quote=Ann]\n"
  closing_forum_tag    | :not_at_all         | "[B]See this[/B]\n"
  tag_with_an_id       | :not_at_all         | "See this[/b:1x2y]\n"
  tag_with_brackets    | :not_at_all         | "[quote=\"[Hive] Ann\"]\n"
  tag_of_a_fence       | :not_at_all         | "Start with [code=html]\n"
  end_of_no_fence      | :not_at_all         | "End with [/noparse]\n"
}

test "what stands above an indented block decides whether it's an example" {
  above = each(Above.all)
  gap = each("", "\n", " \n\n")
  (margin, is_deep) = each(("   ", false), ("    ", true), ("\t", true), ("     ", true))
  (start, is_item) = each(("<p>", false), ("- a", true), ("1. a", true))
  head = "{above.text}{gap}"
  first = head.count("\n")
  may_start = above.starts == :always or (above.starts == :after_a_blank_line and gap != "")
  expect line_ranges("{head}{margin}{start}\n\n{margin}b\nText").has((first, first + 2))
    == (may_start and is_deep and not is_item)
}

table Bullet   | text: Str {
  dash         | "- "
  star         | "* "
  wide_plus    | "+   "
  number       | "1. "
  long_number  | "100.  "
  round_number | "2) "
}

// What an item may have between its first line and the block.
type Filler =
  | wrapped_line
  | badly_wrapped_line
  | unindented_line
  | paragraph
  | fence
  | example
  | sublist

fn filler_text(filler: Filler, margin: Str) -> Text {
  match filler {
    :wrapped_line => "{margin}and press [Save]\n"
    :badly_wrapped_line => "{margin}and so\n on\n"
    :unindented_line => "{margin}and so\non\n"
    :paragraph => "\n{margin}Then:\n"
    :fence => "\n{margin}```\n- a\n{margin}```\n"
    :example => "\n{margin}    - a\n{margin}Then:\n"
    :sublist => "{margin}- a\n{margin}  1. b\n\n{margin}Then:\n"
  }
}

test "in a list's item, a block is an example just if it's four columns past the item's text" (
  outer: Bullet,
  inner: List<Bullet>,
  fillers: List<Filler>,
) {
  var text = "10. An earlier item\n{outer.text}Do [this]\n", margin = " ".repeat(outer.text.size)
  for bullet in inner.first_items(3) {
    text.add("{margin}{bullet.text}Do this:\n")
    margin.add(" ".repeat(bullet.text.size))
  }

  for filler in fillers.first_items(4) { text.add(filler_text(filler, margin)) }
  first = text.lines().size + 1
  past = each(0..7)
  block = "{margin}{" ".repeat(past)}"
  text.add("\n{block}{each("<p>", "- a")}\n\n{block}  b\n{margin}The item goes on.\n")
  found = split(text.bytes.lines()).fences
    .filter(((_, fence)) => fence.first_line == first)
    .map(((_, fence)) => (fence.marker, fence.last_line))
  expect found == if past >= 4 { [("indented", first + 2)] } else { [] }
}

test "a fence or a code directive may open after any bullets" (outer: Bullet, inner: List<Bullet>) {
  bullets = each(outer.text, "{outer.text.trim()}\t")
    + inner.first_items(2).map(bullet => bullet.text).join("")
  margin = bullets.char_list().map(c => if c == '\t' { "\t" } else { " " }).join("")
  (opening, body, closing) = each(
    ("```", "<p>", "```"),
    ("~~~ sh", "<p>", "~~~"),
    ("> ```", "> <p>", "> ```"),
    (".. code::", "", "  <p>"),
  )
  text = "{bullets}{opening}\n{margin}{body}\n{margin}{closing}\n{margin}The item goes on."
  expect line_ranges(text) == [(0, 2)] and examples(text).ends_with("<p>)")
}

test "an indented list below prose is no example, whatever its bullet" (bullet: Bullet) {
  expect examples("Like so:\n\n    {each(bullet.text, "{bullet.text.trim()}\t")}a") == ""
}

test "every kind of block in an item ends where the item's text goes on" (
  outer: Bullet,
  inner: List<Bullet>,
) {
  bullets = outer.text + inner.first_items(2).map(bullet => bullet.text).join("")
  margin = " ".repeat(bullets.size)
  (introduction, least) = each(("Like so:", 4), ("Like so::", 1), (".. code::", 1))
  head = "{bullets}{each("", "Read this.\n{margin}")}{introduction}\n\n"
  block = "{margin}{" ".repeat(least + each(0, 3))}"
  text = "{head}{block}a\n{block}b\n{each("", "\n")}{margin}The item goes on."
  expect line_ranges(text).map(((_, last)) => last) == [head.count("\n") + 1]
}

test "an item's text starts after all of its bullets, or at the next tab stop" {
  expect examples("- 1. a\n\n         b\n\n        c") == "indented(b)"
  expect examples("-\ta\n\t-\tb\n\n\t\t\tc\n\n\t\td") == "indented(c)"
}

test "a list goes on past a line that's wrapped to the margin" {
  expect examples("1. Write\nthis.\n\n   Like so:\n\n       a") == "indented(a)"
  expect examples("1. Write\nthis.\n\n    a") == ""
  expect examples("1. Write\nthis.\n\n    ```\n    a\n    ```\n    b") == "```(a)"
}

test "a deep block isn't an item's example without a blank line, or after the list has ended" {
  expect examples("- a\n      b") == ""
  expect examples("- a\n{each("<div>", "\n<div>", "\n b")}\n\n      c") == ""
  expect examples("- a\n# Heading\n\n      b\n    c") == "indented(  b|c)"
}

test "a directive in a list's item keeps its own body" {
  expect examples("- a\n\n  .. note::\n\n      b\n\n      c\n\n  d\n\n      e") == "indented(e)"
}

test "two colons in a list's item still introduce their own block" {
  expect examples("- Like so::\n\n      a") == "::(a)"
}
