import server/scenarios { CommandResult, run_command, write_file }
import ../helpers as text_helpers {
  analyze_text, drawn_lines, embedded, markups, outline, sample, with_files, with_indent,
}
import ../row_reader
import ./helpers { examples, line_ranges }

table Bullet   | text: Str {
  dash         | "- "
  star         | "* "
  wide_plus    | "+   "
  number       | "1. "
  long_number  | "100.  "
  round_number | "2) "
}

// What an item may have between its first line and the block.
type Filler =
  | wrapped_line
  | badly_wrapped_line
  | unindented_line
  | paragraph
  | fence
  | example
  | sublist

fn filler_text(filler: Filler, margin: Str) -> Text {
  match filler {
    :wrapped_line => "{margin}and press [Save]\n"
    :badly_wrapped_line => "{margin}and so\n on\n"
    :unindented_line => "{margin}and so\non\n"
    :paragraph => "\n{margin}Then:\n"
    :fence => "\n{margin}```\n- a\n{margin}```\n"
    :example => "\n{margin}    - a\n{margin}Then:\n"
    :sublist => "{margin}- a\n{margin}  1. b\n\n{margin}Then:\n"
  }
}

test "in a list's item, a block is an example just if it's four columns past the item's text" (
  outer: Bullet,
  inner: List<Bullet>,
  fillers: List<Filler>,
) {
  var text = "10. An earlier item\n{outer.text}Do [this]\n", margin = " ".repeat(outer.text.size)
  for bullet in inner.first_items(3) {
    text.add("{margin}{bullet.text}Do this:\n")
    margin.add(" ".repeat(bullet.text.size))
  }

  for filler in fillers.first_items(4) { text.add(filler_text(filler, margin)) }
  first = text.lines().size + 1
  past = each(0..7)
  block = "{margin}{" ".repeat(past)}"
  text.add("\n{block}{each("<p>", "- a")}\n\n{block}  b\n{margin}The item goes on.\n")
  found = row_reader.split(text.bytes.lines()).fences
    .filter(((_, fence)) => fence.first_line == first)
    .map(((_, fence)) => (fence.marker, fence.last_line))
  expect found == if past >= 4 { [("indented", first + 2)] } else { [] }
}

test "a fence or a code directive may open after any bullets" (outer: Bullet, inner: List<Bullet>) {
  bullets = each(outer.text, "{outer.text.trim()}\t")
    + inner.first_items(2).map(bullet => bullet.text).join("")
  margin = bullets.char_list().map(c => if c == '\t' { "\t" } else { " " }).join("")
  (opening, body, closing) = each(
    ("```", "<p>", "```"),
    ("~~~ sh", "<p>", "~~~"),
    ("> ```", "> <p>", "> ```"),
    (".. code::", "", "  <p>"),
  )
  text = "{bullets}{opening}\n{margin}{body}\n{margin}{closing}\n{margin}The item goes on."
  expect line_ranges(text) == [(0, 2)] and examples(text).ends_with("<p>)")
}

test "an indented list below prose is no example, whatever its bullet" (bullet: Bullet) {
  expect examples("Like so:\n\n    {each(bullet.text, "{bullet.text.trim()}\t")}a") == ""
}

test "every kind of block in an item ends where the item's text goes on" (
  outer: Bullet,
  inner: List<Bullet>,
) {
  bullets = outer.text + inner.first_items(2).map(bullet => bullet.text).join("")
  margin = " ".repeat(bullets.size)
  (introduction, least) = each(("Like so:", 4), ("Like so::", 1), (".. code::", 1))
  head = "{bullets}{each("", "Read this.\n{margin}")}{introduction}\n\n"
  block = "{margin}{" ".repeat(least + each(0, 3))}"
  text = "{head}{block}a\n{block}b\n{each("", "\n")}{margin}The item goes on."
  expect line_ranges(text).map(((_, last)) => last) == [head.count("\n") + 1]
}

test "a fence may open on a list's bullet" {
  expect examples("  * ```\n    a\n    ```\n\ntext\n\n```\nb\n```") == "```(a) ```(b)"
}

test "an item's text starts after all of its bullets, or at the next tab stop" {
  expect examples("- 1. a\n\n         b\n\n        c") == "indented(b)"
  expect examples("-\ta\n\t-\tb\n\n\t\t\tc\n\n\t\td") == "indented(c)"
}

test "a list goes on past a line that's wrapped to the margin" {
  expect examples("1. Write\nthis.\n\n   Like so:\n\n       a") == "indented(a)"
  expect examples("1. Write\nthis.\n\n    a") == ""
  expect examples("1. Write\nthis.\n\n    ```\n    a\n    ```\n    b") == "```(a)"
}

test "a deep block isn't an item's example without a blank line, or after the list has ended" {
  expect examples("- a\n      b") == ""
  expect examples("- a\n{each("<div>", "\n<div>", "\n b")}\n\n      c") == ""
  expect examples("- a\n# Heading\n\n      b\n    c") == "indented(  b|c)"
}

test "a directive in a list's item keeps its own body" {
  expect examples("- a\n\n  .. note::\n\n      b\n\n      c\n\n  d\n\n      e") == "indented(e)"
}

test "two colons in a list's item still introduce their own block" {
  expect examples("- Like so::\n\n      a") == "::(a)"
}

test "an example under a numbered step or a nested bullet is embedded" {
  steps = """
    # Guide

    ## Steps

    1. Write this:

           <div>
           <p>One</p>
           <p>Two</p>
           </div>

    2. Save it.
    """
  expect (outline(steps), embedded(steps)) == ("1-12 markdown", "7-10 html")
  bullets = """
    # Guide

    ## Steps

    - Open the form.
      - Type this:

            [b]One[/b] [i]two[/i]
            [b]Three[/b] [i]four[/i]

    - Send it.
    """
  expect (outline(bullets), embedded(bullets)) == ("1-11 markdown", "8-9 bbcode")
}

test "an example may open on the first line of a numbered step" {
  fence = "# Guide\n\n## Steps\n\n1) ```\n{with_indent(sample(:html))}   ```\n"
  expect (outline(fence), embedded(fence)) == ("1-13 markdown", "5-13 html")
  directive = "{sample(:rst)}\n1. .. code::\n\n{with_indent(sample(:html))}"
  expect (outline(directive), embedded(directive)) == ("1-16 rst", "8-16 html")
}

test "a step with two literal blocks has two examples" {
  page = with_indent(sample(:html))
  text = "{sample(:rst)}\n- Write this::\n\n{page}\n  Or this::\n\n{page}"
  expect (outline(text), embedded(text)) == ("1-26 rst", "10-16 html, 20-26 html")
}

test "what an example in a list holds changes nothing outside it" (inside: List<u8>) {
  head = "{sample(each(markups + [:plain]))}\n- Open it.\n  1.  Type this:\n\n"
  tail = "\n      Then save.\n\n- Send it.\n"
  start = each("x\nx\nx\n", "```\nx\n```\n", ".. code:: c\n\n  x\n")
  with_marks = with_indent(with_indent(with_indent("{start}{drawn_lines(inside)}x\n")))
  with_prose = with_indent(with_indent(with_indent("x\n".repeat(inside.size + 4))))
  expect analyze_text("{head}{with_marks}{tail}").stretches
    == analyze_text("{head}{with_prose}{tail}").stretches
}

test "a step numbered 1) holds an example as 1. does, but its list is no hint" with scenarios {
  with_files([], () => {
    write_file("dots", "## Steps\n\n1. Open it.\n2. Type:\n\n       [b]Hi[/b]\n")
    write_file("round", "## Steps\n\n1) Open it.\n2) Type:\n\n       [b]Hi[/b]\n")
    expect run_command("dots round") == CommandResult {
      stdout: """
        dots: markdown
          lines 1-6: markdown, score 20
              +16  1 x heading (line 1)
               +4  1 x list (line 3)
            runner-up: rst, score 3, too little structure to qualify
               +4  1 x list (line 3)
               -1  1 x line outside its marks (line 1)
            embedded at line 6 (indented): bbcode, score 24
                +24  2 x forum tag with its partner (line 6)
              runner-up: plain, score 0
        round: plain
          lines 1-6: plain, score 0
            runner-up: markdown, score 16, too little structure to qualify
              +16  1 x heading (line 1)
            embedded at line 6 (indented): bbcode, score 24
                +24  2 x forum tag with its partner (line 6)
              runner-up: plain, score 0

        """,
    }
  })
}
