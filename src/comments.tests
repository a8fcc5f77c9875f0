// What a comment holds counts for no markup.
import server/scenarios { CommandResult, run_command, write_file }
import ./analysis { analyze }
import ./helpers { drawn_lines, sample, sample_lines, with_files }
import ./judging { Stretch }
import ./marks { Label }
import ./recognizers/markdown
import ./recognizers/tags
import ./row_reader

fn stretches(text: Str) -> List<Stretch> { analyze(text.bytes.lines()).stretches }

// The lines of the samples, and others whose partners or definitions may be outside a comment.
const marked_lines: List<Text> = sample_lines
  + ["<webmaster>", "<!DOCTYPE a>", "<?xml?>", "[/quote]", "[bee]: /bees", "See [bee].", "% a"]
  + ["| a | b |", "|---|---|", "\{|", "|}", ".. _bees: /bees", "#!/bin/sh", ".RS", ".RE"]

// The same spaces and lines, with words in place of all else.
fn as_prose(text: Str) -> Text {
  text.char_list().map(c => if c.is_space() { "{c}" } else { "x" }).join("")
}

test "what a comment holds changes no stretch and no evidence" (
  before: List<u8>,
  inside: List<u8>,
  after: List<u8>,
) {
  (opening, closing) =
    each(("<!--\n", "-->\n"), ("<b>a</b><!-- ", " --> <br> a\n"), ("<!--", "-->"))
  held = drawn_lines(inside, marked_lines).trim_suffix(each("", "\n"))
  (head, tail) =
    ("{drawn_lines(before, marked_lines)}{opening}", "{closing}{drawn_lines(after, marked_lines)}")
  expect stretches("{head}{held}{tail}") == stretches("{head}{as_prose(held)}{tail}")
}

test "a fence in a comment earns no points, but its example is reported" {
  (opening, closing) = each(("```", "```"), ("<pre>", "</pre>"), ("[code]", "[/code]"))
  host = each("{sample(each(Label.all))}\n", "", "# Usage\n    a\n\n~~~\na\n~~~\n\n")
  fence = "{opening}\n{sample(:xml)}{closing}"
  with_fence = analyze("{host}<!--\n{fence}\n-->\n".bytes.lines())
  without = stretches("{host}<!--{"\n".repeat(fence.count("\n") + 2)}-->\n")
  expect with_fence.stretches.map(stretch => stretch.verdict)
    == without.map(stretch => stretch.verdict)
  expect with_fence.examples.last()?.verdict.chosen.label == :xml
}

type Token = opening | closing | link | fence | line_break

test "a comment runs to the next closing mark, unless another opens first" (tokens: List<Token>) {
  var text = "[a](/) ", is_open = false, comments = 0, counted = 1, held = 0
  for token in tokens {
    text.add(match token {
      :opening => "<!-- "
      :closing => "--> "
      :link => "[a](/) "
      :fence => "<xmp>--> <!--</xmp> "
      :line_break => "\n"
    })

    if token == :link { held += 1 }
    if token == :closing and is_open {
      comments += 1
    } else if token is :opening | :closing {
      counted += held
    }

    if token is :opening | :closing {
      is_open = token == :opening
      held = 0
    }
  }

  found = row_reader.split(text.bytes.lines())
  expect markdown.recognize(found.rows).count(mark => mark.kind == :link) == counted + held
  expect tags.recognize(found.rows, found.comments).count(mark => mark.kind == :comment) == comments
}

test "of the fences in a comment's row, just those outside it earn points" {
  text = "[php]a[/php] <!-- [php]b\nc[/php] --> [php]d[/php]<!--[php]e[/php]--><!-- [php]f[/php]"
  found = analyze(text.bytes.lines())
  expect found.examples.size == 5
  expect found.stretches[0].verdict.chosen.evidence
      .filter(entry => entry.what == "fenced example")
      .map(entry => entry.count)
    == [3]
}

test "a comment's marks may share their dashes, as they do around old pages' roots" {
  text = "<!--[if !IE]><!{each("-->", "--->")}\n[b]a[/b]\n<!--<![endif]-->\n"
  expect analyze(text.bytes.lines()).labels() == [:bbcode]
}

test "the limit: a mention pairs with a later closing mark, unless either is quoted as code" {
  (opening, closing, label) = each(
    ("<!--", "-->", Label.plain),
    ("`<!--`", "-->", Label.markdown),
    ("<!--", "`-->`", Label.markdown),
  )
  text = "Start with {opening} here.\n\n{sample(:markdown)}\nEnd with {closing} here.\n"
  expect analyze(text.bytes.lines()).labels() == [label]
}

test "a fence in a comment and one beside it are both reported, and one earns points"
    with scenarios {
  with_files([], () => {
    write_file("page", "<div>\n<!-- <pre>[b]Old[/b]</pre> --> <pre>[i]New[/i]</pre>\n</div>\n")
    expect run_command("page") == CommandResult {
      stdout: """
        page: html
          lines 1-3: html, score 46
              +24  2 x block tag with its partner (lines 1, 3)
              +20  1 x fenced example (line 2)
               +2  1 x comment (line 2)
            runner-up: plain, score 0
            embedded at line 2 (<pre>): bbcode, score 24
                +24  2 x forum tag with its partner (line 2)
              runner-up: plain, score 0
            embedded at line 2 (<pre>): bbcode, score 24
                +24  2 x forum tag with its partner (line 2)
              runner-up: plain, score 0

        """,
    }
  })
}

test "a fence in a comment doesn't make a heading of a # line above a block" with scenarios {
  with_files([], () => {
    write_file("alone", "# Usage\n    make\n")
    write_file("fenced", "# Usage\n    make\n\n```\nmake\n```\n")
    write_file("hidden", "# Usage\n    make\n\n<!--\n```\nmake\n```\n-->\n")
    expect run_command("--brief --min-points 16 alone fenced hidden")
      == CommandResult { stdout: "alone: plain\nfenced: markdown\nhidden: plain\n" }
  })
}

test "what's in a comment doesn't change a page's label, unless it never closes" with scenarios {
  link = "See [the site](http://a.example/b).\n"
  with_files([], () => {
    write_file(
      "credit",
      "<!DOCTYPE html>\n<!-- Made by Ann <webmaster> -->\n<html>\n<body><p>Hello</p></body>\n</html>\n",
    )
    write_file("ended", "<html>\n<body>\n<!-- </body></html> -->\nHello\n</body>\n</html>\n")
    write_file(
      "draft",
      "<html>\n<body>\n<p>Hello</p>\n<!--\n# Bees\n\n## Hives\n\n{link}\n## Honey\n-->\n</body>\n</html>\n",
    )
    write_file("open", "# Bees\n\nA comment starts with <!-- in a page.\n\n## Hives\n\n{link}")
    expect run_command("--brief credit ended draft open").stdout
      == "credit: html\nended: html\ndraft: html\nopen: markdown\n"
  })
}
