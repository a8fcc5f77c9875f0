import server/scenarios
import ../helpers as text_helpers {
  analyze_text, embedded, markups, outline, report_on, sample, with_files,
}
import ../row_reader
import ./helpers { InlinePair, Pair, examples, layout, line_ranges }

test "a delimiter that's mentioned, empty or unclosed isn't a fence" {
  mention = each("use the <pre> tag", `the last \<pre>`, `write "<pre>" first`)
  expect examples("{mention}\nlike so: <pre>a</pre>") == "<pre>(a)"
  text = each("<script src=a></script>", "<pre/>a</pre>", "[code]a", "<press>a</press>")
  expect layout(text) == "1:{text}"
}

type Phrase = opening | closing | other_kind | long_text | line_break

test "a mark in mid-sentence opens a fence just if the next of its kind closes it" (
  pair: InlinePair,
  phrases: List<Phrase>,
) {
  var text = "", line = 0, open_line: Int? = none, expected = List<(Int, Int)>()
  for phrase in phrases {
    text.add(match phrase {
      :opening => "see {pair.opening} here "
      :closing => "{pair.closing} "
      :other_kind => if pair.kind() == :pre { "a [code] b " } else { "a <pre> b " }
      :long_text => "word ".repeat(250)
      :line_break => "\n"
    })

    if phrase == :line_break { line += 1 }
    if phrase == :opening { open_line = line }
    if phrase == :closing and open_line.take() is some(first) { expected.push((first, line)) }
  }

  fences = row_reader.split(text.bytes.lines()).fences.map(((_, fence)) => fence)
  expect fences.map(fence => (fence.first_line, fence.last_line)) == expected
  expect fences.all(fence => not fence.body.any(held => held.contains(pair.opening)))
}

test "the words and the punctuation around a mark in mid-sentence don't change what it is" (
  pair: InlinePair,
) {
  lead = each("use ", "use\t", "clé ", "тег ", "if so, ", "use **the** ", "tags: ", "use\n", "é\n ")
  tail = each(" it", "?", "; so", "-tags", "(a.py)", "'s", "\nit")
  if lead.has('\n') and tail.has('\n') { return }  // Then it has a line of its own.
  sentence = "{lead}{pair.opening}{tail}\n"
  expect line_ranges("{sentence}a\n{pair.closing}")
    == [(lead.count("\n"), sentence.count("\n") + 1)]
  last = sentence.count("\n")
  expect line_ranges("{sentence}{pair.opening}a{pair.closing}") == [(last, last)]
}

test "a mark that's in no sentence opens a fence even if that holds another" (pair: InlinePair) {
  (lead, tail) = each(("", " a"), ("<p>a</p> ", " a"), ("a:", " a"), ("a.\n", " a"), ("a\n", "\n"))
  text = "{lead}{pair.opening}{tail} {pair.opening} b{pair.closing}"
  expect line_ranges(text) == [(lead.count("\n"), text.count("\n"))]
}

test "escaped marks, quoted marks and <code> don't open a fence of several lines" {
  expect examples("a {each(`\<pre>`, `"<pre>"`, "'<pre>'", "(<pre>)", "`<pre>`")} b\n</pre>") == ""
  expect examples("a <code> b\n</code>") == ""
  expect examples(`a "<pre>" b <pre>c</pre>`) == `<pre>(" b <pre>c)`
}

test "an example that opens in mid-sentence is embedded, and its host keeps its label" {
  host = each(markups)
  guest = each(markups)
  pair = each(Pair.pre, :cdata, :forum_code, :verbatim, :nowiki)
  example = "See my page {pair.opening} \n{sample(guest).repeat(3)}{pair.closing} here.\n"
  found = analyze_text("{sample(host)}\n{example}\n{sample(host)}")
  expect found.labels() == [host]
  expect found.examples.map(embedded => embedded.verdict.chosen.label) == [guest]
}

test "a mention hides nothing, wherever it stands in its sentence" {
  mention = each("Have you tried [code]?\n", "Use the [code]\ntag.", "Use the\n[code] tag.")
  text = "# Posting\n\n## Rules\n\n{mention}\n\n{sample(:html)}\n[code]x[/code]\n"
  expect (outline(text), embedded(text)) == ("1-7 markdown, 8-16 html", "16-16 plain")
}

test "a post's example may open in mid-sentence and close lines later" with scenarios {
  text = """
    [b]Help[/b] please, here is my page [code] <html>
    <body>
    <p>One</p>
    <p>Two</p>
    </body>
    </html> [/code]
    What is [i]wrong[/i] with it?

    """
  with_files([], () => {
    expect report_on(text) == """
      -: bbcode
        lines 1-7: bbcode, score 68
            +48  4 x forum tag with its partner (lines 1, 7)
            +20  1 x fenced example (line 1)
          runner-up: plain, score 0
          embedded at lines 1-6 ([code]): html, score 96
              +96  8 x block tag with its partner (lines 1, 2, 3 ... 6)
            runner-up: plain, score 0

      """
  })
}

test "a mention of [code] doesn't hide what lies between it and a later example" with scenarios {
  text = "# Posting\n\n## Rules\n\nWrap it in the [code] tag first.\n\n"
    + "<div>\n<p>One</p>\n<p>Two</p>\n</div>\n\n## Example\n\n[code]x[/code]\n\n## Thanks\n"
  with_files([], () => {
    expect report_on(text) == """
      -: markdown, html
        lines 1-6: markdown, score 32
            +32  2 x heading (lines 1, 3)
              0  1 x stray bracket (line 5)
          runner-up: plain, score 0
        lines 7-11: html, score 72
            +72  6 x block tag with its partner (lines 7, 8, 9 ... 10)
          runner-up: plain, score 0
        lines 12-16: markdown, score 32
            +32  2 x heading (lines 12, 16)
          runner-up: plain, score 0
          embedded at line 14 ([code]): plain, score 0
            runner-up: none, there are no marks

      """
  })
}
