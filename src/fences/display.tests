import server/scenarios
import ../analysis { analyze }
import ../helpers as text_helpers { embedded, report_on, sample, with_files }
import ../marks { Label }
import ./helpers { Escaping, Pair, examples }

test "a <textarea> shows its tags as they are, and decodes its entities" {
  expect examples("<textarea a=b><code><b>&lt;p></b>&amp;lt;</TEXTAREA>")
    == "<textarea>(<code><b><p></b>&lt;)"
  expect examples("<textarea name=a></textarea>") == ""
}

test "a web page's example is read as it's displayed" {
  expect examples("<pre class=a><code>&lt;<b>p</b>&gt;&amp;lt;</code></pre>") == "<pre>(<p>&lt;)"
}

test "an example's label is that of what it shows" {
  page = "<div>\n<p>1 &lt; 2</p>\n</div>\n"
  expect embedded("<syntaxhighlight>\n{page}</syntaxhighlight>") == "1-5 html"
  expect embedded("<programlisting><![CDATA[\n{page}]]></programlisting>") == "1-5 html"
  expect embedded("<pre><nowiki>\n{page}</nowiki></pre>") == "1-5 html"
}

test "what a page has in a <textarea> is an example" with scenarios {
  text = "<html>\n<body>\n<textarea name=\"post\">\n[b]Hello[/b]\n[i]there[/i]\n"
    + "[url=http://a.example]link[/url]\n</textarea>\n</body>\n</html>\n"
  with_files([], () => {
    expect report_on(text) == """
      -: html
        lines 1-9: html, score 68
            +48  4 x block tag with its partner (lines 1, 2, 8 ... 9)
            +20  1 x fenced example (line 3)
          runner-up: plain, score 0
          embedded at lines 3-7 (<textarea>): bbcode, score 72
              +72  6 x forum tag with its partner (lines 4, 5, 6)
            runner-up: plain, score 0

      """
  })
}

data Wrapping { escaping: Escaping, opening: Text, closing: Text }

// Each fence as it's usually filled, and then the other ways to fill some of them.
fn wrappings() -> List<Wrapping> {
  others: List<(Escaping, Text, Text)> = [
    (:entities, "<nowiki>", "</nowiki>"),
    (:none_needed, "<textarea>", "</textarea>"),
    (:none_needed, "<pre><nowiki>", "</nowiki></pre>"),
    (:none_needed, "<programlisting><![CDATA[", "]]></programlisting>"),
    (:none_needed, "<script><![CDATA[", "]]></script>"),
    (:entities_and_colors, "<pre><code>", "</code></pre>"),
    (:entities_and_colors, "<PRE> <CODE>", "</CODE></PRE>"),
  ]
  Pair.all.map(pair => Wrapping {
    escaping: pair.escaping,
    opening: pair.opening,
    closing: pair.closing,
  }) + others.map(((escaping, opening, closing)) => Wrapping { escaping, opening, closing })
}

fn Wrapping.showing(self, text: Str) -> Text {
  escaped = text.replace("&", "&amp;").replace("<", "&lt;").replace(">", "&gt;")
  body = match @escaping {
    :none_needed => "{text}"
    :entities => escaped
    :entities_and_colors => escaped.lines().map(line => "<b>{line}</b>\n").join("")
  }

  "{@opening}\n{body}{@closing}\n"
}

test "an example gets the verdict that its text would get as a file, in any fence" {
  wrapping = each(wrappings())
  text = each(Label.all.map(label => "{sample(label)}")) + each("", "1 &lt; 2\n")
  alone = analyze(text.bytes.lines()).stretches.map(stretch => stretch.verdict.chosen)
  expect analyze(wrapping.showing(text).bytes.lines()).examples
      .map(example => (example.verdict.chosen.label, example.verdict.chosen.score))
    == alone.map(chosen => (chosen.label, chosen.score))
}

test "a script is plain, alone or in any fence" {
  script = "{each("", "\n")}#!{each("", " ", "\t")}/bin/sh\n{"\n## Step\n\nls\n".repeat(3)}"
  expect analyze(script.bytes.lines()).labels() == [:plain]
  found = analyze(each(wrappings()).showing(script).bytes.lines())
  expect found.examples.map(example => example.verdict.chosen.label) == [:plain]
}
