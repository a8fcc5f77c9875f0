// Whole texts, from their lines to their stretches.
import ./helpers { analyze_text, line_count, markups, outline, sample }

test "each sample is one stretch of its own label" {
  label = each(markups + [:plain])
  expect outline(sample(label)) == "1-{line_count(sample(label))} {label.name}"
}

test "a change from one markup to another is found at the exact line" {
  first = each(markups)
  second = each(markups)
  if first == second { return }
  text = "{sample(first)}\n{sample(second)}"
  end = line_count(sample(first)) + 1
  expect outline(text) == "1-{end} {first.name}, {end + 1}-{line_count(text)} {second.name}"
}

test "a page that's pasted in a letter is told from the letter" {
  expect outline("{sample(:plain)}\n{sample(:html)}\nYours,\nBob\n")
    == "1-4 plain, 5-12 html, 13-14 plain"
}

test "a paste inside a document leaves the document's label on both sides" {
  expect outline("{sample(:markdown)}\n{sample(:html)}\n## Drones\n\nIdle.\n")
    == "1-8 markdown, 9-16 html, 17-19 markdown"
  expect outline("<div>\n<p>Before</p>\n\n{sample(:markdown)}\n<p>After</p>\n</div>\n")
    == "1-3 html, 4-11 markdown, 12-13 html"
}

test "a tag or two in Markdown doesn't divide it" {
  expect outline("{sample(:markdown)}\nPress <kbd>q</kbd>.<br>\n\n## Drones\n") == "1-11 markdown"
}

// Pieces of every markup's marks, to be joined into damaged ones.
const fragments: List<Str> = """
  < > </ <p> </p> <!-- --> <?xml <!doctype <a href=# <pre> </pre> <code> </code> <![CDATA[ ]]>
  [ ] [b] [/b] [code] [/code] [[ ]] ]( ]: ) # == --- ~~~ ``` ` * _ | '' \{\{ }} \{| :: .. code::
  .SH .RS .RE .de .nf .fi \\ \\begin\{ \\end\{ \\verb \\fB } a é - 1.
  """.words()
    .list()
  + ["\n", "\n", "\n\n", " ", "    "]

test "damaged marks never crash it, and each example lies in one stretch" (picks: List<u16>) {
  text = picks.map(pick => fragments[pick % fragments.size]).join("")
  found = analyze_text(text, each(1, 20, 60))
  for example in found.examples {
    expect found.stretches.any(stretch => {
      stretch.first_line <= example.first_line <= example.last_line <= stretch.last_line
    })
  }

  expect found.stretches.sum(stretch => found.examples_in(stretch).size) == found.examples.size
}
