// Whole texts, from their lines to their stretches.
import ./fences/helpers as fence_helpers { Pair, fenced }
import ./helpers {
  Company, analyze_text, drawn_lines, embedded, line_count, marks_in, markups, outline, sample,
}

test "each sample is one stretch of its own label" {
  label = each(markups + [:plain])
  expect outline(sample(label)) == "1-{line_count(sample(label))} {label.name}"
}

test "a change from one markup to another is found at the exact line" {
  first = each(markups)
  second = each(markups)
  if first == second { return }
  text = "{sample(first)}\n{sample(second)}"
  end = line_count(sample(first)) + 1
  expect outline(text) == "1-{end} {first.name}, {end + 1}-{line_count(text)} {second.name}"
}

test "a page that's pasted in a letter is told from the letter" {
  expect outline("{sample(:plain)}\n{sample(:html)}\nYours,\nBob\n")
    == "1-4 plain, 5-12 html, 13-14 plain"
}

test "a paste inside a document leaves the document's label on both sides" {
  expect outline("{sample(:markdown)}\n{sample(:html)}\n## Drones\n\nIdle.\n")
    == "1-8 markdown, 9-16 html, 17-19 markdown"
  expect outline("<div>\n<p>Before</p>\n\n{sample(:markdown)}\n<p>After</p>\n</div>\n")
    == "1-3 html, 4-11 markdown, 12-13 html"
}

test "a tag or two in Markdown doesn't divide it" {
  expect outline("{sample(:markdown)}\nPress <kbd>q</kbd>.<br>\n\n## Drones\n") == "1-11 markdown"
}

table Scrap    | text: Str {
  asterisk     | "*"
  open_square  | "["
  close_square | "]"
  open_round   | "("
  close_round  | ")"
  open_curly   | "\{"
  close_curly  | "}"
  tag_name     | "b"
  word         | "code"
  number       | "1"
  space        | " "
  comma        | ", "
  line_break   | "\n"
  divider      | "\n\n~~~\n"
}

test "no mix of words, asterisks, brackets and dividers is markup" (scraps: List<Scrap>) {
  text = scraps.map(scrap => scrap.text).join("").repeat(each(1, 20))
  found = analyze_text(text, each(1, 20))
  expect found.labels() == [:plain] and found.examples.is_empty()
}

test "accidental punctuation leaves a file plain" {
  text = each(
    "It costs 2 * 3 pounds* [sic], which is *far* too much [1].\n\n* Or so he says.\n",
    "From: Ann <ann@example.org>\n\n> Is a < b, or b > c?\n\nSee a[i] and x[b].\n",
    "usage: diff <a> <b> [options] <input>\n",
    "#!/bin/sh\n# Counts the\n# bees.\n\n# Start\n\nls *.txt\n",
    "To do:\n\n- **feed** the bees\n- *paint* the hive\n",
  )
  expect analyze_text(text, each(1, 20)).labels() == [:plain]
}

test "a fenced example is embedded, and its host keeps its label" {
  host = each(markups)
  guest = each(markups + [:plain])
  example = fenced(each(Pair.all), sample(guest).repeat(3))
  found = analyze_text("{sample(host)}\n{example}\n{example}\n{sample(host)}\n{example}")
  expect found.labels() == [host]
  expect found.examples.map(embedded => embedded.verdict.chosen.label) == [guest, guest, guest]
  expect found.examples[0].first_line == line_count(sample(host)) + 2
  expect found.examples[0].last_line == line_count(sample(host)) + 1 + line_count(example)
}

test "a script's comments aren't headings, in a post or with a space in its first line" {
  comments = "\n\n# Start\n\nls\n\n# End\n\nls\n"
  expect embedded("[code]\n#!/bin/sh{comments}[/code]") == "1-11 plain"
  expect outline("#! /bin/sh{comments}") == "1-9 plain"
}

test "what an example holds changes nothing outside it" (
  before: List<u8>,
  inside: List<u8>,
  after: List<u8>,
  pair: Pair,
) {
  with_marks = "{drawn_lines(before)}\n{fenced(pair, drawn_lines(inside))}{drawn_lines(after)}"
  with_prose =
    "{drawn_lines(before)}\n{fenced(pair, "x\n".repeat(inside.size))}{drawn_lines(after)}"
  expect analyze_text(with_marks).stretches == analyze_text(with_prose).stretches
}

test "a fence is evidence for its own markup" {
  expect outline("# Bees\n\n```\n{sample(:html)}```\n") == "1-11 markdown"
  expect outline("Like so:\n\n```\n{sample(:html)}```\n") == "1-11 markdown"
}

test "a post with only a [code] fence is still a forum post" {
  expect outline("Like so:\n[code]<p>a</p>\n<p>b</p>[/code]\n") == "1-3 bbcode"
}

test "a C header doesn't become Markdown by indenting the code below its # lines" {
  expect outline(
    "struct a \{\n# if A\n    int a;\n# else\n    long a;\n# endif\n\n# if B\n    int b;\n};\n"
  ) == "1-10 plain"
}

type Code = comment | statement | blank

test "indenting a program's statements never gives it a markup" (code: List<Code>) {
  labels = ["", "    "].map(margin => {
    text = code.map(line => match line {
      :comment => "# step\n{margin}run();\n"
      :statement => "{margin}run();\n"
      :blank => "\n"
    })

    analyze_text(text.join("")).labels()
  })

  expect labels == [[Label.plain], [Label.plain]]
}

test "a # line just above a block is a heading just if the file has another Markdown structure" (
  company: List<Company>,
) {
  text = "# Usage\n    <p>x</p>\n\n{company.map(other => "{other.text}\n\n").join("")}"
  first = marks_in(text).first_where(mark => mark.line == 1)
  expect first?.kind
    == if company.any(other => other.is_structure) { :heading } else { :crowded_heading }
}

// Pieces of every markup's marks, to be joined into damaged ones.
const fragments: List<Str> = """
  < > </ <p> </p> <!-- --> <?xml <!doctype <a href=# <pre> </pre> <code> </code> <![CDATA[ ]]>
  [ ] [b] [/b] [code] [/code] [[ ]] ]( ]: ) # == --- ~~~ ``` ` * _ | '' \{\{ }} \{| :: .. code::
  .SH .RS .RE .de .nf .fi \\ \\begin\{ \\end\{ \\verb \\fB } a é - 1.
  """.words()
    .list()
  + ["\n", "\n", "\n\n", " ", "    "]

test "damaged marks never crash it, and each example lies in one stretch" (picks: List<u16>) {
  text = picks.map(pick => fragments[pick % fragments.size]).join("")
  found = analyze_text(text, each(1, 20, 60))
  for example in found.examples {
    expect found.stretches.any(stretch => {
      stretch.first_line <= example.first_line <= example.last_line <= stretch.last_line
    })
  }

  expect found.stretches.sum(stretch => found.examples_in(stretch).size) == found.examples.size
}
