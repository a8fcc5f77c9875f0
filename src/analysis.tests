// Whole texts, from their lines to their stretches.
import ./fences/helpers as fence_helpers { Pair, fenced }
import ./helpers {
  Company, analyze_text, drawn_lines, embedded, fence_count, line_count, marks_in, markups, outline,
  sample, with_indent,
}
import ./judging { Candidate }
import ./report

test "each sample is one stretch of its own label" {
  label = each(markups + [:plain])
  expect outline(sample(label)) == "1-{line_count(sample(label))} {label.name}"
}

test "a change from one markup to another is found at the exact line" {
  first = each(markups)
  second = each(markups)
  if first == second { return }
  text = "{sample(first)}\n{sample(second)}"
  end = line_count(sample(first)) + 1
  expect outline(text) == "1-{end} {first.name}, {end + 1}-{line_count(text)} {second.name}"
}

test "a page that's pasted in a letter is told from the letter" {
  expect outline("{sample(:plain)}\n{sample(:html)}\nYours,\nBob\n")
    == "1-4 plain, 5-12 html, 13-14 plain"
}

test "a paste inside a document leaves the document's label on both sides" {
  expect outline("{sample(:markdown)}\n{sample(:html)}\n## Drones\n\nIdle.\n")
    == "1-8 markdown, 9-16 html, 17-19 markdown"
  expect outline("<div>\n<p>Before</p>\n\n{sample(:markdown)}\n<p>After</p>\n</div>\n")
    == "1-3 html, 4-11 markdown, 12-13 html"
}

test "a tag or two in Markdown doesn't divide it" {
  expect outline("{sample(:markdown)}\nPress <kbd>q</kbd>.<br>\n\n## Drones\n") == "1-11 markdown"
}

table Scrap    | text: Str {
  asterisk     | "*"
  open_square  | "["
  close_square | "]"
  open_round   | "("
  close_round  | ")"
  open_curly   | "\{"
  close_curly  | "}"
  tag_name     | "b"
  word         | "code"
  number       | "1"
  space        | " "
  comma        | ", "
  line_break   | "\n"
  divider      | "\n\n~~~\n"
}

test "no mix of words, asterisks, brackets and dividers is markup" (scraps: List<Scrap>) {
  text = scraps.map(scrap => scrap.text).join("").repeat(each(1, 20))
  found = analyze_text(text, each(1, 20))
  expect found.labels() == [:plain] and found.examples.is_empty()
}

test "accidental punctuation leaves a file plain" {
  text = each(
    "It costs 2 * 3 pounds* [sic], which is *far* too much [1].\n\n* Or so he says.\n",
    "From: Ann <ann@example.org>\n\n> Is a < b, or b > c?\n\nSee a[i] and x[b].\n",
    "usage: diff <a> <b> [options] <input>\n",
    "#!/bin/sh\n# Counts the\n# bees.\n\n# Start\n\nls *.txt\n",
    "To do:\n\n- **feed** the bees\n- *paint* the hive\n",
  )
  expect analyze_text(text, each(1, 20)).labels() == [:plain]
}

test "a fenced example is embedded, and its host keeps its label" {
  host = each(markups)
  guest = each(markups + [:plain])
  example = fenced(each(Pair.all), sample(guest).repeat(3))
  found = analyze_text("{sample(host)}\n{example}\n{example}\n{sample(host)}\n{example}")
  expect found.labels() == [host]
  expect found.examples.map(embedded => embedded.verdict.chosen.label) == [guest, guest, guest]
  expect found.examples[0].first_line == line_count(sample(host)) + 2
  expect found.examples[0].last_line == line_count(sample(host)) + 1 + line_count(example)
}

test "a script's comments aren't headings, in a post or with a space in its first line" {
  comments = "\n\n# Start\n\nls\n\n# End\n\nls\n"
  expect embedded("[code]\n#!/bin/sh{comments}[/code]") == "1-11 plain"
  expect outline("#! /bin/sh{comments}") == "1-9 plain"
}

test "an XML file doesn't start as a web page because of a comment" {
  prolog = "<?xml version='1.0'?>\n<!-- Bees -->\n\n<?hive a?>\n"
  expect outline("{prolog}\n{sample(:xml)}") == "1-10 xml"
}

test "what an example holds changes nothing outside it" (
  before: List<u8>,
  inside: List<u8>,
  after: List<u8>,
  pair: Pair,
) {
  with_marks = "{drawn_lines(before)}\n{fenced(pair, drawn_lines(inside))}{drawn_lines(after)}"
  with_prose =
    "{drawn_lines(before)}\n{fenced(pair, "x\n".repeat(inside.size))}{drawn_lines(after)}"
  expect analyze_text(with_marks).stretches == analyze_text(with_prose).stretches
}

test "a fence is evidence for its own markup" {
  expect outline("# Bees\n\n```\n{sample(:html)}```\n") == "1-11 markdown"
  expect outline("Like so:\n\n```\n{sample(:html)}```\n") == "1-11 markdown"
}

test "a post with only a [code] fence is still a forum post" {
  expect outline("Like so:\n[code]<p>a</p>\n<p>b</p>[/code]\n") == "1-3 bbcode"
}

test "underlined headings alone are Markdown, with reStructuredText just as likely" {
  verdict = analyze_text("Bees\n====\n\nBusy.\n\nAnts\n----\n").stretches[0].verdict
  expect (verdict.chosen.label, verdict.chosen.score) == (:markdown, 20)
  expect (verdict.runner_up?.label, verdict.runner_up?.score) == (:rst, 20)
}

test "a fence decides between Markdown and reStructuredText if their headings don't" {
  headings = "Hive Tool\n=========\n\nIt counts bees.\n\nUsage\n-----\n\n"
  expect outline("{headings}.. code-block:: sh\n\n   hive count\n") == "1-11 rst"
  expect outline("{headings}Run it like so::\n\n   hive count\n") == "1-11 rst"
  expect outline("{headings}Run it.\n") == "1-9 markdown"
  expect outline("{headings}Run it.\n\n```sh\nhive count\n```\n") == "1-13 markdown"
}

// Paragraphs that Markdown and reStructuredText score alike, apart from a fence of their own.
table Shared    | owner: Label? | text: Str {
  heading       | none          | "Ants\n----"
  prose         | none          | "They march."
  hints         | none          | "- *One*\n- `Two`"
  foreign_fence | none          | "<pre>x</pre>"
  backticks     | :markdown     | "```\nx\n```"
  tildes        | :markdown     | "~~~ sh\nx\n~~~"
  directive     | :rst          | ".. code:: sh\n\n   x"
  literal       | :rst          | "Like so::\n\n   x"
}

test "where Markdown and reStructuredText tie, the one with more fences takes it all" (
  paragraphs: List<Shared>,
) {
  text = "Bees\n====\n\nWasps\n-----\n\n{paragraphs.map(shared => "{shared.text}\n\n").join("")}"
  markdown_count = paragraphs.count(shared => shared.owner == :markdown)
  rst_count = paragraphs.count(shared => shared.owner == :rst)
  found = analyze_text(text)
  expect found.stretches.size == 1
  verdict = found.stretches[0].verdict
  runner_up = verdict.runner_up else panic("a markup has a runner-up")
  ranking = [verdict.chosen, runner_up].map(ranked => (ranked.label, fence_count(ranked)))
  expect ranking
    == if rst_count > markdown_count {
      [(Label.rst, rst_count), (Label.markdown, markdown_count)]
    } else {
      [(Label.markdown, markdown_count), (Label.rst, rst_count)]
    }
}

test "where they don't tie, no number of fences takes text from the other" {
  headings = "Bees\n====\n\nWasps\n-----\n\n"
  (label, own_mark, rival) = each(
    (Label.markdown, "See [this](/bees).", Shared.directive),
    (Label.rst, "Call ``buzz``.", Shared.backticks),
  )
  found = analyze_text("{headings}{own_mark}\n\n{"{rival.text}\n\n".repeat(5)}")
  expect found.labels() == [label] and found.examples.size == 5
}

test "each stretch settles its own tie" {
  tied = "Bees\n====\n\nWasps\n-----\n\nAnts\n----\n\n{Shared.directive.text}\n"
  expect outline("{sample(:markdown)}\n{sample(:html)}\n{tied}")
    == "1-8 markdown, 9-16 html, 17-28 rst"
}

test "a C header doesn't become Markdown by indenting the code below its # lines" {
  expect outline(
    "struct a \{\n# if A\n    int a;\n# else\n    long a;\n# endif\n\n# if B\n    int b;\n};\n"
  ) == "1-10 plain"
}

// Paragraphs in which each x stands for a letter of a word.
const worded: List<Text> = ["xxx\n~~~", "xxxxxx\n~~~~~~", "xxxx\n----", "====\nxxxx\n====", "## xx"]
  + ["== xx ==", "| xx | xx |\n|--|--|", "\{|\n| xx\n|}", "[xx](/)", "[[xx|xx]]", "*xx* and ''xx''"]
  + ["[b]xx[/b]", "<p>xx</p>", ".. _xx: /", "- xx\n- xx", "xx [code] xx", "[code]xx[/code]", "xx"]

// Stray brackets score nothing, and their count may differ. Only one after an ASCII word is passed
// over as an index, since Chinese has no space before a link.
fn full_report(text: Str) -> Text {
  report.write(:full, "", analyze_text(text))
    .lines()
    .filter(line => not line.contains("stray bracket"))
    .join("\n")
}

test "a text is judged the same in any alphabet" (picks: List<u8>) {
  text = picks.map(pick => "{worded[pick % worded.size]}\n\n").join("")
  expect full_report(text.replace("x", each("é", "ж"))) == full_report(text)
}

type Code = comment | statement | blank

test "indenting a program's statements never gives it a markup" (code: List<Code>) {
  labels = ["", "    "].map(margin => {
    text = code.map(line => match line {
      :comment => "# step\n{margin}run();\n"
      :statement => "{margin}run();\n"
      :blank => "\n"
    })

    analyze_text(text.join("")).labels()
  })

  expect labels == [[Label.plain], [Label.plain]]
}

test "a # line just above a block is a heading just if the file has another Markdown structure" (
  company: List<Company>,
) {
  text = "# Usage\n    <p>x</p>\n\n{company.map(other => "{other.text}\n\n").join("")}"
  first = marks_in(text).first_where(mark => mark.line == 1)
  expect first?.kind
    == if company.any(other => other.is_structure) { :heading } else { :crowded_heading }
}

test "prose after a manual page belongs to it only if the page has such paragraphs" {
  expect outline("{sample(:roff)}\nYours,\nBob\n") == "1-6 roff, 7-8 plain"
  expect outline(".TH BEES 7\n.SH NAME\n\nBees\n.SH NOTES\n\nThey are\nbusy.\n") == "1-8 roff"
}

test "single backticks don't turn reStructuredText into Markdown" {
  sections = "Ants\n----\n\n{"Call `march`.\n".repeat(20)}\n".repeat(2)
  expect analyze_text("{sample(:rst)}\n{sections}").labels() == [:rst]
}

test "a markup's points are counted in the whole file, and not in each stretch" {
  text = "# Bees\n\n## Ants\n\n{sample(:html)}\n## Wasps\n\n## Drones\n"
  expect outline(text, 64) == "1-4 markdown, 5-12 html, 13-15 markdown"
  expect outline(text, 65) == "1-4 plain, 5-12 html, 13-15 plain"
}

test "an example needs as many points as a file, and only those inside it count" {
  text = "{sample(:markdown)}\n{fenced(each(Pair.all), "# Ants\n")}"
  expect embedded(text, 16) == "9-11 markdown"
  expect embedded(text, 17) == "9-11 plain"
}

test "so does a fenced example in a block that isn't reported" {
  prose = "Read on.\n".repeat(9)
  text = "Like so:\n\n{with_indent("{prose}{fenced(:pre, "# Ants\n")}{prose}")}"
  expect embedded(text, 16) == "12-14 markdown"
  expect embedded(text, 17) == "12-14 plain"
}

test "in plain text, an indented block is only reported if its markup has the points" {
  text = "He wrote:\n\n    [b]Buzz[/b]\n"
  expect (embedded(text, 24), embedded(text, 25)) == ("3-3 bbcode", "")
}

test "a fence is only ignored as foreign among a markup that has the points" {
  text = "# Bees\n\n<pre>x</pre>\n"
  expect (outline(text, 16), embedded(text, 16)) == ("1-3 markdown", "3-3 plain")
  expect (outline(text, 17), embedded(text, 17)) == ("1-3 html", "3-3 plain")
  expect (outline(text, 21), embedded(text, 21)) == ("1-3 plain", "3-3 plain")
}

test "hints name no markup, in a file or in an example, however few points are needed" {
  hints = each("It was *very* cold, *very* wet.\n", "- One\n- Two\n", "Use <p> here.\n", "% Note\n")
  min_points = each(1..=9)
  verdict = analyze_text(hints, min_points).stretches[0].verdict
  expect verdict.chosen.label == :plain and verdict.runner_up?.qualifies == false
  expect embedded(fenced(:backticks, hints), min_points) == "1-{line_count(hints) + 2} plain"
}

// A markup's points by README.md's words, for a text that has no fences.
fn points_in(text: Str, label: Label) -> Int? {
  kinds = marks_in(text).filter(mark => mark.label == label).map(mark => mark.kind)
  if not kinds.any(kind => kind.grade == :structure) { return none }
  hints = kinds.filter(kind => kind.grade == :hint).sum(kind => kind.points)
  kinds.sum(kind => kind.points) - max(hints - 8, 0)
}

test "a markup is only chosen with its points, and qualifies says who has them" (
  picks: List<u8>,
  pick: u8,
) {
  text = drawn_lines(picks)
  min_points = 1 + Int(pick % 64)
  verdicts = analyze_text(text, min_points).stretches.map(stretch => stretch.verdict)
    + analyze_text(fenced(:backticks, text), min_points).examples.map(example => example.verdict)
  for Verdict { chosen, runner_up } in verdicts {
    expect chosen.qualifies
    for Candidate { label, qualifies, .. } in [chosen, runner_up else chosen] {
      has_points = points_in(text, label) is some(points) and points >= min_points
      expect qualifies == (label == :plain or has_points)
    }
  }
}

// Pieces of every markup's marks, to be joined into damaged ones.
const fragments: List<Str> = """
  < > </ <p> </p> <!-- --> <?xml <!doctype <a href=# <pre> </pre> <code> </code> <![CDATA[ ]]>
  [ ] [b] [/b] [code] [/code] [[ ]] ]( ]: ) # == --- ~~~ ``` ` * _ | '' \{\{ }} \{| :: .. code::
  .SH .RS .RE .de .nf .fi \\ \\begin\{ \\end\{ \\verb \\fB } a é - 1.
  """.words()
    .list()
  + ["\n", "\n", "\n\n", " ", "    "]

test "damaged marks never crash it, and each example lies in one stretch" (picks: List<u16>) {
  text = picks.map(pick => fragments[pick % fragments.size]).join("")
  found = analyze_text(text, each(1, 20, 60))
  for example in found.examples {
    expect found.stretches.any(stretch => {
      stretch.first_line <= example.first_line <= example.last_line <= stretch.last_line
    })
  }

  expect found.stretches.sum(stretch => found.examples_in(stretch).size) == found.examples.size
}
