// Bare tildes may be a fence, but also underline titles and divide a story's scenes.
import ../helpers as text_helpers {
  Company, analyze_text, drawn_lines, embedded, fence_count, outline, sample,
}
import ../marks { Label }
import ./helpers { examples }

test "tildes that underline or divide aren't fences" {
  expect examples(each("Bees\n~~~~\na\n\nAnts\n~~~~", "~~~~~~~~~~\na\n~~~~~~~~~~")) == ""
  expect examples("~~~~<br>\na\n~~~~") == ""
}

test "tildes just below an example don't underline its last line" {
  above = each("Like so:\n\n    x", "```\nx\n```", ".nf\nx\n.fi", "a<![CDATA[\n]]>")
  expect examples("{above}\n~~~\n<p>\n~~~").ends_with(" ~~~(<p>)")
}

test "tildes under a title with accents hide nothing" {
  text = "{sample(:rst)}\nÉté\n~~~\n\n{sample(:html)}\nHiver\n~~~~~\n"
  expect (outline(text), embedded(text)) == (outline(text.replace("Été", "May")), "")
}

test "tildes between a story's scenes leave it plain, with no example" {
  story =
    "Ann opened the hive.\n\n~~~\n\nBy noon the bees had gone.\n\n~~~\n\nThey came back in May.\n"
  expect (outline(story), embedded(story)) == ("1-9 plain", "")
  letter =
    "Dear Ann, this is the page.\n\n~~~\n<div>\n<p>One</p>\n<p>Two</p>\n</div>\n~~~\n\nYours, Bob\n"
  expect (outline(letter), embedded(letter)) == ("1-10 plain", "3-8 html")
  bees = "# Bees\n\n~~~\n<div>\n<p>One</p>\n</div>\n~~~\n"
  expect (outline(bees), embedded(bees)) == ("1-7 markdown", "3-7 html")
}

test "without a Markdown structure, bare tildes score nothing and only embed another markup" {
  host = each(Label.html, :xml, :bbcode, :roff, :latex, :mediawiki, :plain)
  guest = each(Label.all)
  rule = each("~~~", "~~~~~~ ", "> ~~~")
  found = analyze_text("{sample(host)}\n{"{rule}\n{sample(guest)}{rule}\n\n".repeat(2)}")
  expect found.labels() == [host]
  verdict = found.stretches[0].verdict
  expect fence_count(verdict.chosen) == 0 and verdict.runner_up?.label != :markdown
  expect found.examples.map(example => example.verdict.chosen.label)
    == if guest == :plain or guest == host { [] } else { [guest, guest] }
}

test "bare tildes are Markdown's fence just if the file has another of its structures" (
  company: List<Company>,
) {
  found = analyze_text("~~~\nx\n~~~\n\n{company.map(other => "{other.text}\n\n").join("")}")
  is_markdown = company.any(other => other.is_structure)
  expected = if is_markdown { Label.markdown } else { Label.plain }
  expect found.stretches[0].verdict.chosen.label == expected

  // Nine lines of prose that no mark covers can pay for a stretch of their own.
  has_much_prose = company.count(other => other == :indented_block) > 8
  expect found.labels().all(label => label == expected or (has_much_prose and label == :plain))
  expect found.examples.any(example => example.first_line == 1) == is_markdown
  fences =
    company.count(other => other is :backticks | :named_tildes | :class_tildes | :bare_tildes)
  expect found.stretches.sum(stretch => fence_count(stretch.verdict.chosen))
    == if is_markdown { fences + 1 } else { 0 }
}

test "what bare tildes hold changes nothing outside them" (
  before: List<u8>,
  inside: List<u8>,
  after: List<u8>,
) {
  with_marks = "{drawn_lines(before)}\n~~~\n{drawn_lines(inside)}~~~\n{drawn_lines(after)}"
  with_prose = "{drawn_lines(before)}\n~~~\n{"x\n".repeat(inside.size)}~~~\n{drawn_lines(after)}"
  expect analyze_text(with_marks).stretches == analyze_text(with_prose).stretches
}
