// How a stretch is settled where Markdown and reStructuredText score alike.
import ./helpers { analyze_text, fence_count, outline, sample }
import ./marks { Label }

test "underlined headings alone are Markdown, with reStructuredText just as likely" {
  verdict = analyze_text("Bees\n====\n\nBusy.\n\nAnts\n----\n").stretches[0].verdict
  expect (verdict.chosen.label, verdict.chosen.score) == (:markdown, 20)
  expect (verdict.runner_up?.label, verdict.runner_up?.score) == (:rst, 20)
}

test "a fence decides between Markdown and reStructuredText if their headings don't" {
  headings = "Hive Tool\n=========\n\nIt counts bees.\n\nUsage\n-----\n\n"
  expect outline("{headings}.. code-block:: sh\n\n   hive count\n") == "1-11 rst"
  expect outline("{headings}Run it like so::\n\n   hive count\n") == "1-11 rst"
  expect outline("{headings}Run it.\n") == "1-9 markdown"
  expect outline("{headings}Run it.\n\n```sh\nhive count\n```\n") == "1-13 markdown"
}

// Paragraphs that Markdown and reStructuredText score alike, apart from a fence of their own.
table Shared    | owner: Label? | text: Str {
  heading       | none          | "Ants\n----"
  prose         | none          | "They march."
  hints         | none          | "- *One*\n- `Two`"
  foreign_fence | none          | "<pre>x</pre>"
  backticks     | :markdown     | "```\nx\n```"
  tildes        | :markdown     | "~~~ sh\nx\n~~~"
  directive     | :rst          | ".. code:: sh\n\n   x"
  literal       | :rst          | "Like so::\n\n   x"
}

test "where Markdown and reStructuredText tie, the one with more fences takes it all" (
  paragraphs: List<Shared>,
) {
  text = "Bees\n====\n\nWasps\n-----\n\n{paragraphs.map(shared => "{shared.text}\n\n").join("")}"
  markdown_count = paragraphs.count(shared => shared.owner == :markdown)
  rst_count = paragraphs.count(shared => shared.owner == :rst)
  found = analyze_text(text)
  expect found.stretches.size == 1
  verdict = found.stretches[0].verdict
  runner_up = verdict.runner_up else panic("a markup has a runner-up")
  ranking = [verdict.chosen, runner_up].map(ranked => (ranked.label, fence_count(ranked)))
  expect ranking
    == if rst_count > markdown_count {
      [(Label.rst, rst_count), (Label.markdown, markdown_count)]
    } else {
      [(Label.markdown, markdown_count), (Label.rst, rst_count)]
    }
}

test "where they don't tie, no number of fences takes text from the other" {
  headings = "Bees\n====\n\nWasps\n-----\n\n"
  (label, own_mark, rival) = each(
    (Label.markdown, "See [this](/bees).", Shared.directive),
    (Label.rst, "Call ``buzz``.", Shared.backticks),
  )
  found = analyze_text("{headings}{own_mark}\n\n{"{rival.text}\n\n".repeat(5)}")
  expect found.labels() == [label] and found.examples.size == 5
}

test "each stretch settles its own tie" {
  tied = "Bees\n====\n\nWasps\n-----\n\nAnts\n----\n\n{Shared.directive.text}\n"
  expect outline("{sample(:markdown)}\n{sample(:html)}\n{tied}")
    == "1-8 markdown, 9-16 html, 17-28 rst"
}

test "single backticks don't turn reStructuredText into Markdown" {
  sections = "Ants\n----\n\n{"Call `march`.\n".repeat(20)}\n".repeat(2)
  expect analyze_text("{sample(:rst)}\n{sections}").labels() == [:rst]
}
