// A row may hold several lines, and evidence has to cite the right one.
import server/scenarios
import ./analysis { analyze }
import ./helpers { report_on, with_files }
import ./judging { Verdict }

test "a mark after the end of an example is cited on its own line" with scenarios {
  with_files([], () => {
    report = report_on("[code]\na\n[/code] and [b]so[/b] [code]b[/code]\n")
    expect report.contains("2 x fenced example (lines 1, 3)")
    expect report.contains("2 x forum tag with its partner (line 3)")
  })
}

// Marks that can stand anywhere in a line, and two that can come just after an example.
const inline_marks: List<Text> = ["<p id=a><a href=#a></a></p> <!-- a -->", "[b]a[/b] [sic] [/i]"]
  + ["[a](/) [a] *a* a* `a`", `\fBa\fR`, `\emph{a} \begin{a} \end{a} \label{a} \ref{a}`]
  + [":ref:`a` ``a`` a_ `a <b/c>`_", "[[a|b]] ''a'' \{\{a}}", ".. note::", "[^a]: [a](/)"]

fn long_examples(lengths: [u8]) -> Text {
  lengths.first_items(4).map(length => "[code]a{"\n".repeat(length % 3)}[/code]").join("")
}

test "evidence cites the line of each mark, however many examples share its row" (
  before: List<u8>,
  after: List<u8>,
) {
  head = long_examples(before)
  marks = "{each(inline_marks)} ".repeat(3)
  found = analyze("{head}{marks}{long_examples(after)}".bytes.lines())
  var fence_lines = found.examples.map(example => example.first_line)
  fence_lines.dedup()
  Verdict { chosen, runner_up } = found.stretches[0].verdict
  for entry in chosen.evidence + (runner_up?.evidence else []) {
    lines = if entry.what == "fenced example" { fence_lines } else { [head.count("\n") + 1] }
    expect (entry.what, entry.lines, entry.last_line)
      == (entry.what, lines.first_items(3), lines[lines.size - 1])
  }
}
