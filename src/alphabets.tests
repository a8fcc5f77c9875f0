// Titles, tables and text may be in any alphabet.
import ./helpers { analyze_text }
import ./report

// Paragraphs in which each x stands for a letter of a word.
const worded: List<Text> = ["xxx\n~~~", "xxxxxx\n~~~~~~", "xxxx\n----", "====\nxxxx\n====", "## xx"]
  + ["== xx ==", "| xx | xx |\n|--|--|", "\{|\n| xx\n|}", "[xx](/)", "[[xx|xx]]", "*xx* and ''xx''"]
  + ["[b]xx[/b]", "<p>xx</p>", ".. _xx: /", "- xx\n- xx", "xx [code] xx", "[code]xx[/code]", "xx"]

// Stray brackets score nothing, and their count may differ. Only one after an ASCII word is passed
// over as an index, since Chinese has no space before a link.
fn full_report(text: Str) -> Text {
  report.write(:full, "", analyze_text(text))
    .lines()
    .filter(line => not line.contains("stray bracket"))
    .join("\n")
}

test "a text is judged the same in any alphabet" (picks: List<u8>) {
  text = picks.map(pick => "{worded[pick % worded.size]}\n\n").join("")
  expect full_report(text.replace("x", each("é", "ж"))) == full_report(text)
}
