// The samples and the helpers that tests share. Those about fences are in fences/helpers.tests.
import server/scenarios { run_command }
import ./analysis { Analysis, analyze, find_marks }
import ./judging { Candidate }
import ./main as tool
import ./marks { Label, Mark }
import ./row_reader
import ./scoring { MinPoints, default_min_points }

// A short document in each markup.
pub table sample(label: Label) -> Str {
  :html      => "<html>\n<body>\n<h1>Bees</h1>\n\n<p>They are <b>busy</b>.\n</body>\n</html>\n"
  :xml       => "<hive>\n  <title>Bees</title>\n\n  <queen age='2'>Ada</queen>\n</hive>\n"
  :bbcode    => "[quote=Ann]Are they [i]busy[/i]?[/quote]\n\n[b]Very.[/b] See [url=/bees]this[/url].\n"
  :markdown  => "# Bees\n\nThey are *busy*.\n\n## Queens\n\nSee [this](/queens).\n"
  :roff      => ".TH BEES 7\n.SH NAME\nbees \\- busy insects\n.PP\nThey are \\fIbusy\\fR.\n"
  :latex     => "\\documentclass\{book}\n\\begin\{document}\nThey are \\emph\{busy}.\n\\end\{document}\n"
  :rst       => "Bees\n====\n\nThey are ``busy``.\n\n.. note:: See Bees_.\n"
  :mediawiki => "== Bees ==\nThey are ''busy''.\n\nSee [[Queen bee|queens]].\n"
  :plain     => "Dear Ann,\n\nThe bees are busy.\n"
}

// Enough prose to pay for a stretch of its own, between any two markups.
pub const long_letter: Text = "Dear Ann, a line of a letter.\n".repeat(12)

// The lines of all the samples, which can be shuffled into unpaired and misplaced marks.
pub const sample_lines: List<Text> =
  Label.all.flat_map(label => sample(label).lines().map(line => "{line}"))

// A text that has one of the pool's lines for each pick.
pub fn drawn_lines(picks: [u8], pool: [Text] = sample_lines) -> Text {
  picks.map(pick => "{pool[pick % pool.size]}\n").join("")
}

pub table LineEnd | text: Str {
  unix            | "\n"
  windows         | "\r\n"
  mac             | "\r"
}

// The ways to save a text. All but the first have a byte-order mark.
pub type Form = bytes | utf8_with_mark | utf16_little | utf16_big

pub fn encoded(text: Str, form: Form) -> List<u8> {
  in_units(if form == :bytes { "{text}" } else { "\u{FEFF}{text}" }, form)
}

// Like `encoded`, without the mark.
pub fn in_units(text: Str, form: Form) -> List<u8> {
  match form {
    :bytes | :utf8_with_mark => copy text.bytes
    :utf16_little => text.char_list().flat_map(c => copy u16(Int(c)).le_bytes()[..])
    :utf16_big => text.char_list().flat_map(c => copy u16(Int(c)).be_bytes()[..])
  }
}

pub const markups: List<Label> = Label.all.filter(label => label != :plain)

pub fn line_count(text: Str) -> Int { text.lines().size }

pub fn with_indent(text: Str) -> Text { text.lines().map(line => "    {line}\n").join("") }

// Text that may come with bare tildes or a # line, and whether it has a Markdown structure.
pub table Company | is_structure: Bool | text: Str {
  heading         | true               | "## Bees"
  underline       | true               | "Bees\n===="
  link            | true               | "[Bees](/bees)"
  backticks       | true               | "```\nx\n```"
  named_tildes    | true               | "~~~ sh\nx\n~~~"
  class_tildes    | true               | "~~~ \{.sh}\nx\n~~~"
  bare_tildes     | false              | "~~~\n## Bees\n\n## Ants\n~~~"
  hints           | false              | "- *One*\n- `Two`"
  indented_block  | false              | "Like so:\n\n    x"
}

pub fn analyze_text(text: Str, min_points: MinPoints = default_min_points) -> Analysis {
  analyze(text.bytes.lines(), min_points)
}

pub fn marks_in(text: Str) -> List<Mark> {
  split = row_reader.split(text.bytes.lines())
  find_marks(split.rows, split.comments)
}

// As in "1-2 plain, 3-9 html".
pub fn outline(text: Str, min_points: MinPoints = default_min_points) -> Text {
  analyze_text(text, min_points).stretches
    .map(stretch => "{stretch.first_line}-{stretch.last_line} {stretch.verdict.chosen.label.name}")
    .join(", ")
}

// As in "3-5 html".
pub fn embedded(text: Str, min_points: MinPoints = default_min_points) -> Text {
  analyze_text(text, min_points).examples
    .map(example => "{example.first_line}-{example.last_line} {example.verdict.chosen.label.name}")
    .join(", ")
}

pub fn fence_count(candidate: Candidate) -> Int {
  candidate.evidence.filter(entry => entry.what == "fenced example").sum(entry => entry.count)
}

pub fn line_labels(text: Str) -> List<Label> {
  analyze(text.bytes.lines()).stretches.flat_map(stretch => {
    List.filled(stretch.last_line - stretch.first_line + 1, stretch.verdict.chosen.label)
  })
}

// Each line of the parts has that part's label. A blank line goes between two parts.
pub fn expect_parts(parts: [(Text, Label)]) {
  text = parts.map(part => part.0).join("\n")
  expected = parts.flat_map(((part, label)) => List.filled(part.count("\n") + 1, label))
  expect (text, line_labels("{text}\n")) == (text, expected)
}

// Runs a scene on a simulated machine that has these files, where `run_command` runs the real main.
pub fn with_files(files: [(Str, Str)], scene: fn()) {
  scenarios.run(tool.main, autostart: false, files: files.map(x => (x.0, x.1.bytes)), scene)
}

// The report on standard input, for use inside `with_files`.
pub fn report_on(text: Str) -> Text { run_command("", input: text).stdout }
