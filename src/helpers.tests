import server/scenarios
import ./main as tool
import ./marks { Label }

// A short document in each markup.
pub table sample(label: Label) -> Str {
  :html      => "<html>\n<body>\n<h1>Bees</h1>\n\n<p>They are <b>busy</b>.\n</body>\n</html>\n"
  :xml       => "<hive>\n  <title>Bees</title>\n\n  <queen age='2'>Ada</queen>\n</hive>\n"
  :bbcode    => "[quote=Ann]Are they [i]busy[/i]?[/quote]\n\n[b]Very.[/b] See [url=/bees]this[/url].\n"
  :markdown  => "# Bees\n\nThey are *busy*.\n\n## Queens\n\nSee [this](/queens).\n"
  :roff      => ".TH BEES 7\n.SH NAME\nbees \\- busy insects\n.PP\nThey are \\fIbusy\\fR.\n"
  :latex     => "\\documentclass\{book}\n\\begin\{document}\nThey are \\emph\{busy}.\n\\end\{document}\n"
  :rst       => "Bees\n====\n\nThey are ``busy``.\n\n.. note:: See Bees_.\n"
  :mediawiki => "== Bees ==\nThey are ''busy''.\n\nSee [[Queen bee|queens]].\n"
  :plain     => "Dear Ann,\n\nThe bees are busy.\n"
}

// Enough prose to pay for a stretch of its own, between any two markups.
pub const long_letter: Text = "Dear Ann, a line of a letter.\n".repeat(12)

// The lines of all the samples, which can be shuffled into unpaired and misplaced marks.
pub const sample_lines: List<Text> =
  Label.all.flat_map(label => sample(label).lines().map(line => "{line}"))

// A text that has one of the pool's lines for each pick.
pub fn drawn_lines(picks: [u8], pool: [Text] = sample_lines) -> Text {
  picks.map(pick => "{pool[pick % pool.size]}\n").join("")
}

pub table LineEnd | text: Str {
  unix            | "\n"
  windows         | "\r\n"
  mac             | "\r"
}

// The ways to save a text. All but the first have a byte-order mark.
pub type Form = bytes | utf8_with_mark | utf16_little | utf16_big

pub fn encoded(text: Str, form: Form) -> List<u8> {
  in_units(if form == :bytes { "{text}" } else { "\u{FEFF}{text}" }, form)
}

// Like `encoded`, without the mark.
pub fn in_units(text: Str, form: Form) -> List<u8> {
  match form {
    :bytes | :utf8_with_mark => copy text.bytes
    :utf16_little => text.char_list().flat_map(c => copy u16(Int(c)).le_bytes()[..])
    :utf16_big => text.char_list().flat_map(c => copy u16(Int(c)).be_bytes()[..])
  }
}

// Runs a scene on a simulated machine that has these files, where `run_command` runs the real main.
pub fn with_files(files: [(Str, Str)], scene: fn()) {
  scenarios.run(tool.main, autostart: false, files: files.map(x => (x.0, x.1.bytes)), scene)
}
