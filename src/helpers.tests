import ./marks { Label }

// A short document in each markup.
pub table sample(label: Label) -> Str {
  :html      => "<html>\n<body>\n<h1>Bees</h1>\n\n<p>They are <b>busy</b>.\n</body>\n</html>\n"
  :xml       => "<hive>\n  <title>Bees</title>\n\n  <queen age='2'>Ada</queen>\n</hive>\n"
  :bbcode    => "[quote=Ann]Are they [i]busy[/i]?[/quote]\n\n[b]Very.[/b] See [url=/bees]this[/url].\n"
  :markdown  => "# Bees\n\nThey are *busy*.\n\n## Queens\n\nSee [this](/queens).\n"
  :roff      => ".TH BEES 7\n.SH NAME\nbees \\- busy insects\n.PP\nThey are \\fIbusy\\fR.\n"
  :latex     => "\\documentclass\{book}\n\\begin\{document}\nThey are \\emph\{busy}.\n\\end\{document}\n"
  :rst       => "Bees\n====\n\nThey are ``busy``.\n\n.. note:: See Bees_.\n"
  :mediawiki => "== Bees ==\nThey are ''busy''.\n\nSee [[Queen bee|queens]].\n"
  :plain     => "Dear Ann,\n\nThe bees are busy.\n"
}

// Enough prose to pay for a stretch of its own, between any two markups.
pub const long_letter: Text = "Dear Ann, a line of a letter.\n".repeat(12)

// The ways to save a text. All but the first have a byte-order mark.
pub type Form = bytes | utf8_with_mark | utf16_little | utf16_big

pub fn encoded(text: Str, form: Form) -> List<u8> {
  in_units(if form == :bytes { "{text}" } else { "\u{FEFF}{text}" }, form)
}

// Like `encoded`, without the mark.
pub fn in_units(text: Str, form: Form) -> List<u8> {
  match form {
    :bytes | :utf8_with_mark => copy text.bytes
    :utf16_little => text.char_list().flat_map(c => copy u16(Int(c)).le_bytes()[..])
    :utf16_big => text.char_list().flat_map(c => copy u16(Int(c)).be_bytes()[..])
  }
}
