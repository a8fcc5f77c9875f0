// How far a document reaches into the text around it.
import server/scenarios { CommandResult, run_command, write_file }
import ./helpers { expect_parts, line_labels, long_letter, sample, with_files }
import ./marks { Label }

// Each way for a document to announce its start.
table Start     | label: Label | root: Str | text: Str {
  page          | :html        | "html"    | "<html>\n"
  capitals      | :html        | "html"    | "<HTML\n  lang=en>\n"
  doctype       | :html        | "html"    | "<!DOCTYPE html>\n<html>\n"
  saved_page    | :html        | "html"    | "<!-- saved -->\n<html>\n"
  xhtml         | :html        | "html"    | "<?xml version='1.0'?>\n<html>\n"
  feed          | :xml         | "feed"    | "<?xml version='1.0'?>\n<feed>\n"
  indented_feed | :xml         | "feed"    | "  <?xml version='1.0'?><feed>\n"
  marked_feed   | :xml         | "feed"    | "\u{FEFF}<?xml version='1.0'?>\n<feed>\n"
  article       | :xml         | "article" | "<!doctype article>\n<article>\n"
}

// What a document may hold. Its tags needn't balance, so they may find partners in another.
table Content | text: Str {
  element     | "<p>a</p>\n"
  opening     | "<div>\n"
  closing     | "<p>a</p></div>\n"
  body        | "  <body>a\n"
  end_of_body | "<p>a</p></body>\n"
  comment     | "<!-- a -->\n<p>a</p>\n"
  blank       | "\n"
}

data Document { start: Start, contents: List<Content>, is_whole: Bool }

fn Document.written(self) -> Text {
  contents = @contents.map(content => content.text).join("")
  end = if @is_whole { "</{@start.root}>\n" } else { "<div>It was cut he\n" }
  "{@start.text}<h1>Bees</h1>\n{contents}{end}"
}

test "documents that announce their starts keep to their own lines, whole or cut off" (
  documents: List<Document>,
) {
  aside = each("", "Type copy <file> to start.\n", "\nUse <br> here, or </rant>.\n\n{long_letter}")
  letter = long_letter + aside
  expect_parts(
    documents.first_items(4).flat_map(document => {
      [(document.written(), document.start.label), (letter, Label.plain)]
    }) + [(long_letter, Label.plain)]
  )
}

test "a cut-off document takes no closing tag from the next, of any kind" {
  (first, second) = (each(Start.all), each(Start.all))
  cut = Document { start: first, contents: [:body, :opening], is_whole: false }
  next = Document { start: second, contents: [each(Content.all)], is_whole: each(true, false) }
  expect_parts([
    (cut.written(), first.label),
    (long_letter, :plain),
    (next.written(), second.label),
  ])
}

test "a placeholder doesn't become the root of a drawing that was cut off in its first tag" {
  cut = "<?xml version='1.0'?>\n<svg height\n"
  expect_parts([(cut, :xml), ("{long_letter}Type copy <file> to start.\n", :plain)])
}

test "wherever a document is cut, a placeholder gives it none of the letter below" {
  whole = Document { start: each(Start.all), contents: [:comment, :body], is_whole: true }.written()
  letter = "{long_letter}{each("Type copy <file> to start.", "Type copy <file>")}\n"
  for size in 0..whole.size {
    text = "{whole.first_bytes(size)}\n\n{letter}"
    expect (text, line_labels(text).last_items(13).all(label => label == :plain)) == (text, true)
  }
}

// A line that may come well below the last pair of tags in a cut-off document.
table Later     | is_its_own: Bool | text: Str {
  first_in_line | true             | "<item>It was cut he"
  indented      | true             | "  <item>It was cut he"
  comment       | true             | "<!-- a -->"
  pair          | true             | "It was <b>cut</b>"
  lone_tag      | true             | "It was cut<br>"
  placeholder   | false            | "Type copy <file> to start."
  named_tag     | false            | "Use <br> for that."
  no_partner    | false            | "That's all </rant>"
  after_example | false            | "[code]a[/code] <file>"
}

test "a root with no end lasts to a later tag just if that's a structure or starts a line" {
  (start, later) = (each(Start.all), each(Later.all))
  cut = Document { start, contents: [], is_whole: false }
  labels = line_labels("{cut.written()}\n{long_letter}\n{later.text}\n")
  expect labels[labels.size - 8] == if later.is_its_own { start.label } else { :plain }
}

test "the limit: a fence that's cut off with its page hides the next document's start" {
  page = "<html>\n<pre>a</pre>\n</html>\n"
  expect_parts([("<html>\n<h1>Bees</h1>\n<pre>It was cut he\n\n{long_letter}\n{page}", :html)])
}

test "a root that closes still holds a document that's inside it, whole or not" (inner: Document) {
  start = each(Start.all)
  if inner.start.root == start.root and not inner.is_whole { return }  // It would take the end.
  outer = "{start.text}<td>\n{long_letter}\n{inner.written()}\n{long_letter}</td></{start.root}>\n"
  expect_parts([(outer, start.label), (long_letter + "Type copy <file> to start.\n", :plain)])
}

// Lines that start with a dot, and are no structure for roff. The last three are hints.
const dotted_lines: List<Text> = ["...and love to Bob.", "..", ".", ". So", ".profile", ".5 inch"]
  + [".NET is big", ".c files", ".Zq", ".RE"]

test "no dotted line gives a letter to the manual page above it or below it" {
  dotted = each(dotted_lines)
  above = each(0..=12)
  line = "Dear Ann, a line of a letter.\n"
  gap = each("", "\n")
  letter = "Dear Ann,\n{line.repeat(above)}{dotted}\n{gap}{line.repeat(12 - above)}Bob\n"
  expect_parts([(letter, :plain), (sample(:roff), :roff), (letter, :plain)])
}

test "nor do several, or the dots of reStructuredText" (picks: List<u8>) {
  dotted = picks.map(pick => "{dotted_lines[pick % dotted_lines.size]}\n{long_letter}").join("")
  letter = each("", "{long_letter}\n") + dotted + long_letter
  labels = line_labels("{sample(:roff)}\n{letter}\n{sample(:rst)}\n.. A comment\n")
  expect labels[7..][..letter.count("\n") - 1].all(label => label == :plain)
}

test "a structure does lengthen a page, and the limit: so does a paragraph with no request" {
  end = each(".PP\n", ".RS\n.RE\n", ".de HIVE\n..\n", ".HIVE\n", sample(:roff))
  expect_parts([(".de HIVE\n..\n{sample(:roff)}\n{long_letter}{end}", :roff)])
  expect_parts([(".TH BEES 7\n.SH NAME\n\nBees\n.SH NOTES\n\n{long_letter}", :roff)])
}

test "between a page's structures, an unknown request holds its paragraph" {
  expect_parts([(".TL\nBees\n\n.Zq\n{long_letter}\n.PP\nThey are busy.\n", :roff)])
}

test "a sort cuts where a root with no end stops, and not inside one that closes" with scenarios {
  with_files([], () => {
    write_file(
      "drawing",
      "<?xml version='1.0'?>\n<svg height\n\n{long_letter}Type copy <file> to start.\n",
    )
    write_file(
      "saved",
      "<?xml version='1.0'?>\n<feed>\n<entry>a</entry>\n\n{long_letter}\n<!-- saved -->\n<html>\n<p>Hello</p>\n</html>\n",
    )
    write_file(
      "inner",
      "<?xml version='1.0'?>\n<feed>\n\n{long_letter}\n<html>\n<p>Hello</p>\n</html>\n</feed>\n",
    )
    expect run_command("--sort-into piles drawing saved inner") == CommandResult {
      stdout: """
        drawing: xml/000001.1-3.xml, plain/000001.4-16.txt
        saved: xml/000002.1-4.xml, plain/000002.5-17.txt, html/000002.18-21.html
        inner: xml/000003.xml
        1 in html
        2 in plain
        3 in xml

        """,
    }
  })
}

test "the limit: a page that was cut off in <pre> only takes a later page that has </pre>"
    with scenarios {
  with_files([], () => {
    write_file(
      "cut",
      "<html>\n<h1>Bees</h1>\n<pre>It was cut he\n\n{long_letter}\n<html>\n<pre>a</pre>\n</html>\n",
    )
    write_file(
      "apart",
      "<html>\n<h1>Bees</h1>\n<pre>It was cut he\n\n{long_letter}\n<html>\n<p>a</p>\n</html>\n",
    )
    expect run_command("--brief cut apart")
      == CommandResult { stdout: "cut: html\napart: plain, html\n" }
  })
}

test "outside a page, an unknown request covers only its own line" with scenarios {
  with_files([], () => {
    write_file("manual", ".TH A 1\n.SH NAME\na\n\nDear Ann,\n.c files are enclosed.\n{long_letter}")
    expect run_command("manual") == CommandResult {
      stdout: """
        manual: plain, roff
          lines 1-4: roff, score 40
              +24  1 x start of a document (line 1)
              +16  1 x start of a section (line 2)
            runner-up: plain, score 0
          lines 5-18: plain, score 0
            runner-up: roff, score -63
               +2  1 x unknown request (line 6)
              -65  13 x line outside its marks (lines 5, 7, 8 ... 18)

        """,
    }
  })
}
