// Which label a document's tags get, and how far it reaches into the text around it.
import server/scenarios { CommandResult, run_command, write_file }
import ../helpers { expect_parts, line_labels, long_letter, outline, sample, with_files }
import ../row_reader
import ./tags

fn labels(text: Str) -> List<Label> {
  split = row_reader.split(text.bytes.lines())
  tags.recognize(split.rows, split.comments).map(mark => mark.label).sorted_by(label => Int(label))
}

test "the outermost element decides between HTML and XML" {
  expect labels("<item><title>x</title></item>") == [:xml, :xml, :xml, :xml]
  expect labels("<ref>x</ref>") == [:mediawiki, :mediawiki]
  expect labels("<div><svg>x</svg></div>") == [:html, :html, :html, :html]
  expect labels("<?xml version='1.0'?>\n<html></html>") == [:html, :html, :html]
  expect labels("<?xml version='1.0'?>\n<rss><title>cut</title>") == [:xml, :xml, :xml, :xml]
}

test "a declared root holds its document, even after a comment or if it was cut off" {
  expect labels("<?xml version='1.0'?>\n<!-- a -->\n<rss><title>cut</title>")
    .all(label => label == :xml)
  expect labels("<!DOCTYPE article>\n<article><title>a</title></article>")
    .all(label => label == :xml)
  expect labels("<!DOCTYPE html>\n<title>a</title>").all(label => label == :html)
}

// What may stand between a document's first line and its root.
table Prolog   | text: Str {
  comment      | "<!-- a -->\n"
  long_comment | "<!--\n a\n\n b\n-->\n"
  instruction  | "<?hive a?>\n"
  entity       | "<!ENTITY a 'b'>\n"
  blank        | "\n"
}

test "all of a document's prolog has the label of its kind" (prolog: List<Prolog>) {
  (start, root, expected) = each(
    ("<?xml version='1.0'?>", "rss", Label.xml),
    ("<!DOCTYPE article>", "article", Label.xml),
    ("<!DOCTYPE html>", "html", Label.html),
  )
  text = "{start}\n{prolog.map(part => part.text).join("")}<{root}><title>a</title></{root}>"
  expect labels(text).filter(label => label != expected).is_empty()
}

test "an XML file doesn't start as a web page because of a comment" {
  prolog = "<?xml version='1.0'?>\n<!-- Bees -->\n\n<?hive a?>\n"
  expect outline("{prolog}\n{sample(:xml)}") == "1-10 xml"
}

// Each way for a document to announce its start.
table Start     | label: Label | root: Str | text: Str {
  page          | :html        | "html"    | "<html>\n"
  capitals      | :html        | "html"    | "<HTML\n  lang=en>\n"
  doctype       | :html        | "html"    | "<!DOCTYPE html>\n<html>\n"
  saved_page    | :html        | "html"    | "<!-- saved -->\n<html>\n"
  xhtml         | :html        | "html"    | "<?xml version='1.0'?>\n<html>\n"
  feed          | :xml         | "feed"    | "<?xml version='1.0'?>\n<feed>\n"
  indented_feed | :xml         | "feed"    | "  <?xml version='1.0'?><feed>\n"
  marked_feed   | :xml         | "feed"    | "\u{FEFF}<?xml version='1.0'?>\n<feed>\n"
  article       | :xml         | "article" | "<!doctype article>\n<article>\n"
}

// What a document may hold. Its tags needn't balance, so they may find partners in another.
table Content | text: Str {
  element     | "<p>a</p>\n"
  opening     | "<div>\n"
  closing     | "<p>a</p></div>\n"
  body        | "  <body>a\n"
  end_of_body | "<p>a</p></body>\n"
  comment     | "<!-- a -->\n<p>a</p>\n"
  blank       | "\n"
}

data Document { start: Start, contents: List<Content>, is_whole: Bool }

fn Document.written(self) -> Text {
  contents = @contents.map(content => content.text).join("")
  end = if @is_whole { "</{@start.root}>\n" } else { "<div>It was cut he\n" }
  "{@start.text}<h1>Bees</h1>\n{contents}{end}"
}

test "documents that announce their starts keep to their own lines, whole or cut off" (
  documents: List<Document>,
) {
  aside = each("", "Type copy <file> to start.\n", "\nUse <br> here, or </rant>.\n\n{long_letter}")
  letter = long_letter + aside
  expect_parts(
    documents.first_items(4).flat_map(document => {
      [(document.written(), document.start.label), (letter, Label.plain)]
    }) + [(long_letter, Label.plain)]
  )
}

test "a cut-off document takes no closing tag from the next, of any kind" {
  (first, second) = (each(Start.all), each(Start.all))
  cut = Document { start: first, contents: [:body, :opening], is_whole: false }
  next = Document { start: second, contents: [each(Content.all)], is_whole: each(true, false) }
  expect_parts([
    (cut.written(), first.label),
    (long_letter, :plain),
    (next.written(), second.label),
  ])
}

test "a placeholder doesn't become the root of a drawing that was cut off in its first tag" {
  cut = "<?xml version='1.0'?>\n<svg height\n"
  expect_parts([(cut, :xml), ("{long_letter}Type copy <file> to start.\n", :plain)])
}

test "wherever a document is cut, a placeholder gives it none of the letter below" {
  whole = Document { start: each(Start.all), contents: [:comment, :body], is_whole: true }.written()
  letter = "{long_letter}{each("Type copy <file> to start.", "Type copy <file>")}\n"
  for size in 0..whole.size {
    text = "{whole.first_bytes(size)}\n\n{letter}"
    expect (text, line_labels(text).last_items(13).all(label => label == :plain)) == (text, true)
  }
}

// A line that may come well below the last pair of tags in a cut-off document.
table Later     | is_its_own: Bool | text: Str {
  first_in_line | true             | "<item>It was cut he"
  indented      | true             | "  <item>It was cut he"
  comment       | true             | "<!-- a -->"
  pair          | true             | "It was <b>cut</b>"
  lone_tag      | true             | "It was cut<br>"
  placeholder   | false            | "Type copy <file> to start."
  named_tag     | false            | "Use <br> for that."
  no_partner    | false            | "That's all </rant>"
  after_example | false            | "[code]a[/code] <file>"
}

test "a root with no end lasts to a later tag just if that's a structure or starts a line" {
  (start, later) = (each(Start.all), each(Later.all))
  cut = Document { start, contents: [], is_whole: false }
  labels = line_labels("{cut.written()}\n{long_letter}\n{later.text}\n")
  expect labels[labels.size - 8] == if later.is_its_own { start.label } else { :plain }
}

test "the limit: a fence that's cut off with its page hides the next document's start" {
  page = "<html>\n<pre>a</pre>\n</html>\n"
  expect_parts([("<html>\n<h1>Bees</h1>\n<pre>It was cut he\n\n{long_letter}\n{page}", :html)])
}

test "a root that closes still holds a document that's inside it, whole or not" (inner: Document) {
  start = each(Start.all)
  if inner.start.root == start.root and not inner.is_whole { return }  // It would take the end.
  outer = "{start.text}<td>\n{long_letter}\n{inner.written()}\n{long_letter}</td></{start.root}>\n"
  expect_parts([(outer, start.label), (long_letter + "Type copy <file> to start.\n", :plain)])
}

test "the limit: a page that was cut off in <pre> only takes a later page that has </pre>"
    with scenarios {
  with_files([], () => {
    write_file(
      "cut",
      "<html>\n<h1>Bees</h1>\n<pre>It was cut he\n\n{long_letter}\n<html>\n<pre>a</pre>\n</html>\n",
    )
    write_file(
      "apart",
      "<html>\n<h1>Bees</h1>\n<pre>It was cut he\n\n{long_letter}\n<html>\n<p>a</p>\n</html>\n",
    )
    expect run_command("--brief cut apart")
      == CommandResult { stdout: "cut: html\napart: plain, html\n" }
  })
}

test "a document that was cut off doesn't take what follows it to its pile" with scenarios {
  feed = "<?xml version=\"1.0\"?>\n<feed>\n<entry>a</entry>\n"
  cut_page = "<html>\n<body>\n<p>Hello</p>\n<p>It was cut he\n\n{long_letter}"
  page = "<!DOCTYPE html>\n<html>\n<body><p>Hello</p></body>\n</html>\n"
  with_files([], () => {
    write_file("feed", "{feed}<entry>b\n\n{long_letter}\n{page}")
    write_file("cut", "{cut_page}Type copy <file> to start.\n")
    write_file("old", "<html>\n<body>\n<h1>Bees</h1>\n\n{long_letter}\n<hr>\n")
    write_file("two", "{cut_page}\n{feed}</feed>\n")
    expect run_command("--sort-into piles feed cut old two") == CommandResult {
      stdout: """
        feed: xml/000001.1-5.xml, plain/000001.6-18.txt, html/000001.19-22.html
        cut: html/000002.1-5.html, plain/000002.6-18.txt
        old: html/000003.html
        two: html/000004.1-5.html, plain/000004.6-18.txt, xml/000004.19-22.xml
        4 in html
        3 in plain
        2 in xml

        """,
    }
  })
}

test "a sort cuts where a root with no end stops, and not inside one that closes" with scenarios {
  with_files([], () => {
    write_file(
      "drawing",
      "<?xml version='1.0'?>\n<svg height\n\n{long_letter}Type copy <file> to start.\n",
    )
    write_file(
      "saved",
      "<?xml version='1.0'?>\n<feed>\n<entry>a</entry>\n\n{long_letter}\n<!-- saved -->\n<html>\n<p>Hello</p>\n</html>\n",
    )
    write_file(
      "inner",
      "<?xml version='1.0'?>\n<feed>\n\n{long_letter}\n<html>\n<p>Hello</p>\n</html>\n</feed>\n",
    )
    expect run_command("--sort-into piles drawing saved inner") == CommandResult {
      stdout: """
        drawing: xml/000001.1-3.xml, plain/000001.4-16.txt
        saved: xml/000002.1-4.xml, plain/000002.5-17.txt, html/000002.18-21.html
        inner: xml/000003.xml
        1 in html
        2 in plain
        3 in xml

        """,
    }
  })
}
