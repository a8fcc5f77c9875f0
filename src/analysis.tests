// Whole texts, from their lines to their stretches.

fn analyze_text(text: Str) -> Analysis { analyze(text.bytes.lines()) }

// As in "1-2 plain, 3-9 html".
fn outline(text: Str) -> Text {
  analyze_text(text).stretches
    .map(stretch => "{stretch.first_line}-{stretch.last_line} {stretch.verdict.chosen.label.name}")
    .join(", ")
}

// A short document in each markup.
table sample(label: Label) -> Str {
  :html   => "<html>\n<body>\n<h1>Bees</h1>\n\n<p>They are <b>busy</b>.\n</body>\n</html>\n"
  :xml    => "<hive>\n  <title>Bees</title>\n\n  <queen age='2'>Ada</queen>\n</hive>\n"
  :bbcode => "[quote=Ann]Are they [i]busy[/i]?[/quote]\n\n[b]Very.[/b] See [url=/bees]this[/url].\n"
  else    => "Dear Ann,\n\nThe bees are busy.\n"
}

const markups: List<Label> = [:html, :xml, :bbcode]

fn line_count(text: Str) -> Int { text.lines().size }

test "each sample is one stretch of its own label" {
  label = each(markups + [:plain])
  expect outline(sample(label)) == "1-{line_count(sample(label))} {label.name}"
}

test "a change from one markup to another is found at the exact line" {
  first = each(markups)
  second = each(markups)
  if first == second { return }
  text = "{sample(first)}\n{sample(second)}"
  end = line_count(sample(first)) + 1
  expect outline(text) == "1-{end} {first.name}, {end + 1}-{line_count(text)} {second.name}"
}

test "a page that's pasted in a letter is told from the letter" {
  expect outline("{sample(:plain)}\n{sample(:html)}\nYours,\nBob\n")
    == "1-4 plain, 5-12 html, 13-14 plain"
}
