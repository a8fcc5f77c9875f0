// What an example holds changes nothing outside it. These tests draw whole files, with every way to
// fence an example, and with the marks of fences both inside the examples and between them.
import ./analysis { analyze }
import ./fences/helpers as fence_helpers { Block, InlinePair, Line, Pair, example_lines, fenced }
import ./helpers { analyze_text, drawn_lines, line_count, markups, sample }
import ./judging { Verdict }
import ./marks { Label }
import ./row_reader

test "a fenced example is embedded, and its host keeps its label" {
  host = each(markups)
  guest = each(markups + [:plain])
  example = fenced(each(Pair.all), sample(guest).repeat(3))
  found = analyze_text("{sample(host)}\n{example}\n{example}\n{sample(host)}\n{example}")
  expect found.labels() == [host]
  expect found.examples.map(embedded => embedded.verdict.chosen.label) == [guest, guest, guest]
  expect found.examples[0].first_line == line_count(sample(host)) + 2
  expect found.examples[0].last_line == line_count(sample(host)) + 1 + line_count(example)
}

test "what an example holds changes nothing outside it" (
  before: List<u8>,
  inside: List<u8>,
  after: List<u8>,
  pair: Pair,
) {
  with_marks = "{drawn_lines(before)}\n{fenced(pair, drawn_lines(inside))}{drawn_lines(after)}"
  with_prose =
    "{drawn_lines(before)}\n{fenced(pair, "x\n".repeat(inside.size))}{drawn_lines(after)}"
  expect analyze_text(with_marks).stretches == analyze_text(with_prose).stretches
}

type Form =
  | own_lines(Pair)
  | mid_line(InlinePair)
  | mid_sentence(InlinePair)
  | bare_tildes
  | indented(Block)

fn Form.pair(self) -> Pair? {
  match self {
    :own_lines(pair) => pair.kind()
    :mid_line(pair) | :mid_sentence(pair) => pair.kind()
    :bare_tildes => :tildes
    :indented(_) => none
  }
}

fn may_open(line: Line) -> Bool {
  line is :opening(_) | :mention(_) or line.pair() is some(:backticks | :tildes)
}

// An example can't hold its own closing mark, nor its own opening mark if it starts in
// mid-sentence.
fn Form.can_hold(self, line: Line) -> Bool {
  pair = line.pair() else return true
  if pair != @pair() { return true }
  line.written() != pair.closing and self is not :mid_sentence(_)
}

// A file that's being written, and a twin whose examples have prose in place of what they hold. In
// the short twin, each has just one line of it.
type Draft {
  text: Text = "",
  twin: Text = "",
  short_twin: Text = "",
  examples: List<(Int, Int)> = [],  // the first and the last line of each, counted from 0
  left_open: Set<Pair> = Set(),
  ends_with_text: Bool = false,
}

// This is the limit that rule 2 in NOTES.md names. A mark that's left open outside the examples may
// pair with any later mark of its kind, so no more of those are written.
fn Draft.may_use(self, pair: Pair?) -> Bool { not (pair is some(used) and @left_open.has(used)) }

fn Draft.add(edit self, text: Str) {
  @text.add(text)
  @twin.add(text)
  @short_twin.add(text)
}

fn Draft.add_outer(edit self, line: Line) {
  if not @may_use(line.pair()) { return }
  @add("{line.written().trim_start()}\n")  // If it were indented, a block above would go on.
  @ends_with_text = true
  pair = line.pair() else return
  if may_open(line) { @left_open.add(pair) }
}

fn Draft.add_example(edit self, form: Form, lines: [Line]) {
  if not @may_use(form.pair()) { return }
  var body =
    lines.filter(line => @may_use(line.pair()) and form.can_hold(line)).map(line => line.written())

  // A blank line at either end would be outside a block, and a list there is no example.
  if (body.first() else "").is_empty()
      or (form is :indented(:below_prose | :below_bracket | :below_heading) and body[0] == "- a") {
    body.insert(0, "x")
  }

  if body[body.size - 1].is_empty() { body.push("x") }
  (before, margin, after) = match form {
    :own_lines(pair) => ("{pair.opening}\n", 0, "\n{pair.closing}\n")
    :mid_line(pair) => ("[b]Look:{pair.opening}", 0, "{pair.closing}[/b]\n")
    :mid_sentence(pair) => ("See my page {pair.opening} ", 0, "{pair.closing} here.\n")
    :bare_tildes => ("~~~\n", 0, "\n~~~\n")
    :indented(block) => ("\n{block.introduction}", block.margin, "\n")
  }

  if form == :bare_tildes and @ends_with_text { @add("\n") }  // Or they might underline a title.
  first = @text.lines().size + if form is :indented(block) { 1 + block.first_line() } else { 0 }
  indent = " ".repeat(margin)
  @text.add("{before}{body.map(line => "{indent}{line}").join("\n")}{after}")
  @twin.add("{before}{body.map(_ => "{indent}Only some prose.").join("\n")}{after}")
  @short_twin.add("{before}{indent}Only some prose.{after}")
  @examples.push((first, @text.lines().size - 1))
  @ends_with_text = false

  // This is a limit of rule 2 as well. If the block ran into text, a fence could reach out of it.
  if form is :indented(block) and block.is_markdown and lines.any(line => may_open(line)) {
    @add("\n")
  }
}

// The labels and scores of the stretches, without their lines.
fn scores(text: Str) -> List<(Label, Int, Label?, Int?)> {
  analyze(text.bytes.lines()).stretches.map(stretch => {
    Verdict { chosen, runner_up } = stretch.verdict
    (chosen.label, chosen.score, runner_up?.label, runner_up?.score)
  })
}

fn Draft.check(self) {
  lines = @text.bytes.lines()
  expect row_reader.split(lines).fences.map(((_, fence)) => (fence.first_line, fence.last_line))
    == @examples
  expect analyze(lines).stretches == analyze(@twin.bytes.lines()).stretches
  expect scores(@text) == scores(@short_twin)
}

type Part = outer(Line) | document(Label) | example(Form, List<Line>)

test "what its examples hold changes no stretch of a file" (parts: List<Part>) {
  var draft = Draft {}
  for part in parts {
    match part {
      :outer(line) => draft.add_outer(line)
      :document(label) => draft.add("\n{sample(label)}\n")
      :example(form, lines) => draft.add_example(form, lines)
    }
  }

  draft.check()
}

fn all_forms() -> List<Form> {
  var forms: List<Form> = [:bare_tildes]
  for block in Block.all { forms.push(:indented(block)) }
  for pair in Pair.all {
    forms.push(:own_lines(pair))
    if pair.is_inline { forms.extend([:mid_line(pair), :mid_sentence(pair)]) }
  }

  forms
}

test "no fence's mark reaches out of an example, in any form of fence" {
  form = each(all_forms())
  var draft = Draft {}

  // Each mark has a partner waiting outside, and an example of its own kind after that.
  for pair in Pair.all {
    for mark in [Line.opening(pair), :mention(pair), :closing(pair)] {
      draft.add_example(form, [mark])
      if pair.kind() is not :backticks | :tildes { draft.add_outer(:closing(pair)) }
      draft.add_example(:own_lines(pair), [])
    }
  }

  draft.check()
}

test "no line reaches out of an example, into one of any form just below it" {
  form = each(all_forms())
  var draft = Draft {}
  for pick in 0..example_lines.size {
    draft.add_example(form, [:text(u8(pick))])
    draft.add_example(:bare_tildes, [])
  }

  draft.check()
}

// The owner's rule for mid-sentence asks for the first of these, and the others are as ambiguous.
test "the limit: a mark that's left open pairs with one in what looks like a later example" {
  (text, marker) = each(
    ("Use the [code] tag.\n```\n[/code]\n```", "[code]"),
    ("[code]\nThis was cut off.\n```\n[/code]\n```", "[code]"),
    ("```\nThis was cut off.\n[code]\n```\n[/code]", "```"),
  )
  expect analyze(text.bytes.lines()).examples.map(example => (example.marker, example.first_line))
    == [("{marker}", 1)]
  expect analyze("It's 5` [code]a`b[/code]".bytes.lines()).examples.is_empty()
}

test "the limit: so does one that an indented example shows, if text comes just below that" {
  text = "Start with:\n\n    [code]\nand end with:\n\n    [/code]\n"
  expect analyze(text.bytes.lines()).examples.map(example => (example.marker, example.last_line))
    == [("[code]", 6)]
}
