import ./analysis { analyze }
import ./helpers { Form, LineEnd, encoded, in_units, sample }
import ./judging { Candidate }

fn stretches_of(file: [u8]) -> List<Stretch> { analyze(lines.split(lines.decode(file))).stretches }

fn paths(number: Int, file: [u8]) -> List<Text> {
  cut(number, file, stretches_of(file)).map(piece => piece.path())
}

test "a file with one stretch is copied whole, to its label's pile" {
  expect Label.all.flat_map(label => paths(7, sample(label))) == [
    "plain/000007.txt",
    "html/000007.html",
    "xml/000007.xml",
    "bbcode/000007.bbcode",
    "roff/000007.roff",
    "latex/000007.tex",
    "markdown/000007.md",
    "rst/000007.rst",
    "mediawiki/000007.wiki",
  ]
}

test "a file with no stretch is plain, and keeps its mark or its padding" {
  file = each("", "\u{FEFF}", "\u{1A}")
  expect cut(1, file, stretches_of(file))
    == [Piece { pile: "plain", name: "000001.txt", bytes: file.bytes }]
}

test "a number may have more than six digits" {
  expect paths(999_999, "a") == ["plain/999999.txt"]
  expect not_text(1_000_000, [0]).path() == "other/1000000.bin"
}

test "the pieces of a mixed file give their first and last lines, even if they're equal" {
  expect paths(8, "Dear Ann,\n\nHere is the record.\n\n<hive><queen>Mab</queen></hive>")
    == ["plain/000008.1-4.txt", "xml/000008.5-5.xml"]
}

test "an example stays in its stretch's piece, and isn't its close call" {
  tie = "Bees\n====\n\nHoney\n=====\n"
  expect paths(1, tie) == ["unsure/markdown/000001.md"]
  expect paths(1, "# Bees\n\n```\n{tie}```\n") == ["markdown/000001.md"]
}

fn pile_for(score: Int, rival_score: Int?) -> Text {
  qualifies = each(true, false)
  pile(Verdict {
    chosen: Candidate { label: :html, score, qualifies: true, evidence: [] },
    runner_up: rival_score.map(points => Candidate {
      label: :xml,
      score: points,
      qualifies,
      evidence: [],
    }),
  })
}

test pile_for {
  0, none => "html"
  11, 11  => "html"
  12, 12  => "unsure/html"
  19, 12  => "unsure/html"
  20, 12  => "html"
  0, 500  => "unsure/html"
}

// In UTF-16 the last line has the bytes of an LF and a CR, both in a character and across two.
fn written_lines(labels: [Label]) -> List<Text> {
  labels.flat_map(label => {
    "{sample(label)}\n\u{100}\u{A0D}\u{100}\u{D0A}\n\n".lines().map(line => "{line}")
  })
}

test "each piece is just its stretch's lines, as they were saved" (
  labels: List<Label>,
  form: Form,
  line_end: LineEnd,
  zeros_before: u8,
  zeros_after: u8,
) {
  var written = written_lines([Label.latex, :html] + labels).map(line => "{line}{line_end.text}")
  written.push(each("", "The end", "\u{1A}"))
  head = concat([List.filled(zeros_before, u8(0)), encoded("", form)])
  tail = concat([in_units(written[written.size - 1], form), List.filled(zeros_after, u8(0))])
  body = written[..written.size - 1].map(line => in_units(line, form))
  file = concat([head, body.join([]), tail])

  stretches = stretches_of(file)
  pieces = cut(1, file, stretches)
  expect pieces.size == stretches.size and pieces.size >= 2
  expect pieces.flat_map(piece => copy piece.bytes) == file
  for at, Stretch { first_line, last_line, .. } in stretches {
    var expected = body[first_line - 1..min(last_line, body.size)].join([])
    if at == 0 { expected = head + expected }
    if at == stretches.size - 1 { expected += tail }
    expect pieces[at].bytes == expected
  }
}
