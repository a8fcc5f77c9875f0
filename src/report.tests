// The proofs stop at the analysis. These tests read the printed reports back, for drawn files.
import ./analysis { analyze }
import ./helpers { sample }

type Part = line(Label, u8) | document(Label) | example(Label) | blank

fn written(parts: [Part]) -> Text {
  parts
    .map(part => match part {
      :line(label, pick) => "{sample(label).lines()[pick % sample(label).lines().size]}\n"
      :document(label) => "{sample(label)}"
      :example(label) => "```\n{sample(label)}```\n"
      :blank => "\n"
    })
    .join("")
}

// A label as it's printed: what comes before it, its score, and the sum of the points below it.
data Printed { role: Text, label: Text, score: Int, sum: Int, qualifies: Bool }

fn read_back(report: Str) -> List<Printed> {
  var printed = List<Printed>()
  for line in report.lines()[1..] {
    if line.words().first()?.to_int() is some(points) {
      printed[printed.size - 1].sum += points
    } else if line.cut_text(", score ") is (head, some(tail)) {
      (role, label) = head.trim().cut_text(": ")
      (score, caveat) = tail.cut(',')
      printed.push(Printed {
        role,
        label: label else panic("a label follows the colon"),
        score: score.to_int() else panic("a score is a number"),
        sum: 0,
        qualifies: caveat != " too little structure to qualify",
      })
    } else {
      expect line.trim() == "runner-up: none, there are no marks"
    }
  }

  printed
}

fn to_print(role: Str, verdict: Verdict) -> List<Printed> {
  var ranked: List<(Text, Candidate)> = [(role, verdict.chosen)]
  if verdict.runner_up is some(second) { ranked.push(("runner-up", second)) }
  ranked.map(((shown_as, candidate)) => Printed {
    role: shown_as,
    label: candidate.label.name,
    score: candidate.score,
    sum: candidate.score,
    qualifies: candidate.qualifies,
  })
}

test "each stretch and example is printed once, with points that add up to its scores" (
  parts: List<Part>,
) {
  found = analyze(written(parts).bytes.lines())
  var expected = List<Printed>()
  for Stretch { first_line, last_line, verdict } in found.stretches {
    role = if first_line == last_line {
      "line {last_line}"
    } else {
      "lines {first_line}-{last_line}"
    }

    expected.append(to_print(role, verdict))
    for example in found.examples {
      if not first_line <= example.first_line <= last_line { continue }
      place = "embedded at lines {example.first_line}-{example.last_line} (```)"
      expected.append(to_print(place, example.verdict))
    }
  }

  expect found.examples.size == parts.count(part => part is :example(_))
  expect read_back(write(:full, "a", found)) == expected
}

test "a JSON report reads back as the analysis" (parts: List<Part>) {
  found = analyze(written(parts).bytes.lines())
  read = json.decode<JsonReport>(write(:json, "a", found))
  expect Analysis {
    line_count: read.line_count,
    stretches: read.stretches,
    examples: read.embedded,
  } == found
}

test "a brief report names each stretch's label once, by its number of lines" (parts: List<Part>) {
  found = analyze(written(parts + [:blank]).bytes.lines())
  names = write(:brief, "a", found).trim().trim_prefix("a: ").split_text(", ").list()
  line_counts = names.map(name => {
    found.stretches
      .filter(stretch => stretch.verdict.chosen.label.name == name)
      .sum(stretch => stretch.last_line - stretch.first_line + 1)
  })

  expect line_counts.reversed().is_sorted() and not line_counts.has(0)
  expect line_counts.sum() == found.line_count
}
