// Writes out an analysis.
import json { Json }
import printf
import ./analysis { Analysis, Example }
import ./judging { Candidate, Stretch, Verdict }
import ./marks { Label }

pub type Format = full | brief | json

pub fn write(format: Format, name: Str, analysis: Analysis) -> Text {
  match format {
    :full => full(name, analysis)
    :brief => brief(name, analysis)
    :json => json_line(name, analysis, pieces: none)
  }
}

// Only a sort's index has `pieces`.
data JsonReport is Json {
  file: Text,
  labels: List<Label>,
  line_count: Int,
  stretches: List<Stretch>,
  embedded: List<Example>,
  pieces: List<Text>?,
}

data NotTextEntry is Json { file: Text, pieces: List<Text> }

// A file's line in a sort's index. A file that isn't text has no analysis.
pub fn index_line(name: Str, analysis: read Analysis?, pieces: [Text]) -> Text {
  found = analysis else return "{json.encode(NotTextEntry { file: name, pieces })}\n"
  json_line(name, found, copy pieces)
}

fn json_line(name: Str, analysis: Analysis, take pieces: List<Text>?) -> Text {
  report = JsonReport {
    file: name,
    labels: analysis.labels(),
    line_count: analysis.line_count,
    stretches: analysis.stretches,
    embedded: analysis.examples,
    pieces,
  }

  "{json.encode(report)}\n"
}

fn full(name: Str, analysis: Analysis) -> Text {
  var report = brief(name, analysis)
  for stretch in analysis.stretches {
    report.add("  {line_range(stretch.first_line, stretch.last_line)}: ")
    report.add(explain(stretch.verdict, indent: "    "))
    for example in analysis.examples_in(stretch) {
      language = if example.language is some(word) { ", said to be {word}" } else { "" }
      place = line_range(example.first_line, example.last_line)
      report.add("    embedded at {place} ({example.marker}{language}): ")
      report.add(explain(example.verdict, indent: "      "))
    }
  }

  report
}

fn brief(name: Str, analysis: Analysis) -> Text {
  file_line(name, analysis.labels().map(label => "{label.name}"))
}

// A file's name, and then its labels or its pieces.
pub fn file_line(name: Str, items: [Text]) -> Text {
  "{printf.replace_control_chars(name)}: {items.join(", ")}\n"
}

fn line_range(first: Int, last: Int) -> Text {
  if first == last { "line {first}" } else { "lines {first}-{last}" }
}

fn explain(verdict: Verdict, indent: Str) -> Text {
  chosen = describe(verdict.chosen, indent)
  runner_up = verdict.runner_up else return "{chosen}{indent}runner-up: none, there are no marks\n"
  "{chosen}{indent}runner-up: {describe(runner_up, indent)}"
}

fn describe(candidate: Candidate, indent: Str) -> Text {
  caveat = if candidate.qualifies { "" } else { ", too little structure to qualify" }
  var text = "{candidate.label.name}, score {candidate.score}{caveat}\n"
  for entry in candidate.evidence {
    points = if entry.points > 0 { "+{entry.points}" } else { "{entry.points}" }
    noun = if entry.lines.size == 1 { "line" } else { "lines" }
    lines = entry.lines.map(line => "{line}").join(", ")
    more = if entry.last_line == entry.lines.last() { "" } else { " ... {entry.last_line}" }
    text.add("{indent}{points.pad_start(5)}  {entry.count} x {entry.what} ({noun} {lines}{more})\n")
  }

  text
}
