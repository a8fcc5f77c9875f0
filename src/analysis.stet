// Everything that's found out about one text.
import ./fences/fence { Fence }
import ./judging { Stretch, Verdict }
import ./marks { Label, Mark }
import ./recognizers/bbcode
import ./recognizers/latex
import ./recognizers/markdown
import ./recognizers/mediawiki
import ./recognizers/roff
import ./recognizers/rst
import ./recognizers/tags
import ./rows { Row, Split }
import ./scoring { has_structure }

// A fenced example, and the markup that it's written in. Its lines include those of the fence.
pub data Example {
  first_line: Int,
  last_line: Int,
  marker: Text,
  language: Text?,
  verdict: Verdict,
}

pub data Analysis { line_count: Int, stretches: List<Stretch>, examples: List<Example> }

// A label needs a structure among the marks that the recognizers found, or a fence of its own. Bare
// tildes and indented blocks are never enough.
spec fn is_shown(label: Label, marks: [Mark], fences: [(Size, Fence)]) -> Bool {
  label == :plain
    or has_structure(marks, label)
    or any (_, fence) in fences { fence.host == label and fence.counts == :always }
}

pub fn analyze(lines: [[u8]]) -> Analysis {
  // Every line is in exactly one stretch.
  claim judging.tile(result.stretches, lines.size) and result.line_count == lines.size
  claim every stretch in result.stretches { judging.is_explained(stretch.verdict) }
  claim every example in result.examples { judging.is_explained(example.verdict) }

  // A markup is never named without a structure: outside the examples for a stretch, and inside its
  // own fence for an example.
  spec outer = rows.split(lines)
  claim every stretch in result.stretches {
    is_shown(stretch.verdict.chosen.label, find_marks(outer.rows), outer.fences)
  }

  claim every example in result.examples {
    any (_, fence) in outer.fences {
      example.first_line == fence.first_line + 1
        and example.last_line == fence.last_line + 1
        and is_shown(
          example.verdict.chosen.label,
          find_marks(inside(fence).rows),
          inside(fence).fences,
        )
    }
  }

  split = rows.split(lines)
  Survey { marks, has_markdown } = survey(split)
  stretches = judging.stretches(split.rows, marks)
  var examples = List<Example>()
  for (_, fence) in split.fences {
    example = judge_example(fence)
    host = stretches[stretches.partition_point(stretch => stretch.last_line < example.first_line)]
    if fence.is_evidence(has_markdown)
        or is_example_anyway(host.verdict.chosen.label, example.verdict.chosen.label) {
      examples.push(example)
    }
  }

  Analysis { line_count: lines.size, stretches, examples }
}

// For a fence that's no evidence. In Markdown it always holds an example, and elsewhere what it
// holds has to be in another markup.
fn is_example_anyway(host: Label, guest: Label) -> Bool {
  host == :markdown or (guest != :plain and guest != host)
}

// All of a text's marks, and whether it has a Markdown structure other than bare tildes.
data Survey { marks: List<Mark>, has_markdown: Bool }

fn survey(split: Split) -> Survey {
  claim every mark in result.marks {
    mark.kind.grade != :structure or is_shown(mark.label, find_marks(split.rows), split.fences)
  }

  var marks = find_marks(split.rows)
  has_markdown = marks.any(mark => mark.label == :markdown and mark.kind.grade == :structure)
    or split.fences.any(((_, fence)) => fence.host == :markdown and fence.counts == :always)
  for (row, fence) in split.fences {
    if fence.is_evidence(has_markdown) {
      marks.push(Mark { label: fence.host, kind: :fence, row, last_row: row })
    }
  }

  Survey { marks, has_markdown }
}

// The rows and fences of what a fence holds.
fn inside(fence: Fence) -> Split {
  var split = rows.split(fence.body.map(line => line[..]))

  // Its evidence has to cite the lines of the file.
  for edit row in split.rows {
    row.first_line += fence.body_line
    row.last_line += fence.body_line
  }

  split
}

// An example is judged like a file of its own, and gets the verdict of its strongest stretch.
fn judge_example(fence: Fence) -> Example {
  claim result.first_line == fence.first_line + 1 and result.last_line == fence.last_line + 1
  claim judging.is_explained(result.verdict)
  claim is_shown(result.verdict.chosen.label, find_marks(inside(fence).rows), inside(fence).fences)

  split = inside(fence)
  verdicts = judging.stretches(split.rows, survey(split).marks).map(stretch => stretch.verdict)
  unmarked = Verdict { chosen: judging.plain_text(), runner_up: none }
  Example {
    first_line: fence.first_line + 1,
    last_line: fence.last_line + 1,
    marker: fence.marker,
    language: fence.language,
    verdict: verdicts.max_by(verdict => verdict.chosen.score) else unmarked,
  }
}

fn find_marks(outer: [Row]) -> List<Mark> {
  var marks = tags.recognize(outer)
  marks.append(bbcode.recognize(outer))
  marks.append(markdown.recognize(outer))
  marks.append(roff.recognize(outer))
  marks.append(latex.recognize(outer))
  marks.append(rst.recognize(outer))
  marks.append(mediawiki.recognize(outer))
  marks
}

// The labels of the stretches, beginning with the one that has the most lines.
pub fn Analysis.labels(self) -> List<Label> {
  if @stretches.is_empty() { return [:plain] }
  var line_counts = Map<Label, Int>()
  for stretch in @stretches {
    line_count = stretch.last_line - stretch.first_line + 1
    line_counts.get_or_insert(stretch.verdict.chosen.label, 0) += line_count
  }

  line_counts.entry_list().sorted_by(entry => -entry.value).map(entry => entry.key)
}

pub fn Analysis.examples_in(self, stretch: Stretch) -> [Example] {
  start = @examples.partition_point(example => example.first_line < stretch.first_line)
  rest = @examples[start..]
  rest[..rest.partition_point(example => example.first_line <= stretch.last_line)]
}
