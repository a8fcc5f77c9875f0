// Everything that's found out about one text.
import ./comments { Comment }
import ./fences/fence { Fence }
import ./judging { Stretch, Verdict }
import ./marks { Label, Mark }
import ./recognizers/bbcode
import ./recognizers/latex
import ./recognizers/markdown
import ./recognizers/mediawiki
import ./recognizers/roff
import ./recognizers/rst
import ./recognizers/tags
import ./row_reader { Split }
import ./rows { Row }
import ./scoring { MinPoints, default_min_points, has_structure }

// A fenced example, and the markup that it's written in. Its lines include those of the fence.
pub data Example {
  first_line: Int,
  last_line: Int,
  marker: Text,
  language: Text?,
  verdict: Verdict,
}

pub data Analysis { line_count: Int, stretches: List<Stretch>, examples: List<Example> }

// A label needs a structure among the marks that the recognizers found, or a fence of its own. Bare
// tildes, indented blocks and fences in comments are never enough.
spec fn is_shown(label: Label, marks: [Mark], outer: [Row]) -> Bool {
  label == :plain or has_structure(marks, label) or any row in outer {
    any sign in row.signs {
      sign.host == label and sign.style == :marks and not sign.is_in_comment
    }
  }
}

spec fn is_shown_in(label: Label, text: Split) -> Bool {
  is_shown(label, find_marks(text.rows, text.comments), text.rows)
}

spec fn has_points(label: Label, text: Split, min_points: MinPoints) -> Bool {
  marks = survey(text.rows, text.comments, min_points).marks
  judging.has_points(label, text.rows, marks, min_points)
}

spec fn comes_from(example: Example, fence: Fence, min_points: MinPoints) -> Bool {
  example == judge_example(fence, min_points)
    and example.first_line == fence.first_line + 1
    and example.last_line == fence.last_line + 1
    and is_shown_in(example.verdict.chosen.label, inside(fence))
    and has_points(example.verdict.chosen.label, inside(fence), min_points)
}

spec fn is_found_in(example: Example, fence: Fence, min_points: MinPoints) -> Bool {
  comes_from(example, fence, min_points)
    or (fence.style != :marks
      and any (_, inner) in inside(fence).fences { comes_from(example, inner, min_points) })
}

// Only bare tildes and indented blocks may be left out, and then the fences of other kinds
// in them have to be there.
spec fn is_reported(fence: Fence, examples: [Example], min_points: MinPoints) -> Bool {
  examples.has(judge_example(fence, min_points))
    or (fence.style != :marks and every (_, inner) in inside(fence).fences {
      inner.style != :marks or examples.has(judge_example(inner, min_points))
    })
}

pub fn analyze(lines: [[u8]], min_points: MinPoints = default_min_points) -> Analysis {
  // Every line is in exactly one stretch.
  claim judging.tile(result.stretches, lines.size) and result.line_count == lines.size
  claim every stretch in result.stretches { judging.is_explained(stretch.verdict) }
  claim every example in result.examples { judging.is_explained(example.verdict) }

  // A markup is never named without a structure: outside the examples for a stretch, and inside its
  // own fence for an example. An example's verdict comes from that fence, and from nothing else.
  spec outer = row_reader.split(lines)
  claim every stretch in result.stretches { is_shown_in(stretch.verdict.chosen.label, outer) }

  claim every example in result.examples {
    any (_, fence) in outer.fences { is_found_in(example, fence, min_points) }
  }

  // Nor is it named with too few points. is_found_in says the same of the examples.
  claim every stretch in result.stretches {
    has_points(stretch.verdict.chosen.label, outer, min_points)
  }

  // The stretches are worked out from nothing but the rows and their comments.
  claim result.stretches == survey(outer.rows, outer.comments, min_points).stretches

  // No example is missing from the report.
  claim every (_, fence) in outer.fences { is_reported(fence, result.examples, min_points) }

  // The label never changes in the middle of an example.
  claim every example in result.examples {
    every stretch in result.stretches {
      not example.first_line <= stretch.last_line < example.last_line
    }
  }

  split = row_reader.split(lines)
  proof rows.rows_are_apart(split.rows, lines.size)
  Survey { stretches, has_markdown, .. } = survey(split.rows, split.comments, min_points)
  var examples = List<Example>()
  for at, (_, fence) in split.fences {
    invariant every (_, done) in split.fences[..at] { is_reported(done, examples, min_points) }

    host = stretches[stretches.partition_point(stretch => stretch.last_line <= fence.first_line)]
    found = examples_to_report(fence, host.verdict.chosen.label, has_markdown, min_points)
    proof stays_reported(split.fences, examples, found, min_points)
    examples.append(found)
  }

  Analysis { line_count: lines.size, stretches, examples }
}

proof fn stays_reported(
  fences: [(Size, Fence)],
  earlier: [Example],
  later: [Example],
  min_points: MinPoints,
) {
  claim every (_, fence) in fences {
    if is_reported(fence, earlier, min_points) or is_reported(fence, later, min_points) {
      is_reported(fence, earlier + later, min_points)
    }
  }
}

fn examples_to_report(
  fence: Fence,
  host: Label,
  has_markdown: Bool,
  min_points: MinPoints,
) -> List<Example> {
  claim is_reported(fence, result, min_points)
  claim every example in result { is_found_in(example, fence, min_points) }
  claim every example in result { judging.is_explained(example.verdict) }
  claim every example in result {
    fence.first_line < example.first_line and example.last_line <= fence.last_line + 1
  }

  whole = judge_example(fence, min_points)
  if fence.style.is_sure(has_markdown) or is_example_anyway(host, whole.verdict.chosen.label) {
    return [whole]
  }

  // It's only text that was set apart, and a fence in that text still holds an example.
  var examples = List<Example>()
  for (_, inner) in inside(fence).fences {
    if inner.style == :marks { examples.push(judge_example(inner, min_points)) }
  }

  examples
}

// For a fence that may hold no example. In Markdown it always holds an example, and elsewhere what
// it holds has to be in another markup.
fn is_example_anyway(host: Label, guest: Label) -> Bool {
  host == :markdown or (guest != :plain and guest != host)
}

// A text's marks and stretches, and whether it has a Markdown structure other than bare tildes.
data Survey { marks: List<Mark>, stretches: List<Stretch>, has_markdown: Bool }

fn survey(outer: [Row], comments: [Comment], min_points: MinPoints) -> Survey {
  spec line_count = if outer.size == 0 { 0 } else { outer[outer.size - 1].last_line }
  claim if rows.rows_tile(outer, line_count) { judging.tile(result.stretches, line_count) }
  claim every stretch in result.stretches { judging.is_explained(stretch.verdict) }
  claim every stretch in result.stretches {
    any row in outer { row.last_line == stretch.last_line }
  }

  claim every stretch in result.stretches {
    is_shown(stretch.verdict.chosen.label, find_marks(outer, comments), outer)
  }

  claim every stretch in result.stretches {
    judging.has_points(stretch.verdict.chosen.label, outer, result.marks, min_points)
  }

  // All that was found is judged, so what's claimed of the scores holds for these stretches.
  claim find_marks(outer, comments).is_prefix_of(result.marks)
  claim result.stretches == judging.stretches(outer, result.marks, min_points)

  var marks = find_marks(outer, comments)
  spec found = marks
  has_markdown = markdown.is_present(outer, marks)
  for row, Row { signs, .. } in outer {
    invariant every mark in marks {
      mark.kind.grade != :structure or is_shown(mark.label, found, outer)
    }

    for sign in signs {
      if not sign.is_evidence(has_markdown) { continue }
      marks.push(Mark { label: sign.host, kind: :fence, row, last_row: row, line: sign.first_line })
    }
  }

  stretches = judging.stretches(outer, marks, min_points)
  Survey { marks, stretches, has_markdown }
}

// Two texts get the same stretches, evidence and all, if they only differ in what their fences
// hold. Their comments are then the same too, by row_reader.comments_follow_rows.
pub proof fn examples_change_no_stretch(one: [[u8]], other: [[u8]], min_points: MinPoints) {
  claim if analyze(one, min_points) returns first and analyze(other, min_points) returns second {
    not are_alike_outside(row_reader.split(one), row_reader.split(other))
      or first.stretches == second.stretches
  }
}

spec fn are_alike_outside(one: Split, other: Split) -> Bool {
  one.rows == other.rows and one.comments == other.comments
}

// The rows and fences of what a fence holds.
fn inside(fence: Fence) -> Split {
  claim every (_, inner) in result.fences { inner.is_within(fence.first_line, fence.last_line + 1) }
  claim row_reader.signs_match(result.rows, result.fences)

  var split = row_reader.split(fence.body.map(line => line[..]))

  // Its evidence has to cite the lines of the file.
  split.move_down(fence.body_line)
  split
}

// An example is judged like a file of its own, and gets the verdict of its strongest stretch.
fn judge_example(fence: Fence, min_points: MinPoints) -> Example {
  claim result.first_line == fence.first_line + 1 and result.last_line == fence.last_line + 1
  claim judging.is_explained(result.verdict)
  claim is_shown_in(result.verdict.chosen.label, inside(fence))
  claim has_points(result.verdict.chosen.label, inside(fence), min_points)

  spec parts = survey(inside(fence).rows, inside(fence).comments, min_points).stretches
  claim parts.is_empty() or any part in parts { part.verdict == result.verdict }
  claim every part in parts { part.verdict.chosen.score <= result.verdict.chosen.score }

  split = inside(fence)
  verdicts =
    survey(split.rows, split.comments, min_points).stretches.map(stretch => stretch.verdict)
  unmarked = Verdict { chosen: judging.plain_text(), runner_up: none }
  Example {
    first_line: fence.first_line + 1,
    last_line: fence.last_line + 1,
    marker: fence.marker,
    language: fence.language,
    verdict: verdicts.max_by(verdict => verdict.chosen.score) else unmarked,
  }
}

pub fn find_marks(outer: [Row], comments: [Comment]) -> List<Mark> {
  var marks = tags.recognize(outer, comments)
  marks.append(bbcode.recognize(outer))
  marks.append(markdown.recognize(outer))
  marks.append(roff.recognize(outer))
  marks.append(latex.recognize(outer))
  marks.append(rst.recognize(outer))
  marks.append(mediawiki.recognize(outer))
  marks
}

// The labels of the stretches, beginning with the one that has the most lines.
pub fn Analysis.labels(self) -> List<Label> {
  if @stretches.is_empty() { return [:plain] }
  var line_counts = Map<Label, Int>()
  for stretch in @stretches {
    line_count = stretch.last_line - stretch.first_line + 1
    line_counts.get_or_insert(stretch.verdict.chosen.label, 0) += line_count
  }

  line_counts.entry_list().sorted_by(entry => -entry.value).map(entry => entry.key)
}

pub fn Analysis.examples_in(self, stretch: Stretch) -> [Example] {
  start = @examples.partition_point(example => example.first_line < stretch.first_line)
  rest = @examples[start..]
  rest[..rest.partition_point(example => example.first_line <= stretch.last_line)]
}
