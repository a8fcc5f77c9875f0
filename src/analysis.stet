// Everything that's found out about one text.
import ./judging { Stretch }
import ./marks { Label, Mark }
import ./recognizers/bbcode
import ./recognizers/markdown
import ./recognizers/tags
import ./rows { Row }

pub data Analysis { line_count: Int, stretches: List<Stretch> }

pub fn analyze(lines: [[u8]]) -> Analysis {
  outer = rows.split(lines)
  Analysis { line_count: lines.size, stretches: judging.stretches(outer, find_marks(outer)) }
}

fn find_marks(outer: [Row]) -> List<Mark> {
  var marks = tags.recognize(outer)
  marks.append(bbcode.recognize(outer))
  marks.append(markdown.recognize(outer))
  marks
}

// The labels of the stretches, beginning with the one that has the most lines.
pub fn Analysis.labels(self) -> List<Label> {
  if @stretches.is_empty() { return [:plain] }
  var line_counts = Map<Label, Int>()
  for stretch in @stretches {
    line_count = stretch.last_line - stretch.first_line + 1
    line_counts.get_or_insert(stretch.verdict.chosen.label, 0) += line_count
  }

  line_counts.entry_list().sorted_by(entry => -entry.value).map(entry => entry.key)
}
