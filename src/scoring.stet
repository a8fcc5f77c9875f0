// Turns marks into points: for each row, and with the evidence, for a run of rows.
import ./marks { Kind, Label, Mark }
import ./rows { Row }

// How many points a markup needs to qualify.
pub type MinPoints = Int where 1 <= it <= 10_000

pub const default_min_points: MinPoints = 20
const max_hint_points_to_qualify = 8

// A paragraph is only followed this far, since some files have no blank lines at all.
const max_spread_rows = 30
const max_lines_cited = 3

pub spec fn has_structure(marks: [Mark], label: Label) -> Bool {
  any mark in marks { mark.label == label and mark.kind.grade == :structure }
}

// README.md's rule: a structure, and enough points in the whole file.
pub spec fn has_enough(marks: [Mark], label: Label, min_points: Int) -> Bool {
  has_structure(marks, label) and file_points(marks, label) >= min_points
}

// Hints may give 8. That's README.md's own number.
pub spec fn file_points(marks: [Mark], label: Label) -> Int {
  firm_points(marks, label) + min(hint_points(marks, label), 8)
}

pub spec fn hint_points(marks: [Mark], label: Label) -> Int {
  marks.sum(mark => if mark.label == label and mark.kind.grade == :hint {
    mark.kind.points
  } else {
    0
  })
}

pub spec fn firm_points(marks: [Mark], label: Label) -> Int {
  marks.sum(mark => if mark.label == label and mark.kind.grade != :hint {
    mark.kind.points
  } else {
    0
  })
}

// Whether a file shows enough of a markup for any of it to get that label.
pub fn qualifies(marks: [Mark], label: Label, min_points: MinPoints) -> Bool {
  claim result == has_enough(marks, label, min_points)

  // No number of hints and strays is enough, however few points are needed.
  claim if result { has_structure(marks, label) }

  // Above 8, and so by default, the points alone decide.
  claim if min_points > 8 { result == (file_points(marks, label) >= min_points) }

  var hints = 0, others = 0, is_structured = false
  for at, mark in marks {
    invariant is_structured == has_structure(marks[..at], label) and (others <= 0 or is_structured)

    // The two sums are the rule's, for the marks so far.
    invariant hints == hint_points(marks[..at], label) and others == firm_points(marks[..at], label)

    if mark.label != label { continue }
    if mark.kind.grade == :structure { is_structured = true }
    if mark.kind.grade == :hint { hints += mark.kind.points } else { others += mark.kind.points }
  }

  is_structured and others + min(hints, max_hint_points_to_qualify) >= min_points
}

// `lines` has the first few lines where it was seen, and `last_line` is the last of them all.
pub data Evidence { what: Text, count: Int, points: Int, lines: List<Int>, last_line: Int }

// The marks of one row may come in any order.
fn Evidence.add(edit self, points: Int, line: Int) {
  claim @points == old @points + points

  @count += 1
  @points += points
  @last_line = max(@last_line, line)
  at = @lines.partition_point(cited => cited < line)
  if at < max_lines_cited and @lines.get(at) != line {
    @lines.insert(at, line)
    @lines.truncate(max_lines_cited)
  }
}

// One label's marks in order, and the rows of text that they leave uncovered.
pub type Track { pub readonly label: Label, marks: List<Mark>, is_silent: List<Bool> }
  claim every mark in @marks { mark.label == @label }
  claim every later in 0..@marks.size {
    every earlier in 0..later { @marks[earlier].row <= @marks[later].row }
  }

// Whether the track has all of its label's marks, and no others.
pub spec fn Track.is_made_of(self, all_marks: [Mark]) -> Bool {
  is_permutation(@marks, all_marks.filter(mark => mark.label == @label))
}

// What the rows from `start` up to `end` are worth to the track's label. Both the points that
// choose a label and the scores that are printed are proved to be this.
pub spec fn Track.worth(self, start: Int, end: Int) -> Int {
  mark_points(@marks, start, end) - @silence(start, end)
}

spec fn mark_points(marks: [Mark], start: Int, end: Int) -> Int {
  marks.sum(mark => if start <= mark.row < end { mark.kind.points } else { 0 })
}

spec fn Track.silence(self, start: Int, end: Int) -> Int {
  range_list(start, end).sum(at => if @is_silent.get(at) == true { @label.silence } else { 0 })
}

// So a stretch is worth just what its rows are worth, one by one.
pub proof fn worth_adds_up(track: Track, start: Int, end: Int) {
  require start <= end
  claim track.worth(start, end) == range_list(start, end).sum(at => track.worth(at, at + 1))
  decreases end - start

  if start < end { worth_adds_up(track, start, end - 1) }
}

pub fn Track.new(rows: [Row], all_marks: [Mark], label: Label) -> Track {
  claim result.label == label and result.is_made_of(all_marks)
  claim every mark in all_marks {
    mark.label != label or result.is_marked(mark.row, mark.row + 1)
  }

  var marks = all_marks.filter(mark => mark.label == label)
  marks.sort_by_int(mark => mark.row)

  // For each row, where the longest cover that starts there ends.
  var cover_ends = List.filled(rows.size, 0)
  for mark in marks {
    if mark.kind.grade == :stray { continue }
    (start, end) = cover(rows, mark)
    cover_ends[start] = max(cover_ends[start], end)
  }

  var is_silent = List<Bool>(), covered_until = 0
  for at, row in rows {
    covered_until = max(covered_until, cover_ends[at])
    is_silent.push(at >= covered_until and not row.text.is_empty())
  }

  Track { label, marks, is_silent }
}

fn cover(rows: [Row], mark: Mark) -> (Int, Int) {
  var start: Int = mark.row, end: Int = mark.last_row + 1
  if mark.is_confined { return (start, end) }
  if mark.kind.spread == :paragraph {
    lowest = max(start - max_spread_rows, 0)
    while start > lowest and not rows[start - 1].is_blank() { start -= 1 }
  }

  if mark.kind.spread != :nowhere {
    highest = min(end + max_spread_rows, rows.size)
    while end < highest and not rows[end].is_blank() { end += 1 }
  }

  (start, end)
}

pub fn Track.points_by_row(self) -> List<Int> {
  claim result.size == @is_silent.size
  claim every at in 0..result.size { result[at] == @worth(at, at + 1) }

  var points = @is_silent.map(is_silent => if is_silent { -@label.silence } else { 0 })
  for mark in @marks { points[mark.row] += mark.kind.points }
  points
}

fn Track.marks_in(self, start: Int, end: Int) -> [Mark] {
  claim result == @marks.filter(mark => start <= mark.row < end)

  from_start = @marks[@marks.partition_point(mark => mark.row < start)..]
  from_start[..from_start.partition_point(mark => mark.row < end)]
}

pub spec fn Track.is_marked(self, start: Int, end: Int) -> Bool {
  any mark in @marks { start <= mark.row < end }
}

pub fn Track.has_marks_in(self, start: Int, end: Int) -> Bool {
  claim result == @is_marked(start, end)

  not @marks_in(start, end).is_empty()
}

// The evidence in the rows from `start` up to `end`, the strongest first.
pub fn Track.evidence(self, rows: [Row], start: Int, end: Int) -> List<Evidence> {
  claim result.sum(entry => entry.points) == @worth(start, end)

  var by_kind = Map<Kind, Evidence>()
  marks = @marks_in(start, end)
  for at, mark in marks {
    invariant by_kind.values().sum(entry => entry.points)
      == marks[..at].sum(done => done.kind.points)

    edit entry = by_kind.get_or_insert_by(mark.kind, () => no_evidence(mark.kind.description))
    entry.add(mark.kind.points, mark.line)
  }

  prove marks.sum(mark => mark.kind.points) == mark_points(@marks, start, end)
  var silence = no_evidence("line outside its marks")
  for at in start..end {
    invariant silence.points == -@silence(start, at)

    if @is_silent[at] { silence.add(-@label.silence, rows[at].line_at(0)) }
  }

  var evidence = by_kind.values()
  if silence.points != 0 { evidence.push(silence) }
  evidence.sorted_by(entry => -entry.points)
}

fn no_evidence(what: Str) -> Evidence {
  Evidence { what, count: 0, points: 0, lines: [], last_line: 0 }
}
