// Divides a file into labeled stretches by its marks, and explains each label.
import json { Json }
import ./marks { Label, Mark }
import ./rows { Row, rows_tile }
import ./scoring { Evidence, MinPoints, Track, has_structure }
import ./segments { Contender, Edge }

// What it costs to start or end a markup. A paste in another markup pays four times.
const edge_cost_between_paragraphs = 8
const edge_cost_in_paragraph = 12

// A markup that doesn't qualify can't be chosen, however high it scores.
pub data Candidate { label: Label, score: Int, qualifies: Bool, evidence: List<Evidence> }

pub spec fn adds_up(candidate: Candidate) -> Bool {
  candidate.score == candidate.evidence.sum(entry => entry.points)
}

pub fn plain_text() -> Candidate {
  Candidate { label: :plain, score: 0, qualifies: true, evidence: [] }
}

// There's no runner-up for plain text that has no marks at all.
pub data Verdict { chosen: Candidate, runner_up: Candidate? }

pub Verdict is Json { writes_null = true }

// Both scores are the sums of their evidence, and a markup always has a rival of another label.
pub spec fn is_explained(verdict: Verdict) -> Bool {
  adds_up(verdict.chosen) and match verdict.runner_up {
    some(second) => adds_up(second) and second.label != verdict.chosen.label
    none => verdict.chosen.label == :plain
  }
}

pub data Stretch { first_line: Int, last_line: Int, verdict: Verdict }

// The markups that have marks in a file, and those of them that qualify. The label can't change
// between two rows that are tied, since the fences in them choose one winner for them all.
type Contest {
  tracks: List<Track>,
  qualified: List<Label>,
  heading_rows: Set<Int>,
  tied_rows: Set<Int>,
}
  claim every track in @tracks { track.label != :plain }
  claim every later in 0..@tracks.size {
    every earlier in 0..later { @tracks[earlier].label != @tracks[later].label }
  }

fn Contest.new(rows: [Row], marks: [Mark], min_points: MinPoints, tied_rows: Set<Int>) -> Contest {
  claim every label in result.qualified { has_structure(marks, label) }
  claim every label: Label {
    result.qualified.has(label) == scoring.has_enough(marks, label, min_points)
  }

  // No mark is left out, and none is made up.
  claim every mark in marks {
    any track in result.tracks {
      track.label == mark.label and track.is_marked(mark.row, mark.row + 1)
    }
  }

  claim every track in result.tracks { track.is_made_of(marks) }

  seen = Label.all.filter(label => marks.any(mark => mark.label == label))
  var tracks = List<Track>()

  // These facts keep the prover's search short.
  prove every mark in marks { seen.has(mark.label) }
  prove every later in 0..seen.size {
    every earlier in 0..later { seen[earlier] != seen[later] }
  }

  for at, label in seen {
    invariant tracks.size == at and every done, track in tracks { track.label == seen[done] }
    invariant every track in tracks { track.is_made_of(marks) }

    tracks.push(Track(rows, marks, label))
  }

  Contest {
    tracks,
    qualified: seen.filter(label => scoring.qualifies(marks, label, min_points)),
    heading_rows: Set.of(marks.filter(mark => mark.kind.is_heading()).map(mark => Int(mark.row))),
    tied_rows,
  }
}

fn Contest.best_labels(self, rows: [Row]) -> List<Label> {
  claim result.size == rows.size
  claim every label in result { label == :plain or @qualified.has(label) }
  claim segments.is_best(@contenders(), @edges(rows), result)

  segments.best_labels(@contenders(), @edges(rows))
}

// The markups that qualify, with the points that choose among them.
fn Contest.contenders(self) -> List<Contender> {
  spec tracks = @tracks.filter(track => @qualified.has(track.label))
  claim segments.are_distinct(result)
  claim result.size == tracks.size and every at, contender in result {
    contender.label == tracks[at].label
      and every row, points in contender.points { points == tracks[at].worth(row, row + 1) }
  }

  @tracks
    .filter(track => @qualified.has(track.label))
    .map(track => Contender { label: track.label, points: track.points_by_row() })
}

fn Contest.edges(self, rows: [Row]) -> List<Edge?> {
  List.filled_by(rows.size, at => @edge(rows, at))
}

fn Contest.edge(self, rows: [Row], at: Int) -> Edge? {
  if at == 0 or rows[at].is_blank() { return none }
  if @tied_rows.has(at) and @tied_rows.has(at - 1) { return none }
  cost = if rows[at - 1].is_blank() { edge_cost_between_paragraphs } else { edge_cost_in_paragraph }
  Edge { cost, is_heading: @heading_rows.has(at) }
}

// The rows of each stretch that Markdown only won by a tie, and that has one of the fences of
// reStructuredText. `labels` is this contest's result, and `marks` includes the fences.
fn Contest.find_tied_rows(self, labels: [Label], marks: [Mark]) -> Set<Int> {
  var tied_rows = Set<Int>(), start = 0
  rst_fences = marks.filter(mark => mark.kind == :fence and mark.label == :rst)
  if rst_fences.is_empty() { return tied_rows }
  fence_rows = Set.of(rst_fences.map(mark => Int(mark.row)))
  markdown = @points_if_qualified(:markdown) else return tied_rows
  rst = @points_if_qualified(:rst) else return tied_rows
  for stretch in labels.chunks_by(label => label) {
    end = start + stretch.size
    if stretch[0] == :markdown and markdown[start..end].sum() == rst[start..end].sum() {
      stretch_rows = List.filled_by(stretch.size, at => start + at)
      if stretch_rows.any(row => fence_rows.has(row)) { tied_rows.extend(stretch_rows) }
    }

    start = end
  }

  tied_rows
}

fn Contest.points_if_qualified(self, label: Label) -> List<Int>? {
  if not @qualified.has(label) { return none }
  @tracks.first_where(track => track.label == label)?.points_by_row()
}

// The candidate's score is what the rows from `start` up to `end` are worth to its label.
spec fn Contest.gives(self, candidate: Candidate, start: Int, end: Int) -> Bool {
  (candidate.label == :plain and candidate.score == 0) or any track in @tracks {
    track.label == candidate.label
      and candidate.score == track.worth(start, end)
      and candidate.qualifies == @qualified.has(track.label)
  }
}

// Both scores are right, and no other label is worth more than the runner-up: neither plain text,
// nor any markup that has a mark in these rows.
spec fn Contest.is_fair(self, verdict: Verdict, start: Int, end: Int) -> Bool {
  chosen = verdict.chosen
  @gives(chosen, start, end) and match verdict.runner_up {
    some(second) => @gives(second, start, end)
      and (chosen.label == :plain or second.score >= 0)
      and every track in @tracks {
        track.label == chosen.label
          or not track.is_marked(start, end)
          or track.worth(start, end) <= second.score
      }
    none => chosen.label == :plain and every track in @tracks { not track.is_marked(start, end) }
  }
}

// Plain text, and each markup that has a mark in the rows from `start` up to `end`.
fn Contest.candidates(self, rows: [Row], start: Int, end: Int) -> List<Candidate> {
  claim result.size > 0 and result[0].label == :plain and result[0].score == 0
  claim every candidate in result { adds_up(candidate) and @gives(candidate, start, end) }
  claim every track in @tracks {
    if track.is_marked(start, end) {
      any candidate in result {
        candidate.label == track.label and candidate.score == track.worth(start, end)
      }
    }
  }

  var candidates: List<Candidate> = [plain_text()]
  for track in @tracks {
    if not track.has_marks_in(start, end) { continue }
    evidence = track.evidence(rows, start, end)
    score = evidence.sum(entry => entry.points)
    qualifies = @qualified.has(track.label)
    candidates.push(Candidate { label: track.label, score, qualifies, evidence })
  }

  candidates
}

fn verdict_for(label: Label, candidates: [Candidate]) -> Verdict {
  claim result.chosen.label == label and candidates.has(result.chosen)

  // The runner-up is the best of the other labels, and is only missing if there's no other.
  claim (result.runner_up is none) == every candidate in candidates { candidate.label == label }
  claim if result.runner_up is some(second) {
    second.label != label and candidates.has(second) and every candidate in candidates {
      candidate.label == label or candidate.score <= second.score
    }
  }

  chosen = candidates.first_where(candidate => candidate.label == label)
    else panic("a markup only wins rows where it has marks")
  others = candidates.filter(candidate => candidate.label != label)
  Verdict { chosen, runner_up: others.max_by(candidate => candidate.score) }
}

fn Contest.judge(self, rows: [Row], label: Label, start: Int, end: Int) -> Verdict {
  claim result.chosen.label == label and is_explained(result) and @is_fair(result, start, end)

  verdict_for(label, @candidates(rows, start, end))
}

// A fence is evidence for the markup that it belongs to, but not against another: <pre> doesn't
// interrupt Markdown. So the rows are labeled without their fences first, and a fence that stands
// in another markup's rows is dropped. Rows where Markdown ties with reStructuredText belong to
// both. Returns the marks that are left, and those rows.
fn without_foreign_fences(
  rows: [Row],
  marks: [Mark],
  min_points: MinPoints,
) -> (List<Mark>, Set<Int>) {
  claim every mark in result.0 { marks.has(mark) }
  claim every mark in marks { mark.kind == :fence or result.0.has(mark) }
  claim result.0.filter(mark => mark.kind != :fence) == marks.filter(mark => mark.kind != :fence)

  // No markup is credited with points that aren't in the file.
  claim every label: Label {
    scoring.firm_points(result.0, label) <= scoring.firm_points(marks, label)
      and scoring.hint_points(result.0, label) == scoring.hint_points(marks, label)
  }

  unfenced = marks.filter(mark => mark.kind != :fence)
  if unfenced.size == marks.size { return (unfenced, Set()) }
  var contest = Contest(rows, unfenced, min_points, tied_rows: Set())

  // Fences may still help a markup to qualify, if it has some other structure.
  contest.qualified = Label.all.filter(label => {
    has_other_structure =
      unfenced.any(mark => mark.label == label and mark.kind.grade == :structure)
    has_other_structure and scoring.qualifies(marks, label, min_points)
  })

  labels = contest.best_labels(rows)
  tied_rows = contest.find_tied_rows(labels, marks)
  kept = marks.filter(mark => {
    mark.kind != :fence
      or labels[mark.row] == :plain
      or labels[mark.row] == mark.label
      or (mark.label == :rst and tied_rows.has(mark.row))
  })

  (kept, tied_rows)
}

// The stretches follow each other with no gap or overlap, from line 1 to this last line.
pub spec fn tile(stretches: [Stretch], last_line: Int) -> Bool {
  if stretches.size == 0 { return last_line == 0 }
  stretches[0].first_line == 1
    and stretches[stretches.size - 1].last_line == last_line
    and (every stretch in stretches { stretch.first_line <= stretch.last_line })
    and (every at in 1..stretches.size {
      stretches[at].first_line == stretches[at - 1].last_line + 1
    })
}

// Which means that no line is lost or labeled twice, and that no line is made up.
pub proof fn each_line_once(stretches: [Stretch], last_line: Int, line: Int) {
  require tile(stretches, last_line)
  claim stretches.count(stretch => stretch.first_line <= line <= stretch.last_line)
    == if 1 <= line <= last_line { 1 } else { 0 }
  claim last_line >= 0

  if stretches.last() is some(last) {
    each_line_once(stretches[..stretches.size - 1], last.first_line - 1, line)
  }
}

fn hold_contest(rows: [Row], marks: [Mark], min_points: MinPoints) -> Contest {
  claim every label in result.qualified { has_structure(marks, label) }

  spec counted = without_foreign_fences(rows, marks, min_points).0
  claim every track in result.tracks { track.is_made_of(counted) }
  claim every label: Label {
    result.qualified.has(label) == scoring.has_enough(counted, label, min_points)
  }

  // Only a fence can be dropped, so any other mark makes its markup a candidate.
  claim every mark in marks {
    mark.kind == :fence or any track in result.tracks {
      track.label == mark.label and track.is_marked(mark.row, mark.row + 1)
    }
  }

  (kept, tied_rows) = without_foreign_fences(rows, marks, min_points)
  Contest(rows, kept, min_points, tied_rows)
}

// The stretch is a run of rows that all won its label, and its verdict is fair to those rows.
spec fn Contest.explains(self, stretch: Stretch, rows: [Row], labels: [Label]) -> Bool {
  any start in 0..rows.size {
    any end in start + 1..=rows.size {
      is_run(stretch, rows, labels, start, end) and @is_fair(stretch.verdict, start, end)
    }
  }
}

spec fn is_run(stretch: Stretch, rows: [Row], labels: [Label], start: Int, end: Int) -> Bool {
  rows.get(start)?.first_line == stretch.first_line
    and rows.get(end - 1)?.last_line == stretch.last_line
    and every at in start..end { labels.get(at) == stretch.verdict.chosen.label }
}

// Plain text needs no points. A markup's are those of all its marks, apart from foreign fences.
pub spec fn has_points(label: Label, rows: [Row], marks: [Mark], min_points: MinPoints) -> Bool {
  label == :plain
    or scoring.file_points(without_foreign_fences(rows, marks, min_points).0, label) >= min_points
}

pub fn stretches(rows: [Row], marks: [Mark], min_points: MinPoints) -> List<Stretch> {
  spec line_count = if rows.size == 0 { 0 } else { rows[rows.size - 1].last_line }
  claim if rows_tile(rows, line_count) { tile(result, line_count) }

  claim every stretch in result { is_explained(stretch.verdict) }

  // A markup is never named unless the file has one of its structures.
  claim every stretch in result {
    stretch.verdict.chosen.label == :plain or has_structure(marks, stretch.verdict.chosen.label)
  }

  // Nor with too few points.
  claim every stretch in result {
    has_points(stretch.verdict.chosen.label, rows, marks, min_points)
  }

  claim every stretch in result {
    any row in rows { row.last_line == stretch.last_line }
  }

  // Each stretch is scored by the points that chose its label, and so is the best of the others.
  spec held = hold_contest(rows, marks, min_points)
  spec won = held.best_labels(rows)
  claim every stretch in result { held.explains(stretch, rows, won) }

  contest = hold_contest(rows, marks, min_points)
  labels = contest.best_labels(rows)
  var stretches = List<Stretch>(), start = 0
  for at, row in rows {
    invariant if rows_tile(rows, line_count) {
      tile(stretches, if start == 0 { 0 } else { rows[start - 1].last_line })
    }

    invariant if rows_tile(rows, line_count) and at < rows.size {
      rows[start].first_line <= rows[at].first_line
    }

    // The stretches so far are explained, and the rows since the last of them share one label.
    invariant every stretch in stretches { contest.explains(stretch, rows, labels) }
    invariant start <= at
      and every done in start..at { at < rows.size and labels[done] == labels[at] }

    end = at + 1
    if end < rows.size and labels[end] == labels[at] { continue }
    verdict = contest.judge(rows, labels[at], start, end)
    stretch = Stretch { first_line: rows[start].first_line, last_line: row.last_line, verdict }
    stretches.push(stretch)
    start = end
  }

  stretches
}
