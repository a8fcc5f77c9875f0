import ./row_reader

fn markdown(kind: Kind, row: Size) -> Mark {
  Mark { label: :markdown, kind, row, last_row: row, line: row + 1 }
}

test "a markup qualifies by its structures, with a little help from hints" {
  heading = markdown(:heading, 0)
  expect not qualifies([heading], :markdown, 20)
  expect qualifies([heading, heading], :markdown, 20)
  expect not qualifies([heading, heading], :rst, 20)
  expect qualifies([heading, markdown(:emphasis, 0)], :markdown, 20)
  expect not qualifies([heading, markdown(:emphasis, 0), markdown(:unpaired_tag, 0)], :markdown, 20)
  expect not qualifies(List.filled(1000, markdown(:emphasis, 0)), :markdown, 20)
}

test "exactly the points that are asked for are enough, with 8 at most from hints" {
  heading = markdown(:heading, 0)
  (marks, points) = each(
    (List.filled(1, heading), 16),
    (List.filled(1, heading) + List.filled(9, markdown(:emphasis, 0)), 24),
    (List.filled(1, heading) + List.filled(3, markdown(:script_comment, 0)), 4),
    (List.filled(624, heading), 9984),
  )
  expect qualifies(marks, :markdown, 1) and qualifies(marks, :markdown, points)
  expect not qualifies(marks, :markdown, points + 1)
}

test "hints never qualify without a structure, however few points are needed" {
  hint = markdown(each(Kind.all.filter(kind => kind.grade == :hint)), 0)
  expect not qualifies(List.filled(each(1, 9), hint), :markdown, each(1..=9))
}

fn points_with(mark: Mark) -> List<Int> {
  Track(row_reader.split(["a", "", "b", "c", "d", "", "e"]).rows, [mark], :markdown).points_by_row()
}

test "text costs points unless a mark covers it" {
  expect points_with(markdown(:heading, 3)) == [-1, 0, -1, 16, -1, 0, -1]
  expect points_with(Mark { ..markdown(:heading, 3), last_row: 6 }) == [-1, 0, -1, 16, 0, 0, 0]
  expect points_with(markdown(:link, 3)) == [-1, 0, 0, 16, 0, 0, -1]
  expect points_with(markdown(:stray_asterisk, 3)) == [-1, 0, -1, -1, -1, 0, -1]
}

test "the evidence adds up to the points of its rows" (placed: List<(Kind, u8)>, cut: u8) {
  text = row_reader.split(["a", "", "b", "c", "d", "", "e"]).rows
  track = Track(text, placed.map(((kind, row)) => markdown(kind, row % 7)), :markdown)
  start = Int(cut % 7)
  expect track.evidence(text, start, 7).sum(entry => entry.points)
    == track.points_by_row()[start..].sum()
}

test "evidence is counted by kind, and cites its first lines" {
  text = row_reader.split(["a", "", "", "b", "c", "d", "e"]).rows
  marks = [5, 4, 3, 2, 2].map(row => Mark { ..markdown(:heading, row), line: text[row].first_line })
  track = Track(text, marks, :markdown)
  expect track.evidence(text, 0, 6) == [
    Evidence { what: "heading", count: 5, points: 80, lines: [4, 5, 6], last_line: 7 },
    Evidence { what: "line outside its marks", count: 1, points: -1, lines: [1], last_line: 1 },
  ]
}
