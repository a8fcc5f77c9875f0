import ./marks { Kind }
import ./row_reader

// Ten paragraphs of one line each, in the even rows.
fn paragraphs() -> List<Row> { row_reader.split("text\n\n".repeat(10).bytes.lines()).rows }

fn mark(label: Label, kind: Kind, row: Size) -> Mark {
  Mark { label, kind, row, last_row: row, line: row + 1 }
}

fn outline(marks: [Mark]) -> List<(Int, Int, Label, Label?)> {
  stretches(paragraphs(), marks, 20).map(stretch => {
    verdict = stretch.verdict
    (stretch.first_line, stretch.last_line, verdict.chosen.label, verdict.runner_up?.label)
  })
}

test "text with no marks is plain, and has no runner-up" {
  expect outline([]) == [(1, 20, :plain, none)]
  expect stretches([], [], 20).is_empty()
}

test "a markup that doesn't qualify is only the runner-up" {
  expect outline([mark(:markdown, :heading, 0)]) == [(1, 20, :plain, :markdown)]
}

test "a paste gets a stretch of its own, with the blank line after it" {
  headings = [0, 2, 16, 18].map(row => Mark { ..mark(:markdown, :heading, row), last_row: 19 })
  pasted = List.filled(4, mark(:html, :paired_block_tag, 8))
  expect outline(headings + pasted)
    == [(1, 8, :markdown, :plain), (9, 10, :html, :plain), (11, 20, :markdown, :plain)]
}

test "a paste has to outweigh 16 points between paragraphs, and 24 within one" {
  (ending, row, kinds) = each(
    ("\n\n", Size(20), [Kind.paired_block_tag, :crowded_heading]),
    ("\n", Size(10), [Kind.paired_block_tag, :paired_block_tag]),
  )
  text = row_reader.split("text{ending}".repeat(21).bytes.lines()).rows
  even =
    List.filled(3, mark(:html, :paired_block_tag, 0)) + kinds.map(kind => mark(:html, kind, row))
  expect stretches(text, even, 20).size == 2
  expect stretches(text, even + [mark(:html, :comment, row)], 20).size == 4
}

type Rival = Label where it is :html | :markdown | :rst

test "a markup scores above 0, and no rival that qualifies beats it" (
  placed: List<(Rival, Kind, u8)>,
) {
  marks = placed.map(((label, kind, row)) => mark(label, kind, row % 10 * 2))
  for stretch in stretches(paragraphs(), marks, each(1, 8, 20, 40)) {
    chosen = stretch.verdict.chosen
    if chosen.label == :plain { continue }
    runner_up = stretch.verdict.runner_up else panic("plain text is always a candidate")
    expect chosen.qualifies and chosen.score > 0
    expect chosen.score >= runner_up.score or not runner_up.qualifies
  }
}
