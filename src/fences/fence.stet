// A fence sets an example apart from the text around it.
import ../marks { Label }

// When a fence is evidence for its markup.
pub type Counts =
  | always
  | in_markdown  // tildes that name no language, which also divide a story's scenes
  | not_at_all   // mere indentation, which plain text has too

// `has_markdown` says whether the file has a Markdown structure other than bare tildes.
pub fn Counts.is_evidence(self, has_markdown: Bool) -> Bool {
  match self {
    :always => true
    :in_markdown => has_markdown
    :not_at_all => false
  }
}

// `host` is the markup that the fence belongs to, and `marker` is how a report names it.
// `language` is what the author says is inside. Lines are positions in the file, from 0.
// In a comment it's evidence for nothing, but its example is reported all the same.
pub data Fence {
  host: Label,
  marker: Text,
  language: Text? = none,
  counts: Counts = :always,
  is_in_comment: Bool = false,
  first_line: Int,
  last_line: Int,
  body_line: Int,
  body: List<List<u8>>,
}
  where (counts == :always or host == :markdown)
    and first_line <= body_line <= last_line + 1 - body.size

pub fn Fence.moved_down(take self, lines: Int) -> Fence {
  Fence {
    ..self,
    first_line: @first_line + lines,
    last_line: @last_line + lines,
    body_line: @body_line + lines,
  }
}

// The fence lies within the lines from `first` up to `end`.
pub spec fn Fence.is_within(self, first: Int, end: Int) -> Bool {
  first <= @first_line <= @last_line < end
}

const language_bytes =
  ascii_set_where(c => c.is_letter() or c.is_digit() or c is '+' | '#' | '-' | '_')

pub fn language_at_start(text: [u8]) -> Text? {
  end = text.skip(0, language_bytes)
  if end > 0 { text[..end].utf8_lossy() } else { none }
}
