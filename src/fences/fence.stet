// A fence sets an example apart from the text around it.
import ../marks { Label }

// How an example is set apart.
pub type Style =
  | marks        // by marks that mean nothing else
  | bare_tildes  // by tildes that name no language, which also divide a story's scenes
  | indenting    // by mere indenting, which plain text has too

// Whether what's set apart in this way is surely an example. `has_markdown` says whether the text
// has a Markdown structure other than bare tildes.
pub fn Style.is_sure(self, has_markdown: Bool) -> Bool {
  match self {
    :marks => true
    :bare_tildes => has_markdown
    :indenting => false
  }
}

// `host` is the markup that the fence belongs to, and `marker` is how a report names it.
// `language` is what the author says is inside. Lines are positions in the file, from 0.
pub data Fence {
  host: Label,
  marker: Text,
  language: Text? = none,
  style: Style = :marks,
  first_line: Int,
  last_line: Int,
  body_line: Int,
  body: List<List<u8>>,
}
  where (style == :marks or host == :markdown)
    and first_line <= body_line <= last_line + 1 - body.size

pub fn Fence.moved_down(take self, lines: Int) -> Fence {
  Fence {
    ..self,
    first_line: @first_line + lines,
    last_line: @last_line + lines,
    body_line: @body_line + lines,
  }
}

// The fence lies within the lines from `first` up to `end`.
pub spec fn Fence.is_within(self, first: Int, end: Int) -> Bool {
  first <= @first_line <= @last_line < end
}

// All that the text around a fence may know of it. What the fence holds is left out on purpose.
// It leaves a space at `column` of its row's text. Lines are numbered from 1, as a row's are.
pub data Sign {
  host: Label,
  style: Style,
  column: Int,
  first_line: Int,
  last_line: Int,
  is_in_comment: Bool = false,
} where style == :marks or host == :markdown

pub fn Fence.sign(self, column: Int) -> Sign {
  Sign {
    host: @host,
    style: @style,
    column,
    first_line: @first_line + 1,
    last_line: @last_line + 1,
  }
}

// Whether the fence earns points for its markup. One in a comment never does, though its example is
// reported all the same.
pub fn Sign.is_evidence(self, has_markdown: Bool) -> Bool {
  not @is_in_comment and @style.is_sure(has_markdown)
}

pub spec fn Sign.stands_for(self, fence: Fence) -> Bool {
  @host == fence.host and @style == fence.style and @first_line == fence.first_line + 1
}

const language_bytes =
  ascii_set_where(c => c.is_letter() or c.is_digit() or c is '+' | '#' | '-' | '_')

pub fn language_at_start(text: [u8]) -> Text? {
  end = text.skip(0, language_bytes)
  if end > 0 { text[..end].utf8_lossy() } else { none }
}
