// Finds the fence that runs from an opening delimiter to its closing one.
import ./delimiters { Delimiter, Place, between, opening_at, unwrapped }
import ./fence { Fence }
import ./mentions { Lead, is_mere_mention }

// `unclosed` has the place where each delimiter opened and then never closed. It isn't searched for
// from there on, which would be quadratic. Each comes with whether it was an indented request.
pub type Finder { unclosed: Map<(Delimiter, Bool), Place> = Map() }

pub fn Finder.new() -> Finder { Finder {} }

// Returns the fence that opens at this place, and the column in its last line where it ends.
pub fn Finder.fence_at(
  edit self,
  lines: [[u8]],
  start: Place,
  lead: Lead,
  is_in_block: Bool,
) -> (Fence, Int)? {
  claim if result is some((fence, _)) { fence.is_within(start.line, lines.size) }
  claim if result is some((fence, _)) { fence.host is not :markdown | :rst }

  (delimiter, body_start) = try opening_at(lines, start)
  is_indented = delimiter.is_indented_request(start)
  if is_indented and not is_in_block { return none }
  if @unclosed.get((delimiter, is_indented)) is some(since) and since <= start { return none }
  if is_mere_mention(delimiter, lines, start, body_start, lead) { return none }

  (body_end, end) = delimiter.find_closing(lines, body_start, is_indented) else {
    @unclosed[(delimiter, is_indented)] = start
    return none
  }

  if body_end == body_start { return none }  // As in <script src="a.js"></script>.
  fence = Fence {
    host: delimiter.host,
    marker: delimiter.marker(),
    language: delimiter.language(unwrapped(lines, start, body_start)),
    first_line: start.line,
    last_line: end.line,
    body_line: body_start.line,
    body: delimiter.shown.apply(between(lines, body_start, body_end)),
  }

  (fence, end.column)
}
