// Markdown's fences, which are lines of backticks or tildes.
import ../bytewise { run_length, spaces, title_length }
import ./fence { Fence, language_at_start }
import ./margins { text_start, width }

const margin_bytes = ascii_set(" \t>")
const max_bare_tildes = 6
const max_rule_indent = 3

data Rule { symbol: u8, length: Int, margin: [u8], info: [u8] }

fn read_rule(line: [u8]) -> Rule? {
  start = text_start(line, margin_bytes)
  symbol = try line.get(start)
  if symbol is not '`' | '~' { return none }
  length = run_length(line, start)
  info = line[start + length..].trim()
  if length < 3 or info.has(symbol) { return none }
  Rule { symbol, length, margin: line[..start], info }
}

fn Rule.quote_depth(self) -> Int { @margin.count(byte => byte == '>') }

// A rule that has a bullet or names a language can only open a fence.
fn Rule.can_close(self) -> Bool {
  @info.is_empty() and @margin.skip(0, margin_bytes) == @margin.size
}

// The last column in which the closing rule may start, since a deeper one is part of the example.
// It's measured from the text around the fence, or else from the opening rule.
fn Rule.deepest_closing(self, text_column: Int) -> Int {
  column = width(@margin)
  is_in_text = @margin.trim().is_empty() and 0 <= column - text_column <= max_rule_indent
  max_rule_indent + if is_in_text { text_column } else { column }
}

// The lines of an example have the margin of its fence, with spaces in place of a list's bullet.
fn Rule.without_margin(self, line: [u8]) -> List<u8> {
  copy line[min(@margin.size, line.skip(0, if @margin.has('>') { margin_bytes } else { spaces }))..]
}

// The same rule, if it were indented no further than this column.
fn Rule.moved_left(self, column: Int) -> Rule {
  Rule { ..self, margin: @margin.last_items(column + @margin.trim_start().size) }
}

// A language may be named in braces too, as in "~~~ {.sh}".
fn Rule.is_bare_tildes(self) -> Bool { @symbol == '~' and not @info.any(byte => byte.is_letter()) }

// Tildes also underline titles and divide plain text. What follows them isn't looked at, because
// it might be the example.
fn is_decoration(rule: Rule, title: [u8]) -> Bool {
  is_underline = 0 < title_length(title.trim()) <= rule.length
  if rule.symbol != '~' { return false }
  if rule.info.first() is some(first) { return not first.is_letter() and first != '{' }
  is_underline or rule.length > max_bare_tildes
}

// Closing rules that only differ in their length.
data Family { symbol: u8, quote_depth: Int, column: Int }

fn Rule.family(self) -> Family {
  Family { symbol: @symbol, quote_depth: @quote_depth(), column: width(@margin) }
}

data Closing { line: Int, length: Int }

// It knows whether a fence will close before it searches, so a file full of unclosed fences isn't
// searched for each. Each family has the rules that are longer than any below them, the lowest
// first.
pub type Finder { longest: Map<Family, List<Closing>> }

pub fn Finder.new(lines: [[u8]]) -> Finder {
  var longest = Map<Family, List<Closing>>()
  for line, text in reverse lines {
    rule = read_rule(text) else continue
    if not rule.can_close() { continue }
    edit below = longest.get_or_insert(rule.family(), [])
    if rule.length > (below.last()?.length else 0) {
      below.push(Closing { line, length: rule.length })
    }
  }

  Finder { longest }
}

// Whether a rule below the line at `at` closes this one.
fn Finder.will_close(self, opening: Rule, at: Int, deepest: Int) -> Bool {
  family = opening.family()
  for column in 0..=deepest {
    closings = @longest.get(Family { ..family, column }) else continue
    below = closings[..closings.partition_point(closing => closing.line > at)]
    if (below.last()?.length else 0) >= opening.length { return true }
  }

  false
}

fn Rule.closes(self, opening: Rule, deepest: Int) -> Bool {
  @can_close()
    and @symbol == opening.symbol
    and @length >= opening.length
    and @quote_depth() == opening.quote_depth()
    and width(@margin) <= deepest
}

// `title` is the text just above the line at `at`, which tildes may underline. If a list's item
// holds that line, `item_column` is where the item's text starts. If an indented block holds it,
// `block_end` is where that ends.
pub fn Finder.fence_at(
  self,
  lines: [[u8]],
  at: Int,
  title: [u8],
  item_column: Int?,
  block_end: Int?,
) -> Fence? {
  claim if result is some(fence) { fence.is_within(at, lines.size) }

  opening = try read_rule(lines[at])
  if is_decoration(opening, title) { return none }
  deepest = opening.deepest_closing(item_column else 0)
  if not @will_close(opening, at, deepest) { return none }
  length = lines[at + 1..].find_where(
    line => read_rule(line) is some(rule) and rule.closes(opening, deepest)
  ) else panic("the rule that will close it is below")
  last = at + 1 + length

  // An example that reaches out of its block isn't indented along with its opening rule.
  reaches_out = block_end is some(end) and end <= last
  frame = if reaches_out { opening.moved_left(item_column else 0) } else { opening }
  Fence {
    host: :markdown,
    marker: if opening.symbol == '`' { "```" } else { "~~~" },
    language: language_at_start(opening.info),
    style: if opening.is_bare_tildes() { :bare_tildes } else { :marks },
    first_line: at,
    last_line: last,
    body_line: at + 1,
    body: lines[at + 1..last].map(line => frame.without_margin(line)),
  }
}
