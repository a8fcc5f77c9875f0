// The commands and environments of LaTeX.
import ../bytewise { ahead, letters, name_set }
import ../marks { Found, Kind, Mark }
import ../rows { Row }
import ./pairing { Bracket }
import ./references { References }

const section_names = name_set("part chapter section subsection subsubsection paragraph")
const defining_names = name_set("label bibitem")
const referring_names = name_set("ref eqref pageref autoref cref cite")

const command_names = name_set("""
  usepackage newcommand renewcommand newenvironment setlength pagestyle input include title author
  date caption footnote emph textbf textit textsc texttt underline url href includegraphics
  bibliography bibliographystyle hspace vspace frac sqrt mathbf mathrm mathcal
  """)

// Without an argument, other names are too like a folder in a Windows path.
const bare_names = name_set("item maketitle tableofcontents noindent newpage hline centering")

// `argument` is what's in the first braces, up to the end of the line.
data Command { name: [u8], argument: [u8]?, row: Size, column: Int }

pub fn recognize(rows: [Row]) -> List<Mark> {
  var found = Found { label: :latex, rows }, references = References(), commands = List<Command>()
  for row, content in rows {
    if content.text.starts_with("%") {
      found.add(:comment, row)
      continue
    }

    for at, byte in content.text {
      if byte == '\\' and read_command(ahead(content.text, at + 1), row, at) is some(command) {
        commands.push(command)
      }
    }
  }

  partners = pairing.partners(commands.map(command => as_bracket(command)))

  // A preamble or a section lasts until the end of its document, so this loop goes backward.
  var document_end = rows.size - 1
  for at, command in reverse commands {
    if command.name == "end".bytes and command.argument == "document".bytes {
      document_end = command.row
    }

    if partners[at] is some(other) {
      last_row = max(command.row, commands[other].row)
      found.add_span(:paired_environment, command.row, last_row, command.column)
    } else if command.argument is some(name) and referring_names.has(command.name) {
      references.refer_to(name.cut(',').0, command.row, command.column)
    } else if kind_of(command) is some(kind) {
      if kind == :definition and command.argument is some(name) { references.define(name) }
      last_row = if kind is :declaration | :section { document_end } else { command.row }
      found.add_span(kind, command.row, last_row, command.column)
    }
  }

  references.resolve(edit found)
  found.marks
}

// Reads what follows a backslash, as in `section*[short]{long}`.
fn read_command(text: [u8], row: Size, column: Int) -> Command? {
  end = text.skip(0, letters)
  if end < 2 { return none }
  var rest = text[end..].strip_prefix("*") else text[end..]
  if rest.starts_with("[") and rest.cut(']').1 is some(after_options) { rest = after_options }
  Command {
    name: text[..end],
    argument: rest.strip_prefix("\{").map(inside => inside.cut('}').0),
    row,
    column,
  }
}

// Any other command gets the empty name, which nothing closes.
fn as_bracket(command: Command) -> Bracket {
  is_closing = command.name == "end".bytes
  if (is_closing or command.name == "begin".bytes) and command.argument is some(name) {
    if not name.is_empty() { return Bracket { name: copy name, is_closing } }
  }

  Bracket { name: [], is_closing: false }
}

fn kind_of(command: Command) -> Kind? {
  name = command.name
  if bare_names.has(name) { return :command }
  if command.argument is none { return none }
  if name == "documentclass".bytes or name == "documentstyle".bytes { return :declaration }
  if name == "begin".bytes or name == "end".bytes { return :unpaired_tag }
  if section_names.has(name) { return :section }
  if defining_names.has(name) { return :definition }
  if command_names.has(name) { :command } else { :unknown_command }
}
