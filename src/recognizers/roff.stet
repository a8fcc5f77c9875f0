// The requests of the roff typesetters, with the man, mdoc, ms and me macros.
import ../bytewise { ahead, name_set }
import ../marks { Found, Kind, Mark }
import ../rows { Row }
import ./pairing { Bracket }

const title_names = name_set("TH Dt TL")
const heading_names = name_set("SH SS Sh Ss NH")

const request_names = name_set("""
  ad am bp br ce ds el fi ft hy ie if in ll ls na ne nf nh nr pl po ps rm so sp ta ti tr ul vs
  B BI BR HP I IB IP IR LP OP P PD PP RB RI SB SM TP TQ AI AU QP XP ip lp np pp uh
  An Ar Cm Dd Dl Dq Dv Em Er Ev Fa Fl Fn Ft Ic In It Li Nd Nm Op Os Pa Pp Ql Sq Sy Va Xr
  """)

// Each opening request, with the one that closes it. ".." is the request whose name is a dot.
const blocks: List<(Text, Text)> = [
  ("RS", "RE"),
  ("TS", "TE"),
  ("EQ", "EN"),
  ("AB", "AE"),
  ("FS", "FE"),
  ("KS", "KE"),
  ("UR", "UE"),
  ("Bl", "El"),
  ("Bd", "Ed"),
  ("de", "."),
  ("de1", "."),
  ("ig", "."),
]

data Request { name: [u8], arguments: [u8], row: Size }

pub fn recognize(rows: [Row]) -> List<Mark> {
  var found = Found { label: :roff, rows }, requests = List<Request>()
  for row, content in rows {
    if content.text is ['.' | '\'', '\\', '"', ..] {
      found.add(:request, row)  // A comment.
    } else if read_request(content.text, row) is some(request) {
      requests.push(request)
    }

    if find_font_change(content.text) is some(at) { found.add(:font_change, row, at) }
  }

  macros = Set.of(requests.filter_map(request => defined_macro(request)))
  partners = pairing.partners(requests.map(request => as_bracket(request.name)))
  kinds: List<Kind?> = List.filled_by(requests.size, at => {
    if partners[at] is none { kind_of(requests[at].name, macros) } else { :paired_request }
  })

  page = find_page(rows, requests, kinds)
  for at, Request { row, .. } in requests {
    kind = kinds[at] else continue
    if kind == :section {
      found.add_span(kind, row, page.last_row)
    } else if page.first_row <= row <= page.last_row {
      found.add_span(kind, row, max(row, requests[partners[at] else at].row))
    } else {
      found.add_confined(kind, row)
    }
  }

  found.marks
}

data Page { first_row: Size, last_row: Size }

// A page lasts as long as its structures do, or to the end of the file if this author starts
// paragraphs with a blank line and no request. With no structure, there's none to lengthen.
fn find_page(rows: [Row], requests: [Request], kinds: [Kind?]) -> Page {
  first = kinds.find_where(kind => kind?.grade == :structure)
  last = kinds.find_last_where(kind => kind?.grade == :structure)
  (some(start), some(end)) = (first, last) else return Page { first_row: 0, last_row: rows.size }
  (first_row, last_row) = (requests[start].row, requests[end].row)
  is_open_ended = has_bare_paragraph(rows[first_row..last_row])
  Page { first_row, last_row: if is_open_ended { rows.size - 1 } else { last_row } }
}

fn has_bare_paragraph(rows: [Row]) -> Bool {
  for at in 1..rows.size {
    if rows[at - 1].is_blank() and rows[at].text is [first, ..] and first != '.' { return true }
  }

  false
}

fn read_request(line: [u8], row: Size) -> Request? {
  (name, arguments) = (try line.strip_prefix(".")).cut(' ')
  if name.is_empty() { none } else { Request { name, arguments: arguments else [], row } }
}

fn defined_macro(request: Request) -> List<u8>? {
  if request.name != "de".bytes and request.name != "de1".bytes { return none }
  copy (try request.arguments.words().first())
}

// A request that opens no block gets the empty name, which nothing closes.
fn as_bracket(name: [u8]) -> Bracket {
  for (opening, closing) in blocks {
    if name == opening.bytes or name == closing.bytes {
      return Bracket { name: copy closing.bytes, is_closing: name == closing.bytes }
    }
  }

  Bracket { name: [], is_closing: false }
}

fn kind_of(name: [u8], macros: Set<List<u8>>) -> Kind? {
  if title_names.has(name) { return :declaration }
  if heading_names.has(name) { return :section }
  if request_names.has(name) { return :request }
  if macros.has(name) { return :resolved_reference }
  if name.size <= 2 and name.all(byte => byte.is_letter()) { :unknown_request } else { none }
}

// Looks for a change such as \fB that's undone by \fR or \fP.
fn find_font_change(line: [u8]) -> Int? {
  start = try (line.find_bytes("\\fB") else line.find_bytes("\\fI"))
  rest = ahead(line, start)
  if rest.contains("\\fR") or rest.contains("\\fP") { start } else { none }
}
