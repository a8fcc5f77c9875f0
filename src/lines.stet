// Turns a file's bytes into lines. Every mark is ASCII, so any encoding that extends ASCII is read
// as it is, and only UTF-16 has to be converted.

pub data NotText {}

// Returns the file's text without its padding or its byte-order mark. A recovered file often has
// zeros at either end, and an old one ends with Ctrl-Z.
pub fn decode(take file: List<u8>) -> List<u8> {
  var text = to_bytes(file)
  end = text.find_last_where(byte => byte is not 0 | 0x1A).map(last => last + 1) else 0
  if end == 0 and text.has(0) { fail NotText {} }
  text.truncate(end)
  start = leading_zeros(text)
  if text.has(0) and has_many_controls(text[start..]) { fail NotText {} }
  text.remove_range(0, start)
  text
}

fn leading_zeros(bytes: [u8]) -> Int { bytes.find_where(byte => byte != 0) else bytes.size }

// UTF-16 that has no byte-order mark is known by starting with two ASCII characters.
fn to_bytes(take file: List<u8>) -> List<u8> {
  start = leading_zeros(file)
  units = file[start - start % 2..]
  match (file[start..], units) {
    ([0xFF, 0xFE, ..], _) => from_utf16(file[start + 2..], is_big_endian: false)
    ([0xFE, 0xFF, ..], _) => from_utf16(file[start + 2..], is_big_endian: true)
    ([0xEF, 0xBB, 0xBF, ..], _) => copy file[start + 3..]
    (_, ['\t'..='~', 0, '\t'..='~', 0, ..]) => from_utf16(units, is_big_endian: false)
    (_, [0, '\t'..='~', 0, '\t'..='~', ..]) => from_utf16(units, is_big_endian: true)
    else => file
  }
}

fn from_utf16(bytes: [u8], is_big_endian: Bool) -> List<u8> {
  var units = List<u16>()
  for at in 0..bytes.size by 2 {
    unit = if is_big_endian { bytes.be16(at) } else { bytes.le16(at) }

    // A last byte that's left over is padding, or half of a character that was cut.
    units.push(unit else if bytes[at] == 0 { 0 } else { 0xFFFD })
  }

  Text.from_utf16(units).into_bytes()
}

// A few are only damage.
fn has_many_controls(text: [u8]) -> Bool {
  text.count(byte => byte is 0..=7 | 14..=26 | 28..=31) > text.size / 20
}

// A line ends at LF or CR LF. In a file that has no LF, as on old Macs, it ends at CR.
pub fn split(text: [u8]) -> List<[u8]> {
  if text.has('\n') { return text.lines() }
  var lines = text.split('\r').list()
  if lines.last() is some(last) and last.is_empty() { lines.pop() }
  lines
}
