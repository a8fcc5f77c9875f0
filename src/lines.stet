// Turns a file's bytes into lines. Every mark is ASCII, so any encoding that extends ASCII is read
// as it is, and only UTF-16 has to be converted.

pub data NotText {}

// Returns the file's text without its padding or its byte-order mark. A recovered file often has
// zeros at either end, and an old one ends with Ctrl-Z.
pub fn decode(take file: List<u8>) -> List<u8> {
  var text = to_bytes(file)
  end = text.find_last_where(byte => byte is not 0 | 0x1A).map(last => last + 1) else 0
  if end == 0 and text.has(0) { fail NotText {} }
  text.truncate(end)
  start = leading_zeros(text)
  if text.has(0) and has_many_controls(text[start..]) { fail NotText {} }
  text.remove_range(0, start)
  text
}

fn leading_zeros(bytes: [u8]) -> Int { bytes.find_where(byte => byte != 0) else bytes.size }

type Encoding = bytes | utf16_little | utf16_big

// How a file is encoded, and where its units start, which is after any byte-order mark. UTF-16 that
// has no mark is known by starting with two ASCII characters.
fn layout(file: [u8]) -> (Encoding, Int) {
  start = leading_zeros(file)
  even_start = start - start % 2
  match (file[start..], file[even_start..]) {
    ([0xFF, 0xFE, ..], _) => (:utf16_little, start + 2)
    ([0xFE, 0xFF, ..], _) => (:utf16_big, start + 2)
    ([0xEF, 0xBB, 0xBF, ..], _) => (:bytes, start + 3)
    (_, ['\t'..='~', 0, '\t'..='~', 0, ..]) => (:utf16_little, even_start)
    (_, [0, '\t'..='~', 0, '\t'..='~', ..]) => (:utf16_big, even_start)
    else => (:bytes, 0)
  }
}

fn to_bytes(take file: List<u8>) -> List<u8> {
  (encoding, start) = layout(file)
  match encoding {
    :bytes => if start == 0 { file } else { copy file[start..] }
    :utf16_little => from_utf16(file[start..], is_big_endian: false)
    :utf16_big => from_utf16(file[start..], is_big_endian: true)
  }
}

fn from_utf16(bytes: [u8], is_big_endian: Bool) -> List<u8> {
  var units = List<u16>()
  for at in 0..bytes.size by 2 {
    unit = if is_big_endian { bytes.be16(at) } else { bytes.le16(at) }

    // A last byte that's left over is padding, or half of a character that was cut.
    units.push(unit else if bytes[at] == 0 { 0 } else { 0xFFFD })
  }

  Text.from_utf16(units).into_bytes()
}

// A few are only damage.
fn has_many_controls(text: [u8]) -> Bool {
  text.count(byte => byte is 0..=7 | 14..=26 | 28..=31) > text.size / 20
}

// A line ends at LF or CR LF. In a file that has no LF, as on old Macs, it ends at CR.
pub fn split(text: [u8]) -> List<[u8]> {
  if text.has('\n') { return text.lines() }
  var lines = text.split('\r').list()
  if lines.last() is some(last) and last.is_empty() { lines.pop() }
  lines
}

// For each of a file's lines that has an ending, the offset just after it in the file's own bytes.
// These are the lines that `decode` and `split` give.
pub fn ends(file: [u8]) -> List<Int> {
  feeds = offsets_after(file, '\n')
  if feeds.is_empty() { offsets_after(file, '\r') } else { feeds }
}

// In UTF-16 only a whole unit counts, since the same byte is also half of other characters.
fn offsets_after(file: [u8], character: u8) -> List<Int> {
  (encoding, start) = layout(file)
  width = if encoding == :bytes { 1 } else { 2 }
  var offsets = List<Int>()
  for at in start..file.size by width {
    is_match = match encoding {
      :bytes => file[at] == character
      :utf16_little => file.le16(at) == u16(character)
      :utf16_big => file.be16(at) == u16(character)
    }

    if is_match { offsets.push(at + width) }
  }

  offsets
}
