// Turns a file's bytes into lines. Every mark is ASCII, so any encoding that extends ASCII is read
// as it is, and only UTF-16 has to be converted.

pub data NotText {}

// Returns the file's text without its byte-order mark. UTF-16 that has no such mark is known by
// starting with two ASCII characters.
pub fn decode(take file: List<u8>) -> List<u8> {
  text = match file[..] {
    [0xFF, 0xFE, ..] => from_utf16(file[2..], is_big_endian: false)
    [0xFE, 0xFF, ..] => from_utf16(file[2..], is_big_endian: true)
    [0xEF, 0xBB, 0xBF, ..] => copy file[3..]
    ['\t'..='~', 0, '\t'..='~', 0, ..] => from_utf16(file, is_big_endian: false)
    [0, '\t'..='~', 0, '\t'..='~', ..] => from_utf16(file, is_big_endian: true)
    else => file
  }

  if is_binary(text) { fail NotText {} }
  text
}

fn from_utf16(bytes: [u8], is_big_endian: Bool) -> List<u8> {
  var units = List<u16>()
  for at in 0..bytes.size by 2 {
    unit = if is_big_endian { bytes.be16(at) } else { bytes.le16(at) }
    units.push(unit else 0xFFFD)  // The file was cut in the middle of a character.
  }

  Text.from_utf16(units).into_bytes()
}

// A recovered text is often padded with zeros or has a few damaged bytes, so neither is enough.
fn is_binary(bytes: [u8]) -> Bool {
  last = bytes.find_last_where(byte => byte != 0) else return not bytes.is_empty()
  unpadded = bytes[..last + 1]
  unpadded.has(0) and unpadded.count(byte => byte is 0..=7 | 14..=26 | 28..=31) > unpadded.size / 20
}

// A line ends at LF or CR LF. In a file that has no LF, as on old Macs, it ends at CR.
pub fn split(text: [u8]) -> List<[u8]> {
  if text.has('\n') { return text.lines() }
  var lines = text.split('\r').list()
  if lines.last() is some(last) and last.is_empty() { lines.pop() }
  lines
}
