table Ending | text: Str {
  unix       | "\n"
  windows    | "\r\n"
  mac        | "\r"
}

test "each kind of line ending gives the same lines" (lengths: List<u8>, ending: Ending) {
  written = lengths.map(length => "x".repeat(length % 3))
  text = written.map(line => "{line}{ending.text}").join("")
  expect split(text).map(line => line.utf8_lossy()) == written
}

test "the last line needs no ending" {
  expect split("").size == 0
  expect split("a").size == 1
  expect split(each("a\nb", "a\r\nb", "a\rb")).size == 2
}

test "a stray CR doesn't end a line in a file that has LF" { expect split("a\rb\n").size == 1 }

test "a byte-order mark is dropped, and UTF-16 is converted" {
  expect decode([0xEF, 0xBB, 0xBF, '#']) == "#".bytes
  expect decode([0xFF, 0xFE, '#', 0, 0xE9, 0]) == "#é".bytes
  expect decode([0xFE, 0xFF, 0, '#', 0, 0xE9]) == "#é".bytes
  expect decode([0xFE, 0xFF, 0, '#', 4]) == "#\u{FFFD}".bytes
}

test "UTF-16 is known without its mark" {
  expect decode(['<', 0, 'p', 0, '>', 0]) == "<p>".bytes
  expect decode([0, '<', 0, 'p', 0, '>']) == "<p>".bytes
}

test "old encodings, padding and slight damage are still text" {
  expect decode(['c', 'a', 'f', 0xE9]).size == 4
  expect decode(['a', 0, 0, 0, 0]) == "a".bytes
  expect decode(concat(["x".repeat(30), "\u{0}y"])).size == 32
}

type Encoding = bytes | utf8_with_mark | utf16_little | utf16_big

fn encoded(text: Str, encoding: Encoding) -> List<u8> {
  match encoding {
    :bytes => copy text.bytes
    :utf8_with_mark => concat(["\u{FEFF}", text])
    :utf16_little => "\u{FEFF}{text}".char_list().flat_map(c => copy u16(Int(c)).le_bytes()[..])
    :utf16_big => "\u{FEFF}{text}".char_list().flat_map(c => copy u16(Int(c)).be_bytes()[..])
  }
}

test "no padding at either end is part of the text" (encoding: Encoding, before: u8, after: u8) {
  text = each("a", "```\né\n```", "<p>\r\n")
  file = encoded("{text}{"\u{1A}".repeat(each(0, 1, 50))}", encoding)
  expect decode(concat([List.filled(before, u8(0)), file, List.filled(after, u8(0))])) == text.bytes
}

test "binary data is refused" {
  expect decode([0x7F, 'E', 'L', 'F', 2, 1, 1, 0, 0, 3]) fails NotText {}
  expect decode([0, 0, 0]) fails NotText {}
}
