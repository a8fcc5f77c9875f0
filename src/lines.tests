import server/scenarios
import ./helpers { Form, LineEnd, encoded, report_on, with_files }

test "each kind of line ending gives the same lines" (lengths: List<u8>, ending: LineEnd) {
  written = lengths.map(length => "x".repeat(length % 3))
  text = written.map(line => "{line}{ending.text}").join("")
  expect split(text).map(line => line.utf8_lossy()) == written
}

test "the last line needs no ending" {
  expect split("").size == 0
  expect split("a").size == 1
  expect split(each("a\nb", "a\r\nb", "a\rb")).size == 2
}

test "a stray CR doesn't end a line in a file that has LF" { expect split("a\rb\n").size == 1 }

test "a byte-order mark is dropped, and UTF-16 is converted" {
  expect decode([0xEF, 0xBB, 0xBF, '#']) == "#".bytes
  expect decode([0xFF, 0xFE, '#', 0, 0xE9, 0]) == "#é".bytes
  expect decode([0xFE, 0xFF, 0, '#', 0, 0xE9]) == "#é".bytes
  expect decode([0xFE, 0xFF, 0, '#', 4]) == "#\u{FFFD}".bytes
}

test "UTF-16 is known without its mark" {
  expect decode(['<', 0, 'p', 0, '>', 0]) == "<p>".bytes
  expect decode([0, '<', 0, 'p', 0, '>']) == "<p>".bytes
}

test "old encodings, padding and slight damage are still text" {
  expect decode(['c', 'a', 'f', 0xE9]).size == 4
  expect decode(['a', 0, 0, 0, 0]) == "a".bytes
  expect decode(concat(["x".repeat(30), "\u{0}y"])).size == 32
}

test "no padding at either end is part of the text" (form: Form, before: u8, after: u8) {
  text = each("a", "```\né\n```", "<p>\r\n")
  file = encoded("{text}{"\u{1A}".repeat(each(0, 1, 50))}", form)
  expect decode(concat([List.filled(before, u8(0)), file, List.filled(after, u8(0))])) == text.bytes
}

test "binary data is refused" {
  expect decode([0x7F, 'E', 'L', 'F', 2, 1, 1, 0, 0, 3]) fails NotText {}
  expect decode([0, 0, 0]) fails NotText {}
}

test "a line ends just after its LF, or after its CR in a file with no LF" {
  expect ends("a\nbc\r\n\nd") == [2, 6, 7]
  expect ends("a\rb\r") == [2, 4]
  expect ends("a\rb\n") == [4]
  expect ends(each("", "a")).is_empty()
}

test "a line's end is counted in the file's own bytes" {
  expect ends([0, 0, 0xEF, 0xBB, 0xBF, 'a', '\n', 0]) == [7]
  expect ends([0, 0xFF, 0xFE, 'a', 0, '\n', 0, 0]) == [7]
  expect ends([0xFE, 0xFF, 0, 'a', 0, '\r', 0, 'b']) == [6]
  expect ends([0, 0, 'a', 0, '\n', 0, 'b', 0]) == [6]
  expect ends([0, 0, 0, 'a', 0, '\n', 0, 'b']) == [6]
}

test "half of a character in UTF-16 doesn't end a line" {
  form = each(Form.utf16_little, :utf16_big)
  expect ends(encoded("\u{100}\u{A05}\u{100}\u{10A}\r", form)) == [12]
  expect ends([0xFF, 0xFE, 'a', 0, '\r', 0, '\n']) == [6]
}

// What a file's layout and its lines' ends depend on. 0xD8 starts half of a pair in UTF-16.
table Scrap   | bytes: [u8] {
  zero        | [0]
  feed        | ['\n']
  cr          | ['\r']
  letter      | ['a']
  ctrl_z      | [0x1A]
  surrogate   | [0xD8]
  little_mark | [0xFF, 0xFE]
  big_mark    | [0xFE, 0xFF]
  utf8_mark   | [0xEF, 0xBB, 0xBF]
  little_line | ['a', 0, '\n', 0]
  big_line    | [0, 'a', 0, '\n']
}

test "however damaged a file is, the bytes up to a line's end hold just the lines so far" (
  scraps: List<Scrap>,
) {
  file = scraps.flat_map(scrap => copy scrap.bytes)
  text = decode(file) catch _ { return }
  all_lines = split(text)
  offsets = ends(file)
  expect all_lines.size - 1 <= offsets.size <= all_lines.size
  for at, offset in offsets {
    // The first four bytes of UTF-16 may be all that tells it from other text.
    if offset < leading_zeros(file) + 4 { continue }
    head = to_bytes(file[..offset])
    expect head.last() is some('\n' | '\r')
    expect split(head[leading_zeros(head)..]) == all_lines[..at + 1]
  }
}

test "padding after a file's last line doesn't undo its closing fence" with scenarios {
  text = "# Tags\n\n```\n<div>\n<p>One</p>\n</div>\n```"
  padding = each("\u{0}".repeat(40), "\u{1A}")
  with_files([], () => { expect report_on("{text}{padding}") == report_on(text) })
}
