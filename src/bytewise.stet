// Small helpers for reading marks out of a line.

pub const letters = ascii_set_where(c => c is 'a'..='z' | 'A'..='Z')
pub const digits = ascii_set("0123456789")
pub const spaces = ascii_set(" \t")

// The two ends of an inline mark are looked for only this far apart, which keeps a huge line of
// unpaired marks from taking quadratic time.
pub const max_inline_bytes = 1000

// The part of a line, from `at` on, in which an inline mark may end.
pub fn ahead(line: [u8], at: Int) -> [u8] { line[at..].first_items(max_inline_bytes) }

// The part of a line, before `at`, in which an inline mark may start.
pub fn behind(line: [u8], at: Int) -> [u8] { line[..at].last_items(max_inline_bytes) }

// Whether there's a letter or a digit at this position, which may be outside the line.
pub fn is_word_at(line: [u8], at: Int) -> Bool {
  line.get(at) is some(byte) and (byte.is_letter() or byte.is_digit())
}

// Any byte outside ASCII may be part of a word.
pub fn is_word_byte(byte: u8) -> Bool { byte.is_letter() or byte.is_digit() or byte >= 0x80 }

pub fn has_word(text: [u8]) -> Bool { text.any(is_word_byte) }

pub fn has_letter(text: [u8]) -> Bool { text.any(byte => byte.is_letter() or byte >= 0x80) }

pub fn starts_with_word(text: [u8]) -> Bool { has_word(text.first_items(1)) }

// How long a title is, for its underline. The later bytes of a UTF-8 character don't count.
pub fn title_length(title: [u8]) -> Int { title.count(byte => byte is not 0x80..=0xBF) }

// How many times the byte at `at` comes in a row.
pub fn run_length(line: [u8], at: Int) -> Int {
  line[at..].find_where(byte => byte != line[at]) else (line.size - at)
}

// Makes a set from names that have spaces between them.
pub fn name_set(names: Str) -> Set<List<u8>> { Set.of(names.words().map(name => copy name.bytes)) }
