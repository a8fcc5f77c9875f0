// Turns what a fence holds into the text that its reader would see.

pub type Display =
  | literal   // just as it's written
  | program   // the same, but XHTML puts it in CDATA
  | entities  // with "&lt;" and its kin decoded
  | element   // decoded too, and its real tags only color it

// An element may hold a second fence, as <pre><nowiki> does. That one decides, and is no part of
// the example.
pub fn Display.apply(self, take body: List<List<u8>>) -> List<List<u8>> {
  match self {
    :literal => body
    :entities => body.map(line => decoded(line))
    :program | :element if holds(body, "<![CDATA[") => without(body, "<![CDATA[", "]]>")
    :element if holds(body, "<nowiki>") =>
      without(body, "<nowiki>", "</nowiki>").map(line => decoded(line))
    :element if is_escaped(body) => body.map(line => decoded(without_tags(line)))
    :program | :element => body
  }
}

fn holds(body: [List<u8>], mark: Str) -> Bool { body.any(line => line.contains(mark)) }

fn without(body: [List<u8>], opening: Str, closing: Str) -> List<List<u8>> {
  body.map(line => line.replace(opening, "").replace(closing, ""))
}

// Otherwise its tags are taken for the example's own, since authors often paste them as they are.
fn is_escaped(body: [List<u8>]) -> Bool {
  body[0].trim_start().starts_with_no_case_ascii("<code") or holds(body, "&lt;")
}

fn decoded(line: [u8]) -> List<u8> {
  line.replace("&lt;", "<").replace("&gt;", ">").replace("&quot;", "\"").replace("&amp;", "&")
}

fn without_tags(line: [u8]) -> List<u8> {
  var text = List<u8>(), is_in_tag = false
  for byte in line {
    if byte == '<' { is_in_tag = true }
    if not is_in_tag { text.push(byte) }
    if byte == '>' { is_in_tag = false }
  }

  text
}
