import ../marks { Label }
import ../row_reader

fn marks_in(text: Str) -> List<Mark> {
  split = row_reader.split(text.bytes.lines())
  recognize(split.rows, split.comments)
}

fn kinds(text: Str) -> List<Kind> {
  marks_in(text).sorted_by(mark => mark.row).map(mark => mark.kind)
}

fn labels(text: Str) -> List<Label> {
  marks_in(text).map(mark => mark.label).sorted_by(label => Int(label))
}

test "tags pair up, in any case and across lines" {
  expect kinds(each("<p>x</P>", "<div\n  class='a'\n>\n\nx</div\n>", "<order>1</order>"))
    == [:paired_block_tag, :paired_block_tag]
  expect kinds("<b>x</b>") == [:paired_inline_tag, :paired_inline_tag]
  expect kinds("</b> <b>") == [:unpaired_tag, :placeholder]
}

test "some tags need no partner" {
  expect kinds(each("<br>", "<br />", "<hr noshade>", "<img src=a.png>", "<HTML>", "<leg n='1'/>"))
    == [:lone_tag]
  expect kinds(each("<!DOCTYPE html>", "<?xml version='1.0'?>")) == [:declaration]
  expect kinds("<!-- a\n\nb -->") == [:comment]
}

test "angle brackets in prose and code count for nothing" {
  expect kinds(each("cp <input>", "List<T>", "#include <stdio.h>", "the <html> tag"))
    == [:placeholder]
  expect kinds(each("<ann@example.org>", "<http://example.org/>", "if a <b and b and c> d", "a <b"))
    .is_empty()
}

test "a link to an anchor is resolved if the anchor exists" {
  expect kinds(`<a href="#top">x</a><h1 id="top">y</h1>`).has(:resolved_reference)
  expect kinds(`<a href="#end">x</a><h1 id="top">y</h1>`).has(:unresolved_reference)
}

test "the outermost element decides between HTML and XML" {
  expect labels("<item><title>x</title></item>") == [:xml, :xml, :xml, :xml]
  expect labels("<ref>x</ref>") == [:mediawiki, :mediawiki]
  expect labels("<div><svg>x</svg></div>") == [:html, :html, :html, :html]
  expect labels("<?xml version='1.0'?>\n<html></html>") == [:html, :html, :html]
  expect labels("<?xml version='1.0'?>\n<rss><title>cut</title>") == [:xml, :xml, :xml, :xml]
}

test "a declared root holds its document, even after a comment or if it was cut off" {
  expect labels("<?xml version='1.0'?>\n<!-- a -->\n<rss><title>cut</title>")
    .all(label => label == :xml)
  expect labels("<!DOCTYPE article>\n<article><title>a</title></article>")
    .all(label => label == :xml)
  expect labels("<!DOCTYPE html>\n<title>a</title>").all(label => label == :html)
}

// What may stand between a document's first line and its root.
table Prolog   | text: Str {
  comment      | "<!-- a -->\n"
  long_comment | "<!--\n a\n\n b\n-->\n"
  instruction  | "<?hive a?>\n"
  entity       | "<!ENTITY a 'b'>\n"
  blank        | "\n"
}

test "all of a document's prolog has the label of its kind" (prolog: List<Prolog>) {
  (start, root, expected) = each(
    ("<?xml version='1.0'?>", "rss", Label.xml),
    ("<!DOCTYPE article>", "article", Label.xml),
    ("<!DOCTYPE html>", "html", Label.html),
  )
  text = "{start}\n{prolog.map(part => part.text).join("")}<{root}><title>a</title></{root}>"
  expect labels(text).filter(label => label != expected).is_empty()
}
