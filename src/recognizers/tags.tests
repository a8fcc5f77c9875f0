import ../row_reader

fn kinds(text: Str) -> List<Kind> {
  split = row_reader.split(text.bytes.lines())
  recognize(split.rows, split.comments).sorted_by(mark => mark.row).map(mark => mark.kind)
}

test "tags pair up, in any case and across lines" {
  expect kinds(each("<p>x</P>", "<div\n  class='a'\n>\n\nx</div\n>", "<order>1</order>"))
    == [:paired_block_tag, :paired_block_tag]
  expect kinds("<b>x</b>") == [:paired_inline_tag, :paired_inline_tag]
  expect kinds("</b> <b>") == [:unpaired_tag, :placeholder]
}

test "some tags need no partner" {
  expect kinds(each("<br>", "<br />", "<hr noshade>", "<img src=a.png>", "<HTML>", "<leg n='1'/>"))
    == [:lone_tag]
  expect kinds(each("<!DOCTYPE html>", "<?xml version='1.0'?>")) == [:declaration]
  expect kinds("<!-- a\n\nb -->") == [:comment]
}

test "angle brackets in prose and code count for nothing" {
  expect kinds(each("cp <input>", "List<T>", "#include <stdio.h>", "the <html> tag"))
    == [:placeholder]
  expect kinds(each("<ann@example.org>", "<http://example.org/>", "if a <b and b and c> d", "a <b"))
    .is_empty()
}

test "a link to an anchor is resolved if the anchor exists" {
  expect kinds(`<a href="#top">x</a><h1 id="top">y</h1>`).has(:resolved_reference)
  expect kinds(`<a href="#end">x</a><h1 id="top">y</h1>`).has(:unresolved_reference)
}
