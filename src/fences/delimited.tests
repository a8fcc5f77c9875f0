import ../helpers as text_helpers { embedded, outline, sample }
import ../row_reader
import ./helpers { examples, layout }

test "a delimited fence leaves the text on either side of it" {
  expect layout("a[code]b\nc[/CODE]d[code]e[/code]\nf") == "1-2:a d 3:f"
  expect examples("a[code=html]b\nc[/CODE]d[code]e[/code]") == "[code]html(b|c) [code](e)"
  expect examples("<a><![CDATA[<b>]]></a>") == "<![CDATA[(<b>)"
  expect examples("<code>\na\n</code>") == "<code>(|a|)"
}

test "any white space may stand in a fence's tags, even a line break" {
  name =
    each("pre", "xmp", "script", "style", "programlisting", "nowiki", "syntaxhighlight", "source")
  first = each(" ", "\t", "\n", "\n  ")
  second = each("", " ", "\n")
  third = each("", "\t", "\n  ")
  opening = `<` + name + first + `lang="c"` + second + ">"
  text = "a{opening}b\nc</{name}{third}>d"
  expect examples(text) == "<{name}>c(b|c)"
  expect layout(text) == "1-{text.count("\n") + 1}:a d"
  expect row_reader.split(text.bytes.lines()).fences[0].1.body_line == opening.count("\n")
}

test "a tag that's broken off is no fence's" {
  expect examples(each("<pre\n\n>a</pre>", "<pre\n<b>a</pre>", "<pre>a</pre\n", "<pre\n/>a</pre>"))
    == ""
  expect examples("<script\n  src=a\n></script>") == ""
}

test "an example is embedded even if its tags are wrapped, as DocBook's tools wrap them" {
  text = "<P>Type:</P><PRE\nCLASS=\"SCREEN\"\n>{sample(:bbcode).repeat(2)}</PRE\n><P>Post it.</P>"
  expect (outline(text), embedded(text)) == ("1-10 html", "1-10 bbcode")
}

test "roff's fences start their lines" {
  expect examples(".nf\na .fi\n.find\n.fi") == ".nf(|a .fi|.find|)"
  expect examples(each("a .EX\nb\n.EE", ".ex\nb\n.ee")) == ""
}
