import ./fences/helpers { examples, layout }

test "blank lines share a row" { expect layout("a \n\n \nb") == "1:a 2-3: 4:b" }

test "the first fence to open holds any others" {
  expect examples("<pre>\n```\n</pre>\n```") == "<pre>(|```|)"
  expect examples("```\n<pre>\n```\n</pre>") == "```(<pre>)"
}

test "a block that leaves a fence open is text, with any other fences in it" {
  text = "Like so:\n\n    a [code]b[/code]\n\n    [php] <pre>c\nd</pre> e\n\n    f"
  expect layout(text) == "1:Like so: 2: 3:    a 4: 5-6:    [php]   e 7: 8:    f"
  expect examples(text) == "[code](b) <pre>(c|d)"

  // The search for the second one's closing mark mustn't hide the first.
  expect examples("Like so:\n\n    [php]a[/php]\n    [php] <pre>\n</pre>") == "[php](a) <pre>(|)"
}

test "a mark that would open no fence at the margin opens none in a block" {
  shown = each("use the <pre> tag", "`<pre>`", "[code]<pre>[/code]", "Like so::\n\n      <pre>")
  expect examples("Like so:\n\n    {shown}\nText\n<pre>a</pre>")
    == "indented({shown.replace("\n\n    ", "||")}) <pre>(a)"
}

test "backticks that reach out of a block in a list keep only the item's margin off their text" {
  expect examples("1. Type:\n\n       ```\n   a\n     b\n   ```") == "```(a|  b)"
}

test "an indented request only opens a fence in a block, and only closes such a fence" {
  expect examples("a\n    .EX\nb\n.EE") == ""
  expect examples(".EX\na\n    .EE\n.EE") == ".EX(|a|    .EE|)"
  expect examples(".EX\nLike so:\n\n    .EX\na\n    .EE") == ".EX(|a|    )"
}
