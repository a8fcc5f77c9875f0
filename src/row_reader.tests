import ./fences/helpers { examples, layout }

test "blank lines share a row" { expect layout("a \n\n \nb") == "1:a 2-3: 4:b" }

test "the first fence to open holds any others" {
  expect examples("<pre>\n```\n</pre>\n```") == "<pre>(|```|)"
  expect examples("```\n<pre>\n```\n</pre>") == "```(<pre>)"
}
