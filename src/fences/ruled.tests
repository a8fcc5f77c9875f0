import ../helpers as text_helpers { embedded, line_count, outline, sample, with_indent }
import ./helpers { examples, layout, line_ranges }

test "a ruled fence is one row, without its example" {
  expect layout("a\n```html\nb\n\nc\n```\nd") == "1:a 2-6: 7:d"
  expect examples("a\n```html\nb\n\nc\n```\nd") == "```html(b||c)"
  expect examples("Like so:\n~~~\nb\n~~~") == "~~~(b)"
  expect examples("> ```\n> b\n> ```") == "```(b)"
}

test "only a rule that's as long, bare and no deeper closes a fence" {
  expect examples("````\n```\n~~~~\n````x\n    ````\n`````") == "```(```|~~~~|````x|    ````)"
}

test "an unclosed fence hides nothing, and later ones are still found" {
  expect layout("````\na\n```\nb\n```") == "1:```` 2:a 3-5:"
}

test "a fence ends at the first later rule that's as long, whatever came before" (
  drawn: List<(u8, Bool)>,
) {
  rules = drawn.map(((pick, is_quoted)) => (3 + pick % 4, is_quoted))
  var expected = List<(Int, Int)>(), free = 0
  for at, (length, is_quoted) in rules {
    if at < free { continue }
    held =
      rules[at + 1..].find_where(rule => rule.0 >= length and rule.1 == is_quoted) else continue
    expected.push((at, at + 1 + held))
    free = at + 2 + held
  }

  text = rules.map(rule => "{if rule.1 { "> " } else { "" }}{"`".repeat(rule.0)}\n").join("")
  expect line_ranges(text) == expected
}

// Where a fence may stand: what comes before its opening rule, and before each later line.
table Container  | opening: Str     | margin: Str {
  top_level      | ""               | ""
  indented       | "  "             | ""
  below_a_list   | "- a\n"          | ""
  on_a_bullet    | "- "             | "  "
  in_an_item     | "- a\n  "        | "  "
  in_a_step      | "1. a\n\n   "    | "   "
  deep_in_a_step | "1. a\n\n     "  | "   "
  after_a_tab    | "-\ta\n\n\t"     | "\t"
  in_a_note      | "!!! note\n    " | "    "
  quotation      | "> "             | "> "
  reply          | "> > "           | "> > "
  quoted_item    | "> - "           | ">   "
}

test "a rule closes a fence just if it's in the same quotation, and under four columns deeper" {
  container = each(Container.all)
  rule = each("```", "~~~")
  margin = container.margin
  (inner, closes) = each(
    (margin, true),
    ("{margin}   ", true),
    ("{margin}    ", false),
    ("{margin}\t\t", false),
    ("{margin}> ", false),
    ("{margin}- ", false),
    (margin.replace(">", " "), not margin.has('>')),
  )
  first = container.opening.count("\n")
  text = "{container.opening}{rule} sh\n{inner}{rule}\n{margin}a\n{margin}{rule}"
  expect line_ranges(text) == [(first, first + if closes { 1 } else { 3 })]
}

test "a fence in a list or a quotation is closed by its own rule, and by no other" {
  page = with_indent(sample(:html))
  (text, examples) = each(
    ("1. Type:\n   ```\n\n{page}    ```\n", "6-15 html"),
    ("- Type:\n\n    ```\n    > ```\n{page}    ```\n", "7-16 html"),
    ("> ```\n> Cut off\n\n```\n{page}```\n", "8-16 html"),
  )
  guide = "# Guide\n\n## Steps\n\n{text}"
  expect (outline(guide), embedded(guide)) == ("1-{line_count(guide)} markdown", examples)
}
