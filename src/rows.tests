// The rows, as in "1:a 2-3: 4:b".
fn layout(text: Str) -> Text {
  split(text.bytes.lines()).rows
    .map(row => {
      last = if row.last_line > row.first_line { "-{row.last_line}" } else { "" }
      "{row.first_line}{last}:{row.text.utf8_lossy()}"
    })
    .join(" ")
}

// Each fence's marker, language and body, as in "```html(a|b)".
fn examples(text: Str) -> Text {
  split(text.bytes.lines()).fences
    .map(((_, fence)) => {
      body = fence.body.map(line => line.utf8_lossy()).join("|")
      "{fence.marker}{fence.language else ""}({body})"
    })
    .join(" ")
}

test "blank lines share a row" { expect layout("a \n\n \nb") == "1:a 2-3: 4:b" }

test "a ruled fence is one row, without its example" {
  expect layout("a\n```html\nb\n\nc\n```\nd") == "1:a 2-6: 7:d"
  expect examples("a\n```html\nb\n\nc\n```\nd") == "```html(b||c)"
  expect examples("Like so:\n~~~\nb\n~~~") == "~~~(b)"
  expect examples("> ```\n> b\n> ```") == "```(b)"
}

test "only a rule that's as long, bare and no deeper closes a fence" {
  expect examples("````\n```\n~~~~\n````x\n    ````\n`````") == "```(```|~~~~|````x|    ````)"
}

test "an unclosed fence hides nothing, and later ones are still found" {
  expect layout("````\na\n```\nb\n```") == "1:```` 2:a 3-5:"
}

test "tildes that underline or divide aren't fences" {
  expect examples(each("Bees\n~~~~\na\n\nAnts\n~~~~", "~~~~~~~~~~\na\n~~~~~~~~~~")) == ""
}
