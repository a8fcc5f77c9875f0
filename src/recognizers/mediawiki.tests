import ./helpers

fn kinds(text: Str) -> List<Kind> { helpers.kinds(recognize, text) }

test "a heading has as many signs on each side" {
  expect kinds(each("== Bees ==", "===Bees===")) == [:heading]
  expect kinds(each("== Bees", "== Bees ===", "====", "== a == b ==", "====== Log ======"))
    .is_empty()
}

test "links and emphasis are closed" {
  expect kinds(each("[[Bee|bees]]", "[[Category:Bees]]", "[http://a.example Bees]")) == [:link]
  expect kinds("a [[bee]]") == [:bare_page_link]
  expect kinds(each("''a''", "'''a'''")) == [:emphasis]
  expect kinds(each("x[[1]]", "if [[ -f a ]]", "[[bee]", "[http://a.example]", "''a", "a = ''"))
    .is_empty()
}

test "tables and templates pair up across lines" {
  expect kinds("\{| border=1\n| a\n|}") == [:table_rule]
  expect kinds(each("\{| border=1\n|}", "\{|\n| é\n|}")) == [:table_rule]
  expect kinds("\{\{Infobox\n| a = \{\{b}}\n}}") == [:template, :template]
  expect kinds(each("\{\{a", "}}", "|}")).is_empty()
}
