import ./helpers

fn kinds(text: Str) -> List<Kind> { helpers.kinds(recognize, text) }

test "a heading stands apart, and a script's comment doesn't" {
  expect kinds(each("# Bees\n\nText", "Text\n## Bees\nText")) == [:heading]
  expect kinds("# Bees\n## Queens") == [:crowded_heading, :heading]
  expect kinds("# Count them\nn = 1") == [:crowded_heading]
  expect kinds("# Count\n# them") == [:script_comment, :script_comment]
  expect kinds(each("#!/bin/sh\n# Count", "#!/bin/sh\n\n## Count", "#\n# Count"))
    == [:script_comment]
  expect kinds(each("#1 fan", "#include", "Item # 5", "####### x")).is_empty()
}

test "an underline makes a heading, and a divider doesn't" {
  expect kinds(each("Bees\n====", "Busy bees\n===", "Bées\n----")) == [:underlined_heading]
  expect kinds(each("Bees\n--------------------", "Busy\nbees\n----", "12\n---", "Bob\n--"))
    .is_empty()
}

test "a link has an address" {
  expect kinds(each("[a](http://a.example)", `![a](a.png "A bee")`, "[a](#top)")) == [:link]
  expect kinds(each("![](a.png)", "[Home](/)")) == [:link]
  expect kinds("handlers[i](event.name)").is_empty()
  expect kinds(each("[sic](or so. I think)", "[a](b)", "[a](etc.)", "[a](a.png"))
    == [:stray_bracket]
}

test "a reference counts if it's defined" {
  expect kinds("{each("[x][Bee]", "[bee]", "[bee][]")}\n\n[bee]: /bees")
    == [:resolved_reference, :definition]
  expect kinds("Bees[^1]\n\n[^1]: Mostly") == [:resolved_reference, :definition]
  expect kinds("[x][wasp]\n\n[bee]: /bees") == [:stray_bracket, :definition]
}

test "a table's rule matches its header" {
  expect kinds("| a | b |\n|---|:-:|") == [:table_rule]
  expect kinds("| a | b | c |\n|---|---|").is_empty()
}

test "asterisks are emphasis only if they pair around words" {
  expect kinds(each("*a*", "so **very busy**, yes", "* *a*")) == [:emphasis]
  expect kinds(each("note*", "*****")) == [:stray_asterisk]
  expect kinds(each("2*3*4", "a * b * c", "*.c and *.h", "**a*", "/*a*/"))
    == [:stray_asterisk, :stray_asterisk]
}

test "a list counts once" {
  expect kinds(each("- a\n- b\n- c", "1. a\n   more\n\n2. b")) == [:list]
  expect kinds("- a\ntext\n- b").is_empty()
}

test "code in backticks is a hint, and the marks in it are nothing" {
  expect kinds("Write `*a*` or `[a](a.png)`.") == [:inline_code]
  expect kinds("Write `this' or `that'.").is_empty()
}
