import ../helpers as text_helpers { Company, analyze_text, embedded, marks_in, outline }
import ../marks { Label }
import ./helpers

fn kinds(text: Str) -> List<Kind> { helpers.kinds(recognize, text) }

test "a heading stands apart, and a script's comment doesn't" {
  expect kinds(each("# Bees\n\nText", "Text\n## Bees\nText")) == [:heading]
  expect kinds("# Bees\n## Queens") == [:crowded_heading, :heading]
  expect kinds("# Count them\nn = 1") == [:crowded_heading]
  expect kinds("# Count\n# them") == [:script_comment, :script_comment]
  expect kinds(each("#!/bin/sh\n# Count", "#!/bin/sh\n\n## Count", "#\n# Count"))
    == [:script_comment]
  expect kinds(each("#1 fan", "#include", "Item # 5", "####### x")).is_empty()
}

test "an underline makes a heading, and a divider doesn't" {
  expect kinds(each("Bees\n====", "Busy bees\n===", "Bées\n----")) == [:underlined_heading]
  expect kinds(each("Bees\n--------------------", "Busy\nbees\n----", "12\n---", "Bob\n--"))
    .is_empty()
}

test "a link has an address" {
  expect kinds(each("[a](http://a.example)", `![a](a.png "A bee")`, "[a](#top)")) == [:link]
  expect kinds(each("![](a.png)", "[Home](/)")) == [:link]
  expect kinds("handlers[i](event.name)").is_empty()
  expect kinds(each("[sic](or so. I think)", "[a](b)", "[a](etc.)", "[a](a.png"))
    == [:stray_bracket]
}

test "a reference counts if it's defined" {
  expect kinds("{each("[x][Bee]", "[bee]", "[bee][]")}\n\n[bee]: /bees")
    == [:resolved_reference, :definition]
  expect kinds("Bees[^1]\n\n[^1]: Mostly") == [:resolved_reference, :definition]
  expect kinds("[x][wasp]\n\n[bee]: /bees") == [:stray_bracket, :definition]
}

// What may follow an address, and whether that's nothing or a title.
table Tail      | is_title: Bool | text: Str {
  nothing       | true           | ""
  double_quotes | true           | ` "Busy bees"`
  single_quotes | true           | "\t'Busy bees'"
  brackets      | true           | "  (Busy bees)"
  wrapped_title | true           | ` "Busy`
  word          | false          | " loaded"
  late_title    | false          | ` is "busy"`
  address       | false          | " /ants"
}

test "a link is defined just by an address, with at most a title after it" {
  (target, is_address) = each(("/bees", true), ("<b.html>", true), ("3:30", true), ("bees", false))
  tail = each(Tail.all)
  rest = "{each("", " ", "\t")}{target}{tail.text}"
  expect kinds("[bee]\n\n{each("", "  ")}[bee]:{rest}")
    == if is_address and tail.is_title {
      [:resolved_reference, :definition]
    } else {
      [:stray_bracket, :stray_bracket]
    }

  expect kinds("Bees[^1]\n\n[^1]:{rest}") == [:resolved_reference, :definition]
}

test "a name and a colon are a reference anywhere but at the start of a line" {
  expect kinds("{each("", "  ")}[bee]:{each("", " busy")}\n[bee]: /bees")
    == [:stray_bracket, :definition]
  expect kinds("{each("See [bee]: busy", "[bee] : busy")}\n[bee]: /bees")
    == [:resolved_reference, :definition]
  expect kinds("[bee]: see [bee]\n[bee]: /bees")
    == [:stray_bracket, :resolved_reference, :definition]
}

test "a table's rule matches its header" {
  expect kinds("| a | b |\n|---|:-:|") == [:table_rule]
  expect kinds("| a | b | c |\n|---|---|").is_empty()
}

test "asterisks are emphasis only if they pair around words" {
  expect kinds(each("*a*", "so **very busy**, yes", "* *a*")) == [:emphasis]
  expect kinds(each("note*", "*****")) == [:stray_asterisk]
  expect kinds(each("2*3*4", "a * b * c", "*.c and *.h", "**a*", "/*a*/"))
    == [:stray_asterisk, :stray_asterisk]
}

test "a list counts once" {
  expect kinds(each("- a\n- b\n- c", "1. a\n   more\n\n2. b")) == [:list]
  expect kinds("- a\ntext\n- b").is_empty()
}

test "code in backticks is a hint, and the marks in it are nothing" {
  expect kinds("Write `*a*` or `[a](a.png)`.") == [:inline_code]
  expect kinds("Write `this' or `that'.").is_empty()
}

test "a script's comments aren't headings, in a post or with a space in its first line" {
  comments = "\n\n# Start\n\nls\n\n# End\n\nls\n"
  expect embedded("[code]\n#!/bin/sh{comments}[/code]") == "1-11 plain"
  expect outline("#! /bin/sh{comments}") == "1-9 plain"
}

test "a C header doesn't become Markdown by indenting the code below its # lines" {
  expect outline(
    "struct a \{\n# if A\n    int a;\n# else\n    long a;\n# endif\n\n# if B\n    int b;\n};\n"
  ) == "1-10 plain"
}

type Code = comment | statement | blank

test "indenting a program's statements never gives it a markup" (code: List<Code>) {
  labels = ["", "    "].map(margin => {
    text = code.map(line => match line {
      :comment => "# step\n{margin}run();\n"
      :statement => "{margin}run();\n"
      :blank => "\n"
    })

    analyze_text(text.join("")).labels()
  })

  expect labels == [[Label.plain], [Label.plain]]
}

test "a # line just above a block is a heading just if the file has another Markdown structure" (
  company: List<Company>,
) {
  text = "# Usage\n    <p>x</p>\n\n{company.map(other => "{other.text}\n\n").join("")}"
  first = marks_in(text).first_where(mark => mark.line == 1)
  expect first?.kind
    == if company.any(other => other.is_structure) { :heading } else { :crowded_heading }
}
