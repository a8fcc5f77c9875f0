import ../analysis { analyze }
import ../helpers as text_helpers { outline, sample }
import ./helpers { layout }

test "the marks in quoted code are defused" {
  expect layout("a `<b>` ``[i]`x`` <code>*y*</code>") == "1:a `?b?` ``?i??x`` <code>?y?</code>"
  expect layout(`\verb|<b>| \verbose<b>o`) == `1:\verb|?b?| \verbose<b>o`
  expect layout("`<pre>`\n`</pre>`") == "1:`?pre?` 2:`?/pre?`"
  text = each("`<b>", "``<b>`", "`a' <b> `c'", "`Bees <b.html>`_")
  expect layout(text) == "1:{text}"
}

// Each way to quote code within a line.
table Quoting     | opening: Str              | closing: Str {
  backtick        | "`"                       | "`"
  two_backticks   | "``"                      | "``"
  element         | "<code>"                  | "</code>"
  capitals        | "<CODE>"                  | "</CODE>"
  mixed_case      | "<Code>"                  | "</Code>"
  with_attributes | `<code class="a" id="b">` | "</code>"
  with_a_tab      | "<code\tclass=a>"         | "</code>"
  verb            | `\verb!`                  | "!"
  starred_verb    | `\verb*!`                 | "!"
}

test "no mark in code that's quoted within a line changes a stretch, or is reported" {
  quoting = each(Quoting.all)
  code = each("<p>x</p>", "[b]x[/b]", "[a](/)", "*a*", `\emph{a}`, "[[a|b]]", "[code]x[/code]")
  lines =
    [code, "x".repeat(code.size)].map(held => "Type {quoting.opening}{held}{quoting.closing}.\n")
  expect analyze(lines[0].repeat(5).bytes.lines()) == analyze(lines[1].repeat(5).bytes.lines())
}

test "a guide that quotes another markup in backticks keeps its label" {
  quotes = "Write `[b]x[/b]` or `<p>x</p>`.\n".repeat(9)
  expect outline("# Tags\n\n{quotes}") == "1-11 markdown"
}

test "so does one that quotes it in <code> with a class, or in a starred \\verb" {
  page = `<p>Write <code class="bb">[b]x[/b] [i]y[/i]</code>`
  expect outline("{sample(:html)}\n{"{page}\n".repeat(3)}") == "1-11 html"
  paper = `Write \verb*|<p>x</p> <p>y</p>|.`
  expect outline("{sample(:latex)}\n{"{paper}\n".repeat(3)}") == "1-5 latex, 6-8 plain"
}
