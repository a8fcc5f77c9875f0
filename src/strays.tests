// Stray asterisks and brackets leave a file plain. Some mixes of them with words do spell a real
// structure, so these tests say which, without the recognizers' help.
import random
import server/scenarios { run_command, write_file }
import ./analysis { analyze }
import ./helpers { analyze_text, with_files }
import ./marks { Label }
import ./recognizers/tags
import ./row_reader
import ./scoring

table Scrap    | text: Str {
  asterisk     | "*"
  open_square  | "["
  close_square | "]"
  open_round   | "("
  close_round  | ")"
  open_curly   | "\{"
  close_curly  | "}"
  tag_name     | "b"
  word         | "code"
  number       | "1"
  space        | " "
  comma        | ", "
  line_break   | "\n"
  divider      | "\n\n~~~\n"
}

test "no mix of words, asterisks, brackets and dividers is markup" (scraps: List<Scrap>) {
  text = scraps.map(scrap => scrap.text).join("").repeat(each(1, 20))
  found = analyze_text(text, each(1, 20))
  expect found.labels() == [:plain] and found.examples.is_empty()
}

test "accidental punctuation leaves a file plain" {
  text = each(
    "It costs 2 * 3 pounds* [sic], which is *far* too much [1].\n\n* Or so he says.\n",
    "From: Ann <ann@example.org>\n\n> Is a < b, or b > c?\n\nSee a[i] and x[b].\n",
    "usage: diff <a> <b> [options] <input>\n",
    "#!/bin/sh\n# Counts the\n# bees.\n\n# Start\n\nls *.txt\n",
    "To do:\n\n- **feed** the bees\n- *paint* the hive\n",
  )
  expect analyze_text(text, each(1, 20)).labels() == [:plain]
}

const punctuation: List<Text> = [
  "*",
  "[",
  "]",
  "(",
  ")",
  "\{",
  "}",
  "<",
  ">",
  "|",
  ".",
  "/",
  " ",
  "\n",
]

// Near misses are rare if they're drawn a byte at a time.
const clusters: List<Text> = ["**", "[[", "]]", "](", "[/", "\{\{", "}}", "</", "/>", "/)", ", "]
  + ["\n\{|", "\n|}\n", "\n.. [", "\n\n"]

const words: List<Text> = ["b", "code", "ann", "1", "<b>", "</b>", "<ann>", "[b]", "[/b]", "*b*"]

// Each text also comes in five copies, since one structure may be too few to qualify.
fn drawn_texts(seed: u64, scraps: [Text]) -> List<Text> {
  var rng = random.new(seed), texts = List<Text>()
  for _ in 0..20 {
    text = List.filled_by(rng.between(1, 30), _ => scraps[rng.below(scraps.size)]).join("")
    texts.extend([text, "{text}\n".repeat(5)])
  }

  texts
}

fn markups_at(text: Str, min_points: scoring.MinPoints) -> List<Label> {
  analyze(text.bytes.lines(), min_points).labels().filter(label => label != :plain)
}

// The markups that a text gets by default, or when a single point is enough.
fn markups(text: Str) -> List<Label> { Set.of(markups_at(text, 20) + markups_at(text, 1)).keys() }

test "punctuation with no word in it is never markup" (seed: u64) {
  for text in drawn_texts(seed, punctuation + clusters) {
    expect (text, markups(text)) == (text, [])
  }
}

test "nor is punctuation that has the shape of a link, a table or a footnote" {
  text = each("[](/)", "[*](./)", "\{|\n|}", "\{|\n|*|\n|}", ".. []", ".. [...]", ".. [*]")
  expect markups("Dear Ann,\n\n{"{text}\n".repeat(5)}\nBob\n").is_empty()
}

// Whether the text has each of these parts, one after another.
fn has_in_order(text: Str, parts: [Str]) -> Bool {
  [first, ..] = parts else return true
  text.cut_text(first).1 is some(rest) and has_in_order(rest, parts[1..])
}

fn has_paired_tag(text: Str) -> Bool {
  text.split_text("</").any(closing => {
    name = closing.cut('>').0.trim()
    name.get(0) is some('a'..='z') and has_in_order(text, ["<{name}", ">", "</{name}", ">"])
  })
}

// The least that a text of these scraps needs, to have a structure of this markup.
fn could_be(label: Label, text: Str) -> Bool {
  lines = text.lines()
  match label {
    :html | :xml => has_paired_tag(text)
    :bbcode => has_in_order(text, ["[b]", "[/b]"]) or has_in_order(text, ["[code]", "[/code]"])
    :markdown => lines.any(line => {
      has_in_order(line, ["[", "](", "/", ")"]) or has_in_order(line, ["[", "](", ".", ")"])
    })
    :mediawiki => has_in_order("\n{text}", ["\n\{|", "\n|}"])
      or lines.any(line => has_in_order(line, ["[[", "|", "]]"]))
    :rst => lines.any(line => line.trim_start().starts_with(".. [") and line.has(']'))
    :roff | :latex | :plain => false
  }
}

test "punctuation among words is only markup where it spells a structure" (seed: u64) {
  for text in drawn_texts(seed, punctuation + clusters + words) {
    expect (text, markups(text).filter(label => not could_be(label, text))) == (text, [])
  }
}

test "a form that asks for three dates isn't a web page" {
  expect markups("Born <dd>/<mm>/<yyyy>\nWed <dd>/<mm>/<yyyy>\nDied <dd>/<mm>/<yyyy>\n").is_empty()
}

test "a pattern of words in angle brackets is plain, even if one of them names a tag" {
  name = each("br", "hr", "p", "li", "dt", "dd", "tr", "td", "th", "b", "input")
  joint = each("", "-", "/", ":", ".")
  parts = each(["<{name}>", "<mm>"], ["<yyyy>", "<{name}>"], ["<a1>", "<{name}>", "<a2>"])
  expect markups("Write {parts.join(joint)} here.\n".repeat(each(3, 20))).is_empty()
}

test "but such a word elsewhere in the line takes nothing from a tag" {
  expect markups_at("{each("<p>Run it on <file>", "<li> <file>", "<p>/<br>")}\n".repeat(3), 20)
    == [:html]
}

const speakers: List<Text> = ["Ann", "ann", "Bob", "INFO", "b", "Анна", "Ann Lee", "1"]

// What a speaker may say. The later ones would define a link, if they stood in Markdown.
const remarks: List<Text> = ["", " Fine", "Yes.", " 3:30 at the station", " U.S. troops came."]
  + [" config.ini loaded", " 3:30", " http://a.example/b", " a.txt (the new one)", " #1 \"fan\""]

test "no chat is markup, whoever says what" (said: List<(u8, u8)>) {
  margin = each("", "  ", "\n")
  chat = said.map(((who, what)) => {
    "{margin}[{speakers[who % speakers.size]}]:{remarks[what % remarks.size]}\n"
  })

  expect markups(chat.join("").repeat(each(1, 5))).is_empty()
}

test "nor is one in which others name a speaker, or quote her" {
  reply = each("[Bob]: Thanks, [Ann]", "> [Ann]: Fine", "* [Ann] waves")
  chat = "[Ann]: Hello\n[Ann]:{each(remarks)}\n{reply}\n[Ann]: See you\n{reply}\n"
  expect markups(chat).is_empty()
}

type LoneName = br | hr | p | li | dt | dd | tr | td | th

// What may come before a tag and after it in its line, and whether a sentence would have it there.
table Before        | is_in_sentence: Bool | text: Str {
  word              | true                 | "Use "
  tab               | true                 | "Use\t"
  comma             | true                 | "If so, "
  other_alphabet    | true                 | "Тег "
  placeholder       | true                 | "Run <file> "
  far_word          | true                 | "Use {"-".repeat(2000)} "
  example_and_space | true                 | "Use [php]a\nb[/php] "
  nothing           | false                | ""
  indenting         | false                | "  "
  bullet            | false                | "- "
  no_space          | false                | "Use"
  full_stop         | false                | "So it is."
  line_above        | false                | "Use\n "
  example           | false                | "Use [php]a[/php]"
}

table After  | is_in_sentence: Bool | text: Str {
  comma      | true                 | ","
  full_stop  | true                 | "."
  word       | true                 | " here"
  tab        | true                 | "\t(here)"
  nothing    | false                | ""
  spaces     | false                | "  "
  no_space   | false                | "here"
  semicolon  | false                | "; here"
  line_below | false                | " \nhere"
  example    | false                | "[php]a[/php] here"
}

fn html_qualifies(text: Str) -> Bool {
  split = row_reader.split(text.bytes.lines())
  scoring.qualifies(tags.recognize(split.rows, split.comments), :html, 20)
}

test "a tag that needs no partner can make a page just if it isn't named in a sentence" (
  name: LoneName,
) {
  (before, after) = (each(Before.all), each(After.all))
  (tag, is_bare) = each(
    ("<{name.name}>", true),
    ("<{name.name.upper_ascii()} />", true),
    ("<{name.name} nowrap>", false),
    ("<{name.name} class=a>", false),
  )
  is_named = is_bare and before.is_in_sentence and after.is_in_sentence
  expect html_qualifies("{before.text}{tag}{after.text}\n".repeat(3)) == not is_named
}

test "no number of sentences that name tags makes a letter markup" (named: List<(LoneName, u8)>) {
  endings = [", and", ".", " for that.\n", ".\n\n"]
  text = named.map(((name, pick)) => " use <{name.name}>{endings[pick % endings.size]}").join("")
  expect markups("Dear Ann,\n\n{text.repeat(each(1, 20))}\nBob\n").is_empty()
}

test "but in a page, such tags still hold their lines for it" {
  verses = "Roses are red <br> and so\n\n".repeat(20)
  expect analyze("<h1>Bees</h1>\n\n{verses}".bytes.lines()).labels() == [:html]
  expect markups_at("Use <p> here </p>\n", 20) == [:html]
}

test "everyday angle brackets, bars, dots and slashes leave a file plain" {
  line = each(
    "If a < b and b > c, then x <> y, or 1 << 2 >> 3.",
    "Write to <ann@example.org> or see <http://example.org/b>.",
    "usage: hive <file> [-a|-b] [<b>|<i>]... <dir/> | less",
    "| Ann | 3 | [sic] |",
    "See a[i](x.y), m[[i]] and [1] (p. 3/4).",
    "... and so on ... [and/or] ./run ../*.c /* so */",
    "That's all </b> [/b] </rant> |} }}",
    "<<< Ann >>> <-- here --> <3 </3",
  )
  expect markups("{line}\n".repeat(each(1, 20))).is_empty()
}

test "tags that are named in sentences don't make a web page, and others do" with scenarios {
  with_files([], () => {
    write_file(
      "letter",
      "Hi Ann,\n\nYou only need three tags. Use <p> for a paragraph, <br> for a\n"
        + "line break, and <hr> for a rule across the page.\n\nBob\n",
    )
    write_file("usage", "Usage: frob <p> <dt> <p>\n\nThe port is <p>, and the time step is <dt>.\n")
    write_file(
      "old",
      "The hive was moved in spring.<p>\nWe counted the frames <p>\n<p>The queen was well.\n",
    )
    write_file(
      "poem",
      "<h1>Bees</h1>\nRoses are red <br> violets are blue <br> bees are busy <br> and so are you\n",
    )
    expect run_command("--brief letter usage old poem").stdout
      == "letter: plain\nusage: plain\nold: html\npoem: html\n"
  })
}

test "a chat or a log isn't Markdown, and links and footnotes still are" with scenarios {
  chat = "[Ann]: Are you coming?\n[Bob]: Yes. When?\n[Ann]: 3:30 at the station\n[Bob]: Fine\n"
    + "[Ann]: See you there\n"
  with_files([], () => {
    write_file("chat", chat)
    write_file("short", chat.replace(" at the station", ""))
    write_file(
      "log",
      "[INFO]: Starting up\n[INFO]: config.ini loaded\n[INFO]: Ready\n"
        + "Lines with [INFO] are harmless, and [INFO] is the default.\n",
    )
    write_file(
      "page",
      "Read [the guide] and [the rules].\n\n[the guide]: http://a.example/b \"The guide\"\n"
        + "[the rules]: rules.html (The rules)\n",
    )
    write_file(
      "notes",
      "Bees dance.[^1] They also hum.[^2]\n\n[^1]: So we were told.\n[^2]: We heard them.\n",
    )
    expect run_command("--brief chat short log page notes").stdout
      == "chat: plain\nshort: plain\nlog: plain\npage: markdown\nnotes: markdown\n"
  })
}
