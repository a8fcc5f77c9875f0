# Reviews

## 2027-01-09, of b1424af: eight bugs

**Tried:** about 10,000 real documents; the markups pasted into each other, and cut short; ordinary text
that resembles marks; other encodings and line ends; odd paths, links and closed streams; bad values of
N; and the program's output as its input. 40,000 generated files were judged at N of 1, 9, 20 and 45,
and sorted at 1 and 20. None crashed it, and the pieces always joined to give their file and matched its
report. Of 5,000 repetitive files of up to about 400 KB, none took over 2.5 seconds.
**Not tried:** a file that's really larger than the machine's memory. I stopped a sparse one at 6 GB.

### Bugs, worst first
Each input is a shell command whose output is piped to the program. Except in 5, it exits with 0.

**1. A document that was cut off swallows what follows it, up to the last tag in the file.**

    letter() { yes 'Dear Ann, a line of a letter.' | head -100; }
    printf '<?xml version="1.0"?>\n<feed>\n<entry>a</entry>\n<entry>b\n\n'; letter
    printf '\n<!DOCTYPE html>\n<html>\n<body><p>Hello</p></body>\n</html>\n'

- Right: XML, plain and HTML, as it says once `</entry></feed>` is put back. The spec asks for each change
  of convention, and recovered files are often cut short.
- Got: `lines 1-110: xml, score 152`. A sort puts the letter and the whole web page in `xml/000001.xml`.
- A placeholder is enough. `printf '<html>\n<body>\n<p>Hello</p>\n<p>It was cut he\n\n'; letter` gives HTML
  and then plain. Add the line `Type copy <file> to start.`, and all 106 lines are HTML.

**2. One time of day or file name turns a chat or a log into Markdown.**

    printf '[Ann]: Are you coming?\n[Bob]: Yes. When?\n[Ann]: 3:30 at the station\n[Bob]: Fine\n[Ann]: See you there\n'

- Right: plain, by the spec and rule 3 in NOTES.md. `[Ann]: 3:30 at the station` defines no link in
  Markdown, since other words follow the address. With `At 3:30` it does say plain.
- Got: `markdown, score 34`, with two resolved references.
- So is `printf '[INFO]: Starting up\n[INFO]: config.ini loaded\n[INFO]: Ready\n'`. An interview of 30
  `[Q]:` and `[A]:` pairs scores 452 once one more answer is `[A]: U.S. troops came.`

**3. The block after `::` isn't an example if the `::` ends a directive's or a footnote's first line.**

    printf 'Title\n=====\n\n.. note:: Write it like this::\n\n      <div>\n      <p>Hello</p>\n      </div>\n\nMore\n====\n'

- Right: all `rst`, with HTML embedded at lines 6-8. NOTES.md lists the block after `::` as a fence, and
  rule 2 holds for it. That's the answer if `Write it like this::` is moved down into the note's body.
- Got: `rst` at 1-5, `html` at 6-9 and `markdown` at 10-11, and no example. A sort makes three pieces.
  Take the angle brackets out of the example and it's all `rst`, so the example changes a label outside it.
- `.. [1] Do this::` does the same.

**4. Other spellings of listed fences aren't fences.**

    printf '%s\n' '\documentclass{article}' '\begin{document}' '\begin{verbatim*}' '<div>' '<p>a</p>' \
      '<p>b</p>' '<p>c</p>' '</div>' '\end{verbatim*}' '\end{document}'
    printf '.Dt A 1\n.Sh NAME\n.Bd -offset indent -literal\n<div>\n<p>a</p>\n<p>b</p>\n</div>\n.Ed\n.Sh MORE\n'

- Right: all LaTeX, and all roff, each with HTML embedded, by the spec and rule 2. That's the answer
  without the stars, or with `-literal` first. `\verb*` is known already.
- Got: an `html` stretch at lines 4-8, and at 4-7, and no example.
- `[code lang="html"]`, and `..  code-block:: html` with two spaces, do the same.

**5. UTF-16 with no byte-order mark is refused unless its first two characters are ASCII.**

    printf 'Déjà vu.\n\n[b]Hello[/b]\n' | iconv -f utf8 -t utf-16le

- Right: `bbcode`, as it is with `Deja`. NOTES.md says that UTF-16 is read, and that text may be in any
  alphabet. A sort's own later pieces of UTF-16 have no mark.
- Got: `not a text file`, and exit code 1. A sort puts it in `other/000001.bin`. The same goes for
  big-endian, and for a text that starts with `Привет`.

**6. Underlined titles are missed in Japanese, and in DOS Cyrillic.**

    printf 'インストール\n~~~~~~~~~~~~\n\n本文。\n\nよくある質問\n~~~~~~~~~~~~\n\n本文。\n'
    printf 'Установка\n~~~~~~~~~\n\nТекст.\n\nВопросы\n~~~~~~~\n\nТекст.\n' | iconv -f utf8 -t cp866

- Right: `rst, score 20`, as for English titles, and for the second in UTF-8. NOTES.md allows any alphabet,
  and any encoding that extends ASCII. reStructuredText needs two tildes below each wide character.
- Got: `plain`, and `there are no marks`. Dashes are missed too, but `=` works.

**7. A well-formed XML file is cut up in the middle of its doctype.**

    printf '%s\n' '<?xml version="1.0"?>' '<!DOCTYPE note [' '<!ELEMENT note (#PCDATA)>' '' \
      '<!ATTLIST note '{a,b,c}' CDATA #IMPLIED>' ']>' '' '<note>Hello</note>'

- Right: one XML stretch. Nothing in it is anything else.
- Got: lines 5-9 are `plain`, with `no marks`. A sort makes three pieces, and none is well formed. The same
  happens to a real file, shared-mime-info's `freedesktop.org.xml`.

**8. A markup that doesn't qualify can still make another's fence foreign.**

    printf '# Notes\n\n[code]\nx\n[/code]\n\nOne.\nTwo.\nThree.\nFour.\nFive.\n\n<div>\n<p>a</p>\n```\ny\n```\n<p>b</p>\n</div>\n'

- Right: `bbcode` at lines 1-6, as it is without the two lines of backticks. NOTES.md says that a markup
  only holds text if it qualifies, and that an ignored fence, as the one in this HTML is, gives no points.
- Got: `plain` at lines 1-12. The report says that Markdown has `too little structure to qualify`, and yet
  `[code]` counts for nothing.

### For the owner to decide
I saw each of these. They follow README.md or NOTES.md, apart from the names in the index, which neither
covers. But each could hurt.

- **One lost sector makes a small file "not text".** 8 KB of prose with 512 zeros in the middle goes to
  `other`, and isn't judged.
- **Pasted comments take Markdown's label away from the whole file.** A page with two headings and a link
  is Markdown with seven `# option` lines pasted below it, and all plain with eight. Each costs 4 points.
- **A mark that's left open hides a document.** Markdown between `Use the <pre> tag.` and `End it with
  </pre>.` is reported as an example, and the file as HTML. An indented `<pre>` that runs into text does
  the same with a later example's `</pre>`.
- **Plain text is still called markup** if it names three tags in quotes, as `"<p>", "<br>" or "<hr>"`, or
  is a story with a `# Title` and `~~~` between its scenes.
- **Markup is called plain** if its tags have names like `<Каталог>`, or stand as in `red <br> blue <br> green`.
- **Some examples are read as pasted, and cut out by a sort:** an indented block in a Markdown quotation,
  `.. parsed-literal::`, a `<code>` of several lines whose text starts beside the tag, and the rest of a
  `[code]` after an inner `[/code]`.
- **One LF at the end of an old Mac file makes it one line.** A file that was Markdown and then HTML
  becomes all HTML.
- **A private file's pieces aren't private.** One with mode 600 gave a piece with 644.
- **Names that aren't UTF-8 can't be looked up from the index.** The byte E9 becomes U+10FEE9 in JSON, so
  another program can't open the file by that name. Names that differ only in such bytes print alike.
- **`--min-points abc --min-points 5` is accepted,** though the ticket calls any bad N a wrong command line.
