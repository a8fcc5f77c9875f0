# Reviews

## 2027-01-09, of b1424af: eight bugs

**Tried:** about 10,000 real documents; the markups pasted into each other, and cut short; ordinary text
that resembles marks; other encodings and line ends; odd paths, links and closed streams; bad values of
N; and the program's output as its input. 40,000 generated files were judged at N of 1, 9, 20 and 45,
and sorted at 1 and 20. None crashed it, and the pieces always joined to give their file and matched its
report. Of 5,000 repetitive files of up to about 400 KB, none took over 2.5 seconds.
**Not tried:** a file that's really larger than the machine's memory. I stopped a sparse one at 6 GB.

### Bugs, worst first
Each input is a shell command whose output is piped to the program. Except in 5, it exits with 0.

**1. A document that was cut off swallows what follows it, up to the last tag in the file.**

    letter() { yes 'Dear Ann, a line of a letter.' | head -100; }
    printf '<?xml version="1.0"?>\n<feed>\n<entry>a</entry>\n<entry>b\n\n'; letter
    printf '\n<!DOCTYPE html>\n<html>\n<body><p>Hello</p></body>\n</html>\n'

- Right: XML, plain and HTML, as it says once `</entry></feed>` is put back. The spec asks for each change
  of convention, and recovered files are often cut short.
- Got: `lines 1-110: xml, score 152`. A sort puts the letter and the whole web page in `xml/000001.xml`.
- A placeholder is enough. `printf '<html>\n<body>\n<p>Hello</p>\n<p>It was cut he\n\n'; letter` gives HTML
  and then plain. Add the line `Type copy <file> to start.`, and all 106 lines are HTML.

**2. One time of day or file name turns a chat or a log into Markdown.**

    printf '[Ann]: Are you coming?\n[Bob]: Yes. When?\n[Ann]: 3:30 at the station\n[Bob]: Fine\n[Ann]: See you there\n'

- Right: plain, by the spec and rule 3 in NOTES.md. `[Ann]: 3:30 at the station` defines no link in
  Markdown, since other words follow the address. With `At 3:30` it does say plain.
- Got: `markdown, score 34`, with two resolved references.
- So is `printf '[INFO]: Starting up\n[INFO]: config.ini loaded\n[INFO]: Ready\n'`. An interview of 30
  `[Q]:` and `[A]:` pairs scores 452 once one more answer is `[A]: U.S. troops came.`

**3. The block after `::` isn't an example if the `::` ends a directive's or a footnote's first line.**

    printf 'Title\n=====\n\n.. note:: Write it like this::\n\n      <div>\n      <p>Hello</p>\n      </div>\n\nMore\n====\n'

- Right: all `rst`, with HTML embedded at lines 6-8. NOTES.md lists the block after `::` as a fence, and
  rule 2 holds for it. That's the answer if `Write it like this::` is moved down into the note's body.
- Got: `rst` at 1-5, `html` at 6-9 and `markdown` at 10-11, and no example. A sort makes three pieces.
  Take the angle brackets out of the example and it's all `rst`, so the example changes a label outside it.
- `.. [1] Do this::` does the same.

**4. Other spellings of listed fences aren't fences.**

    printf '%s\n' '\documentclass{article}' '\begin{document}' '\begin{verbatim*}' '<div>' '<p>a</p>' \
      '<p>b</p>' '<p>c</p>' '</div>' '\end{verbatim*}' '\end{document}'
    printf '.Dt A 1\n.Sh NAME\n.Bd -offset indent -literal\n<div>\n<p>a</p>\n<p>b</p>\n</div>\n.Ed\n.Sh MORE\n'

- Right: all LaTeX, and all roff, each with HTML embedded, by the spec and rule 2. That's the answer
  without the stars, or with `-literal` first. `\verb*` is known already.
- Got: an `html` stretch at lines 4-8, and at 4-7, and no example.
- `[code lang="html"]`, and `..  code-block:: html` with two spaces, do the same.

**5. UTF-16 with no byte-order mark is refused unless its first two characters are ASCII.**

    printf 'Déjà vu.\n\n[b]Hello[/b]\n' | iconv -f utf8 -t utf-16le

- Right: `bbcode`, as it is with `Deja`. NOTES.md says that UTF-16 is read, and that text may be in any
  alphabet. A sort's own later pieces of UTF-16 have no mark.
- Got: `not a text file`, and exit code 1. A sort puts it in `other/000001.bin`. The same goes for
  big-endian, and for a text that starts with `Привет`.

**6. Underlined titles are missed in Japanese, and in DOS Cyrillic.**

    printf 'インストール\n~~~~~~~~~~~~\n\n本文。\n\nよくある質問\n~~~~~~~~~~~~\n\n本文。\n'
    printf 'Установка\n~~~~~~~~~\n\nТекст.\n\nВопросы\n~~~~~~~\n\nТекст.\n' | iconv -f utf8 -t cp866

- Right: `rst, score 20`, as for English titles, and for the second in UTF-8. NOTES.md allows any alphabet,
  and any encoding that extends ASCII. reStructuredText needs two tildes below each wide character.
- Got: `plain`, and `there are no marks`. Dashes are missed too, but `=` works.

**7. A well-formed XML file is cut up in the middle of its doctype.**

    printf '%s\n' '<?xml version="1.0"?>' '<!DOCTYPE note [' '<!ELEMENT note (#PCDATA)>' '' \
      '<!ATTLIST note '{a,b,c}' CDATA #IMPLIED>' ']>' '' '<note>Hello</note>'

- Right: one XML stretch. Nothing in it is anything else.
- Got: lines 5-9 are `plain`, with `no marks`. A sort makes three pieces, and none is well formed. The same
  happens to a real file, shared-mime-info's `freedesktop.org.xml`.

**8. A markup that doesn't qualify can still make another's fence foreign.**

    printf '# Notes\n\n[code]\nx\n[/code]\n\nOne.\nTwo.\nThree.\nFour.\nFive.\n\n<div>\n<p>a</p>\n```\ny\n```\n<p>b</p>\n</div>\n'

- Right: `bbcode` at lines 1-6, as it is without the two lines of backticks. NOTES.md says that a markup
  only holds text if it qualifies, and that an ignored fence, as the one in this HTML is, gives no points.
- Got: `plain` at lines 1-12. The report says that Markdown has `too little structure to qualify`, and yet
  `[code]` counts for nothing.

### For the owner to decide
I saw each of these. They follow README.md or NOTES.md, apart from the names in the index, which neither
covers. But each could hurt.

- **One lost sector makes a small file "not text".** 8 KB of prose with 512 zeros in the middle goes to
  `other`, and isn't judged.
- **Pasted comments take Markdown's label away from the whole file.** A page with two headings and a link
  is Markdown with seven `# option` lines pasted below it, and all plain with eight. Each costs 4 points.
- **A mark that's left open hides a document.** Markdown between `Use the <pre> tag.` and `End it with
  </pre>.` is reported as an example, and the file as HTML. An indented `<pre>` that runs into text does
  the same with a later example's `</pre>`.
- **Plain text is still called markup** if it names three tags in quotes, as `"<p>", "<br>" or "<hr>"`, or
  is a story with a `# Title` and `~~~` between its scenes.
- **Markup is called plain** if its tags have names like `<Каталог>`, or stand as in `red <br> blue <br> green`.
- **Some examples are read as pasted, and cut out by a sort:** an indented block in a Markdown quotation,
  `.. parsed-literal::`, a `<code>` of several lines whose text starts beside the tag, and the rest of a
  `[code]` after an inner `[/code]`.
- **One LF at the end of an old Mac file makes it one line.** A file that was Markdown and then HTML
  becomes all HTML.
- **A private file's pieces aren't private.** One with mode 600 gave a piece with 644.
- **Names that aren't UTF-8 can't be looked up from the index.** The byte E9 becomes U+10FEE9 in JSON, so
  another program can't open the file by that name. Names that differ only in such bytes print alike.
- **`--min-points abc --min-points 5` is accepted,** though the ticket calls any bad N a wrong command line.

## 2027-01-09, a second review, of b0175cf: eleven more bugs

The code hasn't changed since the review above, and nothing that it lists is repeated here.

**Tried:** about 600 real documents, each inside eleven kinds of fence, twice over, and with other line
ends, padding and UTF-16, with no wrong change of label; 5,000 pairs of real documents with a letter
between them; comments, entities, mathematics, dividers, paths and double-byte text; and sorts whose
input, index, pile or FOLDER was moved or replaced as they ran, which lost nothing without saying so. In
9,285 reports the evidence added up, and cited only its own stretch. None of 40,000 files made of two long
runs of marks crashed or stalled it.
**Not tried:** a file that's really larger than the machine's memory, or a real power cut.

### Bugs, worst first
Each input is a shell command whose output is piped to the program, which exits with 0.

**1. Tags inside a comment count, so one can turn a whole web page into XML.**

    printf '<!DOCTYPE html>\n<!-- Made by Ann <webmaster> -->\n<html>\n<body><p>Hello</p></body>\n</html>\n'

- Right: `html`, as it is without `<webmaster>`. NOTES.md says that the outermost element decides, and
  that's `<html>`. A comment holds no element.
- Got: `lines 1-5: xml, score 106`. A sort puts it in `xml/`, and not below `unsure`.
- A closing tag in a comment ends the page. This one is cut into HTML at 1-3 and plain at 4-6:
  `printf '<html>\n<body>\n<!-- </body></html> -->\nHello\n</body>\n</html>\n'`

**2. A line that starts with a dot gives roff all the text back to the last manual page.**

    printf '.TH A 1\n.SH NAME\na\n\n'; yes 'Dear Ann, a line of a letter.' | head -100; echo '...and love to Bob.'

- Right: roff at 1-4 and then plain, as it is without the three dots. The spec says that accidental
  punctuation is discounted.
- Got: `lines 1-105: roff, score 40`. The dots aren't in the evidence, so the report doesn't show why.
- With real files, a letter after a manual page wasn't plain in 188 of 192 pairs where reStructuredText came
  next, with its lines of `..`. Where Markdown came next, that was 92 of 187.

**3. Formulas turn a wiki article into XML.**

    printf '== Circle ==\nIts radius is <math>r</math> and its area is <math>A</math>.\n\n== See also ==\n[[Category:Shapes]]\n'

- Right: all `mediawiki`. `<math>` is MediaWiki's own tag, as `<ref>` is, and nothing here is pasted.
- Got: `xml, score 43` at lines 1-3, heading and all. A sort cuts the article in two.

**4. A divider made of colons turns plain text into reStructuredText.**

    printf 'Dear Ann,\n\n::::::::::::::::::::\n\n  It rained all week.\n'

- Right: plain, as it is with a divider of `=`, by the spec and rule 4. In reStructuredText too that line is
  a divider, and introduces no example.
- Got: `rst, score 18`, with line 5 reported as a fenced example.

**5. Less-than and greater-than signs turn plain text into HTML.**

    printf 'If a<b and x=1 then c>d.\nIf p<q and x=2 then r>s.\nIf 0<i and x=3 then n>1.\n'

- Right: plain, by the spec and rule 3. README.md says that brackets of all four shapes stay plain unless
  they spell a structure around a word.
- Got: `html, score 24`, for three of `tag that needs no partner`. So do three lines of C like
  `if (a<b && n==0) p->x++;`.

**6. A list of DOS paths is called LaTeX.**

    printf '%s\n' 'C:\GAME\item01.dat' 'C:\GAME\item02.dat' 'C:\GAME\item03.dat'

- Right: plain, as it is with `map01.dat`, by the spec and rule 4.
- Got: `latex, score 24`, for three commands.

**7. A blank line between a tag's attributes cuts up a well-formed XML file.**

    printf '%s\n' '<?xml version="1.0"?>' '<layout width="1"' '' '  height="2">' '' '<text id="a"' '' \
      '  size="3"/>' '' '</layout>'

- Right: one XML stretch. XML allows it, and NOTES.md only rules it out for a fence's tag.
- Got: `xml` at lines 1-3, and `plain` at 4-10. A sort cuts the file in the middle of its root's tag.

**8. One word in italics turns Markdown into reStructuredText, if it's also a title.**

    printf 'Bees\n====\n\n```\nmake\n```\n\nUse\n---\n\nSee _Bees_ for it.\n'

- Right: `markdown`, as it is with `*Bees*`. `_Bees_` is emphasis in Markdown, and no reference in
  reStructuredText, where that would be `Bees_`.
- Got: `rst, score 36`, with a resolved reference. The backtick fence then counts for nothing.

**9. In Shift JIS, ordinary characters hide the marks between them.**

    printf '[b]チーム[/b]のチケット\n' | iconv -f utf8 -t sjis

- Right: `bbcode`, as it is in UTF-8 and EUC-JP. NOTES.md allows any alphabet, and any encoding that
  extends ASCII. If that isn't meant to take in Shift JIS, it should say so.
- Got: `plain`, with `1 x line with code in backticks`, though the text has none. Two of `～` do the same.

**10. An example that's escaped with numbered entities is called plain.**

    printf '<pre>\n&#60;div&#62;Hi&#60;/div&#62;\n</pre>\n'

- Right: HTML embedded, as it is with `&lt;` and `&gt;`. NOTES.md says that an example is judged as its
  reader sees it, and that entities in `<pre>` are decoded.
- Got: `embedded at lines 1-3 (<pre>): plain`. So do `&#x3C;`, and BBCode that's written with `&#91;`.

**11. An example is called HTML if its `<code>` is on the line below `<pre>`.**

    printf '<pre>\n<code>\n[b]Hi[/b]\n</code>\n</pre>\n'

- Right: BBCode embedded, as it is with `<pre><code>` on one line. The reader sees the same, and NOTES.md
  says that tags only color an example that starts with `<code>`.
- Got: `embedded at lines 1-5 (<pre>): html, score 20`. An example of `make install` gets that too.

### For the owner to decide
I saw each of these. They follow NOTES.md or look deliberate, but each could hurt.

- **Markdown with underlined titles is swallowed by reStructuredText next to it,** since its backtick
  fences are then ignored. That happened in 30 of 401 pairs of real documents. One line with code in
  double backticks is also enough to make such a file `rst`.
- **A letter after a manual page is often called roff,** with no dots in it: in nearly half of the real
  pairs whose second document was HTML, XML or Markdown, and in all that had a second manual page.
- **Ordinary Markdown is called plain** if each `# Title` has its text directly below it, if its links are
  like `[the license](LICENSE)` or are wrapped, or if it underlines long titles with just `---`.
- **A document's own parts are cut out as another markup:** the rows of a Markdown table with many `<br>`
  in its cells, as HTML, and a wiki's numbered list of `#` and `##` items, as Markdown.
- **Examples in roff aren't judged as their reader sees them.** One that's escaped with `\&` or `\e` is
  plain, and plain commands in `\fB` are reported as embedded roff.
- **Joined files keep their byte-order marks,** and one in mid-file hides a fence that opens just after it.
  The example is then read as pasted.
