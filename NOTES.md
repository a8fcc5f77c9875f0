# Notes

## Open questions
- **Should a page that was cut off inside `<pre>` end where the next document starts?** If that document
  has a `</pre>`, all that's between looks like one example of a page. Rule 2 says that an example can't
  change a label, and rule 13 that the root ends. We keep rule 2. It swallowed the letter for 12 of 100 real
  pages that we cut in half, and for none of 200 XML files.

## Rules that must always hold
1. Every line of my file is in exactly one stretch, and the stretches come in order.
2. What's inside a fenced example never changes a label outside it, and the example is reported.
   That goes for each spelling of a fence that's listed below.
   Indenting and bare tildes don't always mark an example: see below, and README.md.
   **Its limit is a mark that's left open:** a mention, or the start of a fence that was cut off. That
   pairs with the next closing mark of its kind, even one in a later example, and hides the text
   between. A lone backtick does the same within its line. And an example that opens in mid-sentence
   isn't seen to start there if it holds its own opening mark. A mark that an indented example shows
   is left open too, if that example runs straight into less indented text.
3. Stray asterisks and brackets never turn my plain text into markup.
4. A markup is never named without a real structure to show for it, however low `--min-points` is.
5. Every decision shows evidence that adds up to its score, and the best of the other labels.
6. No file, however damaged, stops the others from being judged or sorted, and none of my files is
   changed.
7. A file's pieces, joined in the order listed, give back that file byte for byte, and each holds just
   the lines of its stretch.
8. A sort changes, overwrites and removes nothing that was there before it, and writes no file outside
   FOLDER. Without `--sort-into`, no file is written at all.
9. Nothing in FOLDER is ever judged.
10. The index never lists a file until all its pieces are complete.
11. A markup with fewer than the N points of `--min-points` is never chosen, for a stretch or for an
    example. Without the option, N is 20.
12. With the same N, a sort cuts and labels each file just as its report does.
13. A root with no end never takes in the next document that announces its start. Its limit is a fence
    or a comment that was cut off with it, and pairs with a later closing mark.
14. Brackets around speakers' names never turn my chat into markup. README.md gives its limit.

## Other rules
- Any markup other than the eight in README.md comes out as plain, or as the nearest of them.
- A fence that never closes is no fence, so an example that was cut off is read as pasted text.
- A fence is evidence for its own markup, so plain text with a ``` fence is Markdown, if N is 20 or less.
  But it's ignored where another markup holds the text around it, so `<pre>` doesn't interrupt Markdown.
  A markup only holds text if it qualifies by N, and a fence that's ignored gives no points toward N.
  Bare tildes count only as README.md says, and `~~~ {.sh}` isn't bare.
- Where an indented block or bare tildes are reported only if they hold a markup, or are in Markdown,
  those labels are the ones that N gives. So N can change which of them are reported.
- Text with no marks at all has no runner-up.
- The fences are ``` and ~~~; `<pre>`, `<xmp>`, `<script>`, `<style>`, `<textarea>`, and `<code>` at the
  end of a line; CDATA and `<programlisting>`; `[code]`, `[noparse]`, `[html]` and `[php]`; `.nf`, `.EX`,
  `.Vb`, `.DS` and `.Bd -literal`; verbatim, lstlisting and minted; `<nowiki>`, `<syntaxhighlight>`, and a
  `<source>` whose first attribute is `lang`; and the block after `::` or a code directive.
- These are reported under their usual names: starred verbatim, which only a starred end closes; `.Bd` with
  `-literal` among its options; a `[code` whose first attribute is `name=value`; and a code directive
  with more spaces after its dots.
- A fence's tag may be wrapped, but not past a blank line. Such a tag, a link, emphasis and code
  that's quoted within a line are only followed for 1,000 bytes.
- Whether a mark in mid-sentence is a fence is decided by the next opening or closing mark of its
  kind, wherever that stands, even in quotes.
- An opening mark just after a backslash, a quote or `(` is a fence only if it closes in the same line.
- A line of backticks or tildes closes a fence if it's as long, is behind as many `>`, and is under four
  columns deeper than the text around the fence.
- Bare tildes aren't a fence if they underline a title, or if there are more than six. An example's
  last line is no title.
- A block that's indented four columns is an example too, unless it starts with a list's item. Outside
  Markdown it's only reported if it's in a markup other than its host's. It has to be in one of these
  places, so one at the top of a file is no example:
  - Below prose and a blank line. Prose is at the margin, doesn't start with `<`, `.` or `\`, and doesn't
    end with `>`, a brace or a forum tag that the program knows, such as `[/b]` or `[code]`.
  - Below a line that starts with one to six `#` and a space, with or without a blank line between.
  - Below a line of backticks or tildes that's at the margin and closes a fence, likewise. Where the
    fence's opening line stands doesn't matter.
- A line with one `#` just above an indented block is a heading only if the file has some other
  Markdown structure. Otherwise it's a hint, since C's `# else` and a program's comments look the same.
  So a guide that has only such headings comes out as plain. The block is an example either way.
- An item starts with `-`, `*`, `+`, `1.` or `1)`, and a fence or a code directive may open just after
  that. A tab goes to the next multiple of four columns.
- In a list's item, at any depth, a block after a blank line is an example just if it's indented four
  columns or more past the start of the item's text. But the block after `::` is still
  reStructuredText's, and the body of a `..` directive is no example. A block that's deeper than the
  item's text ends where that text goes on.
- Each of those blocks is one example even if it starts like another fence, such as ``` or `.. code::`,
  unless a fence reaches out of it as README.md says.
- The closing mark of a fence that reaches out may be at the margin, or indented like its opening mark.
  That goes for roff's requests too, which elsewhere have to start their lines. The fence's text keeps
  its own indenting.
- Code that's quoted within a line (backticks, `<code>`, `\verb`) is ignored, and isn't reported.
- `<!-->` is a whole comment. A `<!--` or `-->` in quoted code neither opens nor closes one.
- An example is judged as its reader sees it. In `<pre>`, `<code>` and `<programlisting>`, entities are
  decoded, and tags only color it if it has `&lt;` or starts with `<code>`. CDATA or `<nowiki>` in them
  is a second fence around the same example. In `<textarea>`, entities are decoded and tags are shown
  as they are.
- An example gets one verdict, that of its strongest stretch. Examples inside it aren't listed.
  But if an indented block or bare tildes aren't reported, the fences of other kinds in them are.
  That goes one level deep.
- Markup that's pasted without a fence is a stretch of its own, if it outweighs the cost of the change.
- Blank lines belong to the stretch above. An empty file is plain, and has no stretches.
- A Markdown link, a wiki's table and a target in reStructuredText need a letter or a digit in them.
  Brackets that spell a structure around a word, as `[a](/)` and `<b>a</b>` do, aren't stray.
- Titles, tables and text may be in any alphabet. The names of tags, templates and commands are ASCII,
  and so is a reference in reStructuredText that has no backticks.
- A tag that needs no partner is a stray if it's joined to a made-up one, as in `<dd>/<mm>`.
  It's a hint if it's named in a sentence, as README.md says, and a structure anywhere else. For
  that rule a tab is a space, `<br/>` has no attributes, and examples are left out of the line.
- Asterisks don't underline a title, so a file whose titles all have them may come out as plain or as
  Markdown.
- One heading alone isn't enough to qualify unless N is lowered, and a text that starts with `#!` and a
  path has no `#` headings.
- Where Markdown and reStructuredText would tie over a stretch, as underlined headings make them, each
  one's own fences count for it and show in its evidence. A code directive or a `::` block is
  reStructuredText's. The winner takes the whole stretch, and a tie that remains goes to Markdown.
- A runner-up can outscore the chosen label, if it doesn't qualify or can't pay for a change.
- The outermost element decides whether the tags in it are HTML or XML.
- A root is an `<html` at the margin, or the first tag after an `<?xml` or a doctype, unless that's an XML
  tag that follows text in a later line. A root closes if a later closing tag of its name is left over,
  and then holds any document that's announced inside it. If it doesn't, none of its tags finds a partner
  in the next document.
- For the end of a root, a tag still starts its line after indenting or a byte-order mark. A comment
  counts as a tag, but one that's just above the next document belongs to that.
- Lines end at LF or CR LF, or at CR in a file with no LF. UTF-16 and any encoding that extends ASCII
  are read. Shift JIS isn't one of those, since its characters hold bytes that look like marks.
  A file that has zero bytes and is over 5% control bytes, padding aside, isn't text.
  Zeros at either end and Ctrl-Z at the end are padding, and belong to no line.
- N is written in decimal, and may have a `+` or leading zeros. If `--min-points` is given twice, only the
  last is read.
- In a folder, files are judged in order of name, and links and special files are passed over.
  An entry that can't be looked up is reported, and the rest of its folder is still judged.
- A sort looks up all its paths before it makes FOLDER, so a file that turns up later isn't sorted.
- A path that's only there once FOLDER is made, such as FOLDER itself, a name in it or a new folder
  above it, is missing, as it was when the run began. So it's reported, and the sort exits with 1.
- Pieces are new files, with the permissions and the date of any new file, even if their file is
  private. To keep them private, set the umask or sort below a private folder.
- A sort that has no file to number still makes FOLDER, with an empty index.
- A file that isn't text and doesn't fit in memory counts as one that can't be judged, and isn't copied.
- A sort that stops leaves what it has written, and prints no counts. A file's line is printed only once
  the index has it. The file that it stopped at may have some of its pieces, each of them whole.
- If a sort is killed or the power fails, the index's last line may be cut short, and a pile may have a
  hidden, unfinished file. Rule 10 still holds, since each piece is synced before it's listed.
- If the reader of the output goes away, as after `| head`, a sort exits with 3. A report exits with 141.
