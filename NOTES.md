# Notes

## Rules that must always hold
1. Every line of my file is in exactly one stretch, and the stretches come in order.
2. What's inside a fenced example never changes a label outside it, and the example is reported.
   That goes for each spelling of a fence that's listed below. Indenting and bare tildes don't always
   mark an example.
   **Its limit is a mark that's left open:** a mention, or the start of a fence that was cut off. That
   pairs with the next closing mark of its kind, even one in a later example, and hides the text
   between. A lone backtick does the same within its line. And an example that opens in mid-sentence
   isn't seen to start there if it holds its own opening mark. A mark that an indented example shows
   is left open too, if that example runs straight into less indented text.
3. Stray asterisks and brackets never turn my plain text into markup, and nor do the brackets around
   the speakers' names in my chat. README.md gives the limit for chats.
4. A markup is never chosen, for a stretch or for an example, without a real structure to show for it
   and the N points of `--min-points`. It needs the structure however low N is. Without the option, N is 20.
5. Every decision shows evidence that adds up to its score, and the best of the other labels.
6. No file, however damaged, stops the others from being judged or sorted, and none of my files is
   changed.
7. A file's pieces, joined in the order listed, give back that file byte for byte, and each holds just
   the lines of its stretch.
8. A sort changes, overwrites and removes nothing that was there before it, and writes no file outside
   FOLDER. Without `--sort-into`, no file is written at all.
9. Nothing in FOLDER is ever judged.
10. The index never lists a file until all its pieces are complete, even after a kill or a power cut.
11. With the same N, a sort cuts and labels each file just as its report does.
12. A root with no end never takes in the next document that announces its start. **Its limit is a fence
    or a comment that was cut off with it,** and pairs with a later closing mark. There rule 2 wins.

## Other rules
These are the ones that neither SPEC.md nor README.md gives.

### Files and lines
- UTF-16 and any encoding that extends ASCII are read. Shift JIS isn't one of those, since its characters
  hold bytes that look like marks. Lines end at LF or CR LF, or at CR in a file with no LF.
- Zeros at either end and Ctrl-Z at the end are padding, and belong to no line. A file that has zero
  bytes and is over 5% control bytes, padding aside, isn't text.
- Titles, tables and text may be in any alphabet. The names of tags, templates and commands are ASCII,
  and so is a reference in reStructuredText that has no backticks.

### Stretches and verdicts
- Blank lines belong to the stretch above. An empty file is plain, and has no stretches.
- A runner-up can outscore the chosen label, if it doesn't qualify or can't pay for a change. Text with no
  marks at all has no runner-up.
- Where Markdown and reStructuredText would tie over a stretch, as underlined headings make them, each
  one's own fences count for it and show in its evidence. A code directive or a `::` block is
  reStructuredText's. The winner takes the whole stretch, and a tie that remains goes to Markdown.

### Fences
- The fences are ``` and ~~~; `<pre>`, `<xmp>`, `<script>`, `<style>`, `<textarea>`, and `<code>` at the
  end of a line; CDATA and `<programlisting>`; `[code]`, `[noparse]`, `[html]` and `[php]`; `.nf`, `.EX`,
  `.Vb`, `.DS` and `.Bd -literal`; verbatim, lstlisting and minted; `<nowiki>`, `<syntaxhighlight>`, and a
  `<source>` whose first attribute is `lang`; and the block after `::` or a code directive.
  Four other spellings are reported under their usual names: starred verbatim, which only a starred end
  closes; `.Bd` with `-literal` among its options; a `[code` whose first attribute is `name=value`; and a
  code directive with more spaces after its dots.
- A fence that never closes is no fence, so an example that was cut off is read as pasted text.
- A fence is evidence for its own markup, so plain text with a ``` fence is Markdown, if N is 20 or less.
  But it's ignored, and gives no points toward N, where another markup that qualifies holds the text
  around it. So `<pre>` doesn't interrupt Markdown.
- A line of backticks or tildes closes a fence if it's as long, is behind as many `>`, and is under four
  columns deeper than the text around the fence.
- An opening mark just after a backslash, a quote or `(` is a fence only if it closes in the same line.
  For one in mid-sentence, the next opening or closing mark of its kind decides, even one in quotes.
- Code that's quoted within a line (backticks, `<code>`, `\verb`) is ignored, and isn't reported.
- A fence's tag may be wrapped, but not past a blank line. Such a tag, a link, emphasis and quoted code
  are only followed for 1,000 bytes.

### Bare tildes and indented blocks
- Tildes are bare if they name no language, so `~~~ {.sh}` isn't. Bare tildes aren't a fence if they
  underline a title, or if there are more than six. An example's last line is no title.
- A block that's indented four columns is one example, even if it starts like another fence, unless a
  fence reaches out of it. It has to be in one of these places, so one at the top of a file is no example.
  Only in the last of them may it start with a list's item.
  - Below prose and a blank line. Prose is at the margin, doesn't start with `<`, `.` or `\`, and doesn't
    end with `>`, a brace or a forum tag that the program knows, such as `[/b]` or `[code]`.
  - Below a line that starts with one to six `#` and a space, with or without a blank line between.
  - Below a line of backticks or tildes that's at the margin and closes a fence, likewise. Where the
    fence's opening line stands doesn't matter.
  - In a list's item, at any depth, after a blank line. There the four columns are counted from the start
    of the item's text, and any block ends where that text goes on. The block after `::` is
    reStructuredText's even there, and the body of a `..` directive is no example.
- An item starts with `-`, `*`, `+`, `1.` or `1)`, and a fence or a code directive may open just after
  that. A tab goes to the next multiple of four columns.
- A fence that reaches out of a block may close at the margin, or indented like its opening mark. That
  goes for roff's requests too, which elsewhere have to start their lines. The fence's text keeps its own
  indenting.
- Outside Markdown, an indented block is only reported if it's in a markup other than its host's. The
  labels that decide this, as for bare tildes, are the ones that N gives. If a block or bare tildes aren't
  reported, the fences of other kinds in them are, one level deep.

### An example's verdict
- An example gets one verdict, that of its strongest stretch. Examples inside it aren't listed.
- It's judged as its reader sees it. In `<pre>`, `<code>` and `<programlisting>`, entities are decoded, and
  tags only color it if it has `&lt;` or starts with `<code>`. CDATA or `<nowiki>` in them is a second fence
  around the same example. In `<textarea>`, entities are decoded and tags are shown as they are.

### Headings, links and tables
- A line with one `#` just above an indented block is a heading only if the file has some other
  Markdown structure. Otherwise it's a hint, since C's `# else` and a program's comments look the same.
  So a guide that has only such headings comes out as plain. The block is an example either way.
- A text that starts with `#!` and a path has no `#` headings.
- Asterisks don't underline a title, so a file whose titles all have them may come out as plain or as
  Markdown.
- A Markdown link, a wiki's table and a target in reStructuredText need a letter or a digit in them.
  Brackets that spell a structure around a word, as `[a](/)` and `<b>a</b>` do, aren't stray.

### Tags, roots and comments
- The outermost element decides whether the tags in it are HTML or XML.
- A tag that needs no partner is a stray if it's joined to a made-up one, as in `<dd>/<mm>`. In deciding
  whether a sentence names it, a tab is a space, `<br/>` has no attributes, and examples are left out of
  the line.
- A root is an `<html` at the margin, or the first tag after an `<?xml` or a doctype, unless that's an XML
  tag that follows text in a later line. It closes if a later closing tag of its name is left over, and
  then holds any document that's announced inside it. If it doesn't, none of its tags finds a partner in
  the next document. In finding where it ends, a tag starts its line even after indenting or a byte-order
  mark, and a comment counts as a tag, but one that's just above the next document belongs to that.
- `<!-->` is a whole comment. A `<!--` or `-->` in quoted code neither opens nor closes one.

### The command line and a sort
- N is written in decimal, and may have a `+` or leading zeros. If `--min-points` is given twice, only the
  last is read.
- In a folder, files are judged in order of name, and links and special files are passed over.
  An entry that can't be looked up is reported, and the rest of its folder is still judged.
- A sort looks up all its paths before it makes FOLDER, so a file that turns up later isn't sorted. A path
  that's only there once FOLDER is made, such as FOLDER itself, a name in it or a new folder above it, is
  reported as missing, and the sort exits with 1.
- Pieces are new files, with the permissions and the date of any new file, even if their file is
  private. To keep them private, set the umask or sort below a private folder.
- A sort that has no file to number still makes FOLDER, with an empty index.
- A file that isn't text and doesn't fit in memory counts as one that can't be judged, and isn't copied.
- A sort that stops leaves what it has written, and prints no counts. A file's line is printed only once
  the index has it. The file that it stopped at may have some of its pieces, each of them whole. After a
  kill or a power cut, the index's last line may also be cut short, and a pile may have a hidden,
  unfinished file.
- If the reader of the output goes away, as after `| head`, a sort exits with 3. A report exits with 141.
