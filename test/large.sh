#!/bin/sh
# Runs the built program on a large archive, and on files that are made to be slow to read.
set -eu

# Writes $2 copies of a text, in which \n is a line break.
repeat() {
  awk -v text="$1" -v count="$2" 'BEGIN { for (i = 0; i < count; i++) printf "%s", text }'
}

mkdir archive
awk 'BEGIN {
  for (i = 0; i < 5000; i++) {
    file = "archive/" i
    print "# Bees\n\nSee [this](/bees).\n\n```\n[b]Buzz[/b]\n```" > file
    close(file)
  }
}'
[ "$("$PROGRAM" --brief archive | grep -c ': markdown$')" = 5000 ]

repeat '# Bees\n\nSee [this](/bees).\n\n<div>\n<p>Buzz</p>\n</div>\n\n' 50000 > mixed
[ "$("$PROGRAM" mixed | grep -c '^  lines')" = 100000 ]

# The most points that can be asked for: 625 headings have just that many, and 624 don't.
repeat '## Bees\n\n' 625 > enough
repeat '## Bees\n\n' 624 > short
[ "$("$PROGRAM" --brief --min-points 10000 enough short mixed)" = \
  "$(printf 'enough: markdown\nshort: plain\nmixed: markdown, html')" ]

# Each takes under a second, and would take minutes if the work grew with the square of the size.
for text in '[' '[b]' '[/b]' '<a ' '<a>' '</a>' '<!---->' '*a ' '`a``' 'a_ ' '\\begin{a}' '{{a' \
  "''a " '[a](' 'a <pre> b ' '<script>' '[code]a[/code]' '```x\n' '.nf\n' '.SH\n' 'a::\n\n' \
  '<source ' '<source lang=a>' '- ' '- a\n\n      b\n' 'a\n\n    <pre>\n' \
  'a\n\n    .nf\n' 'a\n\n    ```x\n' 'a\n\n    a <pre> b\n' 'a\n\n    <pre>\n</pre>\n' \
  '# a\n    <pre>\n' 'a]\n\n    b\n' '<html>\n' '<html>\n</a>\n' \
  '[code a=' '[code a=b]' '.Bd ' '.Bd -compact -literal\n' '<textarea>' '[a]: b\n' \
  '<!--' '<!--\n' '<!-- [code]a[/code] -->'; do
  repeat "$text" 300000 > hostile
  timeout 30 "$PROGRAM" --brief hostile > out || { echo "failed on copies of $text"; exit 1; }
done

# Each mention looks ahead for its closing mark, and only the last one may find it.
for text in 'a <pre> b ' 'a <pre> b\n'; do
  { repeat "$text" 300000; echo '</pre>'; } > mentions
  [ "$(timeout 30 "$PROGRAM" mentions | grep -c 'embedded at')" = 1 ]
done

# Each tag looks for a word before it, and the line starts with none.
{ repeat '-' 2000000; repeat ' <p>' 300000; echo '.'; } > named
[ "$(timeout 30 "$PROGRAM" --brief named)" = 'named: plain' ]

# Many roots with no end in one document, which then has many tags that can't end them.
{ repeat 'a <?xml?><b>' 300000; repeat ' <c>' 300000; printf '\n<html>\n'; } > roots
timeout 30 "$PROGRAM" --brief roots > out

# One long block in a list's item, which is only found to leave a fence open in its last line.
{ echo '- a'; repeat '\n      b\n' 300000; printf '      <pre>\n</pre>\n'; } > open
[ "$(timeout 30 "$PROGRAM" open | grep -c 'embedded at')" = 1 ]

# Fences that never close, since each is shorter than the last, above a long text.
{ awk 'BEGIN { for (i = 0; i < 2500; i++) rule = rule "`"
    for (i = 2500; i > 2; i--) print substr(rule, 1, i) }'; repeat 'a\n' 2000000; } > rules
[ "$(timeout 30 "$PROGRAM" --brief rules)" = 'rules: plain' ]

# The same for other marks that are all different, so that one search can't spare the next. Each has
# one copy fewer, or one more, of its first part than the one above.
repeat '\n' 4000000 > text
for parts in '`,' '~,sh' '>,```' ' ,```sh' '1,. ```' ' ,<pre>' 'a,[code]'; do
  for step in -1 1; do
    awk -v part="${parts%,*}" -v rest="${parts#*,}" -v step="$step" 'BEGIN {
      for (i = 0; i < 2500; i++) run = run part
      for (i = step > 0 ? 3 : 2500; 3 <= i && i <= 2500; i += step) print substr(run, 1, i) rest
    }' | cat - text > varied
    timeout 30 "$PROGRAM" --brief varied > out || { echo "failed on $parts by $step"; exit 1; }
  done
done

# Tables that nest and have no word in them.
{ repeat '{|\n' 300000; repeat '|}\n' 300000; } > tables
[ "$(timeout 30 "$PROGRAM" --brief tables)" = 'tables: plain' ]

repeat 'Bees\n====\n\nLike so::\n\n  a\n\n' 100000 > tied
[ "$(timeout 30 "$PROGRAM" --brief tied)" = 'tied: rst' ]

# A file that needs more memory than there is doesn't stop the next from being judged.
repeat '[' 5000000 > greedy
code=0
STET_MEMORY=64M "$PROGRAM" --brief greedy archive/0 > out 2> err || code=$?
[ "$code" = 1 ]
[ "$(cat out)" = 'archive/0: markdown' ]
grep -qx "whichmarkup: greedy: couldn't be judged: the work ran out of memory" err
