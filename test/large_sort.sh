#!/bin/sh
# Sorts many files, a file with many pieces, and files that don't fit in memory.
set -eu

mkdir archive
awk 'BEGIN {
  for (i = 0; i < 2000; i++) {
    file = "archive/" i
    print "# Bees\n\nSee [this](/bees)." > file
    close(file)
  }
}'
[ "$("$PROGRAM" --sort-into archive/piles archive | tail -n 1)" = '2000 in markdown' ]
[ "$(wc -l < archive/piles/index.jsonl)" -eq 2000 ]

awk 'BEGIN {
  for (i = 0; i < 1000; i++) printf "# Bees\n\nSee [this](/bees).\n\n<div>\n<p>Buzz</p>\n</div>\n\n"
}' > mixed
"$PROGRAM" --sort-into cut mixed > out
[ "$(tail -n 2 out)" = "$(printf '1000 in html\n1000 in markdown')" ]
(cd cut && cat $(head -n 1 ../out | cut -d : -f 2 | tr -d ,)) | cmp - mixed

# One file runs out of memory as it's judged, and another as it's read. Neither gets a number.
head -c 5000000 /dev/zero | tr '\0' '[' > greedy
head -c 70000000 /dev/zero > huge
head -c 20000000 /dev/zero > large
code=0
STET_MEMORY=64M "$PROGRAM" --sort-into rest greedy huge large archive/0 > out 2> err || code=$?
[ "$code" = 1 ]
[ "$(head -n 2 out)" = "$(printf 'large: other/000001.bin\narchive/0: markdown/000002.md')" ]
[ "$(grep -c "couldn't be judged: the work ran out of memory" err)" = 2 ]
[ "$(find rest -type f | wc -l)" -eq 3 ]
cmp rest/other/000001.bin large
