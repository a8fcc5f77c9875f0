#!/bin/sh
# Tests the output and exit codes of the built program, $PROGRAM. It runs in an empty folder.
set -eu

# Runs a command, saves what it prints in the files out and err, and checks its exit code.
expect_exit() {
  expected_code=$1
  shift
  code=0
  "$@" > out 2> err || code=$?
  if [ "$code" != "$expected_code" ]; then
    echo "$*: expected exit code $expected_code, but got $code: $(cat err)"
    exit 1
  fi
}

expect_text() {
  grep -qF -- "$2" "$1" || { echo "expected '$2' in $1, but got: $(cat "$1")"; exit 1; }
}

printf '[b]Hello[/b]\n' > post
expect_exit 0 "$PROGRAM" post
expect_text out 'line 1: bbcode'

expect_exit 1 "$PROGRAM" missing post
expect_text err 'no such file or folder'
expect_text out 'post: bbcode'

# In a folder, files come in order of their whole names, and links and pipes are passed over.
mkdir -p box/a
touch box/a/z box/a.txt box/b
ln -s ../post box/link
ln -s .. box/loop
mkfifo box/pipe
expect_exit 0 timeout 30 "$PROGRAM" --brief box
[ "$(cat out)" = "$(printf 'box/a.txt: plain\nbox/a/z: plain\nbox/b: plain')" ]

if [ -e /dev/full ]; then
  expect_exit 3 sh -c '"$PROGRAM" post > /dev/full'
  expect_text err 'the output is incomplete'
fi

expect_exit 0 "$PROGRAM" --help
expect_text out usage

# A sort's pieces give back their files.
cat > notes <<'END'
# Hive notes

The bees are *busy*. See [the log](/hive/log).

<table>
<tr><td>May</td><td>12 kg</td></tr>
</table>
END
expect_exit 0 "$PROGRAM" --sort-into new/piles notes post
expect_text out 'notes: markdown/000001.1-4.md, html/000001.5-7.html'
cat new/piles/markdown/000001.1-4.md new/piles/html/000001.5-7.html | cmp - notes
cmp new/piles/bbcode/000002.bbcode post

# Whatever has the folder's name is left as it is, and no link is followed to make it.
mkdir empty
ln -s nowhere dangling
ln -s itself itself
before=$(ls -lR new box empty post)
for name in new/piles empty post box/link box/pipe dangling dangling/ itself itself/ . /; do
  expect_exit 2 timeout 30 "$PROGRAM" --sort-into "$name" notes
  expect_text err "$name: already exists"
done
[ "$(ls -lR new box empty post)" = "$before" ]
[ ! -e nowhere ]

# The folder is inside one that's sorted, which is also reached by a link.
ln -s box alias
expect_exit 0 timeout 30 "$PROGRAM" --sort-into box/a/piles box alias
[ "$(tail -n 1 out)" = '6 in plain' ]

# A piece that can't be written stops the sort, and no part of it is left or listed.
head -c 2000000 /dev/zero > zeros
expect_exit 3 sh -c 'ulimit -f 1000; "$PROGRAM" --sort-into stopped post zeros notes'
expect_text err 'the sort is incomplete: stopped/other/000002.bin'
[ "$(find stopped -type f | sort)" = "$(printf 'stopped/bbcode/000001.bbcode\nstopped/index.jsonl')" ]
[ "$(wc -l < stopped/index.jsonl)" -eq 1 ]

if [ -e /dev/full ]; then
  expect_exit 3 sh -c '"$PROGRAM" --sort-into unseen post > /dev/full'
  expect_text err 'the sort is incomplete: standard output'
fi
