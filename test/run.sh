#!/bin/sh
# Tests the output and exit codes of the built program, $PROGRAM. It runs in an empty folder.
set -eu

# Runs a command, saves what it prints in the files out and err, and checks its exit code.
expect_exit() {
  expected_code=$1
  shift
  code=0
  "$@" > out 2> err || code=$?
  if [ "$code" != "$expected_code" ]; then
    echo "$*: expected exit code $expected_code, but got $code: $(cat err)"
    exit 1
  fi
}

expect_text() {
  grep -qF -- "$2" "$1" || { echo "expected '$2' in $1, but got: $(cat "$1")"; exit 1; }
}

printf '[b]Hello[/b]\n' > post
expect_exit 0 "$PROGRAM" post
expect_text out 'line 1: bbcode'

expect_exit 1 "$PROGRAM" missing post
expect_text err 'no such file or folder'
expect_text out 'post: bbcode'

# In a folder, files come in order of their whole names, and links and pipes are passed over.
mkdir -p box/a
touch box/a/z box/a.txt box/b
ln -s ../post box/link
ln -s .. box/loop
mkfifo box/pipe
expect_exit 0 timeout 30 "$PROGRAM" --brief box
[ "$(cat out)" = "$(printf 'box/a.txt: plain\nbox/a/z: plain\nbox/b: plain')" ]

if [ -e /dev/full ]; then
  expect_exit 3 sh -c '"$PROGRAM" post > /dev/full'
  expect_text err 'the output is incomplete'
fi

expect_exit 0 "$PROGRAM" --help
expect_text out usage
