#!/bin/sh
# Tests the output and exit codes of the built program, $PROGRAM. It runs in an empty folder.
set -eu

# Runs a command, saves what it prints in the files out and err, and checks its exit code.
expect_exit() {
  expected_code=$1
  shift
  code=0
  "$@" > out 2> err || code=$?
  if [ "$code" != "$expected_code" ]; then
    echo "$*: expected exit code $expected_code, but got $code: $(cat err)"
    exit 1
  fi
}

expect_text() {
  grep -qF -- "$2" "$1" || { echo "expected '$2' in $1, but got: $(cat "$1")"; exit 1; }
}

printf 'turtle,tag,last_nested\nLuna,KA2418,2026-07-14\nCoral,KA3718,\n' > turtles.csv
expect_exit 0 "$PROGRAM" index turtles.csv turtles.idx
expect_text out 'Indexed 2 tags of 2 turtles'

expect_exit 0 "$PROGRAM" find turtles.idx 'K*4?B'
expect_text out 'Luna, last nested 2026-07-14: KA2418'

expect_exit 1 "$PROGRAM" find turtles.idx 'W*'
expect_text out 'No known turtle fits.'

expect_exit 2 "$PROGRAM" index missing.csv turtles.idx
expect_text err 'no such file or folder'

# Only a plain file can be an index, and any other kind is refused without waiting on it.
mkfifo pipe
mkdir folder
ln -s pipe link
for other in pipe link folder /dev/null; do
  expect_exit 2 timeout 10 "$PROGRAM" index turtles.csv "$other"
  expect_text err "$other isn't a tag index, so it won't be replaced"
done

ln -s turtles.idx linked.idx
expect_exit 0 "$PROGRAM" index turtles.csv linked.idx

# Standard output is a file here, and the summary would be added to an index in it.
expect_exit 2 "$PROGRAM" index turtles.csv /dev/stdout
expect_text err "/dev/stdout isn't a tag index, so it won't be replaced"
[ ! -s out ]

expect_exit 0 "$PROGRAM" --help
expect_text out usage
expect_text out '3=?'
expect_text out 'square brackets'
