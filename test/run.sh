#!/bin/sh
# Tests the output and exit codes of the built program, $PROGRAM. It runs in an empty folder.
set -eu

# Runs a command, saves what it prints in the files out and err, and checks its exit code.
expect_exit() {
  expected_code=$1
  shift
  code=0
  "$@" > out 2> err || code=$?
  if [ "$code" != "$expected_code" ]; then
    echo "$*: expected exit code $expected_code, but got $code: $(cat err)"
    exit 1
  fi
}

expect_text() {
  grep -qF -- "$2" "$1" || { echo "expected '$2' in $1, but got: $(cat "$1")"; exit 1; }
}

printf 'floors 3\ncar 4\nparty 5 at 0 to 3 named the choir\n' > hotel.txt
expect_exit 0 "$PROGRAM" hotel.txt hotel.svg
expect_text out 'Worst wait'
expect_text out 'the choir (5 guests) would need 5 spaces, and had to split into 4 + 1.'

expect_exit 2 "$PROGRAM" missing hotel.svg
expect_text err 'no such file or folder'

expect_exit 0 "$PROGRAM" --help
expect_text out usage

# A save follows links, so the file at the end of them needs the right name too.
echo mine > notes.txt
ln -s notes.txt link.svg
ln -s link.svg chain.svg
ln -s new.txt dangling.svg
for name in link.svg chain.svg dangling.svg; do
  expect_exit 2 "$PROGRAM" hotel.txt "$name"
  expect_text err .svg
  expect_text notes.txt mine
  [ ! -s out ]
  [ ! -e new.txt ]
done

ln -s linked.svg latest.svg
expect_exit 0 "$PROGRAM" hotel.txt latest.svg
expect_text linked.svg '</svg>'

# README.md shows the whole of what its example prints, as an indented block.
project=$(dirname "$0")/..
expect_exit 0 "$PROGRAM" "$project/examples/grand-meridian.txt" hotel.svg
sed -n '/^    The Grand Meridian: /,/had to split/{s/^    //;p;}' "$project/README.md" | diff - out
