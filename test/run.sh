#!/bin/sh
# Tests the output and exit codes of the built program, $PROGRAM. It runs in an empty folder.
set -eu
examples="$(dirname "$0")/../examples"
example="$examples/susanna.txt"

# Runs a command, saves what it prints in the files out and err, and checks its exit code.
expect_exit() {
  expected_code=$1
  shift
  code=0
  "$@" > out 2> err || code=$?
  if [ "$code" != "$expected_code" ]; then
    echo "$*: expected exit code $expected_code, but got $code: $(cat err)"
    exit 1
  fi
}

expect_text() {
  grep -qF -- "$2" "$1" || { echo "expected '$2' in $1, but got: $(cat "$1")"; exit 1; }
}

# README.md opens with this one.
expect_exit 0 "$PROGRAM" "$examples/grace.txt"
expect_text out 'Twas [G]grace that taught my [C]heart to [G]fear'
expect_text out 'And grace my fears re[D]lieved'
expect_text err 'line 4: this stanza takes its chords from the stanza at line 1'

expect_exit 1 "$PROGRAM" "$example"
expect_text out 'It [D]rained all night the day I left, the weather it was [A]dry'
expect_text err 'line 12: this stanza takes its chords from Chorus at line 6'
expect_text err 'line 18: left bare: this stanza resembles no marked section'
sed 's/\[[ADG]\]//g' "$example" > lyrics
sed 's/\[[ADG]\]//g' out | cmp lyrics -

printf '\357\273\277[G]Hello [C]world\r\n\r\nYellow moon' > in
printf '\357\273\277[G]Hello [C]world\r\n\r\n[G]Yellow [C]moon' > expected
expect_exit 0 "$PROGRAM" < in
cmp expected out

if [ -w /dev/full ]; then
  expect_exit 3 sh -c '"$PROGRAM" in > /dev/full'
  expect_text err 'the output is incomplete'
fi

expect_exit 2 "$PROGRAM" missing
expect_text err 'no such file or folder'

expect_exit 0 "$PROGRAM" --help
expect_text out usage
expect_text out --above
