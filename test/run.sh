#!/bin/sh
# Tests the output and exit codes of the built program, $PROGRAM. It runs in an empty folder.
set -eu

# Runs a command, saves what it prints in the files out and err, and checks its exit code.
expect_exit() {
  expected_code=$1
  shift
  code=0
  "$@" > out 2> err || code=$?
  if [ "$code" != "$expected_code" ]; then
    echo "$*: expected exit code $expected_code, but got $code: $(cat err)"
    exit 1
  fi
}

expect_text() {
  grep -qF -- "$2" "$1" || { echo "expected '$2' in $1, but got: $(cat "$1")"; exit 1; }
}

expect_exit 0 "$PROGRAM" samples --out x-rays
expect_exit 3 "$PROGRAM" samples --out x-rays
expect_text err 'already exists'

expect_exit 0 "$PROGRAM" map x-rays/harbor.pgm --dpi 300
expect_text out '30.0 x 20.0 cm'

# A pipe can't be read in pieces, but gives the same maps.
"$PROGRAM" map x-rays/harbor.pgm --dpi 300 --out from-file > out
mkfifo pipe
cat x-rays/harbor.pgm > pipe &
expect_exit 0 "$PROGRAM" map pipe --dpi 300 --out from-pipe
wait
diff -r from-file from-pipe

cd x-rays
expect_exit 0 "$PROGRAM" compare --dpi 300 harbor.pgm portrait.pgm tulips.pgm copy.pgm
expect_text out 'Match 1: harbor.pgm and portrait.pgm'
expect_text out 'The middle of portrait.pgm lies 6 cm to the right of the middle of harbor.pgm.'
expect_text out 'vertical, reversed'
expect_text out 'No match for tulips.pgm: no other image shares enough of its bands.'
expect_text out 'No match for copy.pgm: too even to match anything.'

expect_exit 2 "$PROGRAM" map missing --dpi 300
expect_text err 'no such file or folder'

# A damaged file is refused even if it's larger than the memory. These take no room on the disk.
expect_refusal_of_huge_file() {
  printf '%s\n' "$1" > huge
  truncate -s 500G huge
  expect_exit 2 "$PROGRAM" map huge --dpi 300
  expect_text err "$2"
  rm huge
}

expect_refusal_of_huge_file 'II*' "it isn't a binary PGM"
expect_refusal_of_huge_file 'P5 900000 x' 'its PGM header is damaged'
expect_refusal_of_huge_file 'P5 900000 900000 255' 'it ends before its last pixel'
expect_refusal_of_huge_file 'P5 900 900 255' 'it has more data after its last pixel'
expect_refusal_of_huge_file "$(printf 'P5 900 900 255\n%5000s' '')" 'it has more data after its last'

# A pipe that isn't an image is refused before its writer is done.
{ head -c 200000000 /dev/zero && touch drained; } | expect_exit 2 "$PROGRAM" map /dev/stdin --dpi 300
expect_text err "it isn't a binary PGM"
[ ! -e drained ] || { echo 'a damaged pipe was read to its end'; exit 1; }

expect_exit 0 "$PROGRAM" --help
expect_text out usage
